// What a table makes its screen match: another real screen, or the one that several share.
import ./big_amount
import ./likeness
import ./matrix { Matrix, QuickColor }
import ./need { Need }
import ./screen { Screen, Signal }
import ./shared_screen { SharedScreen }
import ./spec_amount { SpecColor, amount_for }

pub type Source = real(Screen) | shared(SharedScreen)

pub spec fn Source.spec_color(self, signal: Signal) -> SpecColor {
  match self {
    :real(screen) => spec_amount.of_color(screen.color_of(signal))
    :shared(screen) => screen.spec_color(signal)
  }
}

// Returns the light that each of a matrix's channels needs, to make the signal's color.
pub fn Source.needs(self, signal: Signal, matrix: Matrix) -> [Need; 3] {
  proved require not matrix.is_singular()
  claim every channel in 0..3 {
    result[channel].to_spec() == amount_for(@spec_color(signal), matrix, channel)
  }

  match self {
    :real(screen) => {
      [red, green, blue] = matrix.unmix(screen.color_of(signal))
      [:quick(red), :quick(green), :quick(blue)]
    }
    :shared(screen) => {
      [red, green, blue] = screen.color_of(signal).unmix(matrix)
      [:big(red), :big(green), :big(blue)]
    }
  }
}

pub fn Source.is_match(self, signal: Signal, shown: QuickColor) -> Bool {
  claim result == likeness.looks_same(@spec_color(signal), shown)

  match self {
    :real(screen) => likeness.is_match(screen.color_of(signal), shown)
    :shared(screen) => likeness.is_big_match(screen.color_of(signal), shown)
  }
}

// Returns how far the shown X, Y or Z is above the signal's, in a QuickColor's units, or none if
// it's near enough.
pub fn Source.error(self, signal: Signal, shown: QuickColor, axis: Int) -> F64? {
  require 0 <= axis < 3

  match self {
    :real(screen) => {
      wanted = screen.color_of(signal)[axis]
      if likeness.is_near(wanted, shown[axis]) { return none }
      F64(shown[axis] - wanted)
    }
    :shared(screen) => {
      color = screen.color_of(signal)
      if likeness.is_big_near(color.xyz[axis], color.divisor, shown[axis]) { return none }
      big_amount.to_float(color.divisor.mul_int(shown[axis]).sub(color.xyz[axis]), color.divisor)
    }
  }
}
