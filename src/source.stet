// What a table makes its screen match: another real screen, or the one that several share.
import ./exact { ExactColor, amount_for }
import ./likeness
import ./matrix { Color, Matrix }
import ./need { Need }
import ./screen { Screen, Signal }
import ./shared_screen { SharedScreen }

pub type Source = real(Screen) | shared(SharedScreen)

pub spec fn Source.exact_color(self, signal: Signal) -> ExactColor {
  match self {
    :real(screen) => exact.of_color(screen.color_of(signal))
    :shared(screen) => screen.exact_color(signal)
  }
}

// Returns the light that each of a matrix's channels needs, to make the signal's color.
pub fn Source.needs(self, signal: Signal, matrix: Matrix) -> [Need; 3] {
  proved require not matrix.is_singular()
  claim every channel in 0..3 {
    result[channel].exact() == amount_for(@exact_color(signal), matrix, channel)
  }

  match self {
    :real(screen) => {
      [red, green, blue] = matrix.unmix(screen.color_of(signal))
      [:small(red), :small(green), :small(blue)]
    }
    :shared(screen) => {
      [red, green, blue] = screen.color_of(signal).unmix(matrix)
      [:large(red), :large(green), :large(blue)]
    }
  }
}

pub fn Source.is_match(self, signal: Signal, shown: Color) -> Bool {
  claim result == likeness.looks_same(@exact_color(signal), shown)

  match self {
    :real(screen) => likeness.is_match(screen.color_of(signal), shown)
    :shared(screen) => likeness.is_fine_match(screen.color_of(signal), shown)
  }
}

// Returns how far the shown X, Y or Z is above the signal's, in a Color's units, or none if it's
// near enough.
pub fn Source.error(self, signal: Signal, shown: Color, axis: Int) -> F64? {
  require 0 <= axis < 3

  match self {
    :real(screen) => {
      wanted = screen.color_of(signal)[axis]
      if likeness.is_near(wanted, shown[axis]) { return none }
      F64(shown[axis] - wanted)
    }
    :shared(screen) => {
      color = screen.color_of(signal)
      if likeness.is_fine_near(color.xyz[axis], color.divisor, shown[axis]) { return none }
      exact.to_float(color.divisor.mul_int(shown[axis]).sub(color.xyz[axis]), color.divisor)
    }
  }
}
