// The imagined screen that `align` makes the real ones match. It's the first of them, with its
// curves, made paler and then dimmer.
import big { Integer }
import ./big_amount { BigColor }
import ./curve { Light, full_drive }
import ./likeness { candela }
import ./matrix { Matrix, Primary, QuickColor }
import ./screen { Screen, Signal }
import ./spec_amount { SpecColor }

// How much of the first screen's white is added to a primary, in steps of 0.01%.
pub type Share = Int where 0 <= it <= whole_share

pub const whole_share = 10_000

pub const white_signal: Signal = [full_drive; 3]

// The luminance of 255,255,255, in cd/m².
pub type White = Integer where it.compare(Integer.from_int(1)) >= 0, "must be a whole number from 1"

pub type SharedScreen {
  pub readonly first: Screen,
  pub readonly shares: [Share; 3],
  pub readonly white: White,
}
  claim paler_color(@first, @shares, white_signal, 1) > 0

// Returns none if white has no positive luminance to scale.
pub fn SharedScreen.of(first: Screen, shares: [Share; 3], white: White) -> SharedScreen? {
  claim (result is none) == (paler_color(first, shares, white_signal, 1) <= 0)
  claim if result is some(made) {
    made.first == first and made.shares == shares and made.white == white
  }

  if mix_paler(first, shares, first.lights(white_signal), 1) <= 0 { return none }
  SharedScreen { first, shares, white }
}

pub fn SharedScreen.with_white(self, white: White) -> SharedScreen {
  SharedScreen { ..self, white }
}

pub fn SharedScreen.color_of(self, signal: Signal) -> BigColor {
  claim result.to_spec() == @spec_color(signal)

  lights = @first.lights(signal)
  gain = @white.mul_int(candela)
  x = gain.mul(Integer.from_i128(mix_paler(@first, @shares, lights, 0)))
  y = gain.mul(Integer.from_i128(mix_paler(@first, @shares, lights, 1)))
  z = gain.mul(Integer.from_i128(mix_paler(@first, @shares, lights, 2)))
  BigColor([x, y, z], mix_paler(@first, @shares, @first.lights(white_signal), 1))
}

// Returns the X, Y or Z that these lights make on the paler screen, times `whole_share`.
fn mix_paler(first: Screen, shares: [Share; 3], lights: [Light; 3], axis: Int) -> i128 {
  require 0 <= axis < 3

  matrix = first.matrix
  i128(lights[0]) * paler(matrix, matrix.red, shares[0])[axis]
    + i128(lights[1]) * paler(matrix, matrix.green, shares[1])[axis]
    + i128(lights[2]) * paler(matrix, matrix.blue, shares[2])[axis]
}

// Returns a primary with a share of the matrix's white added, times `whole_share`.
pub fn paler(matrix: Matrix, primary: Primary, share: Share) -> QuickColor {
  claim every axis in 0..3 { result[axis] == paler_primary(matrix, primary, share, axis) }

  (r, g, b) = (matrix.red, matrix.green, matrix.blue)
  [
    whole_share * Int(primary[0]) + share * (Int(r[0]) + g[0] + b[0]),
    whole_share * Int(primary[1]) + share * (Int(r[1]) + g[1] + b[1]),
    whole_share * Int(primary[2]) + share * (Int(r[2]) + g[2] + b[2]),
  ]
}

pub spec fn SharedScreen.spec_color(self, signal: Signal) -> SpecColor {
  shared_color(@first, @shares, @white.value(), signal)
}

// The paler screen's color, scaled by the one factor that gives its white this many cd/m².
pub spec fn shared_color(
  first: Screen,
  shares: [Share; 3],
  white: Int,
  signal: Signal,
) -> SpecColor {
  SpecColor {
    x: white * candela * paler_color(first, shares, signal, 0),
    y: white * candela * paler_color(first, shares, signal, 1),
    z: white * candela * paler_color(first, shares, signal, 2),
    divisor: paler_color(first, shares, white_signal, 1),
  }
}

pub spec fn paler_color(first: Screen, shares: [Share; 3], signal: Signal, axis: Int) -> Int {
  matrix = first.matrix
  first.curves[0].light(signal[0]) * paler_primary(matrix, matrix.red, shares[0], axis)
    + first.curves[1].light(signal[1]) * paler_primary(matrix, matrix.green, shares[1], axis)
    + first.curves[2].light(signal[2]) * paler_primary(matrix, matrix.blue, shares[2], axis)
}

pub spec fn paler_primary(matrix: Matrix, primary: Primary, share: Int, axis: Int) -> Int {
  10_000 * primary[axis] + share * (matrix.red[axis] + matrix.green[axis] + matrix.blue[axis])
}

// The shared white is the luminance of 255,255,255.
pub proof fn white_has_its_luminance(screen: SharedScreen) {
  claim screen.spec_color(white_signal).y
    == screen.white.value() * candela * screen.spec_color(white_signal).divisor
}
