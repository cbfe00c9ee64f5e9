// The matrix says what color a screen's red, green and blue each add at full light. Its arithmetic
// is exact, so no rounding decides whether it can be inverted, or whether a color is in range.
must not panic

import ./curve { Light, full_light }

// One channel's CIE X, Y and Z, in cd/m², in fixed point with five decimal places.
pub type Primary = [i32; 3]

pub const units_per_candela = 100_000

pub data Matrix { red: Primary, green: Primary, blue: Primary }

// The X, Y and Z of mixed light. The unit is a Primary's times a Light's.
pub type QuickColor = [Coordinate; 3]

pub type Coordinate = Int where -max_coordinate <= it <= max_coordinate

const max_coordinate = 3 * (1 << 31) * full_light

// An exact amount of one channel's light, in a Light's units. It may be negative, or more than the
// channel has. spec_amount says how this and QuickColor differ from the other kinds.
pub data QuickAmount { numerator: i128, denominator: i128 }
  where -max_numerator <= numerator <= max_numerator, 1 <= denominator <= max_denominator

// These follow from the ranges of a Primary and a QuickColor.
const max_numerator: i128 = 1 << 125
const max_denominator: i128 = 1 << 96

pub fn Matrix.is_invertible(self) -> Bool {
  claim result == not @is_singular()

  @determinant() != 0
}

// The determinant is 0. This goes by the rule of Sarrus, to share nothing with the code.
pub spec fn Matrix.is_singular(self) -> Bool {
  (r, g, b) = (@red, @green, @blue)
  falling = r[0] * g[1] * b[2] + g[0] * b[1] * r[2] + b[0] * r[1] * g[2]
  rising = r[2] * g[1] * b[0] + g[2] * b[1] * r[0] + b[2] * r[1] * g[0]
  falling == rising
}

pub fn Matrix.determinant(self) -> i128 {
  triple_product([@red[0], @red[1], @red[2]], @green, @blue)
}

fn triple_product(a: QuickColor, b: Primary, c: Primary) -> i128 {
  i128(a[0]) * (i128(b[1]) * c[2] - i128(b[2]) * c[1])
    + i128(a[1]) * (i128(b[2]) * c[0] - i128(b[0]) * c[2])
    + i128(a[2]) * (i128(b[0]) * c[1] - i128(b[1]) * c[0])
}

// Returns the color that these amounts of red, green and blue light make together.
pub fn Matrix.mix(self, lights: [Light; 3]) -> QuickColor {
  [@mix_axis(lights, 0), @mix_axis(lights, 1), @mix_axis(lights, 2)]
}

fn Matrix.mix_axis(self, lights: [Light; 3], axis: Int) -> Coordinate {
  require 0 <= axis < 3

  lights[0] * @red[axis] + lights[1] * @green[axis] + lights[2] * @blue[axis]
}

// Returns the amounts of red, green and blue light that make a color, by Cramer's rule.
pub fn Matrix.unmix(self, color: QuickColor) -> [QuickAmount; 3] {
  proved require @is_invertible()
  claim @makes(result, color)

  determinant = @determinant()
  [
    ratio(triple_product(color, @green, @blue), determinant),
    ratio(triple_product(color, @blue, @red), determinant),
    ratio(triple_product(color, @red, @green), determinant),
  ]
}

// These amounts of red, green and blue add up to exactly this color.
pub spec fn Matrix.makes(self, amounts: [QuickAmount; 3], color: QuickColor) -> Bool {
  (r, g, b) = (amounts[0], amounts[1], amounts[2])
  r.denominator == g.denominator == b.denominator and every axis in 0..3 {
    r.numerator * @red[axis] + g.numerator * @green[axis] + b.numerator * @blue[axis]
      == color[axis] * r.denominator
  }
}

pub proof fn unmixing_undoes_mixing(matrix: Matrix, lights: [Light; 3]) {
  require not matrix.is_singular()
  claim every channel, amount in matrix.unmix(matrix.mix(lights)) {
    amount.numerator == lights[channel] * amount.denominator
  }
}

fn ratio(numerator: i128, denominator: i128) -> QuickAmount {
  require -max_numerator <= numerator <= max_numerator
  require -max_denominator <= denominator <= max_denominator, denominator != 0

  if denominator < 0 {
    QuickAmount { numerator: -numerator, denominator: -denominator }
  } else {
    QuickAmount { numerator, denominator }
  }
}

// A tag lists red's X, Y and Z, then green's, and then blue's.
pub fn Matrix.numbers(self) -> List<i32> {
  (r, g, b) = (@red, @green, @blue)
  [r[0], r[1], r[2], g[0], g[1], g[2], b[0], b[1], b[2]]
}

pub fn Matrix.from_numbers(numbers: [i32]) -> Matrix? {
  claim (result is none) == (numbers.size != 9)
  claim if result is some(matrix) { matrix.numbers() == numbers }

  [rx, ry, rz, gx, gy, gz, bx, by, bz] = numbers else return none
  Matrix { red: [rx, ry, rz], green: [gx, gy, gz], blue: [bx, by, bz] }
}
