// Colors and amounts of light as fractions of any size. A shared screen is never rounded, so its
// numbers outgrow those of the matrix module.
import big { Integer }
import ./curve { Light }
import ./matrix { Amount, Color, Matrix, Primary }

// For claims: a color whose X, Y and Z are each to be divided by the divisor.
pub spec data ExactColor { x: Int, y: Int, z: Int, divisor: Int }

pub spec fn ExactColor.along(self, axis: Int) -> Int {
  match axis {
    0 => @x
    1 => @y
    else => @z
  }
}

pub spec fn of_color(color: Color) -> ExactColor {
  ExactColor { x: color[0], y: color[1], z: color[2], divisor: 1 }
}

// A color in a Color's units, whose X, Y and Z are each to be divided by the divisor.
pub type FineColor { pub readonly xyz: [Integer; 3], pub readonly divisor: Integer }
  claim @divisor.value() > 0

pub fn FineColor.new(take xyz: [Integer; 3], divisor: i128) -> FineColor {
  proved require divisor > 0

  FineColor { xyz, divisor: Integer.from_i128(divisor) }
}

pub spec fn FineColor.exact(self) -> ExactColor {
  ExactColor {
    x: @xyz[0].value(),
    y: @xyz[1].value(),
    z: @xyz[2].value(),
    divisor: @divisor.value(),
  }
}

// For claims: an amount of one channel's light, in a Light's units.
pub spec data ExactAmount { numerator: Int, denominator: Int }

pub spec fn of_amount(amount: Amount) -> ExactAmount {
  ExactAmount { numerator: amount.numerator, denominator: amount.denominator }
}

// An Amount of any size.
pub type FineAmount { pub readonly numerator: Integer, pub readonly denominator: Integer }
  claim @denominator.value() > 0

pub spec fn FineAmount.exact(self) -> ExactAmount {
  ExactAmount { numerator: @numerator.value(), denominator: @denominator.value() }
}

// Returns -1, 0 or 1, as the amount is less than, equal to or more than the light.
pub fn FineAmount.compare(self, light: Light) -> Int {
  @numerator.compare(@denominator.mul_int(light))
}

// Returns the amounts of red, green and blue light that make this color, as `Matrix.unmix` does.
pub fn FineColor.unmix(self, matrix: Matrix) -> [FineAmount; 3] {
  proved require not matrix.is_singular()
  claim every channel in 0..3 {
    result[channel].exact() == amount_for(@exact(), matrix, channel)
  }

  denominator = @divisor.mul(Integer.from_i128(matrix.determinant()))
  [
    ratio(@triple_product(matrix.green, matrix.blue), denominator),
    ratio(@triple_product(matrix.blue, matrix.red), denominator),
    ratio(@triple_product(matrix.red, matrix.green), denominator),
  ]
}

fn FineColor.triple_product(self, b: Primary, c: Primary) -> Integer {
  claim result.value() == triple(@exact(), b, c)

  x = @xyz[0].mul_int(Int(b[1]) * c[2] - Int(b[2]) * c[1])
  y = @xyz[1].mul_int(Int(b[2]) * c[0] - Int(b[0]) * c[2])
  z = @xyz[2].mul_int(Int(b[0]) * c[1] - Int(b[1]) * c[0])
  x.add(y).add(z)
}

fn ratio(take numerator: Integer, denominator: Integer) -> FineAmount {
  proved require denominator.value() != 0

  FineAmount {
    numerator: if denominator.negative { numerator.neg() } else { numerator },
    denominator: denominator.abs(),
  }
}

pub fn to_float(numerator: Integer, denominator: Integer) -> F64 {
  numerator.divide_to_float(denominator) else panic("an amount of light fits in a float")
}

// The light that a color needs of one of a matrix's channels, by Cramer's rule.
pub spec fn amount_for(color: ExactColor, matrix: Matrix, channel: Int) -> ExactAmount {
  opaque
  (r, g, b) = (matrix.red, matrix.green, matrix.blue)
  determinant = triple(ExactColor { x: r[0], y: r[1], z: r[2], divisor: 1 }, g, b)
  top = match channel {
    0 => triple(color, g, b)
    1 => triple(color, b, r)
    else => triple(color, r, g)
  }

  ExactAmount {
    numerator: if determinant < 0 { -top } else { top },
    denominator: color.divisor * max(determinant, -determinant),
  }
}

spec fn triple(a: ExactColor, b: Primary, c: Primary) -> Int {
  a.x * (b[1] * c[2] - b[2] * c[1])
    + a.y * (b[2] * c[0] - b[0] * c[2])
    + a.z * (b[0] * c[1] - b[1] * c[0])
}

// Those amounts of red, green and blue add up to exactly the color.
pub proof fn amounts_make_the_color(color: ExactColor, matrix: Matrix) {
  require not matrix.is_singular(), color.divisor > 0
  claim {
    r = amount_for(color, matrix, 0)
    g = amount_for(color, matrix, 1)
    b = amount_for(color, matrix, 2)
    r.denominator > 0 and r.denominator == g.denominator == b.denominator and every axis in 0..3 {
      mixed = r.numerator * matrix.red[axis]
        + g.numerator * matrix.green[axis]
        + b.numerator * matrix.blue[axis]
      mixed * color.divisor == color.along(axis) * r.denominator
    }
  }

  (r, g, b) = (matrix.red, matrix.green, matrix.blue)
  determinant = triple(ExactColor { x: r[0], y: r[1], z: r[2], divisor: 1 }, g, b)
  prove every axis in 0..3 {
    triple(color, g, b) * r[axis] + triple(color, b, r) * g[axis] + triple(color, r, g) * b[axis]
      == color.along(axis) * determinant
  }

  prove every axis in 0..3 {
    amount_for(color, matrix, 0).numerator * r[axis]
        + amount_for(color, matrix, 1).numerator * g[axis]
        + amount_for(color, matrix, 2).numerator * b[axis]
      == color.along(axis) * max(determinant, -determinant)
  }
}

pub proof fn mixed_color_needs_its_lights(color: ExactColor, matrix: Matrix, lights: [Light; 3]) {
  require not matrix.is_singular(), color.divisor > 0
  require every axis in 0..3 {
    matrix.mix(lights)[axis] * color.divisor == color.along(axis)
  }

  claim every channel in 0..3 {
    amount = amount_for(color, matrix, channel)
    amount.denominator > 0 and amount.numerator == lights[channel] * amount.denominator
  }
}

// The numerator that a sum of multiples of three colors needs is that sum of theirs.
pub proof fn amounts_add_up(
  sum: ExactColor,
  i: Int,
  a: ExactColor,
  j: Int,
  b: ExactColor,
  k: Int,
  c: ExactColor,
  matrix: Matrix,
  channel: Int,
) {
  require sum.x == i * a.x + j * b.x + k * c.x
  require sum.y == i * a.y + j * b.y + k * c.y
  require sum.z == i * a.z + j * b.z + k * c.z
  claim amount_for(sum, matrix, channel).numerator
    == i * amount_for(a, matrix, channel).numerator
      + j * amount_for(b, matrix, channel).numerator
      + k * amount_for(c, matrix, channel).numerator
}
