// Colors and amounts of light as fractions of any size. A shared screen is never rounded, so its
// numbers outgrow the quick ones of the matrix module.
import big { Integer }
import ./curve { Light }
import ./matrix { Matrix, Primary }
import ./spec_amount { SpecAmount, SpecColor, amount_for, triple }

// A color in a QuickColor's units, whose X, Y and Z are each to be divided by the divisor.
pub type BigColor { pub readonly xyz: [Integer; 3], pub readonly divisor: Integer }
  claim @divisor.value() > 0

pub fn BigColor.new(take xyz: [Integer; 3], divisor: i128) -> BigColor {
  proved require divisor > 0

  BigColor { xyz, divisor: Integer.from_i128(divisor) }
}

pub spec fn BigColor.to_spec(self) -> SpecColor {
  SpecColor {
    x: @xyz[0].value(),
    y: @xyz[1].value(),
    z: @xyz[2].value(),
    divisor: @divisor.value(),
  }
}

// An amount of one channel's light, in a Light's units.
pub type BigAmount { pub readonly numerator: Integer, pub readonly denominator: Integer }
  claim @denominator.value() > 0

pub spec fn BigAmount.to_spec(self) -> SpecAmount {
  SpecAmount { numerator: @numerator.value(), denominator: @denominator.value() }
}

// Returns -1, 0 or 1, as the amount is less than, equal to or more than the light.
pub fn BigAmount.compare(self, light: Light) -> Int {
  @numerator.compare(@denominator.mul_int(light))
}

// Returns the amounts of red, green and blue light that make this color, as `Matrix.unmix` does.
pub fn BigColor.unmix(self, matrix: Matrix) -> [BigAmount; 3] {
  proved require not matrix.is_singular()
  claim every channel in 0..3 {
    result[channel].to_spec() == amount_for(@to_spec(), matrix, channel)
  }

  denominator = @divisor.mul(Integer.from_i128(matrix.determinant()))
  [
    ratio(@triple_product(matrix.green, matrix.blue), denominator),
    ratio(@triple_product(matrix.blue, matrix.red), denominator),
    ratio(@triple_product(matrix.red, matrix.green), denominator),
  ]
}

fn BigColor.triple_product(self, b: Primary, c: Primary) -> Integer {
  claim result.value() == triple(@to_spec(), b, c)

  x = @xyz[0].mul_int(Int(b[1]) * c[2] - Int(b[2]) * c[1])
  y = @xyz[1].mul_int(Int(b[2]) * c[0] - Int(b[0]) * c[2])
  z = @xyz[2].mul_int(Int(b[0]) * c[1] - Int(b[1]) * c[0])
  x.add(y).add(z)
}

fn ratio(take numerator: Integer, denominator: Integer) -> BigAmount {
  proved require denominator.value() != 0

  BigAmount {
    numerator: if denominator.negative { numerator.neg() } else { numerator },
    denominator: denominator.abs(),
  }
}

pub fn to_float(numerator: Integer, denominator: Integer) -> F64 {
  numerator.divide_to_float(denominator) else panic("an amount of light fits in a float")
}
