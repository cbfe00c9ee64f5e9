// Amounts of light and colors each come in three kinds, and all three are exact:
// - QuickAmount and QuickColor, in matrix, are in machine integers, which hold any real screen's.
// - BigAmount and BigColor, in big_amount, are unbounded and slow. The shared screen needs them.
// - SpecAmount and SpecColor, here, never run. With them, one claim covers both of the others.
import ./curve { Light }
import ./matrix { Matrix, Primary, QuickAmount, QuickColor }

// A color whose X, Y and Z are each to be divided by the divisor.
pub spec data SpecColor { x: Int, y: Int, z: Int, divisor: Int }

pub spec fn SpecColor.along(self, axis: Int) -> Int {
  match axis {
    0 => @x
    1 => @y
    else => @z
  }
}

pub spec fn of_color(color: QuickColor) -> SpecColor {
  SpecColor { x: color[0], y: color[1], z: color[2], divisor: 1 }
}

// An amount of one channel's light, in a Light's units.
pub spec data SpecAmount { numerator: Int, denominator: Int }

pub spec fn of_amount(amount: QuickAmount) -> SpecAmount {
  SpecAmount { numerator: amount.numerator, denominator: amount.denominator }
}

// The light that a color needs of one of a matrix's channels, by Cramer's rule.
pub spec fn amount_for(color: SpecColor, matrix: Matrix, channel: Int) -> SpecAmount {
  opaque
  (r, g, b) = (matrix.red, matrix.green, matrix.blue)
  determinant = triple(SpecColor { x: r[0], y: r[1], z: r[2], divisor: 1 }, g, b)
  top = match channel {
    0 => triple(color, g, b)
    1 => triple(color, b, r)
    else => triple(color, r, g)
  }

  SpecAmount {
    numerator: if determinant < 0 { -top } else { top },
    denominator: color.divisor * max(determinant, -determinant),
  }
}

pub spec fn triple(a: SpecColor, b: Primary, c: Primary) -> Int {
  a.x * (b[1] * c[2] - b[2] * c[1])
    + a.y * (b[2] * c[0] - b[0] * c[2])
    + a.z * (b[0] * c[1] - b[1] * c[0])
}

// Those amounts of red, green and blue add up to exactly the color.
pub proof fn amounts_make_the_color(color: SpecColor, matrix: Matrix) {
  require not matrix.is_singular(), color.divisor > 0
  claim {
    r = amount_for(color, matrix, 0)
    g = amount_for(color, matrix, 1)
    b = amount_for(color, matrix, 2)
    r.denominator > 0 and r.denominator == g.denominator == b.denominator and every axis in 0..3 {
      mixed = r.numerator * matrix.red[axis]
        + g.numerator * matrix.green[axis]
        + b.numerator * matrix.blue[axis]
      mixed * color.divisor == color.along(axis) * r.denominator
    }
  }

  (r, g, b) = (matrix.red, matrix.green, matrix.blue)
  determinant = triple(SpecColor { x: r[0], y: r[1], z: r[2], divisor: 1 }, g, b)
  prove every axis in 0..3 {
    triple(color, g, b) * r[axis] + triple(color, b, r) * g[axis] + triple(color, r, g) * b[axis]
      == color.along(axis) * determinant
  }

  prove every axis in 0..3 {
    amount_for(color, matrix, 0).numerator * r[axis]
        + amount_for(color, matrix, 1).numerator * g[axis]
        + amount_for(color, matrix, 2).numerator * b[axis]
      == color.along(axis) * max(determinant, -determinant)
  }
}

pub proof fn mixed_color_needs_its_lights(color: SpecColor, matrix: Matrix, lights: [Light; 3]) {
  require not matrix.is_singular(), color.divisor > 0
  require every axis in 0..3 {
    matrix.mix(lights)[axis] * color.divisor == color.along(axis)
  }

  claim every channel in 0..3 {
    amount = amount_for(color, matrix, channel)
    amount.denominator > 0 and amount.numerator == lights[channel] * amount.denominator
  }
}

// The numerator that a sum of multiples of three colors needs is that sum of theirs.
pub proof fn amounts_add_up(
  sum: SpecColor,
  i: Int,
  a: SpecColor,
  j: Int,
  b: SpecColor,
  k: Int,
  c: SpecColor,
  matrix: Matrix,
  channel: Int,
) {
  require sum.x == i * a.x + j * b.x + k * c.x
  require sum.y == i * a.y + j * b.y + k * c.y
  require sum.z == i * a.z + j * b.z + k * c.z
  claim amount_for(sum, matrix, channel).numerator
    == i * amount_for(a, matrix, channel).numerator
      + j * amount_for(b, matrix, channel).numerator
      + k * amount_for(c, matrix, channel).numerator
}
