// Colors and amounts of light as fractions of any size. A shared screen is never rounded, so its
// numbers outgrow those of the matrix module.
import big { Integer }
import ./matrix { Color }

// For claims: a color whose X, Y and Z are each to be divided by the divisor.
pub spec data ExactColor { xyz: [Int; 3], divisor: Int }

pub spec fn of_color(color: Color) -> ExactColor {
  ExactColor { xyz: [color[0], color[1], color[2]], divisor: 1 }
}

// A color in a Color's units, whose X, Y and Z are each to be divided by the divisor.
pub type FineColor { pub readonly xyz: [Integer; 3], pub readonly divisor: Integer }
  claim @divisor.value() > 0

pub fn FineColor.new(take xyz: [Integer; 3], divisor: i128) -> FineColor {
  proved require divisor > 0

  FineColor { xyz, divisor: Integer.from_i128(divisor) }
}

pub spec fn FineColor.exact(self) -> ExactColor {
  ExactColor { xyz: [@xyz[0].value(), @xyz[1].value(), @xyz[2].value()], divisor: @divisor.value() }
}
