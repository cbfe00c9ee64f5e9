// The light that a color needs of one channel, and how that stands against the channel's range.
import ./curve { Curve, Light }
import ./exact { ExactAmount, FineAmount }
import ./matrix { Amount }

// Both are exact. A real screen's colors only need the small kind, which is much quicker.
pub type Need = small(Amount) | large(FineAmount)

pub spec fn Need.exact(self) -> ExactAmount {
  match self {
    :small(amount) => exact.of_amount(amount)
    :large(amount) => amount.exact()
  }
}

pub type Fit = below | within | above

pub inline fn Need.fit(self, curve: Curve) -> Fit {
  claim (result is :within) == is_in_range(@exact(), curve)

  match self {
    :small(amount) => {
      if amount.numerator < amount.denominator * curve.darkest() { return :below }
      if amount.numerator > amount.denominator * curve.brightest() { return :above }
    }
    :large(amount) => {
      if amount.compare(curve.darkest()) < 0 { return :below }
      if amount.compare(curve.brightest()) > 0 { return :above }
    }
  }

  :within
}

// Returns the light in the channel's range that's nearest to the need.
pub fn Need.clip(self, curve: Curve) -> Light {
  claim result == max(curve.darkest(), min(rounded(@exact()), curve.brightest()))

  match @fit(curve) {
    :below => curve.darkest()
    :above => curve.brightest()
    :within => match self {
      :small(amount) =>
        Light((2 * amount.numerator + amount.denominator) / (2 * amount.denominator))
      :large(amount) => nearest_light(amount, curve)
    }
  }
}

fn nearest_light(amount: FineAmount, curve: Curve) -> Light {
  proved require is_in_range(amount.exact(), curve)
  claim result == rounded(amount.exact()) and curve.darkest() <= result <= curve.brightest()

  (top, bottom) = (amount.numerator, amount.denominator)
  nearest = top.div_rounded(bottom, :half_up)?.to_int() else panic("a light is an Int")
  proof rounds_within_range(amount.exact(), nearest, curve)
  nearest
}

pub fn Need.to_float(self) -> F64 {
  match self {
    :small(amount) => F64(amount.numerator) / F64(amount.denominator)
    :large(amount) => exact.to_float(amount.numerator, amount.denominator)
  }
}

pub spec fn is_in_range(amount: ExactAmount, curve: Curve) -> Bool {
  curve.darkest() * amount.denominator <= amount.numerator <= curve.brightest() * amount.denominator
}

// The nearest whole number, with halves going up.
pub spec fn rounded(amount: ExactAmount) -> Int {
  (top, bottom) = (2 * amount.numerator + amount.denominator, 2 * amount.denominator)
  if top % bottom < 0 { top / bottom - 1 } else { top / bottom }
}

proof fn rounds_within_range(amount: ExactAmount, nearest: Int, curve: Curve) {
  require is_in_range(amount, curve)
  require -amount.denominator
    < 2 * (nearest * amount.denominator - amount.numerator)
    <= amount.denominator
  claim nearest == rounded(amount) and curve.darkest() <= nearest <= curve.brightest()
}
