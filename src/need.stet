// The light that a color needs of one channel, and how that stands against the channel's range.
import ./big_amount { BigAmount }
import ./curve { Curve, Light }
import ./matrix { QuickAmount }
import ./spec_amount { SpecAmount }

// Both are exact. A real screen's colors only need the quick kind, and a shared one's the big.
pub type Need = quick(QuickAmount) | big(BigAmount)

pub spec fn Need.to_spec(self) -> SpecAmount {
  match self {
    :quick(amount) => spec_amount.of_amount(amount)
    :big(amount) => amount.to_spec()
  }
}

pub type Fit = below | within | above

pub inline fn Need.fit(self, curve: Curve) -> Fit {
  claim (result is :within) == is_in_range(@to_spec(), curve)

  match self {
    :quick(amount) => {
      if amount.numerator < amount.denominator * curve.darkest() { return :below }
      if amount.numerator > amount.denominator * curve.brightest() { return :above }
    }
    :big(amount) => {
      if amount.compare(curve.darkest()) < 0 { return :below }
      if amount.compare(curve.brightest()) > 0 { return :above }
    }
  }

  :within
}

// Returns the light in the channel's range that's nearest to the need.
pub fn Need.clip(self, curve: Curve) -> Light {
  claim result == max(curve.darkest(), min(rounded(@to_spec()), curve.brightest()))

  match @fit(curve) {
    :below => curve.darkest()
    :above => curve.brightest()
    :within => match self {
      :quick(amount) =>
        Light((2 * amount.numerator + amount.denominator) / (2 * amount.denominator))
      :big(amount) => nearest_light(amount, curve)
    }
  }
}

fn nearest_light(amount: BigAmount, curve: Curve) -> Light {
  proved require is_in_range(amount.to_spec(), curve)
  claim result == rounded(amount.to_spec()) and curve.darkest() <= result <= curve.brightest()

  (top, bottom) = (amount.numerator, amount.denominator)
  nearest = top.div_rounded(bottom, :half_up)?.to_int() else panic("a light is an Int")
  proof rounds_within_range(amount.to_spec(), nearest, curve)
  nearest
}

pub fn Need.to_float(self) -> F64 {
  match self {
    :quick(amount) => F64(amount.numerator) / F64(amount.denominator)
    :big(amount) => big_amount.to_float(amount.numerator, amount.denominator)
  }
}

pub spec fn is_in_range(amount: SpecAmount, curve: Curve) -> Bool {
  curve.darkest() * amount.denominator <= amount.numerator <= curve.brightest() * amount.denominator
}

// The nearest whole number, with halves going up.
pub spec fn rounded(amount: SpecAmount) -> Int {
  (top, bottom) = (2 * amount.numerator + amount.denominator, 2 * amount.denominator)
  if top % bottom < 0 { top / bottom - 1 } else { top / bottom }
}

proof fn rounds_within_range(amount: SpecAmount, nearest: Int, curve: Curve) {
  require is_in_range(amount, curve)
  require -amount.denominator
    < 2 * (nearest * amount.denominator - amount.numerator)
    <= amount.denominator
  claim nearest == rounded(amount) and curve.darkest() <= nearest <= curve.brightest()
}
