// A screen's reach is the brightest shared white that it can show, in whole cd/m².
import big { Integer }
import ./big_amount { BigAmount }
import ./curve { Curve }
import ./screen { Screen }
import ./shared_screen { SharedScreen, White, shared_color, white_signal }
import ./spec_amount { SpecAmount, amount_for, amounts_add_up }

// It's none if there's no highest, since that white needs no positive amount of any channel.
pub type Reach = Integer?

// The shared screen's own brightness makes no difference.
pub fn reach_of(screen: Screen, shared: SharedScreen) -> Reach {
  claim is_reach(result, screen, shared)

  amounts = shared.color_of(white_signal).unmix(screen.matrix)
  red = channel_reach(screen.curves[0], amounts[0], shared.white)
  green = channel_reach(screen.curves[1], amounts[1], shared.white)
  blue = channel_reach(screen.curves[2], amounts[2], shared.white)
  prove every white: White {
    can_reach(screen, shared, white)
      == (covers(red, white) and covers(green, white) and covers(blue, white))
  } by {
    needs_grow_with_white(screen, shared, white.value(), 0)
    needs_grow_with_white(screen, shared, white.value(), 1)
    needs_grow_with_white(screen, shared, white.value(), 2)
  }

  lower(lower(red, green), blue)
}

// The channel needs this amount for a white of that many cd/m².
fn channel_reach(curve: Curve, amount: BigAmount, white: White) -> Reach {
  claim every other: White {
    covers(result, other) == fits_if_scaled(amount.to_spec(), other.value(), white.value(), curve)
  }

  if amount.numerator.sign() <= 0 { return none }
  room = amount.denominator.mul(white).mul_int(curve.brightest())
  room.div_rem_floor(amount.numerator)?.quotient
}

pub fn lower(take a: Reach, take b: Reach) -> Reach {
  claim result == old a or result == old b
  claim every white: White {
    covers(result, white) == (covers(old a, white) and covers(old b, white))
  }

  first = a else return b
  if is_below(b, first) { b } else { first }
}

pub fn is_below(reach: Reach, white: Integer) -> Bool {
  reach is some(highest) and highest.compare(white) < 0
}

// The screen can show each whole white up to its reach, and none above it.
pub spec fn is_reach(reach: Reach, screen: Screen, shared: SharedScreen) -> Bool {
  opaque
  every white: White { can_reach(screen, shared, white) == covers(reach, white) }
}

// A reach holds for that shared screen at any brightness.
pub proof fn reach_decides(
  reach: Reach,
  screen: Screen,
  shared: SharedScreen,
  other: SharedScreen,
) {
  require is_reach(reach, screen, shared),
    other.first == shared.first,
    other.shares == shared.shares
  claim can_reach(screen, other, other.white) == covers(reach, other.white)
  claim is_reach(reach, screen, other)

  unfold is_reach(reach, screen, shared)
}

pub spec fn covers(reach: Reach, white: Integer) -> Bool {
  highest = reach else return true
  white.value() <= highest.value()
}

// If the shared white had this many cd/m², it would need no channel above its curve's top.
pub spec fn can_reach(screen: Screen, shared: SharedScreen, white: Integer) -> Bool {
  opaque
  color = shared_color(shared.first, shared.shares, white.value(), white_signal)
  every channel in 0..3 {
    is_within_top(amount_for(color, screen.matrix, channel), screen.curves[channel])
  }
}

spec fn is_within_top(amount: SpecAmount, curve: Curve) -> Bool {
  amount.numerator <= curve.brightest() * amount.denominator
}

// The amount is within the curve's top, once it's multiplied by one number and divided by another.
spec fn fits_if_scaled(amount: SpecAmount, times: Int, over: Int, curve: Curve) -> Bool {
  opaque
  times * amount.numerator <= over * curve.brightest() * amount.denominator
}

proof fn needs_grow_with_white(screen: Screen, shared: SharedScreen, white: Int, channel: Int) {
  require 0 <= channel < 3

  spec color = shared_color(shared.first, shared.shares, white, white_signal)
  spec own = shared.spec_color(white_signal)
  claim is_within_top(amount_for(color, screen.matrix, channel), screen.curves[channel])
    == fits_if_scaled(
      amount_for(own, screen.matrix, channel),
      white,
      shared.white.value(),
      screen.curves[channel],
    )

  unit = shared_color(shared.first, shared.shares, 1, white_signal)
  amounts_add_up(color, white, unit, 0, unit, 0, unit, screen.matrix, channel)
  amounts_add_up(own, shared.white.value(), unit, 0, unit, 0, unit, screen.matrix, channel)
  prove amount_for(color, screen.matrix, channel).denominator
    == amount_for(own, screen.matrix, channel).denominator
}
