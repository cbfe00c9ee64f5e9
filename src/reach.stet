// A screen's reach is the brightest shared white that it can show, in whole cd/m².
import big { Integer }
import ./curve { Curve }
import ./exact { ExactAmount, FineAmount, amount_for }
import ./screen { Screen }
import ./shared_screen { SharedScreen, shared_color, white_signal }

// It's none if there's no highest, since that white needs no positive amount of any channel.
pub type Reach = Integer?

// The shared screen's own brightness makes no difference.
pub fn reach_of(screen: Screen, shared: SharedScreen) -> Reach {
  claim is_reach(result, screen, shared)

  amounts = shared.color_of(white_signal).unmix(screen.matrix)
  red = channel_reach(screen.curves[0], amounts[0], shared.white)
  green = channel_reach(screen.curves[1], amounts[1], shared.white)
  blue = channel_reach(screen.curves[2], amounts[2], shared.white)
  lower(lower(red, green), blue)
}

// The channel needs this amount for a white of that many cd/m².
fn channel_reach(curve: Curve, amount: FineAmount, white: Integer) -> Reach {
  if amount.numerator.sign() <= 0 { return none }
  room = amount.denominator.mul(white).mul_int(curve.brightest())
  room.div_rem_floor(amount.numerator)?.quotient
}

pub fn lower(take a: Reach, take b: Reach) -> Reach {
  first = a else return b
  if is_below(b, first) { b } else { first }
}

pub fn is_below(reach: Reach, white: Integer) -> Bool {
  reach is some(highest) and highest.compare(white) < 0
}

// The screen can show each whole white up to its reach, and none above it.
pub spec fn is_reach(reach: Reach, screen: Screen, shared: SharedScreen) -> Bool {
  every white: Int {
    if white >= 1 { can_reach(screen, shared, white) == covers(reach, white) }
  }
}

pub spec fn covers(reach: Reach, white: Int) -> Bool {
  highest = reach else return true
  white <= highest.value()
}

// If the shared white had this many cd/m², it would need no channel above its curve's top.
pub spec fn can_reach(screen: Screen, shared: SharedScreen, white: Int) -> Bool {
  color = shared_color(shared.first, shared.shares, white, white_signal)
  every channel in 0..3 {
    is_within_top(amount_for(color, screen.matrix, channel), screen.curves[channel])
  }
}

spec fn is_within_top(amount: ExactAmount, curve: Curve) -> Bool {
  amount.numerator <= curve.brightest() * amount.denominator
}
