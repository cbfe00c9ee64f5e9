// Finds how much white the first screen's red, green and blue each need, for every screen to be
// able to show them. The code comes first, and then the terms of its claims.
part paling_lemmas

import ./curve
import ./likeness { candela }
import ./matrix { Matrix, Primary }
import ./screen { Screen, Signal }
import ./shared_screen { Share, SharedScreen, paler, paler_primary, white_signal, whole_share }
import ./spec_amount { SpecColor, amount_for, amounts_add_up }

// Whether 100% of white isn't enough for this screen to show one of the first's primaries.
pub fn needs_more_than_all_white(screen: Screen, first_matrix: Matrix) -> Bool {
  claim result == not mixes_all(screen, first_matrix, [10_000; 3])

  not (can_mix(screen, first_matrix, first_matrix.red, whole_share)
    and can_mix(screen, first_matrix, first_matrix.green, whole_share)
    and can_mix(screen, first_matrix, first_matrix.blue, whole_share))
}

// Whether these shares leave a color that needs a negative amount on this screen. A primary that
// the first screen never lights is in no color.
pub fn needs_more_than_pinned(screen: Screen, first: Screen, shares: [Share; 3]) -> Bool {
  claim result == not mixes_lit(screen, first, shares)

  (matrix, curves) = (first.matrix, first.curves)
  (curves[0].brightest() > 0 and not can_mix(screen, matrix, matrix.red, shares[0]))
    or (curves[1].brightest() > 0 and not can_mix(screen, matrix, matrix.green, shares[1]))
    or (curves[2].brightest() > 0 and not can_mix(screen, matrix, matrix.blue, shares[2]))
}

pub fn least_shares(screens: [Screen], first_matrix: Matrix) -> [Share; 3] {
  proved require every screen in screens { mixes_all(screen, first_matrix, [10_000; 3]) }
  claim are_least(result, screens, first_matrix)

  [
    least_share(screens, first_matrix, first_matrix.red),
    least_share(screens, first_matrix, first_matrix.green),
    least_share(screens, first_matrix, first_matrix.blue),
  ]
}

fn least_share(screens: [Screen], first_matrix: Matrix, primary: Primary) -> Share {
  proved require every screen in screens { mixes(screen, first_matrix, primary, 10_000) }
  claim is_least(result, screens, first_matrix, primary)

  proof more_white_is_still_enough(screens, first_matrix, primary)
  whole_share.partition_point(share => {
    not screens.all(screen => can_mix(screen, first_matrix, primary, share))
  })
}

fn can_mix(screen: Screen, first_matrix: Matrix, primary: Primary, share: Share) -> Bool {
  claim result == mixes(screen, first_matrix, primary, share)

  screen.matrix.unmix(paler(first_matrix, primary, share)).all(amount => amount.numerator >= 0)
}

pub spec fn are_least(shares: [Share; 3], screens: [Screen], first_matrix: Matrix) -> Bool {
  is_least(shares[0], screens, first_matrix, first_matrix.red)
    and is_least(shares[1], screens, first_matrix, first_matrix.green)
    and is_least(shares[2], screens, first_matrix, first_matrix.blue)
}

// This share is enough for every screen, and no smaller one is.
spec fn is_least(share: Int, screens: [Screen], first_matrix: Matrix, primary: Primary) -> Bool {
  (every screen in screens { mixes(screen, first_matrix, primary, share) })
    and every less in 0..share {
      any screen in screens { not mixes(screen, first_matrix, primary, less) }
    }
}

pub spec fn mixes_all(screen: Screen, first_matrix: Matrix, shares: [Share; 3]) -> Bool {
  mixes(screen, first_matrix, first_matrix.red, shares[0])
    and mixes(screen, first_matrix, first_matrix.green, shares[1])
    and mixes(screen, first_matrix, first_matrix.blue, shares[2])
}

// The screen mixes each primary that the first one ever lights.
pub spec fn mixes_lit(screen: Screen, first: Screen, shares: [Share; 3]) -> Bool {
  (matrix, curves) = (first.matrix, first.curves)
  (curves[0].brightest() == 0 or mixes(screen, matrix, matrix.red, shares[0]))
    and (curves[1].brightest() == 0 or mixes(screen, matrix, matrix.green, shares[1]))
    and (curves[2].brightest() == 0 or mixes(screen, matrix, matrix.blue, shares[2]))
}

// The screen needs no negative amount of any channel, for the primary with this share of white.
spec fn mixes(screen: Screen, first_matrix: Matrix, primary: Primary, share: Int) -> Bool {
  every channel in 0..3 { needed(screen, first_matrix, primary, share, channel) >= 0 }
}

// This is the numerator of an amount whose denominator is positive.
spec fn needed(
  screen: Screen,
  first_matrix: Matrix,
  primary: Primary,
  share: Int,
  channel: Int,
) -> Int {
  opaque
  amount_for(paler_spec_color(first_matrix, primary, share), screen.matrix, channel).numerator
}

spec fn paler_spec_color(first_matrix: Matrix, primary: Primary, share: Int) -> SpecColor {
  SpecColor {
    x: paler_primary(first_matrix, primary, share, 0),
    y: paler_primary(first_matrix, primary, share, 1),
    z: paler_primary(first_matrix, primary, share, 2),
    divisor: 10_000,
  }
}
