// Finds how much white the first screen's red, green and blue each need, for every screen to be
// able to show them.
import ./exact { ExactColor, amount_for }
import ./matrix { Matrix, Primary }
import ./screen { Screen }
import ./shared_screen { Share, paler, paler_primary, whole_share }

// Whether 100% of white isn't enough for this screen to show one of the first's primaries.
pub fn falls_short(screen: Screen, first: Matrix) -> Bool {
  claim result == not mixes_all(screen, first, [10_000; 3])

  not (can_mix(screen, first, first.red, whole_share)
    and can_mix(screen, first, first.green, whole_share)
    and can_mix(screen, first, first.blue, whole_share))
}

pub fn least_shares(screens: [Screen], first: Matrix) -> [Share; 3] {
  proved require every screen in screens { mixes_all(screen, first, [10_000; 3]) }
  claim are_least(result, screens, first)

  [
    least_share(screens, first, first.red),
    least_share(screens, first, first.green),
    least_share(screens, first, first.blue),
  ]
}

fn least_share(screens: [Screen], first: Matrix, primary: Primary) -> Share {
  proved require every screen in screens { mixes(screen, first, primary, 10_000) }
  claim is_least(result, screens, first, primary)

  whole_share.partition_point(share => {
    not screens.all(screen => can_mix(screen, first, primary, share))
  })
}

fn can_mix(screen: Screen, first: Matrix, primary: Primary, share: Share) -> Bool {
  claim result == mixes(screen, first, primary, share)

  screen.matrix.unmix(paler(first, primary, share)).all(amount => amount.numerator >= 0)
}

pub spec fn are_least(shares: [Share; 3], screens: [Screen], first: Matrix) -> Bool {
  is_least(shares[0], screens, first, first.red)
    and is_least(shares[1], screens, first, first.green)
    and is_least(shares[2], screens, first, first.blue)
}

// This share is enough for every screen, and no smaller one is.
spec fn is_least(share: Int, screens: [Screen], first: Matrix, primary: Primary) -> Bool {
  (every screen in screens { mixes(screen, first, primary, share) }) and every less in 0..share {
    any screen in screens { not mixes(screen, first, primary, less) }
  }
}

pub spec fn mixes_all(screen: Screen, first: Matrix, shares: [Share; 3]) -> Bool {
  mixes(screen, first, first.red, shares[0])
    and mixes(screen, first, first.green, shares[1])
    and mixes(screen, first, first.blue, shares[2])
}

// The screen needs no negative amount of any channel, for the primary with this share of white.
spec fn mixes(screen: Screen, first: Matrix, primary: Primary, share: Int) -> Bool {
  every channel in 0..3 {
    amount_for(paler_exact(first, primary, share), screen.matrix, channel).numerator >= 0
  }
}

spec fn paler_exact(first: Matrix, primary: Primary, share: Int) -> ExactColor {
  ExactColor {
    xyz: [
      paler_primary(first, primary, share, 0),
      paler_primary(first, primary, share, 1),
      paler_primary(first, primary, share, 2),
    ],
    divisor: 10_000,
  }
}
