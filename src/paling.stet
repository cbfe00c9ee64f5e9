// Finds how much white the first screen's red, green and blue each need, for every screen to be
// able to show them.
import ./curve
import ./exact { ExactColor, amount_for, amounts_add_up }
import ./likeness { candela }
import ./matrix { Matrix, Primary }
import ./screen { Screen, Signal }
import ./shared_screen { Share, SharedScreen, paler, paler_primary, white_signal, whole_share }

// Whether 100% of white isn't enough for this screen to show one of the first's primaries.
pub fn needs_more_than_all_white(screen: Screen, first_matrix: Matrix) -> Bool {
  claim result == not mixes_all(screen, first_matrix, [10_000; 3])

  not (can_mix(screen, first_matrix, first_matrix.red, whole_share)
    and can_mix(screen, first_matrix, first_matrix.green, whole_share)
    and can_mix(screen, first_matrix, first_matrix.blue, whole_share))
}

// Whether these shares leave a color that needs a negative amount on this screen. A primary that
// the first screen never lights is in no color.
pub fn needs_more_than_pinned(screen: Screen, first: Screen, shares: [Share; 3]) -> Bool {
  claim result == not mixes_lit(screen, first, shares)

  (matrix, curves) = (first.matrix, first.curves)
  (curves[0].brightest() > 0 and not can_mix(screen, matrix, matrix.red, shares[0]))
    or (curves[1].brightest() > 0 and not can_mix(screen, matrix, matrix.green, shares[1]))
    or (curves[2].brightest() > 0 and not can_mix(screen, matrix, matrix.blue, shares[2]))
}

pub fn least_shares(screens: [Screen], first_matrix: Matrix) -> [Share; 3] {
  proved require every screen in screens { mixes_all(screen, first_matrix, [10_000; 3]) }
  claim are_least(result, screens, first_matrix)

  [
    least_share(screens, first_matrix, first_matrix.red),
    least_share(screens, first_matrix, first_matrix.green),
    least_share(screens, first_matrix, first_matrix.blue),
  ]
}

fn least_share(screens: [Screen], first_matrix: Matrix, primary: Primary) -> Share {
  proved require every screen in screens { mixes(screen, first_matrix, primary, 10_000) }
  claim is_least(result, screens, first_matrix, primary)

  proof more_white_is_still_enough(screens, first_matrix, primary)
  whole_share.partition_point(share => {
    not screens.all(screen => can_mix(screen, first_matrix, primary, share))
  })
}

fn can_mix(screen: Screen, first_matrix: Matrix, primary: Primary, share: Share) -> Bool {
  claim result == mixes(screen, first_matrix, primary, share)

  screen.matrix.unmix(paler(first_matrix, primary, share)).all(amount => amount.numerator >= 0)
}

pub spec fn are_least(shares: [Share; 3], screens: [Screen], first_matrix: Matrix) -> Bool {
  is_least(shares[0], screens, first_matrix, first_matrix.red)
    and is_least(shares[1], screens, first_matrix, first_matrix.green)
    and is_least(shares[2], screens, first_matrix, first_matrix.blue)
}

// This share is enough for every screen, and no smaller one is.
spec fn is_least(share: Int, screens: [Screen], first_matrix: Matrix, primary: Primary) -> Bool {
  (every screen in screens { mixes(screen, first_matrix, primary, share) })
    and every less in 0..share {
      any screen in screens { not mixes(screen, first_matrix, primary, less) }
    }
}

pub spec fn mixes_all(screen: Screen, first_matrix: Matrix, shares: [Share; 3]) -> Bool {
  mixes(screen, first_matrix, first_matrix.red, shares[0])
    and mixes(screen, first_matrix, first_matrix.green, shares[1])
    and mixes(screen, first_matrix, first_matrix.blue, shares[2])
}

// The screen mixes each primary that the first one ever lights.
pub spec fn mixes_lit(screen: Screen, first: Screen, shares: [Share; 3]) -> Bool {
  (matrix, curves) = (first.matrix, first.curves)
  (curves[0].brightest() == 0 or mixes(screen, matrix, matrix.red, shares[0]))
    and (curves[1].brightest() == 0 or mixes(screen, matrix, matrix.green, shares[1]))
    and (curves[2].brightest() == 0 or mixes(screen, matrix, matrix.blue, shares[2]))
}

// The screen needs no negative amount of any channel, for the primary with this share of white.
spec fn mixes(screen: Screen, first_matrix: Matrix, primary: Primary, share: Int) -> Bool {
  every channel in 0..3 { needed(screen, first_matrix, primary, share, channel) >= 0 }
}

// This is the numerator of an amount whose denominator is positive.
spec fn needed(
  screen: Screen,
  first_matrix: Matrix,
  primary: Primary,
  share: Int,
  channel: Int,
) -> Int {
  opaque
  amount_for(paler_exact(first_matrix, primary, share), screen.matrix, channel).numerator
}

spec fn paler_exact(first_matrix: Matrix, primary: Primary, share: Int) -> ExactColor {
  ExactColor {
    x: paler_primary(first_matrix, primary, share, 0),
    y: paler_primary(first_matrix, primary, share, 1),
    z: paler_primary(first_matrix, primary, share, 2),
    divisor: 10_000,
  }
}

// So the search may halve its range.
proof fn more_white_is_still_enough(screens: [Screen], first_matrix: Matrix, primary: Primary) {
  require every screen in screens { mixes(screen, first_matrix, primary, 10_000) }
  claim every screen in screens {
    every less: Share, more: Share {
      if less <= more and mixes(screen, first_matrix, primary, less) {
        mixes(screen, first_matrix, primary, more)
      }
    }
  } by {
    every_share_between(screen, first_matrix, primary)
  }
}

proof fn every_share_between(screen: Screen, first_matrix: Matrix, primary: Primary) {
  require mixes(screen, first_matrix, primary, 10_000)
  claim every less: Share, more: Share {
    if less <= more and mixes(screen, first_matrix, primary, less) {
      mixes(screen, first_matrix, primary, more)
    }
  } by {
    each_step_adds_white(screen, first_matrix, primary, less)
    each_step_adds_white(screen, first_matrix, primary, more)
    each_step_adds_white(screen, first_matrix, primary, 10_000)
  }
}

// Each step adds the same amount, which is what white itself needs.
proof fn each_step_adds_white(screen: Screen, first_matrix: Matrix, primary: Primary, share: Int) {
  claim every channel in 0..3 {
    needed(screen, first_matrix, primary, share, channel)
      == needed(screen, first_matrix, primary, 0, channel)
        + share * needed(screen, first_matrix, [0; 3], 1, channel)
  } by {
    (own, white) = (paler_exact(first_matrix, primary, 0), paler_exact(first_matrix, [0; 3], 1))
    paled = paler_exact(first_matrix, primary, share)
    amounts_add_up(paled, 1, own, share, white, 0, white, screen.matrix, channel)
  }
}

// Nobody is told that 100% isn't enough, when less would have been.
pub proof fn all_white_is_enough_if_any_is(
  screen: Screen,
  first_matrix: Matrix,
  shares: [Share; 3],
) {
  require mixes_all(screen, first_matrix, shares)
  claim mixes_all(screen, first_matrix, [10_000; 3])

  each_step_adds_white(screen, first_matrix, first_matrix.red, shares[0])
  each_step_adds_white(screen, first_matrix, first_matrix.green, shares[1])
  each_step_adds_white(screen, first_matrix, first_matrix.blue, shares[2])
  each_step_adds_white(screen, first_matrix, first_matrix.red, 10_000)
  each_step_adds_white(screen, first_matrix, first_matrix.green, 10_000)
  each_step_adds_white(screen, first_matrix, first_matrix.blue, 10_000)

  // The primaries add up to white, so white needs no negative amount either.
  prove every channel in 0..3 { needed(screen, first_matrix, [0; 3], 1, channel) >= 0 } by {
    amounts_add_up(
      paler_exact(first_matrix, [0; 3], 10_000),
      1,
      paler_exact(first_matrix, first_matrix.red, 0),
      1,
      paler_exact(first_matrix, first_matrix.green, 0),
      1,
      paler_exact(first_matrix, first_matrix.blue, 0),
      screen.matrix,
      channel,
    )
    each_step_adds_white(screen, first_matrix, [0; 3], 10_000)
    prove needed(screen, first_matrix, [0; 3], 0, channel) == 0
  }
}

// If a screen can mix the shared primaries, no color needs less than none, or more than white does.
pub proof fn white_needs_the_most(
  screen: Screen,
  shared: SharedScreen,
  signal: Signal,
  channel: Int,
) {
  require mixes_lit(screen, shared.first, shared.shares), 0 <= channel < 3
  claim 0
    <= amount_for(shared.exact_color(signal), screen.matrix, channel).numerator
    <= amount_for(shared.exact_color(white_signal), screen.matrix, channel).numerator

  curves = shared.first.curves
  curve.light_stays_in_range(curves[0])
  curve.light_stays_in_range(curves[1])
  curve.light_stays_in_range(curves[2])

  // Both needs are sums of the primaries' needs, and white has the most light of each.
  needs_follow_the_lights(screen, shared, signal, channel)
  needs_follow_the_lights(screen, shared, white_signal, channel)
  prove 0
    <= mixed_need(screen, shared, signal, channel)
    <= mixed_need(screen, shared, white_signal, channel)
}

// A lit primary that a screen can't mix is one of the shared screen's colors, if the others go out.
pub proof fn a_primary_needs_less_than_none(screen: Screen, shared: SharedScreen) {
  require not mixes_lit(screen, shared.first, shared.shares)
  require every curve in shared.first.curves { curve.samples[0] == 0 }
  claim needs_less_than_none(screen, shared, [65_535, 0, 0])
    or needs_less_than_none(screen, shared, [0, 65_535, 0])
    or needs_less_than_none(screen, shared, [0, 0, 65_535])

  (matrix, curves, shares) = (shared.first.matrix, shared.first.curves, shared.shares)
  curve.light_stays_in_range(curves[0])
  curve.light_stays_in_range(curves[1])
  curve.light_stays_in_range(curves[2])
  prove every channel in 0..3 {
    mixed_need(screen, shared, [65_535, 0, 0], channel)
        == curves[0].brightest() * needed(screen, matrix, matrix.red, shares[0], channel)
      and mixed_need(screen, shared, [0, 65_535, 0], channel)
        == curves[1].brightest() * needed(screen, matrix, matrix.green, shares[1], channel)
      and mixed_need(screen, shared, [0, 0, 65_535], channel)
        == curves[2].brightest() * needed(screen, matrix, matrix.blue, shares[2], channel)
  }

  needs_keep_their_sign(screen, shared, [65_535, 0, 0])
  needs_keep_their_sign(screen, shared, [0, 65_535, 0])
  needs_keep_their_sign(screen, shared, [0, 0, 65_535])
}

spec fn needs_less_than_none(screen: Screen, shared: SharedScreen, signal: Signal) -> Bool {
  any channel in 0..3 {
    amount_for(shared.exact_color(signal), screen.matrix, channel).numerator < 0
  }
}

proof fn needs_keep_their_sign(screen: Screen, shared: SharedScreen, signal: Signal) {
  claim every channel in 0..3 {
    if mixed_need(screen, shared, signal, channel) < 0 {
      amount_for(shared.exact_color(signal), screen.matrix, channel).numerator < 0
    }
  } by {
    needs_follow_the_lights(screen, shared, signal, channel)
  }
}

spec fn mixed_need(screen: Screen, shared: SharedScreen, signal: Signal, channel: Int) -> Int {
  (first_matrix, curves, shares) = (shared.first.matrix, shared.first.curves, shared.shares)
  curves[0].light(signal[0]) * needed(screen, first_matrix, first_matrix.red, shares[0], channel)
    + curves[1].light(signal[1]) * needed(
      screen,
      first_matrix,
      first_matrix.green,
      shares[1],
      channel,
    )
    + curves[2].light(signal[2]) * needed(
      screen,
      first_matrix,
      first_matrix.blue,
      shares[2],
      channel,
    )
}

proof fn needs_follow_the_lights(
  screen: Screen,
  shared: SharedScreen,
  signal: Signal,
  channel: Int,
) {
  claim amount_for(shared.exact_color(signal), screen.matrix, channel).numerator
    == shared.white.value() * candela * mixed_need(screen, shared, signal, channel)

  (first_matrix, curves, shares) = (shared.first.matrix, shared.first.curves, shared.shares)
  gain = shared.white.value() * candela
  amounts_add_up(
    shared.exact_color(signal),
    gain * curves[0].light(signal[0]),
    paler_exact(first_matrix, first_matrix.red, shares[0]),
    gain * curves[1].light(signal[1]),
    paler_exact(first_matrix, first_matrix.green, shares[1]),
    gain * curves[2].light(signal[2]),
    paler_exact(first_matrix, first_matrix.blue, shares[2]),
    screen.matrix,
    channel,
  )
}

pub proof fn least_is_at_most_all(shares: [Share; 3], screens: [Screen], first_matrix: Matrix) {
  require are_least(shares, screens, first_matrix)
  claim every screen in screens { mixes_all(screen, first_matrix, [10_000; 3]) } by {
    all_white_is_enough_if_any_is(screen, first_matrix, shares)
  }
}

pub proof fn enough_is_at_least_the_least(
  screens: [Screen],
  first: Screen,
  shares: [Share; 3],
  least: [Share; 3],
) {
  require are_least(least, screens, first.matrix)
  claim (every screen in screens { mixes_lit(screen, first, shares) }) == every channel in 0..3 {
    shares[channel] >= least[channel] or first.curves[channel].brightest() == 0
  }

  matrix = first.matrix
  least_is_at_most_all(least, screens, matrix)
  more_white_is_still_enough(screens, matrix, matrix.red)
  more_white_is_still_enough(screens, matrix, matrix.green)
  more_white_is_still_enough(screens, matrix, matrix.blue)
}
