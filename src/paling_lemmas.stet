// The proofs about paling, none of which runs. Each of the two groups has its results first, and
// then the steps that they rest on.
part of paling

// 1. More white never hurts, so the shares that are enough run from the least one to 100%.

// Shares are enough just if each is at least the least one, or its primary is never lit.
pub proof fn enough_is_at_least_the_least(
  screens: [Screen],
  first: Screen,
  shares: [Share; 3],
  least: [Share; 3],
) {
  require are_least(least, screens, first.matrix)
  claim (every screen in screens { mixes_lit(screen, first, shares) }) == every channel in 0..3 {
    shares[channel] >= least[channel] or first.curves[channel].brightest() == 0
  }

  matrix = first.matrix
  least_is_at_most_all(least, screens, matrix)
  more_white_is_still_enough(screens, matrix, matrix.red)
  more_white_is_still_enough(screens, matrix, matrix.green)
  more_white_is_still_enough(screens, matrix, matrix.blue)
}

// If there are least shares, no screen needs more than 100%.
pub proof fn least_is_at_most_all(shares: [Share; 3], screens: [Screen], first_matrix: Matrix) {
  require are_least(shares, screens, first_matrix)
  claim every screen in screens { mixes_all(screen, first_matrix, [10_000; 3]) } by {
    all_white_is_enough_if_any_is(screen, first_matrix, shares)
  }
}

// Nobody is told that 100% isn't enough, when less would have been.
pub proof fn all_white_is_enough_if_any_is(
  screen: Screen,
  first_matrix: Matrix,
  shares: [Share; 3],
) {
  require mixes_all(screen, first_matrix, shares)
  claim mixes_all(screen, first_matrix, [10_000; 3])

  each_step_adds_white(screen, first_matrix, first_matrix.red, shares[0])
  each_step_adds_white(screen, first_matrix, first_matrix.green, shares[1])
  each_step_adds_white(screen, first_matrix, first_matrix.blue, shares[2])
  each_step_adds_white(screen, first_matrix, first_matrix.red, 10_000)
  each_step_adds_white(screen, first_matrix, first_matrix.green, 10_000)
  each_step_adds_white(screen, first_matrix, first_matrix.blue, 10_000)

  // The primaries add up to white, so white needs no negative amount either.
  prove every channel in 0..3 { needed(screen, first_matrix, [0; 3], 1, channel) >= 0 } by {
    amounts_add_up(
      paler_spec_color(first_matrix, [0; 3], 10_000),
      1,
      paler_spec_color(first_matrix, first_matrix.red, 0),
      1,
      paler_spec_color(first_matrix, first_matrix.green, 0),
      1,
      paler_spec_color(first_matrix, first_matrix.blue, 0),
      screen.matrix,
      channel,
    )
    each_step_adds_white(screen, first_matrix, [0; 3], 10_000)
    prove needed(screen, first_matrix, [0; 3], 0, channel) == 0
  }
}

// So `least_share`'s search may halve its range.
proof fn more_white_is_still_enough(screens: [Screen], first_matrix: Matrix, primary: Primary) {
  require every screen in screens { mixes(screen, first_matrix, primary, 10_000) }
  claim every screen in screens {
    every less: Share, more: Share {
      if less <= more and mixes(screen, first_matrix, primary, less) {
        mixes(screen, first_matrix, primary, more)
      }
    }
  } by {
    every_share_between(screen, first_matrix, primary)
  }
}

proof fn every_share_between(screen: Screen, first_matrix: Matrix, primary: Primary) {
  require mixes(screen, first_matrix, primary, 10_000)
  claim every less: Share, more: Share {
    if less <= more and mixes(screen, first_matrix, primary, less) {
      mixes(screen, first_matrix, primary, more)
    }
  } by {
    each_step_adds_white(screen, first_matrix, primary, less)
    each_step_adds_white(screen, first_matrix, primary, more)
    each_step_adds_white(screen, first_matrix, primary, 10_000)
  }
}

// Each step adds the same amount, which is what white itself needs.
proof fn each_step_adds_white(screen: Screen, first_matrix: Matrix, primary: Primary, share: Int) {
  claim every channel in 0..3 {
    needed(screen, first_matrix, primary, share, channel)
      == needed(screen, first_matrix, primary, 0, channel)
        + share * needed(screen, first_matrix, [0; 3], 1, channel)
  } by {
    (own, white) =
      (paler_spec_color(first_matrix, primary, 0), paler_spec_color(first_matrix, [0; 3], 1))
    paled = paler_spec_color(first_matrix, primary, share)
    amounts_add_up(paled, 1, own, share, white, 0, white, screen.matrix, channel)
  }
}

// 2. Every shared color is a mix of the shared primaries, so they decide what's clipped.

// If a screen can mix the shared primaries, no color needs less than none, or more than white does.
pub proof fn white_needs_the_most(
  screen: Screen,
  shared: SharedScreen,
  signal: Signal,
  channel: Int,
) {
  require mixes_lit(screen, shared.first, shared.shares), 0 <= channel < 3
  claim 0
    <= amount_for(shared.spec_color(signal), screen.matrix, channel).numerator
    <= amount_for(shared.spec_color(white_signal), screen.matrix, channel).numerator

  curves = shared.first.curves
  curve.light_stays_in_range(curves[0])
  curve.light_stays_in_range(curves[1])
  curve.light_stays_in_range(curves[2])

  // Both needs are sums of the primaries' needs, and white has the most light of each.
  needs_follow_the_lights(screen, shared, signal, channel)
  needs_follow_the_lights(screen, shared, white_signal, channel)
  prove 0
    <= mixed_need(screen, shared, signal, channel)
    <= mixed_need(screen, shared, white_signal, channel)
}

// A lit primary that a screen can't mix is one of the shared screen's colors, if the others go out.
pub proof fn a_primary_needs_less_than_none(screen: Screen, shared: SharedScreen) {
  require not mixes_lit(screen, shared.first, shared.shares)
  require every curve in shared.first.curves { curve.samples[0] == 0 }
  claim needs_less_than_none(screen, shared, [65_535, 0, 0])
    or needs_less_than_none(screen, shared, [0, 65_535, 0])
    or needs_less_than_none(screen, shared, [0, 0, 65_535])

  (matrix, curves, shares) = (shared.first.matrix, shared.first.curves, shared.shares)
  curve.light_stays_in_range(curves[0])
  curve.light_stays_in_range(curves[1])
  curve.light_stays_in_range(curves[2])
  prove every channel in 0..3 {
    mixed_need(screen, shared, [65_535, 0, 0], channel)
        == curves[0].brightest() * needed(screen, matrix, matrix.red, shares[0], channel)
      and mixed_need(screen, shared, [0, 65_535, 0], channel)
        == curves[1].brightest() * needed(screen, matrix, matrix.green, shares[1], channel)
      and mixed_need(screen, shared, [0, 0, 65_535], channel)
        == curves[2].brightest() * needed(screen, matrix, matrix.blue, shares[2], channel)
  }

  needs_keep_their_sign(screen, shared, [65_535, 0, 0])
  needs_keep_their_sign(screen, shared, [0, 65_535, 0])
  needs_keep_their_sign(screen, shared, [0, 0, 65_535])
}

spec fn needs_less_than_none(screen: Screen, shared: SharedScreen, signal: Signal) -> Bool {
  any channel in 0..3 {
    amount_for(shared.spec_color(signal), screen.matrix, channel).numerator < 0
  }
}

proof fn needs_keep_their_sign(screen: Screen, shared: SharedScreen, signal: Signal) {
  claim every channel in 0..3 {
    if mixed_need(screen, shared, signal, channel) < 0 {
      amount_for(shared.spec_color(signal), screen.matrix, channel).numerator < 0
    }
  } by {
    needs_follow_the_lights(screen, shared, signal, channel)
  }
}

proof fn needs_follow_the_lights(
  screen: Screen,
  shared: SharedScreen,
  signal: Signal,
  channel: Int,
) {
  claim amount_for(shared.spec_color(signal), screen.matrix, channel).numerator
    == shared.white.value() * candela * mixed_need(screen, shared, signal, channel)

  (first_matrix, curves, shares) = (shared.first.matrix, shared.first.curves, shared.shares)
  gain = shared.white.value() * candela
  amounts_add_up(
    shared.spec_color(signal),
    gain * curves[0].light(signal[0]),
    paler_spec_color(first_matrix, first_matrix.red, shares[0]),
    gain * curves[1].light(signal[1]),
    paler_spec_color(first_matrix, first_matrix.green, shares[1]),
    gain * curves[2].light(signal[2]),
    paler_spec_color(first_matrix, first_matrix.blue, shares[2]),
    screen.matrix,
    channel,
  )
}

// What each shared primary needs of the channel, times that primary's light in the signal.
spec fn mixed_need(screen: Screen, shared: SharedScreen, signal: Signal, channel: Int) -> Int {
  (first_matrix, curves, shares) = (shared.first.matrix, shared.first.curves, shared.shares)
  curves[0].light(signal[0]) * needed(screen, first_matrix, first_matrix.red, shares[0], channel)
    + curves[1].light(signal[1]) * needed(
      screen,
      first_matrix,
      first_matrix.green,
      shares[1],
      channel,
    )
    + curves[2].light(signal[2]) * needed(
      screen,
      first_matrix,
      first_matrix.blue,
      shares[2],
      channel,
    )
}
