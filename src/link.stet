// Links two screens: finds the signals that make the target show what the source shows.
import ./curve { Curve, Drive, Light, light_stays_in_range }
import ./grid { Grid }
import ./likeness { looks_same }
import ./matrix { Amount, unmixing_undoes_mixing }
import ./screen { Screen, Signal }

pub data Link { source: Screen, target: Screen }

pub type Table {
  pub readonly link: Link,
  pub readonly grid: Grid,
  // The corrected signal for each of the grid's colors.
  pub readonly entries: List<Signal>,
  // The positions of the entries that were clipped.
  pub readonly clipped: List<Size>,
  // The positions of those that are in range and still don't match, since a curve of the target
  // jumps over the light that they need.
  pub readonly missed: List<Size>,
}
  claim every index in @clipped { index < @entries.size }
  claim every index in @missed { index < @entries.size }
  claim @entries.size == @grid.size()
  claim every index, entry in @entries { @link.is_best(@grid.signal(index), entry) }

  // Each color that's out of the target's range is listed once, and no other is.
  claim @clipped == @link.out_of_range(@grid)

  // Each color that's in range and looks different is listed once, and no other is.
  claim @missed == @link.between_steps(@grid, @entries)

  // A color that's on neither list looks the same on both screens.
  claim every index, entry in @entries {
    @clipped.has(index) or @missed.has(index) or @link.agrees(@grid.signal(index), entry)
  }

pub fn Table.new(take link: Link, grid: Grid) -> Table {
  claim result.link == old link and result.grid == grid

  var entries = List<Signal>(), clipped = List<Size>(), missed = List<Size>()
  entries.reserve(grid.size())
  for index in 0..grid.size() {
    invariant entries.size == index

    // These are the claims about the two lists, for the entries so far.
    invariant clipped == range_list(0, index).filter(done => not link.can_show(grid.signal(done)))
    invariant missed == range_list(0, index).filter(done => link.misses(grid, entries, done))

    correction = link.correct(grid.signal(index))
    entries.push(correction.signal)
    match correction.outcome {
      :matched => {}
      :clipped => clipped.push(index)
      :missed => missed.push(index)
    }
  }

  Table { link, grid, entries, clipped, missed }
}

// Returns the light that each of the target's channels needs, to match the source's color.
pub fn Link.needs(self, signal: Signal) -> [Amount; 3] {
  claim @target.matrix.makes(result, @source.color_of(signal))

  @target.matrix.unmix(@source.color_of(signal))
}

// Where an amount of light stands against a channel's range.
pub type Fit = below | within | above

pub fn fit(amount: Amount, curve: Curve) -> Fit {
  if amount.numerator < amount.denominator * curve.darkest() { return :below }
  if amount.numerator > amount.denominator * curve.brightest() { return :above }
  :within
}

data Correction { signal: Signal, outcome: Outcome }

type Outcome = matched | clipped | missed

fn Link.correct(self, signal: Signal) -> Correction {
  claim (result.outcome is :clipped) == not @can_show(signal)
  claim (result.outcome is :matched) == (@can_show(signal) and @agrees(signal, result.signal))
  claim @is_best(signal, result.signal)

  needs = @needs(signal)
  curves = @target.curves
  corrected = [
    best_drive(curves[0], needs[0], signal[0]),
    best_drive(curves[1], needs[1], signal[1]),
    best_drive(curves[2], needs[2], signal[2]),
  ]
  is_clipped = [0, 1, 2].any(channel => fit(needs[channel], curves[channel]) is not :within)
  if is_clipped { return Correction { signal: corrected, outcome: :clipped } }

  is_match = likeness.is_match(@source.color_of(signal), @target.color_of(corrected))
  Correction { signal: corrected, outcome: if is_match { :matched } else { :missed } }
}

fn best_drive(curve: Curve, amount: Amount, uncorrected: Drive) -> Drive {
  claim curve.is_nearest(result, rounded(amount))

  proof light_stays_in_range(curve)
  curve.drive_for(clip(amount, curve), uncorrected)
}

// Returns the light in the channel's range that's nearest to the amount.
fn clip(amount: Amount, curve: Curve) -> Light {
  claim result == max(curve.darkest(), min(rounded(amount), curve.brightest()))

  match fit(amount, curve) {
    :below => curve.darkest()
    :above => curve.brightest()
    :within => Light((2 * amount.numerator + amount.denominator) / (2 * amount.denominator))
  }
}

// The positions of the sampled colors that are outside the target's range.
pub spec fn Link.out_of_range(self, grid: Grid) -> List<Int> {
  range_list(0, grid.size()).filter(index => not @can_show(grid.signal(index)))
}

// The positions of those that are inside it, and that these entries still show differently.
pub spec fn Link.between_steps(self, grid: Grid, entries: [Signal]) -> List<Int> {
  range_list(0, grid.size()).filter(index => @misses(grid, entries, index))
}

// Each channel of the target can give the light that's needed of it.
spec fn Link.can_show(self, signal: Signal) -> Bool {
  opaque
  every channel in 0..3 {
    is_in_range(@needs(signal)[channel], @target.curves[channel])
  }
}

spec fn is_in_range(amount: Amount, curve: Curve) -> Bool {
  curve.darkest() * amount.denominator <= amount.numerator <= curve.brightest() * amount.denominator
}

// The target, when it's sent the corrected signal, looks the same as the source.
spec fn Link.agrees(self, signal: Signal, corrected: Signal) -> Bool {
  opaque
  looks_same(@source.color_of(signal), @target.color_of(corrected))
}

// The color at this position is in range, but its entry doesn't make the screens agree.
spec fn Link.misses(self, grid: Grid, entries: [Signal], index: Size) -> Bool {
  entries.get(index) is some(entry)
    and @can_show(grid.signal(index))
    and not @agrees(grid.signal(index), entry)
}

// In each channel, no other drive comes nearer to the light that's needed.
spec fn Link.is_best(self, signal: Signal, corrected: Signal) -> Bool {
  opaque
  every channel in 0..3 {
    @target.curves[channel].is_nearest(corrected[channel], rounded(@needs(signal)[channel]))
  }
}

// The nearest whole number, with halves going up.
spec fn rounded(amount: Amount) -> Int {
  (top, bottom) = (2 * amount.numerator + amount.denominator, 2 * amount.denominator)
  if top % bottom < 0 { top / bottom - 1 } else { top / bottom }
}

// There are no false alarms: if any signal makes the target show a color, that color isn't listed.
pub proof fn a_matching_color_is_never_clipped(link: Link, signal: Signal, matching: Signal) {
  require link.target.color_of(matching) == link.source.color_of(signal)
  claim link.can_show(signal)

  lights = link.target.lights(matching)
  unmixing_undoes_mixing(link.target.matrix, lights)
  needs = link.needs(signal)
  prove every channel in 0..3 { is_in_range(needs[channel], link.target.curves[channel]) } by {
    whole_amount_is_in_range(needs[channel], link.target.curves[channel], lights[channel])
  }
}

// Nor is such a color missed, since its entry shows exactly that color.
pub proof fn a_matching_color_is_never_missed(
  link: Link,
  signal: Signal,
  matching: Signal,
  entry: Signal,
) {
  require link.target.color_of(matching) == link.source.color_of(signal)
  require link.is_best(signal, entry)
  claim link.target.color_of(entry) == link.source.color_of(signal)
  claim link.agrees(signal, entry)

  lights = link.target.lights(matching)
  unmixing_undoes_mixing(link.target.matrix, lights)
  needs = link.needs(signal)
  prove every channel in 0..3 {
    link.target.curves[channel].light(entry[channel]) == lights[channel]
  } by {
    whole_amount_is_met(
      needs[channel],
      link.target.curves[channel],
      matching[channel],
      entry[channel],
    )
  }
}

proof fn whole_amount_is_met(amount: Amount, curve: Curve, exact: Drive, nearest: Drive) {
  require amount.numerator == curve.light(exact) * amount.denominator
  require curve.is_nearest(nearest, rounded(amount))
  claim curve.light(nearest) == curve.light(exact)
}

proof fn whole_amount_is_in_range(amount: Amount, curve: Curve, light: Light) {
  require amount.numerator == light * amount.denominator
  require curve.darkest() <= light <= curve.brightest()
  claim is_in_range(amount, curve)
}
