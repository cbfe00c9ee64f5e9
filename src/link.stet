// Links two screens: finds the signals that make the target show what the source shows.
import ./curve { Curve, Drive, Light, light_stays_in_range }
import ./grid { Grid }
import ./likeness { looks_same }
import ./need { Need, is_in_range, rounded }
import ./screen { Screen, Signal }
import ./source { Source }
import ./spec_amount { SpecAmount, amount_for, mixed_color_needs_its_lights }

pub data Link { source: Source, target: Screen }

pub type Table {
  pub readonly link: Link,
  pub readonly grid: Grid,
  // The corrected signal for each of the grid's colors.
  pub readonly entries: List<Signal>,
  // The positions of the entries that were clipped.
  pub readonly clipped: List<Size>,
  // The positions of those that are in range and still don't match, since a curve of the target
  // jumps over the light that they need.
  pub readonly missed: List<Size>,
}
  claim every index in @clipped { index < @entries.size }
  claim every index in @missed { index < @entries.size }
  claim @entries.size == @grid.size()
  claim every index, entry in @entries { @link.is_best(@grid.signal(index), entry) }

  // Each color that's out of the target's range is listed once, and no other is.
  claim @clipped == @link.out_of_range(@grid)

  // Each color that's in range and looks different is listed once, and no other is.
  claim @missed == @link.between_steps(@grid, @entries)

  // A color that's on neither list looks the same on both screens.
  claim every index, entry in @entries {
    @clipped.has(index) or @missed.has(index) or @link.agrees(@grid.signal(index), entry)
  }

pub fn Table.new(take link: Link, grid: Grid) -> Table {
  claim result.link == old link and result.grid == grid

  var entries = List<Signal>(), clipped = List<Size>(), missed = List<Size>()
  entries.reserve(grid.size())
  for index in 0..grid.size() {
    invariant entries.size == index

    // These are the claims about the two lists, for the entries so far.
    invariant clipped == range_list(0, index).filter(done => not link.can_show(grid.signal(done)))
    invariant missed == range_list(0, index).filter(done => link.misses(grid, entries, done))

    correction = link.correct(grid.signal(index))
    entries.push(correction.signal)
    match correction.outcome {
      :matched => {}
      :clipped => clipped.push(index)
      :missed => missed.push(index)
    }
  }

  Table { link, grid, entries, clipped, missed }
}

// Returns the light that each of the target's channels needs, to match the source's color.
pub fn Link.needs(self, signal: Signal) -> [Need; 3] {
  claim every channel in 0..3 { result[channel].to_spec() == @need(signal, channel) }

  @source.needs(signal, @target.matrix)
}

data Correction { signal: Signal, outcome: Outcome }

type Outcome = matched | clipped | missed

fn Link.correct(self, signal: Signal) -> Correction {
  claim (result.outcome is :clipped) == not @can_show(signal)
  claim (result.outcome is :matched) == (@can_show(signal) and @agrees(signal, result.signal))
  claim @is_best(signal, result.signal)

  needs = @needs(signal)
  curves = @target.curves
  corrected = [
    best_drive(curves[0], needs[0], signal[0]),
    best_drive(curves[1], needs[1], signal[1]),
    best_drive(curves[2], needs[2], signal[2]),
  ]
  is_clipped = [0, 1, 2].any(channel => needs[channel].fit(curves[channel]) is not :within)
  if is_clipped { return Correction { signal: corrected, outcome: :clipped } }

  is_match = @source.is_match(signal, @target.color_of(corrected))
  Correction { signal: corrected, outcome: if is_match { :matched } else { :missed } }
}

fn best_drive(curve: Curve, needed: Need, uncorrected: Drive) -> Drive {
  claim curve.is_nearest(result, rounded(needed.to_spec()))

  proof light_stays_in_range(curve)
  curve.drive_for(needed.clip(curve), uncorrected)
}

pub spec fn Link.need(self, signal: Signal, channel: Int) -> SpecAmount {
  amount_for(@source.spec_color(signal), @target.matrix, channel)
}

// The positions of the sampled colors that are outside the target's range.
pub spec fn Link.out_of_range(self, grid: Grid) -> List<Int> {
  range_list(0, grid.size()).filter(index => not @can_show(grid.signal(index)))
}

// The positions of those that are inside it, and that these entries still show differently.
pub spec fn Link.between_steps(self, grid: Grid, entries: [Signal]) -> List<Int> {
  range_list(0, grid.size()).filter(index => @misses(grid, entries, index))
}

// Each channel of the target can give the light that's needed of it.
pub spec fn Link.can_show(self, signal: Signal) -> Bool {
  opaque
  every channel in 0..3 { is_in_range(@need(signal, channel), @target.curves[channel]) }
}

// The target, when it's sent the corrected signal, looks the same as the source.
spec fn Link.agrees(self, signal: Signal, corrected: Signal) -> Bool {
  opaque
  looks_same(@source.spec_color(signal), @target.color_of(corrected))
}

// The color at this position is in range, but its entry doesn't make the screens agree.
spec fn Link.misses(self, grid: Grid, entries: [Signal], index: Size) -> Bool {
  entries.get(index) is some(entry)
    and @can_show(grid.signal(index))
    and not @agrees(grid.signal(index), entry)
}

// In each channel, no other drive comes nearer to the light that's needed.
spec fn Link.is_best(self, signal: Signal, corrected: Signal) -> Bool {
  opaque
  every channel in 0..3 {
    @target.curves[channel].is_nearest(corrected[channel], rounded(@need(signal, channel)))
  }
}

// The target shows exactly the source's color for the signal, when it's sent the other one.
spec fn Link.is_exact(self, signal: Signal, sent: Signal) -> Bool {
  wanted = @source.spec_color(signal)
  every axis in 0..3 {
    @target.color_of(sent)[axis] * wanted.divisor == wanted.along(axis)
  }
}

// There are no false alarms: if any signal makes the target show a color, that color isn't listed.
pub proof fn a_matching_color_is_never_clipped(link: Link, signal: Signal, matching: Signal) {
  require link.is_exact(signal, matching)
  claim link.can_show(signal)

  lights = link.target.lights(matching)
  mixed_color_needs_its_lights(link.source.spec_color(signal), link.target.matrix, lights)
}

// Nor is such a color missed, since its entry shows exactly that color.
pub proof fn a_matching_color_is_never_missed(
  link: Link,
  signal: Signal,
  matching: Signal,
  entry: Signal,
) {
  require link.is_exact(signal, matching)
  require link.is_best(signal, entry)
  claim link.is_exact(signal, entry)
  claim link.agrees(signal, entry)

  lights = link.target.lights(matching)
  mixed_color_needs_its_lights(link.source.spec_color(signal), link.target.matrix, lights)
  prove every channel in 0..3 {
    link.target.curves[channel].light(entry[channel]) == lights[channel]
  } by {
    whole_amount_is_met(
      link.need(signal, channel),
      link.target.curves[channel],
      matching[channel],
      entry[channel],
    )
  }
}

proof fn whole_amount_is_met(amount: SpecAmount, curve: Curve, matching: Drive, nearest: Drive) {
  require amount.denominator > 0, amount.numerator == curve.light(matching) * amount.denominator
  require curve.is_nearest(nearest, rounded(amount))
  claim curve.light(nearest) == curve.light(matching)
}
