// Turns a colorimeter's readings into a screen's curves and matrix. The readings aren't smoothed:
// if they run backward, so does the curve, and linking is blocked.
part backward_readings, white_check

import csv
import ./curve { full_light, runs_backward }
import ./fixed
import ./matrix { Matrix, Primary, units_per_candela }
import ./profile { Profile }
import ./reading { Cell, Reading, is_nearest, mean, reading_units_per_candela, to_two_places }
import ./screen { is_linkable, stored_matrix, stored_numbers }
import ./tags { Channel }
import ./signature { Signature }

const full_level = 255

// Between two readings, a screen is taken to follow this usual power law.
const gamma = 2.2

type Level = Int where 0 <= it <= full_level

// A color that was sent to the screen, and the light that came back, in cd/m².
data Patch { red: Level, green: Level, blue: Level, x: Cell, y: Cell, z: Cell }

Patch is csv.Csv { x as "X", y as "Y", z as "Z" }

// How many channels were lit.
fn Patch.lit_count(self) -> Int { [@red, @green, @blue].count(level => level > 0) }

fn Patch.shows_only(self, channel: Channel, level: Level) -> Bool {
  claim result
    == ((@red, @green, @blue) == match channel {
      :red => (level, 0, 0)
      :green => (0, level, 0)
      :blue => (0, 0, level)
    })

  [@red, @green, @blue][Int(channel)] == level and @red + @green + @blue == level
}

pub type MeasurementError =
  | open_quote(line: Int)
  | no_black
  | no_full_level(Channel)
  | no_light(Channel)
  | too_large(Channel)

pub MeasurementError is Shown {
  fn text(self) -> Text {
    match self {
      :open_quote(line) =>
        "a cell can't hold a line break, but the quote on line {line} isn't closed there"
      :no_black => "black (0,0,0) wasn't measured"
      :no_full_level(channel) => "{channel.name} wasn't measured alone at level 255"
      :no_light(channel) => "{channel.name} at level 255 is no brighter than black"
      :too_large(channel) => "a reading of {channel.name} is too large for a profile's numbers"
    }
  }
}

pub data Calibration {
  curves: [List<i32>; 3],
  matrix: Matrix,
  // Patches that lit several channels, which say nothing about any one of them.
  unused_patches: Int,
  white_mismatch: WhiteMismatch?,
}

pub fn calibrate(csv_text: Str) -> Calibration {
  refuse_open_quotes(csv_text)
  calibrate_patches(csv.decode<Patch>(csv_text, ',', csv.RecordOptions { trim_cells: true }))
}

// A row is one line. CSV lets a quoted cell run on, and it would take in the rows that follow.
fn refuse_open_quotes(csv_text: Str) {
  for at, line in csv_text.lines() {
    if not line.has('"') { continue }

    // A lone CR breaks a line too. Any other fault in the line is left for `csv.decode` to refuse.
    (unbroken, _) = line.cut('\r')
    _ = csv.rows(unbroken, ',') catch e {
      if e.kind is :unclosed_quote { fail MeasurementError.open_quote(at + 1) }
    }
  }
}

fn calibrate_patches(patches: [Patch]) -> Calibration {
  claim if succeeds {
    every channel: Channel {
      lights_up(patches, channel)
        and follows_readings(result.curves[Int(channel)], patches, channel)
    }
  }

  claim if succeeds { is_white_mismatch(result.white_mismatch, patches) }

  red = Ramp(patches, :red)
  green = Ramp(patches, :green)
  blue = Ramp(patches, :blue)
  Calibration {
    curves: [red.samples(), green.samples(), blue.samples()],
    matrix: Matrix { red: red.primary, green: green.primary, blue: blue.primary },
    unused_patches: patches.count(patch => patch.lit_count() > 1),
    white_mismatch: find_white_mismatch(patches),
  }
}

// The channel is brighter at its full level than black is.
spec fn lights_up(patches: [Patch], channel: Channel) -> Bool {
  black = mean_reading(patches, channel, 0) else return false
  full = mean_reading(patches, channel, 255) else return false
  full.y > black.y
}

// There's a sample for each level, and where that level was measured, it's the measured light.
spec fn follows_readings(samples: [i32], patches: [Patch], channel: Channel) -> Bool {
  samples.size == 256 and samples[0] == 0 and every level in 1..256 {
    mean_reading(patches, channel, level) is none
      or is_measured_share(samples[level], patches, channel, level)
  }
}

// The sample says where the level's luminance lies between black's and the channel's full one.
spec fn is_measured_share(sample: Int, patches: [Patch], channel: Channel, level: Level) -> Bool {
  black = mean_reading(patches, channel, 0) else return false
  full = mean_reading(patches, channel, 255) else return false
  measured = mean_reading(patches, channel, level) else return false
  is_nearest(sample, (measured.y - black.y) * 100_000_000, full.y - black.y)
}

// Replaces a profile's curves and matrix.
pub fn Calibration.write_to(self, edit profile: Profile) {
  claim if (old profile).has_room(4, @byte_count()) { succeeds }
  claim if succeeds { @is_saved_in(profile) }
  claim if succeeds {
    profile.get(tags.matrix) == some(fixed.encode(@matrix.numbers())[..])
  }

  claim every other: Signature {
    tags.is_measured(other) or profile.get(other) == (old profile).get(other)
  }

  for channel in Channel.all {
    profile.set(tags.curve(channel), fixed.encode(@curves[Int(channel)]))
  }

  profile.set(tags.matrix, fixed.encode(@matrix.numbers()))
}

pub spec fn Calibration.byte_count(self) -> Int {
  4 * (@curves[0].size + @curves[1].size + @curves[2].size + 9)
}

pub spec fn Calibration.is_linkable(self) -> Bool {
  not @matrix.is_singular() and every channel: Channel { curve.is_usable(@curves[Int(channel)]) }
}

// Whoever reads the profile gets this matrix, and each channel's own curve.
pub spec fn Calibration.is_saved_in(self, profile: Profile) -> Bool {
  stored_matrix(profile) == some(@matrix) and every channel: Channel {
    stored_numbers(profile, tags.curve(channel)) == some(@curves[Int(channel)])
  }
}

// One channel's readings, with the glow of the black screen taken off. The steps are the measured
// levels above black, in order.
type Ramp { primary: Primary, steps: List<Step> }
  claim @steps.size > 0 and @steps[0].level > 0 and @steps[@steps.size - 1].level == full_level
  claim every at in 1..@steps.size { @steps[at - 1].level < @steps[at].level }

data Step { level: Level, light: i32 }

fn Ramp.new(patches: [Patch], channel: Channel) -> Ramp {
  claim if succeeds { lights_up(patches, channel) }
  claim if succeeds {
    every level in 1..256 { has_step(result.steps, patches, channel, level) }
  }

  black = mean_reading(patches, channel, 0) else fail MeasurementError.no_black
  full =
    mean_reading(patches, channel, full_level) else fail MeasurementError.no_full_level(channel)
  primary = [
    to_fixed(full.x - black.x, reading_units_per_candela, units_per_candela, channel),
    to_fixed(full.y - black.y, reading_units_per_candela, units_per_candela, channel),
    to_fixed(full.z - black.z, reading_units_per_candela, units_per_candela, channel),
  ]
  if full.y <= black.y { fail MeasurementError.no_light(channel) }

  var steps = List<Step>()
  for level in 1..full_level + 1 {
    // Each level so far that was measured has its step.
    invariant every done in 1..level { has_step(steps, patches, channel, done) }
    invariant every step in steps { 0 < step.level < level }

    measured = mean_reading(patches, channel, level) else continue
    light = to_fixed(measured.y - black.y, full.y - black.y, full_light, channel)
    steps.push(Step { level, light })
  }

  Ramp { primary, steps }
}

// If the level was measured, it has a step with that light.
spec fn has_step(steps: [Step], patches: [Patch], channel: Channel, level: Level) -> Bool {
  mean_reading(patches, channel, level) is none or any step in steps {
    step.level == level and is_measured_share(step.light, patches, channel, level)
  }
}

fn mean_reading(patches: [Patch], channel: Channel, level: Level) -> Reading? {
  mean_of(patches.filter(patch => patch.shows_only(channel, level)))
}

fn mean_of(repeats: [Patch]) -> Reading? {
  if repeats.is_empty() { return none }
  Reading {
    x: mean(repeats.map(patch => patch.x.units)),
    y: mean(repeats.map(patch => patch.y.units)),
    z: mean(repeats.map(patch => patch.z.units)),
  }
}

// Returns a fraction as one of a profile's numbers.
fn to_fixed(numerator: Int, denominator: Int, units_in_one: Int, channel: Channel) -> i32 {
  require denominator > 0
  claim if succeeds { is_nearest(result, numerator * units_in_one, denominator) }

  units = numerator.mul_div(units_in_one, denominator, :half_up)
    else fail MeasurementError.too_large(channel)
  i32.of(units) else fail MeasurementError.too_large(channel)
}

// Returns a sample for each of the 256 levels.
fn Ramp.samples(self) -> List<i32> {
  claim result.size == 256 and result[0] == 0
  claim every step in @steps { result[step.level] == step.light }

  var from = Step { level: 0, light: 0 }
  var samples: List<i32> = [from.light]
  for to in @steps {
    for level in from.level + 1..to.level { samples.push(light_between(from, to, level)) }
    samples.push(to.light)
    from = to
  }

  samples
}

fn light_between(from: Step, to: Step, level: Level) -> i32 {
  start = signed_power(F64(from.light), 1.0 / gamma)
  end = signed_power(F64(to.light), 1.0 / gamma)
  part = F64(level - from.level) / F64(to.level - from.level)
  light = signed_power(start + (end - start) * part, gamma)
  round_to_i32(light) else panic("it lies between two samples")
}

fn round_to_i32(value: F64) -> i32? { i32.of(try value.round().to_int()) }

// A reading that's darker than black has negative light.
fn signed_power(base: F64, exponent: F64) -> F64 {
  if base < 0.0 { -(-base).pow(exponent) } else { base.pow(exponent) }
}
