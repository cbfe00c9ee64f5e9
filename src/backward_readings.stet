// The proof that readings which run backward end in a blocked link.
part of measurements

// If a channel measures dimmer at a higher level, no profile that's built from that can be linked.
pub proof fn backward_readings_block_linking(
  patches: [Patch],
  channel: Channel,
  low: Level,
  high: Level,
  profile: Profile,
) {
  require low < high, gets_dimmer(patches, channel, low, high)
  claim if calibrate_patches(patches) returns calibration {
    not (calibration.is_saved_in(profile) and is_linkable(profile))
  }

  if calibrate_patches(patches) returns built {
    a_dip_makes_a_backward_curve(built.curves[Int(channel)], patches, channel, low, high)
  }
}

proof fn a_dip_makes_a_backward_curve(
  samples: [i32],
  patches: [Patch],
  channel: Channel,
  low: Level,
  high: Level,
) {
  require follows_readings(samples, patches, channel)
  require low < high, gets_dimmer(patches, channel, low, high)
  claim runs_backward(samples)

  black = mean_reading(patches, channel, 0) else return
  full = mean_reading(patches, channel, 255) else return
  from = mean_reading(patches, channel, low) else return
  to = mean_reading(patches, channel, high) else return
  a_dip_outlasts_rounding(black.y, full.y, from.y, to.y)
  before = (from.y - black.y) / (full.y - black.y) * 100_000_000.0
  after = (to.y - black.y) / (full.y - black.y) * 100_000_000.0
  rounding_keeps_order(after, before)

  // These are the two samples that run backward.
  prove samples[high] < samples[low]
}

// The luminance drops by 0.0005 cd/m² or more, in readings that a real screen could give. A far
// smaller dip can be lost when it's rounded to a sample.
spec fn gets_dimmer(patches: [Patch], channel: Channel, low: Level, high: Level) -> Bool {
  black = mean_reading(patches, channel, 0) else return false
  full = mean_reading(patches, channel, 255) else return false
  from = mean_reading(patches, channel, low) else return false
  to = mean_reading(patches, channel, high) else return false
  is_dip(black.y, full.y, from.y, to.y)
}

spec fn is_dip(black: F64, full: F64, from: F64, to: F64) -> Bool {
  from - to >= 0.0005
    and full - black >= 0.001
    and 0.0 <= black <= 20_000.0
    and 0.0 <= full <= 20_000.0
    and 0.0 <= from <= 20_000.0
    and 0.0 <= to <= 20_000.0
}

proof fn a_dip_outlasts_rounding(black: F64, full: F64, from: F64, to: F64) {
  require is_dip(black, full, from, to)
  claim ((to - black) / (full - black) * 100_000_000.0).round()
    < ((from - black) / (full - black) * 100_000_000.0).round()
  claim if from == black {
    ((to - black) / (full - black) * 100_000_000.0).round() < 0.0
  }
}

proof fn rounding_keeps_order(less: F64, more: F64) {
  claim if less.round() < more.round()
      and round_to_i32(less) is some(a)
      and round_to_i32(more) is some(b) {
    a < b
  }

  claim if less.round() < 0.0 and round_to_i32(less) is some(a) { a < 0 }
}
