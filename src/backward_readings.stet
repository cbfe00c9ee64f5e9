// The proof that readings which run backward end in a blocked link.
part of measurements

// If a channel measures dimmer at a higher level, no profile that's built from that can be linked.
pub proof fn backward_readings_block_linking(
  patches: [Patch],
  channel: Channel,
  low: Level,
  high: Level,
  profile: Profile,
) {
  require low < high, gets_dimmer(patches, channel, low, high)
  claim if calibrate_patches(patches) returns calibration {
    not (calibration.is_saved_in(profile) and is_linkable(profile))
  }

  if calibrate_patches(patches) returns built {
    a_dip_makes_a_backward_curve(built.curves[Int(channel)], patches, channel, low, high)
  }
}

proof fn a_dip_makes_a_backward_curve(
  samples: [i32],
  patches: [Patch],
  channel: Channel,
  low: Level,
  high: Level,
) {
  require lights_up(patches, channel), follows_readings(samples, patches, channel)
  require low < high, gets_dimmer(patches, channel, low, high)
  claim runs_backward(samples)

  // These are the two samples that run backward.
  prove samples[high] < samples[low]
}

// The luminance drops by more than one unit of a sample. A smaller dip can be lost in rounding.
spec fn gets_dimmer(patches: [Patch], channel: Channel, low: Level, high: Level) -> Bool {
  black = mean_reading(patches, channel, 0) else return false
  full = mean_reading(patches, channel, 255) else return false
  from = mean_reading(patches, channel, low) else return false
  to = mean_reading(patches, channel, high) else return false
  (from.y - to.y) * 100_000_000 > full.y - black.y
}
