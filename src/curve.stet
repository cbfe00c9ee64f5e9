// A brightness curve says how much light one channel gives for each signal that it's sent.

// The signal for one channel. The 8-bit level n is the drive n * 257.
pub type Drive = u16

pub const full_drive = 65_535

// A share of a channel's full light, in fixed point with eight decimal places.
pub type Light = Int where 0 <= it <= full_light

pub const full_light = 100_000_000

// No tag is large enough to hold more.
const max_samples = 1 << 30

// A curve that's fit for linking. Its samples are the light at evenly spaced drives, from none to
// full, and straight lines join them. A profile may hold samples that don't make such a curve.
pub type Curve { pub readonly samples: List<i32> }
  claim is_usable(@samples)

pub spec fn is_usable(samples: [i32]) -> Bool {
  2 <= samples.size <= max_samples
    and not runs_backward(samples)
    and every sample in samples { 0 <= sample <= full_light }
}

pub spec fn runs_backward(samples: [i32]) -> Bool {
  any later in 0..samples.size {
    any earlier in 0..later { samples[later] < samples[earlier] }
  }
}

pub type CurveFault = wrong_size | backward(number: Int, count: Int) | out_of_range

pub CurveFault is Shown {
  fn text(self) -> Text {
    match self {
      :wrong_size => "needs at least 2 samples, and no more than a tag can hold"
      :backward(number, count) => "runs backward at sample {number} of {count}"
      :out_of_range => "has a sample outside 0 to 1"
    }
  }
}

pub fn Curve.new(samples: [i32]) -> Curve {
  claim succeeds == is_usable(samples)
  claim if succeeds { result.samples == samples }

  if not (2 <= samples.size <= max_samples) { fail CurveFault.wrong_size }
  for at in 1..samples.size {
    if samples[at] < samples[at - 1] { fail CurveFault.backward(at + 1, samples.size) }
  }

  if not samples.all(sample => 0 <= sample <= full_light) { fail CurveFault.out_of_range }
  Curve { samples }
}

pub fn Curve.darkest(self) -> Light { @samples[0] }

pub fn Curve.brightest(self) -> Light { @samples[@samples.size - 1] }

// The light that the curve gives for a drive.
pub spec fn Curve.light(self, drive: Drive) -> Int {
  opaque
  along(@samples, drive * (@samples.size - 1))
}

// The light at a position along the samples, which stand `full_drive` apart.
spec fn along(samples: [i32], position: Int) -> Int {
  from = samples.get(position / full_drive) else 0
  to = samples.get(position / full_drive + 1) else from
  from + (to - from) * (position % full_drive) / full_drive
}

pub fn Curve.light_at(self, drive: Drive) -> Light {
  claim result == @light(drive)
  claim @darkest() <= result <= @brightest()
  claim if drive == 0 { result == @darkest() }
  claim if drive == full_drive { result == @brightest() }

  position = Int(drive) * (@samples.size - 1)
  at = position / full_drive
  past = position % full_drive
  if past == 0 { return @samples[at] }
  rise = Int(@samples[at + 1]) - @samples[at]
  @samples[at] + rise * past / full_drive
}

// No drive comes nearer to the wanted light than this one.
pub spec fn Curve.is_nearest(self, drive: Drive, wanted: Int) -> Bool {
  every other: Drive {
    distance(@light(drive), wanted) <= distance(@light(other), wanted)
  }
}

spec fn distance(a: Int, b: Int) -> Int { max(a - b, b - a) }

// Returns the drive whose light is nearest to `wanted`. Where the curve is flat, many drives give
// that light, and this takes the closest to `preferred`, so that nothing is corrected needlessly.
pub fn Curve.drive_for(self, wanted: Light, preferred: Drive) -> Drive {
  claim @is_nearest(result, wanted)
  claim if @light(preferred) == wanted { result == preferred }

  nearest = @nearest_drive(wanted)
  light = @light_at(nearest)
  preferred_light = @light_at(preferred)

  // A look at the next drive saves a second search, unless the curve is flat there.
  if preferred_light < light {
    if @light_at(nearest - 1) < light { nearest } else { Drive(@count_darker(light)) }
  } else if preferred_light > light {
    if @light_at(nearest + 1) > light { nearest } else { Drive(@count_darker(light + 1) - 1) }
  } else {
    preferred
  }
}

fn Curve.nearest_drive(self, wanted: Light) -> Drive {
  claim @is_nearest(result, wanted)

  darker = @count_darker(wanted)
  below = Drive(max(darker - 1, 0))
  above = Drive(min(darker, full_drive))
  proof more_drive_is_never_darker(self)
  if wanted - @light_at(below) < @light_at(above) - wanted { below } else { above }
}

// Returns how many drives give less than this light.
fn Curve.count_darker(self, light: Int) -> Int {
  claim 0 <= result <= full_drive + 1
  claim every drive: Drive { (drive < result) == (@light(drive) < light) }

  proof more_drive_is_never_darker(self)
  (full_drive + 1).partition_point(drive => @light_at(Drive(drive)) < light)
}

pub proof fn light_stays_in_range(curve: Curve) {
  claim curve.darkest() == curve.light(0) and curve.brightest() == curve.light(full_drive)
  claim every drive: Drive { curve.darkest() <= curve.light(drive) <= curve.brightest() }
}

proof fn more_drive_is_never_darker(curve: Curve) {
  claim every low: Drive, high: Drive {
    if low <= high { curve.light(low) <= curve.light(high) }
  } by {
    along_rises(curve.samples, low * (curve.samples.size - 1), high * (curve.samples.size - 1))
  }
}

proof fn along_rises(samples: [i32], low: Int, high: Int) {
  require is_usable(samples), 0 <= low <= high <= full_drive * (samples.size - 1)
  claim along(samples, low) <= along(samples, high)
}
