// A screen is a profile that's fit for linking. Only a Screen can be linked, and this module makes
// one only from curves that never run backward and a matrix that can be inverted.
import ./curve { Curve, CurveFault, Drive, Light }
import ./fixed
import ./matrix { Matrix, QuickColor }
import ./profile { Profile }
import ./signature { Signature }
import ./tags { Channel }

// The drives of red, green and blue.
pub type Signal = [Drive; 3]

pub type Screen { pub readonly curves: [Curve; 3], pub readonly matrix: Matrix }
  claim not @matrix.is_singular()

// A tag that blocks linking.
pub data Fault { signature: Signature, reason: Reason }

pub type Reason = missing | malformed | singular | curve(CurveFault)

pub Fault is Shown {
  fn text(self) -> Text {
    match @reason {
      :missing => "tag {@signature} is missing"
      :malformed => "tag {@signature} has the wrong size"
      :singular => "matrix {@signature} can't be inverted"
      :curve(fault) => "curve {@signature} {fault}"
    }
  }
}

pub fn Screen.from_profile(profile: Profile) -> Screen {
  claim succeeds == is_linkable(profile)
  claim if succeeds { result.is_stored_in(profile) }

  curves = [read_curve(profile, :red), read_curve(profile, :green), read_curve(profile, :blue)]
  Screen { curves, matrix: read_matrix(profile) }
}

// Returns everything that blocks a profile, where `Screen.from_profile` stops at the first.
pub fn faults(profile: Profile) -> List<Fault> {
  claim result.is_empty() == is_linkable(profile)

  var found = List<Fault>()
  for channel in Channel.all {
    _ = read_curve(profile, channel) catch fault { found.push(fault) }
  }

  _ = read_matrix(profile) catch fault { found.push(fault) }
  found
}

// Returns the color that the screen shows for a signal.
pub fn Screen.color_of(self, signal: Signal) -> QuickColor {
  claim every axis in 0..3 {
    result[axis]
      == @curves[0].light(signal[0]) * @matrix.red[axis]
        + @curves[1].light(signal[1]) * @matrix.green[axis]
        + @curves[2].light(signal[2]) * @matrix.blue[axis]
  }

  @matrix.mix(@lights(signal))
}

pub fn Screen.lights(self, signal: Signal) -> [Light; 3] {
  [@curves[0].light_at(signal[0]), @curves[1].light_at(signal[1]), @curves[2].light_at(signal[2])]
}

// The screen has the profile's matrix, and each channel's own curve.
pub spec fn Screen.is_stored_in(self, profile: Profile) -> Bool {
  stored_matrix(profile) == some(@matrix) and every channel: Channel {
    stored_numbers(profile, tags.curve(channel)) == some(@curves[Int(channel)].samples)
  }
}

pub spec fn is_linkable(profile: Profile) -> Bool {
  has_usable_matrix(profile) and every channel: Channel { has_usable_curve(profile, channel) }
}

spec fn has_usable_curve(profile: Profile, channel: Channel) -> Bool {
  stored_numbers(profile, tags.curve(channel)) is some(samples) and curve.is_usable(samples)
}

spec fn has_usable_matrix(profile: Profile) -> Bool {
  stored_matrix(profile) is some(stored) and not stored.is_singular()
}

pub spec fn stored_matrix(profile: Profile) -> Matrix? {
  Matrix.from_numbers(try stored_numbers(profile, tags.matrix))
}

pub spec fn stored_numbers(profile: Profile, signature: Signature) -> List<i32>? {
  fixed.numbers_in(try profile.get(signature))
}

fn read_curve(profile: Profile, channel: Channel) -> Curve {
  claim succeeds == has_usable_curve(profile, channel)

  signature = tags.curve(channel)
  samples = read_numbers(profile, signature)
  Curve(samples) catch fault { fail Fault { signature, reason: :curve(fault) } }
}

fn read_matrix(profile: Profile) -> Matrix {
  claim succeeds == has_usable_matrix(profile)

  signature = tags.matrix
  stored = Matrix.from_numbers(read_numbers(profile, signature))
    else fail Fault { signature, reason: :malformed }
  if not stored.is_invertible() { fail Fault { signature, reason: :singular } }
  stored
}

fn read_numbers(profile: Profile, signature: Signature) -> List<i32> {
  bytes = profile.get(signature) else fail Fault { signature, reason: :missing }
  fixed.decode(bytes) else fail Fault { signature, reason: :malformed }
}
