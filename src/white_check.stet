// A profile takes a screen's channels to add up. A measured white shows whether they do.
part of measurements

// The luminances above black, in a reading's units, of white and of the three channels together.
pub data WhiteMismatch { white: Int, channels: Int }

pub WhiteMismatch is Shown {
  fn text(self) -> Text {
    (white, channels) = (to_two_places(@white), to_two_places(@channels))
    "white is {white} cd/m² above black, but the channels add up to {channels}"
  }
}

// Returns none if white is within 5% of the channels' sum, or if one of them wasn't measured.
fn find_white_mismatch(patches: [Patch]) -> WhiteMismatch? {
  claim is_white_mismatch(result, patches)

  black = try mean_reading(patches, :red, 0)
  red = try mean_reading(patches, :red, full_level)
  green = try mean_reading(patches, :green, full_level)
  blue = try mean_reading(patches, :blue, full_level)
  white = (try mean_white(patches)).y - black.y
  channels = red.y + green.y + blue.y - 3 * black.y
  if 20 * i128((white - channels).abs()) <= channels { return none }
  WhiteMismatch { white, channels }
}

fn mean_white(patches: [Patch]) -> Reading? {
  claim (result is not none)
    == any patch in patches { (patch.red, patch.green, patch.blue) == (255, 255, 255) }

  mean_of(patches.filter(patch => patch.is_white()))
}

fn Patch.is_white(self) -> Bool { @red == @green == @blue == full_level }

// There's a mismatch just if a measured white is outside 95% to 105% of the channels' sum, and it
// has those two luminances.
spec fn is_white_mismatch(found: WhiteMismatch?, patches: [Patch]) -> Bool {
  white = above_black(mean_white(patches), patches) else return found is none
  red = above_black(mean_reading(patches, :red, 255), patches) else return found is none
  green = above_black(mean_reading(patches, :green, 255), patches) else return found is none
  blue = above_black(mean_reading(patches, :blue, 255), patches) else return found is none
  sum = red + green + blue
  if 95 * sum <= 100 * white <= 105 * sum { return found is none }
  found is some(mismatch) and mismatch.white == white and mismatch.channels == sum
}

spec fn above_black(lit: Reading?, patches: [Patch]) -> Int? {
  (try lit).y - (try mean_reading(patches, :red, 0)).y
}
