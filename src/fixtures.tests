// Profiles, screens and tables that several modules' tests share.
import ./fixed
import ./grid { Grid }
import ./link { Link, Table }
import ./matrix { Matrix }
import ./profile { Profile }
import ./screen { Screen }
import ./tags { Channel }

pub const straight: List<i32> = [0, 100_000_000]

// A curve that goes from no light to full light in one step of the drive.
pub fn cliff() -> List<i32> {
  List.filled_by(65_536, at => if at < 32_768 { 0 } else { 100_000_000 })
}

// A matrix in which each channel has an axis to itself, so that answers can be worked by hand.
pub fn diagonal(red: i32, green: i32, blue: i32) -> Matrix {
  Matrix { red: [red, 0, 0], green: [0, green, 0], blue: [0, 0, blue] }
}

// The three curves share one block.
pub fn profile_of(matrix: Matrix, samples: [i32] = straight) -> Profile {
  var profile = Profile()
  for channel in Channel.all { profile.set(tags.curve(channel), fixed.encode(samples)) }
  profile.set(tags.matrix, fixed.encode(matrix.numbers()))
  profile
}

pub fn screen_of(matrix: Matrix, samples: [i32] = straight) -> Screen {
  Screen.from_profile(profile_of(matrix, samples))
}

pub fn table_of(take source: Screen, take target: Screen, steps: Int) -> Table {
  Table(Link { source: :real(source), target }, Grid { steps })
}
