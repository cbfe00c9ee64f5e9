// The simulated machine that the commands' tests run the real main on, and what they share.
import file_details
import io
import server/scenarios { CommandResult, read_file, run_command, write_file }
import ./fixtures { profile_of }
import ./main
import ./matrix { Matrix }
import ./profile_format

// Left, middle and right have the fewest readings. Above black, left's luminances add up to
// 100 cd/m². The middle one has a weak blue, and the right one a dull red.
pub type Monitor = laptop | office | left | middle | right

pub const examples: List<Monitor> = [:laptop, :office]
pub const three_screens: List<Monitor> = [:left, :middle, :right]

const laptop_csv: [u8] = embed "../examples/laptop.csv"
const office_csv: [u8] = embed "../examples/office.csv"

pub fn Monitor.csv(self) -> Text {
  match self {
    :laptop => laptop_csv.utf8_lossy()
    :office => office_csv.utf8_lossy()
    :left => fewest_readings("41.1,21.1,2.1", "36.1,72.1,12.1", "18.1,7.1,95.1")
    :middle => fewest_readings("65.7,33.7,3.3", "57.7,115.3,19.3", "14.5,5.7,76.1")
    :right => fewest_readings("51.46,29.62,3.22", "43.3,86.5,14.5", "21.7,8.5,114.1")
  }
}

fn fewest_readings(red: Str, green: Str, blue: Str) -> Text {
  "red,green,blue,X,Y,Z\n0,0,0,0.1,0.1,0.1\n255,0,0,{red}\n0,255,0,{green}\n0,0,255,{blue}\n"
}

// Runs a test on a machine that has NAME.csv and NAME.mprf for each monitor, and an empty folder
// called `other`. Only the laptop's profile has a name tag.
pub fn with_screens(monitors: [Monitor], scene: fn()) {
  scenarios.run(main.main, autostart: false, () => {
    for monitor in monitors {
      name = monitor.name
      options = if monitor is :laptop { "--name Laptop" } else { "" }
      write_file("{name}.csv", monitor.csv())
      expect run_command("build {name}.csv -o {name}.mprf {options}") == CommandResult {}
    }

    make_folder("other")
    scene()
  })
}

pub fn refused(message: Str) -> CommandResult {
  CommandResult { exit_code: 1, stderr: "monlink: {message}\n" }
}

pub fn not_replaced(name: Str) -> CommandResult {
  refused("{name}: a table can only replace an empty file, or a table that monlink made")
}

// The table that changes no color, on a grid of 2.
pub const unchanging_table = """
  # Made by monlink. Entries clipped: 0 of 8
  LUT_3D_SIZE 2
  0.000000 0.000000 0.000000
  1.000000 0.000000 0.000000
  0.000000 1.000000 0.000000
  1.000000 1.000000 0.000000
  0.000000 0.000000 1.000000
  1.000000 0.000000 1.000000
  0.000000 1.000000 1.000000
  1.000000 1.000000 1.000000

  """

pub fn write_profile(path: Str, matrix: Matrix, samples: [i32] = fixtures.straight) {
  write_file(path, profile_format.encode(profile_of(matrix, samples) catch e { panic("{e}") }))
}

pub fn make_folder(path: Path) {
  io.make_folders(path) catch e { panic("{e}") }
}

pub fn make_link(target: Path, at: Path) {
  file_details.make_symlink(target, at) catch e { panic("{e}") }
}

pub fn set_mode(path: Path, mode: Int) {
  require 0 <= mode <= 0o7777

  file_details.chmod(path, mode) catch e { panic("{e}") }
}

pub fn names_in(folder: Path) -> List<Text> {
  io.list_names(folder) catch e { panic("{e}") }
}

pub const align_three = "align left.mprf middle.mprf right.mprf"

pub fn three_tables() -> List<Text> {
  ["left", "middle", "right"].map(name => read_file("{name}.cube") else "")
}

// Runs an align that has to save nothing in the folder `other`, and to print no report.
pub fn expect_no_align(command: Str, exit_code: Int, messages: [Text]) {
  before = names_in("other")
  stderr = messages.map(message => "monlink: {message}\n").join("")
  expect run_command(command) == CommandResult { exit_code, stderr }
  expect names_in("other") == before
}
