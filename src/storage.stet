// Every file that the program reads or writes goes through here.
import cli
import io
import ./changes { Change }
import ./failure { file_error, refusal }
import ./measurements { Calibration }
import ./profile { Profile }
import ./profile_format

fn read_bytes(file: cli.File) -> List<u8> {
  io.read(file.path()) catch e { fail file_error(e) }
}

pub fn read_measurements(file: cli.File) -> Calibration {
  bytes = read_bytes(file)
  text = bytes.utf8() else fail refusal("{file.text()}: it isn't UTF-8 text")
  measurements.calibrate(text) catch e { fail refusal("{file.text()}: {e}") }
}

pub fn read_profile(file: cli.File) -> Profile {
  bytes = read_bytes(file)
  profile_format.decode(bytes) catch e { fail refusal("{file.text()}: {e}") }
}

// Changes a profile all at once or not at all, taking turns with other runs. Returns what it saved.
pub fn change_profile(file: cli.File, change: Change) -> Profile {
  var saved = List<u8>()
  io.update(file.path(), contents => {
    if contents is none and not change.may_create() { fail io.error(file.path(), :missing) }
    saved = change.apply(contents else []) catch e { fail refusal("{file.text()}: {e}") }
    saved
  }) catch io.Error(e) {
    fail file_error(e)
  }

  profile_format.decode(saved) catch _ { panic("what was encoded reads back") }
}
