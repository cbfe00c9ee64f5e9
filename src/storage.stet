// Every file that the program reads or writes goes through here.
import cli
import io
import ./changes { Change }
import ./cube
import ./failure { file_error, refusal }
import ./link { Table }
import ./measurements { Calibration }
import ./profile { Profile }
import ./profile_format { file_bytes }

fn read_bytes(file: cli.File) -> List<u8> {
  io.read(file.path()) catch e { fail file_error(e) }
}

pub fn read_measurements(file: cli.File) -> Calibration {
  bytes = read_bytes(file)
  text = bytes.utf8() else fail refusal("{file.text()}: it isn't UTF-8 text")
  measurements.calibrate(text) catch e { fail refusal("{file.text()}: {e}") }
}

pub fn read_profile(file: cli.File) -> Profile {
  claim if succeeds {
    any io.read(path, _) returned contents {
      path == file.path() and contents == file_bytes(result)
    }
  }

  claim every sound: Profile {
    every io.read(_, _) returned contents { contents != file_bytes(sound) or succeeds }
  }

  bytes = read_bytes(file)
  profile_format.decode(bytes) catch e { fail refusal("{file.text()}: {e}") }
}

// Changes a profile all at once or not at all, taking turns with other runs. Returns what it saved.
pub fn change_profile(file: cli.File, change: Change) -> Profile {
  claim never uses files except [io.update]
  claim io.update.calls.size <= 1
  claim before io.update(path, _, _, _) { path == file.path() }
  claim before Change.apply(applied, _) { applied == change }
  claim if succeeds { io.update returned _ }

  var saved = List<u8>()
  io.update(file.path(), contents => {
    if contents is none and not change.may_create() { fail io.error(file.path(), :missing) }
    saved = change.apply(contents else []) catch e { fail refusal("{file.text()}: {e}") }
    saved
  }) catch io.Error(e) {
    fail file_error(e)
  }

  profile_format.decode(saved) catch _ { panic("what was encoded reads back") }
}

// Saves a table all at once or not at all, and never in a profile's place.
pub fn save_table(file: cli.File, table: Table) {
  claim never uses files except [files.read, io.save_or_print]
  claim before io.save_or_print(out, _) {
    out == some(file.path()) and last holds_profile(file.path()) returned false
  }

  claim before cube.write(written, _) { written == table }
  claim if succeeds { io.save_or_print returned _ }

  {
    refuse_if_profile(file)
    io.save_or_print(file.path(), add => {
      cube.write(table, add)

      // Another run may have built one there since. Failing here leaves it in place.
      refuse_if_profile(file)
    })
  } catch io.Error(e) {
    fail file_error(e)
  }
}

// Whether saving here would mix with what's printed, or replace it. A terminal can show both.
pub fn is_standard_output(file: cli.File) -> Bool {
  {
    io.stat(file.path())?.kind != some(:char_device) and io.is_same_file(file.path(), "/dev/stdout")
  } catch io.Error(e) {
    fail file_error(e)
  }
}

fn refuse_if_profile(file: cli.File) {
  if holds_profile(file.path()) {
    fail refusal("{file.text()}: a table can't replace a profile")
  }
}

fn holds_profile(path: Path) -> Bool {
  // Reading a pipe or a terminal would wait.
  if io.stat(path)?.kind != some(:file) { return false }
  io.open(path).read_exact(0, 4) is some(start) and profile_format.has_magic(start)
}
