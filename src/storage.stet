// Every file that the program reads or writes goes through here.
part table_folder

import cli
import file_details
import io
import system
import unix { FileInfo, Metadata, Process }
import ./changes { Change, WouldBlock }
import ./cube
import ./failure { Failure, file_error, refusal }
import ./link { Table }
import ./measurements { Calibration }
import ./profile { Profile }
import ./profile_format { file_bytes }

fn read_bytes(file: cli.File) -> List<u8> {
  io.read(file.path()) catch e { fail file_error(e) }
}

pub fn read_measurements(file: cli.File) -> Calibration {
  bytes = read_bytes(file)
  text = bytes.utf8() else fail refusal("{file.text()}: it isn't UTF-8 text")
  measurements.calibrate(text) catch e { fail refusal("{file.text()}: {e}") }
}

pub fn read_profile(file: cli.File) -> Profile {
  claim if succeeds {
    any io.read(path, _) returned contents {
      path == file.path() and contents == file_bytes(result)
    }
  }

  claim every sound: Profile {
    every io.read(_, _) returned contents { contents != file_bytes(sound) or succeeds }
  }

  bytes = read_bytes(file)
  profile_format.decode(bytes) catch e { fail refusal("{file.text()}: {e}") }
}

// Changes a profile all at once or not at all, taking turns with other runs. Returns what it saved.
pub fn change_profile(file: cli.File, change: Change) -> Profile {
  claim never uses files except [io.update]
  claim io.update.calls.size <= 1
  claim before io.update(path, _, _, _) { path == file.path() }
  claim before Change.apply(applied, _) { applied == change }
  claim if succeeds { io.update returned _ }

  var saved = List<u8>()
  io.update(file.path(), contents => {
    if contents is none and not change.may_create() { fail io.error(file.path(), :missing) }
    saved = change.apply(contents else []) catch e {
      fail match e {
        WouldBlock(blocked) => old_profile_kept(file, blocked)
        else => refusal("{file.text()}: {e}")
      }
    }

    saved
  }) catch io.Error(e) {
    fail file_error(e)
  }

  profile_format.decode(saved) catch _ { panic("what was encoded reads back") }
}

fn old_profile_kept(file: cli.File, blocked: WouldBlock) -> Failure {
  var messages =
    blocked.faults.map(fault => "{file.text()}: the new profile couldn't be linked: {fault}")
  messages.push("{file.text()}: the old profile was kept")
  Failure { cause: :refused, messages }
}

// Where a table is saved.
pub data Place {
  path: Path,
  // What a message calls it.
  name: Text,
  // The folder that holds it, if a symbolic link led it below the one on the command line.
  subfolder: Path? = none,
}

pub fn place_of(file: cli.File) -> Place { Place { path: file.path(), name: file.text() } }

// How a table's save failed. It's `landed` if the table had taken its place, or the disk won't say.
pub type SaveError = not_saved(Failure) | landed(Failure)

// Saves a table all at once or not at all. It only takes the place of an empty file or another
// table.
pub fn save_table(place: Place, table: Table) {
  claim never uses files except [files.read, io.save_or_print]
  claim before io.save_or_print(out, _) { out == some(place.path) and was_found_free(place) }
  claim before cube.write(written, _) { written == table }
  claim if succeeds { io.save_or_print returned _ }

  var old_file: Metadata? = none, is_written = false
  {
    refuse_foreign_contents(place)
    io.save_or_print(place.path, add => {
      cube.write(table, add)
      old_file = file_details.metadata(place.path, true)

      // A file may have arrived there since. Failing here leaves it in place.
      refuse_foreign_contents(place)
      is_written = true
    })
  } catch e {
    fail match e {
      Failure(refused) => SaveError.not_saved(refused)
      io.Error(error) if is_written => late_failure(error, place, old_file)
      io.Error(error) => SaveError.not_saved(file_error(error))
    }
  }
}

// A save can fail after its rename, as when it syncs the folder, and its error doesn't say so.
fn late_failure(error: io.Error, place: Place, old_file: Metadata?) -> SaveError {
  var stopped = file_error(error)
  has_landed = has_new_table(place, old_file) catch _ {
    stopped.messages.push("{place.name}: there's no telling whether it was saved")
    true
  }

  if has_landed { :landed(stopped) } else { :not_saved(stopped) }
}

fn has_new_table(place: Place, old_file: Metadata?) -> Bool {
  found = file_details.metadata(place.path, true) else return false
  if old_file is some(before) and found.is_same_file(before) { return false }
  first_bytes(place.path).starts_with(cube.mark)
}

// At the latest look, there was nothing to lose there: no bytes, one of monlink's tables, or a
// stream that doesn't lead to a profile.
spec fn was_found_free(place: Place) -> Bool {
  last first_bytes(place.path) returned start
    and not profile_format.has_magic(start)
    and (start.is_empty()
      or start.starts_with("# Made by monlink.")
      or is_stream(place) returned true)
}

// Whether saving here would mix with what's printed, or replace it. A terminal can show both.
pub fn is_standard_output(place: Place) -> Bool {
  {
    io.stat(place.path)?.kind != some(:char_device) and io.is_same_file(place.path, "/dev/stdout")
  } catch io.Error(e) {
    fail file_error(e)
  }
}

// Anything but one of monlink's own tables is somebody's data, and would be lost.
fn refuse_foreign_contents(place: Place) {
  start = first_bytes(place.path)
  if profile_format.has_magic(start) {
    fail refusal("{place.name}: a table can't replace a profile")
  }

  if start.is_empty() or start.starts_with(cube.mark) or is_stream(place) { return }
  fail refusal("{place.name}: a table can only replace an empty file, or a table that monlink made")
}

// Returns enough of a file to tell what it is, or nothing if there's no regular file.
fn first_bytes(path: Path) -> List<u8> {
  // Reading a pipe or a terminal would wait.
  if io.stat(path)?.kind != some(:file) { return [] }
  var start = List.filled(cube.mark.size, u8(0))
  start.truncate(io.open(path).read_at(0, edit start))
  start
}

const stream_names: List<Text> = [
  "/dev/stdout", "/dev/fd/1", "/proc/self/fd/1", "/dev/stderr", "/dev/fd/2", "/proc/self/fd/2",
]

// A table that's sent to a standard stream replaces nothing, even if that's redirected to a file.
// This has to go by the name, since `-o log >> log` is the same file, but would replace it.
fn is_stream(place: Place) -> Bool {
  if stream_names.has(place.name) { return true }
  target = file_details.link_target(place.path) catch io.Error { reason: :invalid, .. } {
    return false  // It isn't a symbolic link.
  }

  stream_names.any(name => name.bytes == target)
}
