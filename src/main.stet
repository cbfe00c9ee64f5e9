// monlink: the command line, and what each command does.
must only panic explicitly

import cli
import codec
import io
import system { Stdout }
import ./alignment { Alignment }
import ./changes { Change, NoSuchTag }
import ./failure { Failure, refusal }
import ./grid { Grid, Steps }
import ./inspection
import ./link { Table }
import ./loading { link_blockers, read_link, read_screens, was_read_from }
import ./percentages { Percentages }
import ./printing { ReportConsole, print_alignment, print_report, tell, warn }
import ./shared_screen { White }
import ./signature { Signature }
import ./storage
import ./tags
import ./values

// Nothing is written except by these three, and only link and align save a table.
claim never uses files except [
  files.read,
  storage.change_profile,
  storage.save_table,
  storage.rehearse_save,
]

claim never uses storage.save_table except [link_screens, align]

// Builds monitor profiles from measurements, and links them into color correction tables.
type Command =
  | align(profiles: Profiles, Aligning)  // make screens agree, on what they can all show
  | build(measurements: cli.File, Build)  // make a profile from a CSV file, or recalibrate one
  | inspect(profile: cli.File)  // list a profile's tags, and say whether it can be linked
  | get(profile: cli.File, tag: Signature, Form)  // print a tag's value
  | set(profile: cli.File, tag: Signature, value: Words, Form)  // change or add a tag
  | remove(profile: cli.File, tag: Signature)  // remove a tag
  | link(first: cli.File, second: cli.File, Linking)  // make the second screen match the first

type Words = List<Text> where it.size > 0

type Profiles = List<cli.File> where 2 <= it.size <= 8, "needs two to eight profiles"

data Aligning {
  out: cli.File,       // the folder for the tables, one for each profile
  white: White?,       // the shared white in cd/m², in place of the brightest that all can reach
  pale: Percentages?,  // the percent of white to add to each primary, in place of the least
  vivid: Bool,         // let strong colors be clipped, and add no white unless --pale gives it
  grid: Steps = 17,    // how many steps to sample in each channel
  summary: Bool,       // count the colors that can't be shown, but don't list them
}

data Build {
  out: cli.File,  // the profile; if it exists, its other tags are kept
  name: Text?,    // a name for the screen
}

data Form {
  hex: Bool,  // the value is the tag's bytes, in hex
}

data Linking {
  out: cli.File,     // the correction table, as a .cube file
  grid: Steps = 17,  // how many steps to sample in each channel
  summary: Bool,     // count the colors that can't be shown, but don't list them
}

Command is cli.Cli

Aligning is cli.Cli {
  out as "-o --out FOLDER", white as "--white N", pale as "--pale R,G,B"
}

Build is cli.Cli { out as "-o --out PROFILE", name as "--name NAME" }
Linking is cli.Cli { out as "-o --out TABLE" }

fn build(measurements: cli.File, options: Build) {
  // What's saved is what was measured, and a white that doesn't add up is then warned of.
  claim before storage.change_profile(_, change) {
    change is :calibrate(saved, _) and storage.read_measurements(measurements) returned saved
  }

  claim after storage.change_profile(_, change) returned _ {
    if change is :calibrate(saved, _) and saved.white_mismatch is some(mismatch) {
      warn(mismatch.text()) returned _
    }
  }

  name = options.name.map(typed => values.parse_text(typed)) catch e {
    fail refusal("tag {tags.name} {e}")
  }

  calibration = storage.read_measurements(measurements)
  change_profile(options.out, :calibrate(calibration, name))
  if calibration.white_mismatch is some(mismatch) { warn(mismatch.text()) }
  if calibration.unused_patches > 0 {
    tell("note: ignored {calibration.unused_patches.with_noun("patch", "patches")} of mixed color")
  }
}

fn inspect(file: cli.File) {
  for line in inspection.lines(storage.read_profile(file)) { Console.print(line) }
}

fn get(file: cli.File, signature: Signature, form: Form) {
  saved = storage.read_profile(file)
  bytes = saved.get(signature) else fail refusal("{file.text()}: {NoSuchTag { signature }}")
  value = if form.hex { some(codec.hex(bytes)) } else { values.show(tags.kind(signature), bytes) }
  Console.print(value else fail refusal("tag {signature} can only be shown with --hex"))
}

fn set(file: cli.File, signature: Signature, value: Str, form: Form) {
  kind = tags.kind(signature)
  bytes = {
    if form.hex { values.parse_hex(kind, value) } else { values.parse(kind, value) }
  } catch e {
    fail refusal("tag {signature} {e}")
  }

  change_profile(file, :set(signature, bytes))
}

// What's saved may be a profile that can't be linked, so that it can be inspected and mended.
fn change_profile(file: cli.File, change: Change) {
  saved = storage.change_profile(file, change)
  for message in link_blockers(file, saved) { warn(message) }
}

fn link_screens(first: cli.File, second: cli.File, options: Linking) {
  // A table is only saved if both profiles can be linked, and it's from the first to the second.
  claim before storage.save_table(out, table) {
    out.path == options.out.path()
      and table.grid.steps == options.grid
      and table.link.source is :real(source)
      and was_read_from(first, source)
      and was_read_from(second, table.link.target)
  }

  // The table that was saved is the one that's reported.
  claim if succeeds { storage.save_table returned _ }
  claim after storage.save_table(_, table) returned _ {
    print_report(table, options.summary) returned _
  }

  table = Table(read_link(first, second), Grid { steps: options.grid })
  place = storage.place_of(options.out)
  console = ReportConsole.beside([place])
  storage.save_table(place, table)
  with Console = console { print_report(table, options.summary) }
}

fn align(files: Profiles, options: Aligning) {
  // Nothing is saved until every place has been checked, since the tables were worked out.
  claim before storage.save_table(place, _) {
    Alignment.tables returned _
      and after Alignment.tables(_, _) returned _ {
        any storage.find_slots(folder, _) returned found {
          folder == options.out
            and found.get(storage.save_table.calls.size)?.place == some(place)
            and storage.refuse_taken_places(found) returned _
        }
      }
  }

  // Each table is from the screen that the profiles share to its own, and goes to its own place.
  claim before storage.save_table(_, table) {
    any Alignment.new(screens, white, is_vivid, pinned) returned made {
      white == options.white
        and is_vivid == options.vivid
        and pinned == options.pale?.shares
        and read_screens(files) returned screens
        and made.is_table_for(storage.save_table.calls.size, table)
        and table.grid.steps == options.grid
    }
  }

  // Every table that was saved is reported.
  claim if succeeds { storage.save_table.calls.size == files.size }
  claim if succeeds {
    after storage.save_table(_, table) returned _ {
      print_report(table, options.summary) returned _
    }
  }

  // If it fails after any table was saved, its last message names them all.
  claim if fails Failure(stopped) and saved_count() > 0 {
    any storage.find_slots(_, names) returned _ {
      stopped.messages.last() == failure.already_saved(names[..saved_count()])
    }
  }

  // The shares that are reported are those of the alignment that the tables came from.
  claim Alignment.new.calls.size <= 1
  claim if succeeds {
    after Alignment.new(_, _, _, _) returned made { print_alignment(made) returned _ }
  }

  names = files.map(file => storage.table_name(file))
  first_slots = storage.find_slots(options.out, names)
  screens = read_screens(files)
  aligned = Alignment(screens, options.white, options.vivid, options.pale?.shares) catch e {
    fail Failure { cause: :refused, messages: e.messages(files.map(file => copy file.text())) }
  }

  storage.refuse_taken_places(first_slots)

  // All are made before any is saved, and saved before anything is printed. So a run that's stopped
  // early, even by `| head`, is unlikely to leave some new and some old.
  tables = aligned.tables(Grid { steps: options.grid })

  // That can take minutes, so look at the folder again.
  slots = storage.find_slots(options.out, names)
  storage.refuse_taken_places(slots)
  console = ReportConsole.beside(slots.map(slot => copy slot.place))
  for at, slot in slots {
    invariant every storage.save_table(_, table) returned _ { tables.has(table) }
    invariant saved_count() == at

    storage.save_table(slot.place, tables[at]) catch stopped {
      fail stopped.after_saving(names[..if stopped.is_table_in_place { at + 1 } else { at }])
    }
  }

  with Console = console { print_alignment(aligned, names, tables, options.summary) }
  if Stdout.flush() is :failed(reason) {
    prove names[..saved_count()] == names
    lost = Failure { cause: :lost_output, messages: ["the report couldn't be printed: {reason}"] }
    fail lost.after_saving(names)
  }
}

// A save that failed counts if it left its table in place.
spec fn saved_count() -> Int {
  tried = storage.save_table.calls.size
  if any storage.save_table(_, _) failed stopped { not stopped.is_table_in_place } {
    tried - 1
  } else {
    tried
  }
}

fn run(command: Command) {
  match command {
    :align(files, options) => align(files, options)
    :build(measurements, options) => build(measurements, options)
    :inspect(file) => inspect(file)
    :get(file, signature, form) => get(file, signature, form)
    :set(file, signature, words, form) => set(file, signature, words.join(" "), form)
    :remove(file, signature) => change_profile(file, :remove(signature))
    :link(first, second, options) => link_screens(first, second, options)
  }
}

fn main() -> u8 {
  command = cli.read<Command>("monlink") catch e { return cli.report(e) }
  run(command) catch failure {
    for message in failure.messages { tell(message) }
    return failure.cause.exit_code
  }

  0
}
