// `monlink align`, which saves a table for each of several screens, so that they agree.
import cli
import system { Stdout }
import ./alignment { Alignment }
import ./failure { Failure }
import ./grid { Grid, Steps }
import ./link { Table }
import ./loading { read_screens }
import ./percentages { Percentages }
import ./printing { ReportConsole, print_alignment, print_report }
import ./share_choice { ShareChoice }
import ./shared_screen { White }
import ./storage { Place }

pub type Profiles = List<cli.File> where 2 <= it.size <= 8, "needs two to eight profiles"

pub data Aligning {
  out: cli.File,       // the folder for the tables, one for each profile
  white: White?,       // the shared white in cd/m², in place of the brightest that all can reach
  pale: Percentages?,  // the percent of white to add to each primary, in place of the least
  vivid: Bool,         // let strong colors be clipped, and add no white unless --pale gives it
  grid: Steps = 17,    // how many steps to sample in each channel
  summary: Bool,       // count the colors that can't be shown, but don't list them
}

pub Aligning is cli.Cli {
  out as "-o --out FOLDER", white as "--white N", pale as "--pale R,G,B"
}

pub fn align(files: Profiles, options: Aligning) {
  claim before storage.save_table(place, _) { is_next_checked_place(place, options.out) }
  claim before storage.save_table(_, table) { is_next_table(table, files, options) }
  claim if succeeds { storage.save_table.calls.size == files.size }
  claim if succeeds { were_saves_reported(options.summary) }
  claim if succeeds { were_shares_reported() }
  claim Alignment.new.calls.size <= 1
  claim if fails Failure(stopped) and saved_count() > 0 {
    names_first_tables(stopped, saved_count())
  }

  // What exits with 2 is found first, and every refusal before the slow work.
  names = files.map(file => storage.table_name(file))
  early_places = storage.find_places(options.out, names)
  aligned = read_alignment(files, options)
  storage.check_places(options.out, early_places)

  // All are made before any is saved, and saved before anything is printed. So a run that's stopped
  // early, even by `| head`, is unlikely to leave some new and some old.
  tables = aligned.tables(Grid { steps: options.grid })

  // That can take minutes, so look at the folder again.
  places = storage.find_places(options.out, names)
  storage.check_places(options.out, places)
  console = ReportConsole.beside(places)
  prove is_next_checked_place(places[0], options.out)
  save_tables(places, tables, names)

  with Console = console { print_alignment(aligned, names, tables, options.summary) }
  prove names[..saved_count()] == names
  flush_report(names)
}

fn read_alignment(files: [cli.File], options: Aligning) -> Alignment {
  require files.size > 0

  screens = read_screens(files)
  Alignment(screens, options.white, ShareChoice(options.vivid, options.pale?.shares)) catch e {
    fail Failure { cause: :refused, messages: e.messages(files.map(file => copy file.text())) }
  }
}

// Saves them in order. A failure ends with the names of those that were saved.
fn save_tables(places: [Place], tables: [Table], names: [Text]) {
  require places.size == tables.size == names.size
  claim before storage.save_table(place, table) {
    at = storage.save_table.calls.size
    at < places.size and place == places[at] and table == tables[at]
  }

  claim every storage.save_table(_, table) returned _ { tables.has(table) }
  claim 0 <= saved_count() <= places.size
  claim if succeeds {
    storage.save_table.calls.size == saved_count() == places.size
  }

  claim if fails Failure(stopped) and saved_count() > 0 {
    stopped.messages.last() == failure.already_saved(names[..saved_count()])
  }

  for at, place in places {
    invariant saved_count() == at

    storage.save_table(place, tables[at]) catch e {
      fail match e {
        :not_saved(stopped) => stopped.after_saving(names[..at])
        :landed(stopped) => stopped.after_saving(names[..at + 1])
      }
    }
  }
}

// The runtime would tell of a lost report too, but not of the tables that were saved.
fn flush_report(saved_names: [Text]) {
  if Stdout.flush() is :failed(reason) {
    lost = Failure { cause: :lost_output, messages: ["the report couldn't be printed: {reason}"] }
    fail lost.after_saving(saved_names)
  }
}

// The rest of this file gives the terms of `align`'s claims. Each is about the calls made so far.

// Every place has been found and checked since the tables were worked out, and this is the next.
spec fn is_next_checked_place(place: Place, out: cli.File) -> Bool {
  Alignment.tables returned _
    and after Alignment.tables(_, _) returned _ {
      any storage.find_places(folder, _) returned found {
        folder == out
          and found.get(storage.save_table.calls.size) == some(place)
          and storage.check_places(folder, found) returned _
      }
    }
}

// The table is from the screen that the profiles share to the next one's own, as the options ask.
spec fn is_next_table(table: Table, files: [cli.File], options: Aligning) -> Bool {
  any Alignment.new(screens, white, choice) returned made {
    white == options.white
      and choice.is_asked_by(options.vivid, options.pale?.shares)
      and read_screens(files) returned screens
      and made.is_table_for(storage.save_table.calls.size, table)
      and table.grid.steps == options.grid
  }
}

spec fn were_saves_reported(is_summary: Bool) -> Bool {
  after storage.save_table(_, table) returned _ { print_report(table, is_summary) returned _ }
}

// There's only one alignment, so these are the shares that the tables were made with.
spec fn were_shares_reported() -> Bool {
  after Alignment.new(_, _, _) returned made { print_alignment(made) returned _ }
}

// The failure's last message says that this many tables were saved, and names them.
spec fn names_first_tables(stopped: Failure, count: Int) -> Bool {
  any storage.find_places(_, names) returned _ {
    stopped.messages.last() == failure.already_saved(names[..count])
  }
}

// A save that failed counts if it left its table in place.
spec fn saved_count() -> Int {
  tried = storage.save_table.calls.size
  if storage.save_table failed :not_saved(_) { tried - 1 } else { tried }
}
