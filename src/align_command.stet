// `monlink align`, which saves a table for each of several screens, so that they agree.
import cli
import system { Stdout }
import ./alignment { Alignment }
import ./failure { Failure }
import ./grid { Grid, Steps }
import ./loading { read_screens }
import ./percentages { Percentages }
import ./printing { ReportConsole, print_alignment, print_report }
import ./shared_screen { White }
import ./storage

pub type Profiles = List<cli.File> where 2 <= it.size <= 8, "needs two to eight profiles"

pub data Aligning {
  out: cli.File,       // the folder for the tables, one for each profile
  white: White?,       // the shared white in cd/m², in place of the brightest that all can reach
  pale: Percentages?,  // the percent of white to add to each primary, in place of the least
  vivid: Bool,         // let strong colors be clipped, and add no white unless --pale gives it
  grid: Steps = 17,    // how many steps to sample in each channel
  summary: Bool,       // count the colors that can't be shown, but don't list them
}

pub Aligning is cli.Cli {
  out as "-o --out FOLDER", white as "--white N", pale as "--pale R,G,B"
}

pub fn align(files: Profiles, options: Aligning) {
  // Nothing is saved until every place has been checked, since the tables were worked out.
  claim before storage.save_table(place, _) {
    Alignment.tables returned _
      and after Alignment.tables(_, _) returned _ {
        any storage.find_places(folder, _) returned found {
          folder == options.out
            and found.get(storage.save_table.calls.size) == some(place)
            and storage.check_places(folder, found) returned _
        }
      }
  }

  // Each table is from the screen that the profiles share to its own, and goes to its own place.
  claim before storage.save_table(_, table) {
    any Alignment.new(screens, white, is_vivid, pinned) returned made {
      white == options.white
        and is_vivid == options.vivid
        and pinned == options.pale?.shares
        and read_screens(files) returned screens
        and made.is_table_for(storage.save_table.calls.size, table)
        and table.grid.steps == options.grid
    }
  }

  // Every table that was saved is reported.
  claim if succeeds { storage.save_table.calls.size == files.size }
  claim if succeeds {
    after storage.save_table(_, table) returned _ {
      print_report(table, options.summary) returned _
    }
  }

  // If it fails after any table was saved, its last message names them all.
  claim if fails Failure(stopped) and saved_count() > 0 {
    any storage.find_places(_, names) returned _ {
      stopped.messages.last() == failure.already_saved(names[..saved_count()])
    }
  }

  // The shares that are reported are those of the alignment that the tables came from.
  claim Alignment.new.calls.size <= 1
  claim if succeeds {
    after Alignment.new(_, _, _, _) returned made { print_alignment(made) returned _ }
  }

  names = files.map(file => storage.table_name(file))
  first_places = storage.find_places(options.out, names)
  screens = read_screens(files)
  aligned = Alignment(screens, options.white, options.vivid, options.pale?.shares) catch e {
    fail Failure { cause: :refused, messages: e.messages(files.map(file => copy file.text())) }
  }

  storage.check_places(options.out, first_places)

  // All are made before any is saved, and saved before anything is printed. So a run that's stopped
  // early, even by `| head`, is unlikely to leave some new and some old.
  tables = aligned.tables(Grid { steps: options.grid })

  // That can take minutes, so look at the folder again.
  places = storage.find_places(options.out, names)
  storage.check_places(options.out, places)
  console = ReportConsole.beside(places)
  for at, place in places {
    invariant every storage.save_table(_, table) returned _ { tables.has(table) }
    invariant saved_count() == at

    storage.save_table(place, tables[at]) catch e {
      fail match e {
        :not_saved(stopped) => stopped.after_saving(names[..at])
        :landed(stopped) => stopped.after_saving(names[..at + 1])
      }
    }
  }

  with Console = console { print_alignment(aligned, names, tables, options.summary) }
  if Stdout.flush() is :failed(reason) {
    prove names[..saved_count()] == names
    lost = Failure { cause: :lost_output, messages: ["the report couldn't be printed: {reason}"] }
    fail lost.after_saving(names)
  }
}

// A save that failed counts if it left its table in place.
spec fn saved_count() -> Int {
  tried = storage.save_table.calls.size
  if storage.save_table failed :not_saved(_) { tried - 1 } else { tried }
}
