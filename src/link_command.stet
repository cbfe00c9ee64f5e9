// `monlink link`, which makes one screen match another.
import cli
import ./grid { Grid, Steps }
import ./link { Table }
import ./loading { read_link, was_read_from }
import ./printing { ReportConsole, print_report }
import ./storage

pub data Linking {
  out: cli.File,     // the correction table, as a .cube file
  grid: Steps = 17,  // how many steps to sample in each channel
  summary: Bool,     // count the colors that can't be shown, but don't list them
}

pub Linking is cli.Cli { out as "-o --out TABLE" }

pub fn link_screens(first: cli.File, second: cli.File, options: Linking) {
  // A table is only saved if both profiles can be linked, and it's from the first to the second.
  claim before storage.save_table(out, table) {
    out.path == options.out.path()
      and table.grid.steps == options.grid
      and table.link.source is :real(source)
      and was_read_from(first, source)
      and was_read_from(second, table.link.target)
  }

  // The table that was saved is the one that's reported.
  claim if succeeds { storage.save_table returned _ }
  claim after storage.save_table(_, table) returned _ {
    print_report(table, options.summary) returned _
  }

  table = Table(read_link(first, second), Grid { steps: options.grid })
  place = storage.place_of(options.out)
  console = ReportConsole.beside([place])
  storage.save_table(place, table) catch :not_saved(stopped) | :landed(stopped) { fail stopped }
  with Console = console { print_report(table, options.summary) }
}
