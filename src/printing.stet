// Prints the reports and the messages. The report module has the reports' words.
import io
import system
import ./alignment { Alignment }
import ./link { Table }
import ./report
import ./storage { Place }

pub fn print_report(table: Table, is_summary: Bool) {
  claim io.printed() is some(out) and out.ends_with(report.counts(table))
  claim if is_summary { io.printed() == report.counts(table) }

  // A full report has a line for each entry on either list.
  claim every index in table.clipped {
    is_summary or any Console.print(line) returned _ { line == report.clipped_line(table, index) }
  }

  claim every index in table.missed {
    is_summary or any Console.print(line) returned _ { line == report.missed_line(table, index) }
  }

  if not is_summary {
    report.list_clipped(table, line => Console.print(line))
    report.list_missed(table, line => Console.print(line))
  }

  Console.print(report.summary(table))
  if not table.missed.is_empty() { Console.print(report.missed_summary(table)) }
}

pub fn print_alignment(aligned: Alignment, names: [Text], tables: [Table], is_summary: Bool) {
  require names.size == aligned.screens.size, tables.size == aligned.screens.size
  claim every table in tables { print_report(table, is_summary) returned _ }
  claim any Console.print(lines) returned _ { lines == report.shared_lines(aligned.shared) }

  Console.print(report.shared_lines(aligned.shared))
  for at, table in tables {
    Console.print("")
    Console.print(report.reach_line(names[at], aligned.reaches[at]))
    print_report(table, is_summary)
  }
}

// A report goes to standard output, or to standard error if a table has taken that.
pub type ReportConsole { is_output_taken: Bool }

// Make this before the tables are saved, since a save replaces the file that it asks about.
pub fn ReportConsole.beside(places: [Place]) -> ReportConsole {
  ReportConsole { is_output_taken: places.any(place => storage.is_standard_output(place)) }
}

pub ReportConsole is Console {
  fn print(self, text: Str) {
    if @is_output_taken { io.print_error(text) } else { Console.print(text) }
  }

  fn line(self, line: LogLine) {
    if @is_output_taken { Log.line(line) } else { Console.line(line) }
  }
}

pub fn warn(message: Str) { tell("warning: {message}") }

// Prints a line on standard error, with any control characters escaped.
pub fn tell(message: Str) { Log.line("monlink: {system.unquoted_line(message)}") }
