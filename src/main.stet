// monlink: the command line, and what each command does.
import cli
import system
import ./changes { Change }
import ./screen
import ./storage
import ./tags

// Builds monitor profiles from measurements, and links them into color correction tables.
type Command =
  | build(measurements: cli.File, Build)  // make a profile from a CSV file, or recalibrate one

data Build {
  out: cli.File,  // the profile; if it exists, its other tags are kept
  name: Text?,    // a name for the screen
}

Command is cli.Cli
Build is cli.Cli { out as "-o --out PROFILE", name as "--name NAME" }

fn build(measurements: cli.File, options: Build) {
  calibration = storage.read_measurements(measurements)
  change_profile(options.out, :calibrate(calibration, options.name))
  if calibration.unused_patches > 0 {
    tell("note: ignored {calibration.unused_patches.with_noun("patch", "patches")} of mixed color")
  }
}

// A profile that can't be linked is still saved, so that it can be inspected and mended.
fn change_profile(file: cli.File, change: Change) {
  saved = storage.change_profile(file, change)
  for fault in screen.faults(saved) { tell("warning: {file.text()} can't be linked: {fault}") }
}

// Prints a line on standard error, with any control characters escaped.
fn tell(message: Str) { Log.line("monlink: {system.unquoted_line(message)}") }

fn run(command: Command) {
  match command {
    :build(measurements, options) => build(measurements, options)
  }
}

fn main() -> u8 {
  command = cli.read<Command>("monlink") catch e { return cli.report(e) }
  run(command) catch failure {
    for message in failure.messages { tell(message) }
    return failure.cause.exit_code
  }

  0
}
