// monlink: reads the command line, runs that command, and turns a failure into an exit code.
must only panic explicitly

import cli
import ./align_command { Aligning, Profiles, align }
import ./link_command { Linking, link_screens }
import ./printing { tell }
import ./profile_commands { Build, Form, build, get, inspect, remove, set }
import ./signature { Signature }
import ./storage

// Nothing is written except by these three, and only link and align save a table.
claim never uses files except [
  files.read,
  storage.change_profile,
  storage.save_table,
  storage.rehearse_save,
]

claim never uses storage.save_table except [link_screens, align]

// Builds monitor profiles from measurements, and links them into color correction tables.
type Command =
  | align(profiles: Profiles, Aligning)  // make screens agree, on what they can all show
  | build(measurements: cli.File, Build)  // make a profile from a CSV file, or recalibrate one
  | inspect(profile: cli.File)  // list a profile's tags, and say whether it can be linked
  | get(profile: cli.File, tag: Signature, Form)  // print a tag's value
  | set(profile: cli.File, tag: Signature, value: Words, Form)  // change or add a tag
  | remove(profile: cli.File, tag: Signature)  // remove a tag
  | link(first: cli.File, second: cli.File, Linking)  // make the second screen match the first

type Words = List<Text> where it.size > 0

Command is cli.Cli

fn run(command: Command) {
  match command {
    :align(files, options) => align(files, options)
    :build(measurements, options) => build(measurements, options)
    :inspect(file) => inspect(file)
    :get(file, signature, form) => get(file, signature, form)
    :set(file, signature, words, form) => set(file, signature, words.join(" "), form)
    :remove(file, signature) => remove(file, signature)
    :link(first, second, options) => link_screens(first, second, options)
  }
}

fn main() -> u8 {
  command = cli.read<Command>("monlink") catch e { return cli.report(e) }
  run(command) catch failure {
    for message in failure.messages { tell(message) }
    return failure.cause.exit_code
  }

  0
}
