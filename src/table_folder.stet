// The folder that `align` saves its tables in.
part of storage

// Returns the profile's file name, with .cube in place of a final .mprf, or else added.
pub fn table_name(profile_file: cli.File) -> Text {
  path = profile_file.path()
  name = path.name() else fail file_error(io.error(path, :is_folder))
  "{system.decode_file_name(name.bytes).trim_suffix(".mprf")}.cube"
}

// Returns each table's place. It fails if there's no such folder, or if two would be one file.
pub fn find_places(folder: cli.File, names: [Text]) -> List<Place> {
  path = folder.path()
  kind = io.stat(path)?.kind catch e { fail file_error(e) }
  if kind is none { fail file_error(io.error(path, :missing)) }
  if kind != some(:folder) { fail file_error(io.error(path, :not_folder)) }

  places = names.map(name => place_in(path, name))
  for at, later in places {
    for earlier in places[..at] {
      if is_one_file(earlier, later) {
        message = "two tables would be one file: {earlier.name} and {later.name}"
        fail Failure { cause: :file_error, messages: [message] }
      }
    }
  }

  places
}

fn place_in(folder: Path, name: Str) -> Place {
  path: Path = "{folder}/{name}"
  Place { path, name: path.display() }
}

fn is_one_file(a: Place, b: Place) -> Bool { a.path.display() == b.path.display() }

// Fails with a message for each place that a table may not take.
pub fn refuse_taken_places(places: [Place]) {
  failure.check_each(places.size, at => {
    refuse_if_taken(places[at]) catch io.Error(e) { fail file_error(e) }
  })
}
