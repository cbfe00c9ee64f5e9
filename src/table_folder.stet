// The folder that `align` saves its tables in.
part of storage

// Returns the profile's file name, with .cube in place of a final .mprf, or else added.
pub fn table_name(profile_file: cli.File) -> Text {
  path = profile_file.path()
  name = path.name() else fail file_error(io.error(path, :is_folder))
  "{system.decode_file_name(name.bytes).trim_suffix(".mprf")}.cube"
}

// Returns each table's place. It fails if there's no such folder, or if two would be one file.
pub fn find_places(folder: cli.File, names: [Text]) -> List<Place> {
  claim if succeeds { result.size == names.size }

  {
    path = folder.path()
    require_folder(path)
    places = names.map(name => place_in(path, name))
    for at, later in places {
      for earlier in places[..at] { refuse_if_one_file(earlier, later) }
    }

    places
  } catch io.Error(e) {
    fail file_error(e)
  }
}

fn require_folder(path: Path) {
  found = io.stat(path) else fail io.error(path, :missing)
  if found.kind is not :folder { fail io.error(path, :not_folder) }
}

// A symbolic link that can't be followed stays as the place, and is refused later.
fn place_in(folder: Path, name: Str) -> Place {
  path = inside(folder, name)
  Place { path: follow_links(folder, name) catch _ { path }, name: path.display() }
}

// As many as Linux follows.
const max_links = 40

// Returns where a name leads in the folder, even if there's nothing there yet. A save won't follow
// a symbolic link that the command line doesn't name.
fn follow_links(folder: Path, name: Str) -> Path {
  var below: Text = name
  for _ in 0..=max_links {
    path = inside(folder, below)
    if file_details.metadata(path, false)?.kind != some(:link) { return path }

    target = system.decode_file_name(file_details.link_target(path))
    parent = if below.cut_last('/') is (before, some(_)) { before } else { "." }
    next = if target.starts_with("/") {
      folder.relative_path_of(target)
    } else {
      "{parent}/{target}"
    }

    below = file_details.resolve_inside_text(folder, next, :keep_link)
    if below.cut_last('/') is (subfolder, some(_)) { require_folder(inside(folder, subfolder)) }
  }

  fail io.error(folder, :invalid)
}

fn inside(folder: Path, name: Str) -> Path {
  folder.inside(name) else fail io.error(folder, :invalid)
}

fn refuse_if_one_file(a: Place, b: Place) {
  is_same = match (file_details.metadata(a.path, false), file_details.metadata(b.path, false)) {
    (some(first), some(second)) => first.device == second.device and first.inode == second.inode
    else => a.path.display() == b.path.display()
  }

  if is_same {
    message = "two tables would be one file: {a.name} and {b.name}"
    fail Failure { cause: :file_error, messages: [message] }
  }
}

// Fails with a message for each place that a table may not take.
pub fn refuse_taken_places(places: [Place]) {
  claim if succeeds {
    every place in places { refuse_if_taken(place) returned _ }
  }

  failure.check_each(places.size, at => {
    {
      refuse_if_unwritable(places[at])
      refuse_if_taken(places[at])
    } catch io.Error(e) {
      fail file_error(e)
    }
  })
}

// A save would fail there, but only after other tables had been replaced.
fn refuse_if_unwritable(place: Place) {
  found = file_details.metadata(place.path, false) else return
  if found.kind is :link {
    fail refusal("{place.name}: it's a link that can't be followed inside the folder")
  }

  if found.kind is not :file { fail refusal("{place.name}: it isn't a regular file") }
  if FileInfo.check_access(place.path, :write) is :failed(reason) {
    fail refusal("{place.name}: it can't be written: {reason}")
  }
}
