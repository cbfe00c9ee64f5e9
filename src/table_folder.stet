// The folder that `align` saves its tables in. It's checked in two stages:
// - `find_places` checks the folder as a whole. Each `require_` function fails with a file error,
//   which exits with 2.
// - `check_places` checks what's at each place. Each `refuse_` function fails with a refusal, which
//   exits with 1.
part of storage

// Returns the profile's file name, with .cube in place of a final .mprf, or else added.
pub fn table_name(profile_file: cli.File) -> Text {
  path = profile_file.path()
  name = path.name() else fail file_error(io.error(path, :is_folder))
  "{system.decode_file_name(name.bytes).trim_suffix(".mprf")}.cube"
}

// Returns each table's place. It fails if the folder is missing, if it's to hold a table and can't
// be written, or if two tables would be one file.
pub fn find_places(folder: cli.File, names: [Text]) -> List<Place> {
  claim if succeeds { result.size == names.size }

  {
    path = folder.path()
    require_folder(path)
    places = names.map(name => place_in(path, name))
    if places.any(place => place.subfolder is none) { require_writable(path) }
    for at, later in places {
      for earlier in places[..at] { require_separate_files(earlier, later) }
    }

    places
  } catch io.Error(e) {
    fail file_error(e)
  }
}

fn require_folder(path: Path) {
  found = io.stat(path) else fail io.error(path, :missing)
  if found.kind is not :folder { fail io.error(path, :not_folder) }
}

fn require_writable(folder: Path) {
  if FileInfo.check_access(folder, :write) is :failed(reason) { fail io.error(folder, reason) }
}

fn require_separate_files(a: Place, b: Place) {
  is_same = match (file_details.metadata(a.path, false), file_details.metadata(b.path, false)) {
    (some(first), some(second)) => first.is_same_file(second)
    else => a.path.display() == b.path.display()
  }

  if is_same {
    message = "two tables would be one file: {a.name} and {b.name}"
    fail Failure { cause: :file_error, messages: [message] }
  }
}

// A table goes where its name's links end, and a link that can't be followed is its own end. Only
// `check_places` judges what's there, since a link may come or go while the profiles are read.
fn place_in(folder: Path, name: Str) -> Place {
  end = follow_links(folder, name) catch _ { copy name }
  Place {
    path: inside(folder, end),
    name: inside(folder, name).display(),
    subfolder: subfolder_of(folder, end),
  }
}

// As many as Linux follows.
const max_links = 40

// Returns where a name leads in the folder, even if there's nothing there yet. A save won't follow
// a symbolic link that the command line doesn't name.
fn follow_links(folder: Path, name: Str) -> Text {
  var below: Text = name
  for _ in 0..=max_links {
    path = inside(folder, below)
    if file_details.metadata(path, false)?.kind != some(:link) {
      // This fails if that took too many links, counting those to folders on the way.
      _ = file_details.metadata(inside(folder, name), true)
      return below
    }

    target = system.decode_file_name(file_details.link_target(path))

    // Such a target can only be a folder, though `relative_path_of` would drop its ending.
    if target.ends_with("/") or target.ends_with("/.") { fail io.error(path, :is_folder) }

    parent = if below.cut_last('/') is (before, some(_)) { before } else { "." }
    next = if target.starts_with("/") {
      folder.relative_path_of(target)
    } else {
      "{parent}/{target}"
    }

    below = file_details.resolve_inside_text(folder, next, :keep_link)
    if subfolder_of(folder, below) is some(subfolder) { require_folder(subfolder) }
  }

  fail io.error(folder, :invalid)
}

// Returns the subfolder that holds a name, or none if it's directly in the folder.
fn subfolder_of(folder: Path, below: Str) -> Path? {
  (subfolder, some(_)) = below.cut_last('/') else return none
  inside(folder, subfolder)
}

fn inside(folder: Path, name: Str) -> Path {
  folder.inside(name) else fail io.error(folder, :invalid)
}

// Fails with a message for each place that a table may not take.
pub fn check_places(folder: cli.File, places: [Place]) {
  claim if succeeds {
    every place in places { refuse_foreign_contents(place) returned _ }
  }

  failure.check_each(places.size, at => {
    place = places[at]
    {
      if file_details.metadata(place.path, false) is some(found) {
        refuse_irregular_file(place, found)
        refuse_read_only_file(place)
      }

      refuse_foreign_contents(place)
      rehearse_save(place.path, place.subfolder else folder.path())
    } catch io.Error(e) {
      if not is_forbidden(e.reason) { fail file_error(e) }
      fail refusal("{place.name}: it can't be made or replaced: {e.reason}")
    }
  })
}

fn refuse_irregular_file(place: Place, found: Metadata) {
  match found.kind {
    :file => {}
    :link => fail refusal("{place.name}: it's a link that can't be followed inside the folder")
    else => fail refusal("{place.name}: it isn't a regular file")
  }
}

fn refuse_read_only_file(place: Place) {
  if FileInfo.check_access(place.path, :write) is :failed(reason) {
    if not is_forbidden(reason) { fail io.error(place.path, reason) }
    fail refusal("{place.name}: it can't be written: {reason}")
  }
}

// Any other reason, such as a failing disk, is a file error and not a refusal.
fn is_forbidden(reason: system.FsError) -> Bool { reason is :denied | :read_only }

type Rehearsed {}

const sticky_bit = 0o1000

// Fails if the user's permissions would stop a save, and leaves the file as it was.
pub fn rehearse_save(path: Path, parent: Path) {
  claim never uses files except [files.read, io.save_with, file_details.chmod]
  claim io.save_with never returned _
  claim before file_details.chmod(changed, mode) {
    last file_details.metadata(changed, _) returned some(found) and found.mode == mode
  }

  // A save that's given up at once has tried all but the rename that ends it.
  io.save_with(path, _ => { fail Rehearsed {} }) catch Rehearsed(_) {}

  // In a sticky folder of someone else's, that rename needs the rights of the file's owner, which
  // root usually has. So does setting the mode that the file already has.
  holder = file_details.metadata(parent, true) else fail io.error(parent, :missing)
  if holder.mode & sticky_bit == 0 or holder.user == Process.user() { return }
  found = file_details.metadata(path, false) else return
  if found.user != Process.user() { file_details.chmod(path, found.mode) }
}
