// The folder that `align` saves its tables in.
part of storage

// Returns the profile's file name, with .cube in place of a final .mprf, or else added.
pub fn table_name(profile_file: cli.File) -> Text {
  path = profile_file.path()
  name = path.name() else fail file_error(io.error(path, :is_folder))
  "{system.decode_file_name(name.bytes).trim_suffix(".mprf")}.cube"
}

// A table's place, and the folder or subfolder that holds it.
pub data Slot { place: Place, parent: Path }

// Returns each table's slot. It fails if the folder is missing, if it's to hold a table and can't
// be written, or if two tables would be one file.
pub fn find_slots(folder: cli.File, names: [Text]) -> List<Slot> {
  claim if succeeds { result.size == names.size }

  {
    path = folder.path()
    require_folder(path)
    slots = names.map(name => slot_in(path, name))
    for at, later in slots {
      for earlier in slots[..at] { refuse_if_one_file(earlier.place, later.place) }
    }

    slots
  } catch io.Error(e) {
    fail file_error(e)
  }
}

fn require_folder(path: Path) {
  found = io.stat(path) else fail io.error(path, :missing)
  if found.kind is not :folder { fail io.error(path, :not_folder) }
}

// A symbolic link that can't be followed stays as the place, and is refused later.
fn slot_in(folder: Path, name: Str) -> Slot {
  below = follow_links(folder, name) catch _ { copy name }
  place = Place { path: inside(folder, below), name: inside(folder, name).display() }
  if below.cut_last('/') is (subfolder, some(_)) {
    return Slot { place, parent: inside(folder, subfolder) }
  }

  if FileInfo.check_access(folder, :write) is :failed(reason) { fail io.error(folder, reason) }
  Slot { place, parent: folder }
}

// As many as Linux follows.
const max_links = 40

// Returns where a name leads in the folder, even if there's nothing there yet. A save won't follow
// a symbolic link that the command line doesn't name.
fn follow_links(folder: Path, name: Str) -> Text {
  var below: Text = name
  for _ in 0..=max_links {
    path = inside(folder, below)
    if file_details.metadata(path, false)?.kind != some(:link) {
      // This fails if that took too many links, counting those to folders on the way.
      _ = file_details.metadata(inside(folder, name), true)
      return below
    }

    target = system.decode_file_name(file_details.link_target(path))

    // Such a target can only be a folder, though `relative_path_of` would drop its ending.
    if target.ends_with("/") or target.ends_with("/.") { fail io.error(path, :is_folder) }

    parent = if below.cut_last('/') is (before, some(_)) { before } else { "." }
    next = if target.starts_with("/") {
      folder.relative_path_of(target)
    } else {
      "{parent}/{target}"
    }

    below = file_details.resolve_inside_text(folder, next, :keep_link)
    if below.cut_last('/') is (subfolder, some(_)) { require_folder(inside(folder, subfolder)) }
  }

  fail io.error(folder, :invalid)
}

fn inside(folder: Path, name: Str) -> Path {
  folder.inside(name) else fail io.error(folder, :invalid)
}

fn refuse_if_one_file(a: Place, b: Place) {
  is_same = match (file_details.metadata(a.path, false), file_details.metadata(b.path, false)) {
    (some(first), some(second)) => first.device == second.device and first.inode == second.inode
    else => a.path.display() == b.path.display()
  }

  if is_same {
    message = "two tables would be one file: {a.name} and {b.name}"
    fail Failure { cause: :file_error, messages: [message] }
  }
}

// Fails with a message for each place that a table may not take.
pub fn refuse_taken_places(slots: [Slot]) {
  claim if succeeds {
    every slot in slots { refuse_if_taken(slot.place) returned _ }
  }

  failure.check_each(slots.size, at => {
    place = slots[at].place
    {
      refuse_if_unwritable(place)
      refuse_if_taken(place)
      rehearse_save(slots[at])
    } catch io.Error(e) {
      if not is_forbidden(e.reason) { fail file_error(e) }
      fail refusal("{place.name}: it can't be made or replaced: {e.reason}")
    }
  })
}

// A save would fail there, but only after other tables had been replaced.
fn refuse_if_unwritable(place: Place) {
  found = file_details.metadata(place.path, false) else return
  if found.kind is :link {
    fail refusal("{place.name}: it's a link that can't be followed inside the folder")
  }

  if found.kind is not :file { fail refusal("{place.name}: it isn't a regular file") }
  if FileInfo.check_access(place.path, :write) is :failed(reason) {
    if not is_forbidden(reason) { fail io.error(place.path, reason) }
    fail refusal("{place.name}: it can't be written: {reason}")
  }
}

// Any other reason, such as a failing disk, is a file error and not a refusal.
fn is_forbidden(reason: system.FsError) -> Bool { reason is :denied | :read_only }

type Rehearsed {}

const sticky_bit = 0o1000

// Fails if the user's permissions would stop a save, and leaves the file as it was.
pub fn rehearse_save(slot: Slot) {
  claim never uses files except [files.read, io.save_with, file_details.chmod]
  claim io.save_with never returned _
  claim before file_details.chmod(path, mode) {
    last file_details.metadata(path, _) returned some(found) and found.mode == mode
  }

  // A save that's given up at once has tried all but the rename that ends it.
  path = slot.place.path
  io.save_with(path, _ => { fail Rehearsed {} }) catch Rehearsed(_) {}

  // In a sticky folder of someone else's, that rename needs the rights of the file's owner, which
  // root usually has. So does setting the mode that the file already has.
  parent = file_details.metadata(slot.parent, true) else fail io.error(slot.parent, :missing)
  if parent.mode & sticky_bit == 0 or parent.user == Process.user() { return }
  found = file_details.metadata(path, false) else return
  if found.user != Process.user() { file_details.chmod(path, found.mode) }
}
