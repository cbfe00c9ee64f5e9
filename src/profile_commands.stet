// The commands that make, show and edit one profile.
import cli
import codec
import ./changes { Change, NoSuchTag }
import ./failure { refusal }
import ./inspection
import ./loading { link_blockers }
import ./printing { tell, warn }
import ./signature { Signature }
import ./storage
import ./tags
import ./values

pub data Build {
  out: cli.File,  // the profile; if it exists, its other tags are kept
  name: Text?,    // a name for the screen
}

pub Build is cli.Cli { out as "-o --out PROFILE", name as "--name NAME" }

pub data Form {
  hex: Bool,  // the value is the tag's bytes, in hex
}

pub fn build(measurements: cli.File, options: Build) {
  // What's saved is what was measured, and a white that doesn't add up is then warned of.
  claim before storage.change_profile(_, change) {
    change is :calibrate(saved, _) and storage.read_measurements(measurements) returned saved
  }

  claim after storage.change_profile(_, change) returned _ {
    if change is :calibrate(saved, _) and saved.white_mismatch is some(mismatch) {
      warn(mismatch.text()) returned _
    }
  }

  name = options.name.map(typed => values.parse_text(typed)) catch e {
    fail refusal("tag {tags.name} {e}")
  }

  calibration = storage.read_measurements(measurements)
  change_profile(options.out, :calibrate(calibration, name))
  if calibration.white_mismatch is some(mismatch) { warn(mismatch.text()) }
  if calibration.unused_patches > 0 {
    tell("note: ignored {calibration.unused_patches.with_noun("patch", "patches")} of mixed color")
  }
}

pub fn inspect(file: cli.File) {
  for line in inspection.lines(storage.read_profile(file)) { Console.print(line) }
}

pub fn get(file: cli.File, signature: Signature, form: Form) {
  saved = storage.read_profile(file)
  bytes = saved.get(signature) else fail refusal("{file.text()}: {NoSuchTag { signature }}")
  value = if form.hex { some(codec.hex(bytes)) } else { values.show(tags.kind(signature), bytes) }
  Console.print(value else fail refusal("tag {signature} can only be shown with --hex"))
}

pub fn set(file: cli.File, signature: Signature, value: Str, form: Form) {
  kind = tags.kind(signature)
  bytes = {
    if form.hex { values.parse_hex(kind, value) } else { values.parse(kind, value) }
  } catch e {
    fail refusal("tag {signature} {e}")
  }

  change_profile(file, :set(signature, bytes))
}

pub fn remove(file: cli.File, signature: Signature) { change_profile(file, :remove(signature)) }

// What's saved may be a profile that can't be linked, so that it can be inspected and mended.
fn change_profile(file: cli.File, change: Change) {
  saved = storage.change_profile(file, change)
  for message in link_blockers(file, saved) { warn(message) }
}
