// Every change to a profile's file, from its old bytes to its new ones.
import ./measurements { Calibration }
import ./profile { Profile }
import ./profile_format { decode, encode, file_bytes }
import ./screen { Fault, is_linkable }
import ./signature { Signature }
import ./tags

pub type Change = calibrate(Calibration, name: Text?) | set(Signature, List<u8>) | remove(Signature)

pub data NoSuchTag { signature: Signature }

pub NoSuchTag is Shown {
  fn text(self) -> Text { "it has no tag {@signature}" }
}

// The old profile can be linked, and these faults would block the new one.
pub data WouldBlock { faults: List<Fault> }

// Calibrating can also start a profile, in a file that's missing or empty.
pub fn Change.may_create(self) -> Bool {
  match self {
    :calibrate(_, _) => true
    :set(_, _) | :remove(_) => false
  }
}

pub fn Change.apply(self, file: [u8]) -> List<u8> {
  // A valid change is never refused.
  claim every saved: Profile {
    if file == file_bytes(saved) and @is_valid_for(saved) { succeeds }
  }

  claim if file.is_empty() and self is :calibrate(_, _) and @is_valid_for(Profile()) { succeeds }

  // Nothing but a profile is ever changed, apart from an empty file that's calibrated.
  claim if succeeds {
    if file.is_empty() { self is :calibrate(_, _) } else { file == file_bytes(decode(file)) }
  }

  // A build never turns a profile that can be linked into one that can't.
  claim if succeeds and self is :calibrate(_, _) and not file.is_empty() {
    if is_linkable(decode(file)) { is_linkable(decode(result)) }
  }

  // A tag that wasn't named, known or not, has the same bytes in the new file as in the old.
  claim if succeeds and not file.is_empty() {
    every other: Signature {
      @names(other) or decode(result).get(other) == decode(file).get(other)
    }
  }

  claim if succeeds and self is :set(signature, bytes) {
    decode(result).get(signature) == some(bytes[..])
  }

  claim if succeeds and self is :remove(signature) {
    decode(file).get(signature) is not none and decode(result).get(signature) is none
  }

  claim if succeeds and self is :calibrate(calibration, _) {
    calibration.is_saved_in(decode(result))
  }

  claim if succeeds and self is :calibrate(_, some(name)) {
    decode(result).get(tags.name) == some(name.bytes)
  }

  // A new profile has no tag but those.
  claim if succeeds and file.is_empty() {
    every other: Signature { @names(other) or decode(result).get(other) is none }
  }

  var edited = if file.is_empty() and @may_create() { Profile() } else { decode(file) }
  match self {
    :calibrate(calibration, name) => {
      was_linkable = screen.faults(edited).is_empty()
      if name is some(text) { edited.set(tags.name, text) }
      calibration.write_to(edit edited)
      faults = screen.faults(edited)
      if was_linkable and not faults.is_empty() { fail WouldBlock { faults } }
    }
    :set(signature, bytes) => edited.set(signature, bytes)
    :remove(signature) => if not edited.remove(signature) { fail NoSuchTag { signature } }
  }

  encode(edited)
}

spec fn Change.is_valid_for(self, saved: Profile) -> Bool {
  match self {
    :calibrate(calibration, name) => {
      size = calibration.byte_count() + (name?.size else 0)
      saved.has_room(5, size) and (calibration.is_linkable() or not is_linkable(saved))
    }
    :set(_, bytes) => saved.has_room(1, bytes.size)
    :remove(signature) => saved.get(signature) is not none
  }
}

spec fn Change.names(self, signature: Signature) -> Bool {
  match self {
    :calibrate(_, name) =>
      tags.is_measured(signature) or (signature == tags.name and name is not none)
    :set(named, _) | :remove(named) => signature == named
  }
}
