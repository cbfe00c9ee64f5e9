// Every change to a profile's file, from its old bytes to its new ones.
import ./measurements { Calibration }
import ./profile { Profile }
import ./profile_format { decode, encode }
import ./signature { Signature }
import ./tags

pub type Change = | calibrate(Calibration, name: Text?)

// Calibrating can also start a profile, in a file that's missing or empty.
pub fn Change.may_create(self) -> Bool {
  match self {
    :calibrate(_, _) => true
  }
}

pub fn Change.apply(self, file: [u8]) -> List<u8> {
  // A tag that wasn't named, known or not, has the same bytes in the new file as in the old.
  claim if succeeds and not file.is_empty() {
    every other: Signature {
      @names(other) or decode(result).get(other) == decode(file).get(other)
    }
  }

  var edited = if file.is_empty() and @may_create() { Profile() } else { decode(file) }
  match self {
    :calibrate(calibration, name) => {
      if name is some(text) { edited.set(tags.name, text) }
      calibration.write_to(edit edited)
    }
  }

  encode(edited)
}

spec fn Change.names(self, signature: Signature) -> Bool {
  match self {
    :calibrate(_, name) =>
      tags.is_measured(signature) or (signature == tags.name and name is not none)
  }
}
