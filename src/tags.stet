// The tags that this program knows.
import ./signature { Signature }

pub type Channel = red | green | blue

pub const name = known("name")
pub const matrix = known("mtrx")
const curves = [known("rcrv"), known("gcrv"), known("bcrv")]

pub fn curve(channel: Channel) -> Signature { curves[Int(channel)] }

pub type Kind = text | curve | matrix | unknown

pub fn kind(signature: Signature) -> Kind {
  if signature == name { return :text }
  if signature == matrix { return :matrix }
  if curves.has(signature) { :curve } else { :unknown }
}

// These are the tags that come from measurements.
pub spec fn is_measured(signature: Signature) -> Bool {
  signature == matrix or curves.has(signature)
}

fn known(text: Str) -> Signature {
  Signature.read(text) else panic("a signature has four letters")
}
