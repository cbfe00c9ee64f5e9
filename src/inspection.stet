// Describes a profile: its directory, what each tag holds, and whether it can be linked.
import ./profile { Profile, Tag }
import ./screen
import ./signature { Signature }
import ./tags
import ./values

pub fn lines(profile: Profile) -> List<Text> {
  partners = sharing_partners(profile.tags)
  var out: List<Text> = [row("tag", "offset", "size", "value")]
  for tag in profile.tags {
    var value = summary(tags.kind(tag.signature), profile.block(tag.span))
    if partners.get(tag.signature) is some(partner) { value += " (shares bytes with {partner})" }
    out.push(row(tag.signature.text(), "{tag.span.offset}", "{tag.span.size}", value))
  }

  faults = screen.faults(profile)
  out.push("")
  if faults.is_empty() { out.push("It can be linked.") }
  for fault in faults { out.push("It can't be linked: {fault}.") }
  out
}

fn row(tag: Str, offset: Str, size: Str, value: Str) -> Text {
  "{tag.pad_end(10)} {offset.pad_start(6)} {size.pad_start(6)}  {value}"
}

fn summary(kind: tags.Kind, bytes: [u8]) -> Text {
  if kind is :unknown { return "unknown, kept as it is" }
  value = values.show(kind, bytes) else return "malformed"
  numbers = value.words().list()
  match kind {
    :curve => {
      [first, .., last] = numbers else panic("a curve that can be shown has two samples")
      "{numbers.size} samples from {first} to {last}"
    }
    :matrix => "XYZ {numbers.chunks(3).map(primary => primary.join(" ")).join(" / ")}"
    :text | :unknown => value
  }
}

// For each tag that shares any bytes, names one tag that it shares them with. This sweeps the tags
// in order of offset, since comparing every pair would be slow on a large directory.
fn sharing_partners(directory: [Tag]) -> Map<Signature, Signature> {
  var partners = Map<Signature, Signature>()
  var furthest: Tag? = none
  for tag in directory.filter(tag => tag.span.size > 0).sorted_by(tag => tag.span.offset) {
    if furthest is some(earlier) and tag.span.offset < earlier.span.end() {
      partners[tag.signature] = earlier.signature
      if not partners.has(earlier.signature) { partners[earlier.signature] = tag.signature }
      if tag.span.end() <= earlier.span.end() { continue }
    }

    furthest = tag
  }

  partners
}
