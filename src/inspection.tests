import ./fixtures { diagonal, profile_of }
import ./profile { Span }

test "a profile with shared, unknown and malformed tags" {
  var profile = profile_of(diagonal(4_100_000, 7_250_000, 1))
  profile.set(Signature { code: 7 }, "abc")
  profile.set(tags.name, [0xff])
  expect lines(profile) == [
    "tag        offset   size  value",
    "rcrv            0      8  2 samples from 0 to 1 (shares bytes with gcrv)",
    "gcrv            0      8  2 samples from 0 to 1 (shares bytes with rcrv)",
    "bcrv            0      8  2 samples from 0 to 1 (shares bytes with rcrv)",
    "mtrx            8     36  XYZ 41 0 0 / 0 72.5 0 / 0 0 0.00001",
    "0x00000007     44      3  unknown, kept as it is",
    "name           47      1  malformed",
    "",
    "It can be linked.",
  ]
}

test "a profile that can't be linked says why" {
  expect lines(profile_of(diagonal(1, 1, 0))).last_items(2)
    == ["", "It can't be linked: matrix mtrx can't be inverted."]
}

type Few = u32 where it <= 6

fn share_a_byte(a: Tag, b: Tag) -> Bool {
  a != b and max(a.span.offset, b.span.offset) < min(a.span.end(), b.span.end())
}

test "the sweep agrees with comparing every pair" (spans: List<(Few, Few)>) {
  var directory = List<Tag>()
  for code, (offset, size) in spans {
    directory.push(Tag { signature: Signature { code: u32(code) }, span: Span { offset, size } })
  }

  partners = sharing_partners(directory)
  for tag in directory {
    match partners.get(tag.signature) {
      some(partner) => expect share_a_byte(tag, directory[partner.code])
      none => expect not directory.any(other => share_a_byte(tag, other))
    }
  }
}
