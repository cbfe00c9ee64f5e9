// Two tags that overlap, and a byte that neither uses, as another tool might write.
const header = concat(["MPRF", [0, 0, 0, 1], [0, 0, 0, 2]])
const left = concat(["left", [0, 0, 0, 0], [0, 0, 0, 3]])
const right = concat(["rite", [0, 0, 0, 1], [0, 0, 0, 3]])
const sample = concat([header, left, right, [0, 0, 0, 5], "abcd?"])

test "the format, worked by hand" {
  profile = decode(sample)
  expect profile.tags.map(tag => tag.signature.text()) == ["left", "rite"]
  expect profile.get(profile.tags[0].signature) == some("abc".bytes)
  expect profile.get(profile.tags[1].signature) == some("bcd".bytes)
  expect encode(profile) == sample
}

test "a file that's cut anywhere is refused" {
  expect decode(sample[..each(4..sample.size)]) fails :cut_short
}

test "each kind of damage is named" {
  expect decode("") fails :not_a_profile
  expect decode(with_byte(0, 'X')) fails :not_a_profile
  expect decode(with_byte(7, 2)) fails :unknown_version(2)
  expect decode(with_byte(8, 0xff)) fails :cut_short
  expect decode(with_byte(35, 5)) fails :directory(:outside_data(_))
  expect decode(sample + [0]) fails :extra_bytes
  expect decode(sample.replace("rite", "left")) fails :directory(:repeated(_))
}

fn with_byte(at: Int, byte: u8) -> List<u8> {
  var damaged = sample
  damaged[at] = byte
  damaged
}
