const a = Signature { code: 1 }
const b = Signature { code: 2 }

fn tag_at(signature: Signature, offset: u32, size: u32) -> Tag {
  Tag { signature, span: Span { offset, size } }
}

test "equal tags share a block, until one is edited" {
  var profile = Profile()
  profile.set(a, "same")
  profile.set(b, "same")
  expect profile.data == "same".bytes

  profile.set(a, "mine")
  expect profile.tags == [tag_at(a, 4, 4), tag_at(b, 0, 4)]
  expect profile.data == "samemine".bytes
}

test "a block that no tag uses any longer is given back" {
  var profile = Profile.from_parts([tag_at(a, 0, 3), tag_at(b, 4, 3)], "one-two".bytes)
  profile.set(a, "1")
  expect profile.data == "-two1".bytes
  expect profile.remove(b)
  expect profile.data == "-1".bytes
  expect not profile.remove(b)
}

test "a directory that repeats a tag or points outside the data is refused" {
  expect Profile.from_parts([tag_at(a, 0, 0), tag_at(a, 0, 0)], []) fails :repeated(_)
  expect Profile.from_parts([tag_at(a, 1, 1)], [0]) fails :outside_data(_)
  expect Profile.from_parts([tag_at(a, 0xffff_ffff, 2)], [0]) fails :outside_data(_)
}

// There are few signatures and few positions, so that tags often meet.
type Few = u32 where it <= 5

test "tags that overlap in any way act as if each had its own copy" (
  layout: List<(Few, Few, Few)>,
  edits: List<(Few, List<u8>?)>,
) {
  data: List<u8> = [0, 1, 2, 0, 1]
  var tags = List<Tag>(), model = Map<Signature, List<u8>>()
  for (code, x, y) in layout {
    signature = Signature { code }
    if model.has(signature) { continue }
    tags.push(tag_at(signature, min(x, y), max(x, y) - min(x, y)))
    model[signature] = copy data[min(x, y)..max(x, y)]
  }

  var profile = Profile.from_parts(tags, data)
  for (code, value) in edits {
    signature = Signature { code }
    if value is some(bytes) {
      profile.set(signature, bytes)
      model[signature] = bytes
    } else {
      expect profile.remove(signature) == model.has(signature)
      model.retain((key, _) => key != signature)
    }

    expect profile.tags.map(tag => tag.signature) == model.keys()
    for key, bytes in model { expect profile.get(key) == some(bytes[..]) }
  }
}

test "bytes that no tag pointed at outlast any edits" (
  spans: [(Few, Few); 3],
  edits: List<(Few, List<Few>?)>,
) {
  // Each byte is different, and no edit writes one of these, so each can be followed.
  data: List<u8> = [10, 11, 12, 13, 14]
  var tags = List<Tag>()
  for code, (x, y) in spans {
    tags.push(tag_at(Signature { code: u32(code) }, min(x, y), max(x, y) - min(x, y)))
  }

  var profile = Profile.from_parts(tags, data)
  loose = data.filter(byte => not tags.any(tag => profile.block(tag.span).has(byte)))
  for (code, value) in edits {
    match value {
      some(numbers) => profile.set(Signature { code }, numbers.map(number => u8(number)))
      none => _ = profile.remove(Signature { code })
    }

    expect profile.data.filter(byte => loose.has(byte)) == loose
  }
}
