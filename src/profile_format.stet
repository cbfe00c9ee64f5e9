// A profile as a file. Every number is a big-endian u32.
//
//     "MPRF", the version, the number of tags
//     for each tag: its signature, its offset in the data area, its size
//     the size of the data area, and then its bytes
import cursor
import ./profile { DirectoryError, Profile, Span, Tag }
import ./signature { Signature }

const magic: u32 = 0x4d505246  // "MPRF"
const version: u32 = 1

pub type FormatError =
  | not_a_profile
  | unknown_version(u32)
  | cut_short
  | extra_bytes
  | directory(DirectoryError)

pub FormatError is Shown {
  fn text(self) -> Text {
    match self {
      :not_a_profile => "it isn't a profile"
      :unknown_version(found) => "it's a version {found} profile, and only {version} is known"
      :cut_short => "the profile is cut short"
      :extra_bytes => "there are extra bytes after the profile"
      :directory(problem) => problem.text()
    }
  }
}

pub fn has_magic(bytes: [u8]) -> Bool { bytes.be32(0) == some(magic) }

pub fn encode(profile: Profile) -> List<u8> {
  claim result == file_bytes(profile)

  var out = List<u8>()
  out.put_be32(magic)
  out.put_be32(version)
  put_directory(edit out, profile.tags)
  out.put_be32(u32(profile.data.size))
  out.extend(profile.data)
  out
}

pub fn decode(bytes: [u8]) -> Profile {
  // Whatever was written reads back.
  claim every profile: Profile {
    if bytes == file_bytes(profile) { succeeds and result == profile }
  }

  // Reading loses nothing that another tool wrote.
  claim if succeeds { bytes == file_bytes(result) }

  var input = cursor.new(bytes)
  if bytes.size < 4 or read_word(edit input) != magic { fail FormatError.not_a_profile }
  found_version = read_word(edit input)
  if found_version != version { fail FormatError.unknown_version(found_version) }
  tags = read_directory(edit input)
  data_size = read_word(edit input)
  if input.remaining() < data_size { fail FormatError.cut_short }
  if input.remaining() > data_size { fail FormatError.extra_bytes }
  Profile.from_parts(tags, input.rest) catch e { fail FormatError.directory(e) }
}

spec fn word_bytes(word: Int) -> List<u8> { big_endian_bytes(word, 4) }

spec fn tag_bytes(tag: Tag) -> List<u8> {
  word_bytes(tag.signature.code) + word_bytes(tag.span.offset) + word_bytes(tag.span.size)
}

spec fn directory_bytes(tags: [Tag]) -> List<u8> {
  word_bytes(tags.size) + tags.flat_map(tag_bytes)
}

pub spec fn file_bytes(profile: Profile) -> List<u8> {
  word_bytes(magic)
    + word_bytes(version)
    + directory_bytes(profile.tags)
    + word_bytes(profile.data.size)
    + profile.data
}

fn put_directory(edit out: List<u8>, tags: [Tag]) {
  require tags.size <= u32.max_value()
  claim out == old out + directory_bytes(tags)

  out.put_be32(u32(tags.size))
  for at, tag in tags {
    invariant out == old out + word_bytes(tags.size) + tags[..at].flat_map(tag_bytes)

    out.put_be32(tag.signature.code)
    out.put_be32(tag.span.offset)
    out.put_be32(tag.span.size)
  }
}

fn read_word(edit input: cursor.Cursor) -> u32 {
  claim every word: u32 {
    if (old input.rest).starts_with(word_bytes(word)) { succeeds and result == word }
  }

  claim if succeeds { old input.rest == word_bytes(result) + input.rest }

  input.be32() catch _ { fail FormatError.cut_short }
}

fn read_tag(edit input: cursor.Cursor) -> Tag {
  claim every tag: Tag {
    if (old input.rest).starts_with(tag_bytes(tag)) { succeeds and result == tag }
  }

  claim if succeeds { old input.rest == tag_bytes(result) + input.rest }

  code = read_word(edit input)
  offset = read_word(edit input)
  size = read_word(edit input)
  Tag { signature: Signature { code }, span: Span { offset, size } }
}

fn read_directory(edit input: cursor.Cursor) -> List<Tag> {
  claim every tags: List<Tag> {
    if tags.size <= u32.max_value() and (old input.rest).starts_with(directory_bytes(tags)) {
      succeeds and result == tags
    }
  }

  claim if succeeds { old input.rest == directory_bytes(result) + input.rest }

  count = read_word(edit input)
  var found = List<Tag>()
  for at in 0..count {
    invariant found.size == at
    invariant old input.rest == word_bytes(count) + found.flat_map(tag_bytes) + input.rest
    invariant every tags: List<Tag> {
      if tags.size <= u32.max_value() and (old input.rest).starts_with(directory_bytes(tags)) {
        count == tags.size and found == tags[..at]
      }
    }

    found.push(read_tag(edit input))
  }

  found
}
