// A profile is a directory of tags, each of which points into one area of data. Tags may point at
// the same bytes, or overlap in part. So an edit never writes over data: it points the tag at other
// bytes, and gives back the old ones if no tag uses them.
//
// This module doesn't know what any tag means, so it treats unknown tags like all the others.
import ./signature { Signature }

// A file stores counts, offsets and sizes in 32 bits.
const max_size = 0xffff_ffff

// A block of bytes in the data area.
pub data Span { offset: u32, size: u32 }

pub fn Span.end(self) -> Int { Int(@offset) + @size }

pub data Tag { signature: Signature, span: Span }

pub type Profile { pub readonly tags: List<Tag>, pub readonly data: List<u8> }
  claim is_well_formed(@tags, @data)

pub spec fn is_well_formed(tags: [Tag], data: [u8]) -> Bool {
  tags.size <= max_size
    and data.size <= max_size
    and every tag in tags { tag.span.end() <= data.size }
    and has_no_repeats(tags)
}

spec fn has_no_repeats(tags: [Tag]) -> Bool {
  every i in 0..tags.size {
    every j in 0..i { tags[i].signature != tags[j].signature }
  }
}

pub type DirectoryError = repeated(Signature) | outside_data(Signature) | too_large

pub DirectoryError is Shown {
  fn text(self) -> Text {
    match self {
      :repeated(signature) => "tag {signature} is listed twice"
      :outside_data(signature) => "tag {signature} points past the end of the file"
      :too_large => "a profile can't hold more than 4 GiB"
    }
  }
}

pub fn Profile.new() -> Profile { Profile { tags: [], data: [] } }

// Checks a directory that came from outside.
pub fn Profile.from_parts(take tags: List<Tag>, take data: List<u8>) -> Profile {
  claim succeeds == is_well_formed(old tags, old data)
  claim if succeeds { result.tags == old tags and result.data == old data }

  if tags.size > max_size or data.size > max_size { fail DirectoryError.too_large }
  var seen = Set<Signature>()
  for at, tag in tags {
    invariant every signature: Signature {
      seen.has(signature) == tags[..at].any(earlier => earlier.signature == signature)
    }

    if seen.has(tag.signature) { fail DirectoryError.repeated(tag.signature) }
    if tag.span.end() > data.size { fail DirectoryError.outside_data(tag.signature) }
    seen.add(tag.signature)
  }

  Profile { tags, data }
}

fn Profile.position(self, signature: Signature) -> Int? {
  @tags.find_where(tag => tag.signature == signature)
}

pub fn Profile.block(self, span: Span) -> [u8] {
  require span.end() <= @data.size

  @data[span.offset..span.end()]
}

// Returns a tag's bytes.
pub fn Profile.get(self, signature: Signature) -> [u8]? {
  claim (result is none) == every tag in @tags { tag.signature != signature }
  claim every tag in @tags {
    if tag.signature == signature { result == some(@data[tag.span.offset..][..tag.span.size]) }
  }

  @block(@tags[try @position(signature)].span)
}

// The file's 32-bit numbers can count this many more tags and bytes.
pub spec fn Profile.has_room(self, tag_count: Int, byte_count: Int) -> Bool {
  @tags.size + tag_count < 1 << 32 and @data.size + byte_count < 1 << 32
}

// Gives a tag these bytes. It keeps its place in the directory, or goes last if it's new.
pub fn Profile.set(edit self, signature: Signature, bytes: [u8]) {
  claim fails == (old @tags.size == max_size or old @data.size + bytes.size > max_size)
  claim if succeeds { @get(signature) == some(bytes) }
  claim @tags.size <= old @tags.size + 1 and @data.size <= old @data.size + bytes.size
  claim every other: Signature { other == signature or @get(other) == (old self).get(other) }

  if @tags.size == max_size or @data.size + bytes.size > max_size { fail DirectoryError.too_large }
  span = @store(bytes)
  if @position(signature) is some(at) {
    @release(replace(edit @tags[at].span, span))
  } else {
    @tags.push(Tag { signature, span })
  }
}

// Returns false if there's no such tag.
pub fn Profile.remove(edit self, signature: Signature) -> Bool {
  claim result == ((old self).get(signature) is not none)
  claim @get(signature) is none
  claim every other: Signature { other == signature or @get(other) == (old self).get(other) }

  at = @position(signature) else return false
  removed = @tags.remove(at)
  @release(removed.span)
  true
}

// Returns a block that holds these bytes, which is shared if a tag has them already.
fn Profile.store(edit self, bytes: [u8]) -> Span {
  require @data.size + bytes.size <= max_size
  claim result.end() <= @data.size and @block(result) == bytes
  claim @tags == old @tags and @data.size <= old @data.size + bytes.size
  claim every signature: Signature { @get(signature) == (old self).get(signature) }

  if @tags.first_where(tag => @block(tag.span) == bytes) is some(twin) { return twin.span }
  span = Span { offset: u32(@data.size), size: u32(bytes.size) }
  @data.extend(bytes)
  span
}

// Cuts a block out of the data, unless some tag still points into it.
fn Profile.release(edit self, freed: Span) {
  require freed.end() <= @data.size
  claim @tags.size == old @tags.size and @data.size <= old @data.size
  claim every signature: Signature { @get(signature) == (old self).get(signature) }

  if @tags.any(tag => tag.span.offset < freed.end() and freed.offset < tag.span.end()) { return }
  @data.remove_range(freed.offset, freed.end())
  for edit tag in @tags {
    if tag.span.offset >= freed.end() { tag.span.offset -= freed.size }
  }
}
