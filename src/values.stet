// A tag's value as the user reads and types it.
import codec
import printf
import system
import ./fixed
import ./tags { Kind }

// A curve's sample, and a matrix's entry in cd/m². Their units are the numbers that a tag holds.
type Sample = Decimal(8)
type MatrixEntry = Decimal(5)

// Returns none for an unknown tag, or for bytes that aren't a value of this kind.
pub fn show(kind: Kind, bytes: [u8]) -> Text? {
  check(kind, bytes) catch _ { return none }
  match kind {
    :text => printf.replace_control_chars(try bytes.utf8())
    :curve => show_numbers<Sample>(try fixed.decode(bytes))
    :matrix => show_numbers<MatrixEntry>(try fixed.decode(bytes))
    :unknown => none
  }
}

fn show_numbers<D: Decimal>(numbers: [i32]) -> Text {
  numbers.map(number => D.units(number).text().without_trailing_zeros()).join(" ")
}

pub type ValueError =
  | unknown_tag
  | not_hex
  | not_text
  | not_a_curve
  | not_a_matrix
  | bad_number(word: Text, places: Int)
  | too_large(word: Text)

pub ValueError is Shown {
  fn text(self) -> Text {
    match self {
      :unknown_tag => "is unknown, so it needs --hex"
      :not_hex => "needs two hex digits for each byte"
      :not_text => "needs UTF-8 text"
      :not_a_curve => "needs 2 or more numbers"
      :not_a_matrix => "needs 9 numbers"
      :bad_number(word, places) => "needs numbers with up to {places} decimal places, not {word}"
      :too_large(word) => "can't hold a number as large as {word}"
    }
  }
}

pub fn parse(kind: Kind, text: Str) -> List<u8> {
  bytes = match kind {
    :text => parse_text(text).into_bytes()
    :curve => fixed.encode(text.words().map(word => parse_number<Sample>(word)))
    :matrix => fixed.encode(text.words().map(word => parse_number<MatrixEntry>(word)))
    :unknown => fail ValueError.unknown_tag
  }

  check(kind, bytes)
  bytes
}

// An argument comes with any bytes that aren't UTF-8 escaped, so this looks at what was typed.
pub fn parse_text(argument: Str) -> Text {
  system.raw_name_bytes(argument).into_text() else fail ValueError.not_text
}

pub fn parse_hex(kind: Kind, text: Str) -> List<u8> {
  bytes = codec.from_hex(text.words().list().join("")) else fail ValueError.not_hex
  check(kind, bytes)
  bytes
}

fn parse_number<D: Decimal>(word: Str) -> i32 {
  number = D.read(word) else fail ValueError.bad_number(word, D.places)
  i32.of(number.units) else fail ValueError.too_large(word)
}

// This checks only the form. A curve that runs backward is still a curve.
fn check(kind: Kind, bytes: [u8]) {
  match kind {
    :text => if bytes.utf8() is none { fail ValueError.not_text }
    :curve => if bytes.size < 2 * 4 or bytes.size % 4 != 0 { fail ValueError.not_a_curve }
    :matrix => if bytes.size != 9 * 4 { fail ValueError.not_a_matrix }
    :unknown => {}
  }
}
