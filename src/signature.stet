// The four bytes that name a tag. Other tools may use any bytes, so a signature that isn't visible
// ASCII is written in hex, as in 0x00ff0001.
import codec
import system

pub data Signature { code: u32 }

pub Signature is Shown {
  fn text(self) -> Text {
    bytes = @code.be_bytes()
    if bytes.all(byte => byte is '!'..='~') { bytes.utf8_lossy() } else { "0x{codec.hex(bytes)}" }
  }
}

pub Signature is FromText {
  misfit = "must be four characters, or 0x and eight hex digits"

  fn read(text: Str) -> Signature? {
    typed = system.raw_name_bytes(text)
    if typed.size == 4 { return Signature { code: try typed.be32(0) } }
    bytes = try codec.from_hex(try text.strip_prefix("0x"))
    if bytes.size == 4 { Signature { code: try bytes.be32(0) } } else { none }
  }
}

expect Signature.read("name") == Signature { code: 0x6e616d65 }
expect Signature { code: 0x1b5b3220 }.text() == "0x1b5b3220"

test "a signature of the wrong length is refused" {
  expect Signature.read(each("", "abc", "abcde", "0x0102", "0x0102030405", "0xzzzzzzzz")) is none
}

test "any signature can be typed as it's printed" (signature: Signature) {
  expect Signature.read(signature.text()) == signature
}
