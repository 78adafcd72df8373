// A helper that lets tests write files as hex, with any white space between the digits.
import codec

pub fn from_hex(digits: Str) -> List<u8> {
  codec.from_hex(digits.words().list().join("")) else panic("that isn't hex")
}
