// What a PBM file means, a byte and a dot at a time. Only claims use this, and it shares no code
// with the reader that they check.

pub spec fn is_space(byte: u8) -> Bool { byte == ' ' or 9 <= byte <= 13 }

// A comment runs from a # up to the end of its line.
pub spec fn from_line_end(text: [u8]) -> [u8] {
  claim result.size <= text.size
  decreases text.size

  if text.size == 0 or text[0] == '\r' or text[0] == '\n' { text } else { from_line_end(text[1..]) }
}

// Filler is any mix of spaces and comments.
pub spec fn after_filler(text: [u8]) -> [u8] {
  claim result.size <= text.size
  decreases text.size

  if text.size == 0 { return text }
  if text[0] == '#' { return after_filler(from_line_end(text[1..])) }
  if is_space(text[0]) { after_filler(text[1..]) } else { text }
}

pub spec fn digit_count(text: [u8]) -> Int {
  claim 0 <= result <= text.size

  if text.size > 0 and '0' <= text[0] <= '9' { 1 + digit_count(text[1..]) } else { 0 }
}

pub spec fn next_number(text: [u8]) -> Int {
  rest = after_filler(text)
  value_of_digits(rest[..digit_count(rest)], 10)
}

pub spec fn after_number(text: [u8]) -> [u8] {
  rest = after_filler(text)
  rest[digit_count(rest)..]
}

spec fn after_first(text: [u8], count: Int) -> [u8] {
  if 0 <= count <= text.size { text[count..] } else { [] }
}

pub spec fn width(file: [u8]) -> Int { next_number(after_first(file, 2)) }

pub spec fn height(file: [u8]) -> Int { next_number(after_number(after_first(file, 2))) }

// The space that ends the header, and all that follows it.
pub spec fn from_separator(file: [u8]) -> [u8] {
  rest = after_number(after_number(after_first(file, 2)))
  if rest.size > 0 and rest[0] == '#' { from_line_end(rest[1..]) } else { rest }
}

pub spec fn raster(file: [u8]) -> [u8] { after_first(from_separator(file), 1) }

// A raw row has eight dots to a byte, from the highest bit.
pub spec fn row_size(width: Int) -> Int { (width + 7) / 8 }

pub spec fn has_dot(byte: u8, position: Int) -> Bool {
  0 <= position < 8 and (byte >> (7 - position)) & 1 == 1
}

pub spec fn is_raw_dot_black(rows: [u8], width: Int, x: Int, y: Int) -> Bool {
  rows.get(y * row_size(width) + x / 8) is some(byte) and has_dot(byte, x % 8)
}

// What follows the first `count` dots of a plain raster, each of which is one digit.
pub spec fn after_plain_dots(text: [u8], count: Int) -> [u8] {
  claim result.size <= max(text.size - max(count, 0), 0)

  if count <= 0 { return after_filler(text) }
  after_filler(after_first(after_plain_dots(text, count - 1), 1))
}

pub spec fn is_plain_dot_black(text: [u8], width: Int, x: Int, y: Int) -> Bool {
  after_plain_dots(text, y * width + x).first() == '1'
}

pub spec fn is_black(file: [u8], x: Int, y: Int) -> Bool {
  if file.starts_with("P4") {
    is_raw_dot_black(raster(file), width(file), x, y)
  } else {
    is_plain_dot_black(raster(file), width(file), x, y)
  }
}

pub spec fn is_side(number: Int) -> Bool { 1 <= number < 1 << 31 }

// Whether a plain raster has just this many dots.
pub spec fn has_plain_dots(text: [u8], count: Int) -> Bool {
  after_plain_dots(text, count).size == 0
    and every i in 0..count { after_plain_dots(text, i).first() is some('0' | '1') }
}

// Whether a raw file has just `size` bytes of dots. Any byte could be dots, so only spaces may
// follow them. None may if the first of those bytes is a space, since that could belong to the
// header.
pub spec fn has_raw_dots(file: [u8], size: Int) -> Bool {
  bytes = raster(file)
  size <= bytes.size
    and (size == bytes.size or not (bytes.first() is some(first) and is_space(first)))
    and every byte in after_first(bytes, size) { is_space(byte) }
}

// Whether a file has one whole picture, and nothing after it but what its form allows.
pub spec fn is_one_picture(file: [u8]) -> Bool {
  (across, down) = (width(file), height(file))
  if not (is_side(across) and is_side(down)) { return false }
  if not (from_separator(file).first() is some(byte) and is_space(byte)) { return false }
  if file.starts_with("P1") { return has_plain_dots(raster(file), across * down) }
  file.starts_with("P4") and has_raw_dots(file, row_size(across) * down)
}

pub spec fn raw_header(width: Int, height: Int) -> [u8] {
  "P4\n".bytes + signed_decimal(width) + " ".bytes + signed_decimal(height) + "\n".bytes
}

// Whether `restored` is a raw PBM file with just the size and the dots of `source`.
pub spec fn is_exact_copy(restored: [u8], source: [u8]) -> Bool {
  (across, down) = (width(source), height(source))
  header = raw_header(across, down)
  rows = after_first(restored, header.size)
  restored == header + rows and rows.size == row_size(across) * down and every y in 0..down {
    every x in 0..across {
      is_raw_dot_black(rows, across, x, y) == is_black(source, x, y)
    }
  }
}
