// Reads and writes PBM, Netpbm's format for black-and-white pictures.
import ./bitmap { Bitmap, Side }
import ./pbm_format {
  after_filler, after_plain_dots, is_plain_dot_black, is_raw_dot_black, row_size,
}
import ./picture { Picture }

pub table Problem | message: LogLine {
  not_pbm         | "it isn't a PBM picture (P1 or P4)"
  bad_size        | "its width or height isn't a number from 1 to 2,147,483,647"
  bad_dot         | "it has a dot that's neither 0 nor 1"
  truncated       | "it ends before its last dot"
  trailing_data   | "it goes on after its last dot, and a file may hold only one page"
}

Problem is Shown {
  fn text(self) -> LogLine { @message }
}

const digits = ascii_set("0123456789")
const spaces = ascii_set(" \t\r\n\u{b}\u{c}")
const line_ends = ascii_set("\r\n")

// Reads a picture in the raw form (P4) or the plain one (P1).
pub fn parse(take file: List<u8>) -> Picture {
  claim succeeds == pbm_format.is_one_picture(old file)
  claim if succeeds { pbm_format.is_exact_copy(result.file, old file) }

  is_raw = file.starts_with("P4")
  if not is_raw and not file.starts_with("P1") { fail Problem.not_pbm }
  (width, after_width) = parse_side(file[2..])
  (height, after_height) = parse_side(after_width)

  // A single space ends the header, since the byte after it may be dots that look like one.
  rest = skip_comment(after_height)
  separator = rest.first() else fail Problem.truncated
  if not spaces.has(separator) { fail Problem.bad_size }
  if not is_raw {
    return Picture.from_raw(width, height, parse_plain(rest[1..], width, height), 0)
  }

  (start, size) = (file.size - rest.size + 1, (width + 7) / 8 * height)
  if file.size - start < size { fail Problem.truncated }
  extra = file[start + size..]
  if not extra.all(byte => spaces.has(byte)) { fail Problem.trailing_data }

  // If a header ends in several spaces, all but one are read as dots, and real dots are left over.
  if not extra.is_empty() and spaces.has(file[start]) { fail Problem.trailing_data }

  Picture.from_raw(width, height, take file, start)
}

// Writes a bitmap in the raw form.
pub fn format(page: Bitmap) -> List<u8> { Picture.of(page).into_file() }

fn skip_comment(text: [u8]) -> [u8] {
  claim result == if text.starts_with("#") { pbm_format.from_line_end(text[1..]) } else { text }
  claim result == text[text.size - result.size..]

  if text.starts_with("#") { text[text.find_in_or_end(line_ends)..] } else { text }
}

fn skip_spaces(text: [u8]) -> [u8] {
  claim after_filler(result) == after_filler(text)
  claim result == text[text.size - result.size..]
  claim result.size == 0 or not pbm_format.is_space(result[0])

  end = text.skip(0, spaces)
  prove every i in 0..end + 1 { after_filler(text[i..]) == after_filler(text) }
  text[end..]
}

fn skip_filler(text: [u8]) -> [u8] {
  claim result == after_filler(text)
  claim result == text[text.size - result.size..]

  var rest = skip_spaces(text)
  while rest.starts_with("#") {
    invariant after_filler(rest) == after_filler(text)

    rest = skip_spaces(skip_comment(rest))
  }

  rest
}

// Returns the next number of the header, and what follows it.
fn parse_side(text: [u8]) -> (Side, [u8]) {
  claim succeeds == pbm_format.is_side(pbm_format.next_number(text))
  claim if succeeds {
    result.0 == pbm_format.next_number(text)
      and result.1 == pbm_format.after_number(text)
      and result.1 == text[text.size - result.1.size..]
  }

  rest = skip_filler(text)
  end = rest.skip(0, digits)
  prove every i in 0..end + 1 {
    i + pbm_format.digit_count(rest[i..]) == pbm_format.digit_count(rest)
  }

  number = rest[..end].parse_digits(10) else fail Problem.bad_size
  side = Side.of(number) else fail Problem.bad_size
  (side, rest[end..])
}

// Returns the rows as a raw file has them.
fn parse_plain(raster: [u8], width: Side, height: Side) -> List<u8> {
  claim succeeds == pbm_format.has_plain_dots(raster, width * height)
  claim if succeeds {
    result.size == row_size(width) * height and every y in 0..height {
      every x in 0..width {
        is_raw_dot_black(result, width, x, y) == is_plain_dot_black(raster, width, x, y)
      }
    }
  }

  if raster.size < width * height { fail Problem.truncated }

  var rows = List<u8>(), rest = skip_filler(raster)
  for row in 0..height {
    invariant rest == after_plain_dots(raster, row * width)
    invariant rows.size == row_size(width) * row
    invariant every y in 0..row {
      every x in 0..width {
        is_raw_dot_black(rows, width, x, y) == is_plain_dot_black(raster, width, x, y)
      }
    }

    var bytes = List.filled((width + 7) / 8, u8(0))
    for column in 0..width {
      invariant rest == after_plain_dots(raster, row * width + column)
      invariant every i in 0..row * width + column {
        after_plain_dots(raster, i).first() is some('0' | '1')
      }

      invariant every x in 0..width {
        pbm_format.has_dot(bytes[x / 8], x % 8)
          == (x < column and is_plain_dot_black(raster, width, x, row))
      }

      dot = rest.first() else fail Problem.truncated
      if dot is not '0' | '1' { fail Problem.bad_dot }
      if dot == '1' { bytes[column / 8] |= u8(128) >> (column % 8) }
      rest = skip_filler(rest[1..])
    }

    rows.extend(bytes)
  }

  if not rest.is_empty() { fail Problem.trailing_data }
  rows
}
