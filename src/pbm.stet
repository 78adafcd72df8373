// Reads and writes PBM, Netpbm's format for black-and-white pictures.
import ./bitmap { Bitmap, Side }
import ./picture { Picture }

pub table Problem | message: LogLine {
  not_pbm         | "it isn't a PBM picture (P1 or P4)"
  bad_size        | "its width or height isn't a number from 1 to 2,147,483,647"
  bad_dot         | "it has a dot that's neither 0 nor 1"
  truncated       | "it ends before its last dot"
  trailing_data   | "it goes on after its last dot, and a file may hold only one page"
}

Problem is Shown {
  fn text(self) -> LogLine { @message }
}

const digits = ascii_set("0123456789")
const spaces = ascii_set(" \t\r\n\u{b}\u{c}")
const line_ends = ascii_set("\r\n")

// Reads a picture in the raw form (P4) or the plain one (P1).
pub fn parse(take file: List<u8>) -> Picture {
  is_raw = file.starts_with("P4")
  if not is_raw and not file.starts_with("P1") { fail Problem.not_pbm }
  (width, after_width) = parse_side(file[2..])
  (height, after_height) = parse_side(after_width)

  // A single space ends the header, since the byte after it may be dots that look like one.
  rest = skip_comment(after_height)
  separator = rest.first() else fail Problem.truncated
  if not spaces.has(separator) { fail Problem.bad_size }
  if not is_raw { return Picture.of(parse_plain(rest[1..], width, height)) }

  (start, size) = (file.size - rest.size + 1, (width + 7) / 8 * height)
  if file.size - start < size { fail Problem.truncated }
  if not skip_filler(file[start + size..]).is_empty() { fail Problem.trailing_data }
  Picture.from_raw(width, height, take file, start)
}

// Writes a bitmap in the raw form.
pub fn format(page: Bitmap) -> List<u8> { Picture.of(page).into_file() }

fn skip_comment(text: [u8]) -> [u8] {
  if text.starts_with("#") { text[text.find_in_or_end(line_ends)..] } else { text }
}

fn skip_filler(text: [u8]) -> [u8] {
  var rest = text.trim_start_chars(spaces)
  while rest.starts_with("#") { rest = skip_comment(rest).trim_start_chars(spaces) }
  rest
}

// Returns the next number of the header, and what follows it.
fn parse_side(text: [u8]) -> (Side, [u8]) {
  rest = skip_filler(text)
  end = rest.skip(0, digits)
  number = rest[..end].parse_digits(10) else fail Problem.bad_size
  side = Side.of(number) else fail Problem.bad_size
  (side, rest[end..])
}

fn parse_plain(raster: [u8], width: Side, height: Side) -> Bitmap {
  if raster.size < width * height { fail Problem.truncated }

  var page = Bitmap.blank(width, height), rest = skip_filler(raster)
  for y in 0..height {
    for x in 0..width {
      dot = rest.first() else fail Problem.truncated
      if dot is not '0' | '1' { fail Problem.bad_dot }
      if dot == '1' { page.paint_run(x, x + 1, y) }
      rest = skip_filler(rest[1..])
    }
  }

  if not rest.is_empty() { fail Problem.trailing_data }
  page
}
