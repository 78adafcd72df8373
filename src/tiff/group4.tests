import codec
import crc
import ../bitmap { Bitmap }
import ../drawing { Speckle, drawn }
import ../picture { Picture }

fn encoded(page: Picture) -> List<u8> { encode(page.area(), page.rows()) }

fn decoded(coded: [u8], width: Int, height: Int) -> Picture {
  var page = Picture.blank(width, height)
  area = page.area()
  if decode(coded, area, 1, edit page.rows()) > 0 { fail Flaw.too_many_rows }
  page
}

// Packs zeros and ones, which may have spaces between them.
fn packed(digits: Str) -> List<u8> {
  var writer = Writer()
  for digit in digits.replace(" ", "").bytes { writer.put(digit - '0', 1) }
  writer.finish()
}

test "any dots come back, whatever follows them" (speckle: Speckle, spare: List<u8>) {
  page = Picture.of(speckle.bitmap())
  expect decoded(encoded(page) + spare, page.width, page.height) == page
}

// This follows T.6 a dot at a time.
fn plainly_encoded(dots: Bitmap) -> List<u8> {
  var writer = Writer()
  for y in 0..dots.height {
    var a0 = -1
    while a0 < dots.width {
      color = dots.is_black(a0, y)
      (a1, b1) = (change_to(dots, not color, a0, y), change_to(dots, not color, a0, y - 1))
      (a2, b2) = (change_to(dots, color, a1, y), change_to(dots, color, b1, y - 1))
      (code, next) = match a1 - b1 {
        _ if b2 < a1 => ("0001", b2)
        -3..=3 => (["0000010", "000010", "010", "1", "011", "000011", "0000011"][a1 - b1 + 3], a1)
        else => ("001", a2)
      }

      for digit in code.bytes { writer.put(digit - '0', 1) }
      if code == "001" {
        runs.put(edit writer, color, a1 - max(a0, 0))
        runs.put(edit writer, not color, a2 - a1)
      }

      a0 = next
    }
  }

  for _ in 0..2 { writer.put(1, 12) }
  writer.finish()
}

fn change_to(dots: Bitmap, color: Bool, after: Int, y: Int) -> Int {
  for x in after + 1..dots.width {
    if dots.is_black(x, y) == color and dots.is_black(x - 1, y) != color { return x }
  }

  dots.width
}

test "rows are coded as a plain version codes them" (speckle: Speckle) {
  expect encoded(Picture.of(speckle.bitmap())) == plainly_encoded(speckle.bitmap())
}

test "a sample is coded as libtiff codes it" {
  page = Picture.of(
    drawn(
      "................ ..####....##.... ...####..####... "
        + "##...........#.# .##########..... ################"
    )
  )

  expect codec.hex(encoded(page)) == "9766fb69c11d012b2131105cd4004004"
}

// Under a white row, a row has to spell out both of its runs. The size and the checksum are those
// of libtiff's coding.
test "runs of every length up to a wide page's are coded as libtiff codes them, and come back" {
  width = 5400
  var dots = Bitmap.blank(width, 2 * (width + 1))
  for white in 0..=width { dots.paint_run(white, width, 2 * white) }
  page = Picture.of(dots)
  coded = encoded(page)
  expect coded.size == 71_406 and crc.crc32(0, coded) == 0x871c14de
  expect decoded(coded, page.width, page.height) == page
}

test "a row may spell out runs that it could have coded from the row above" {
  expect decoded(packed("001 0111 11 1  001 0111 11 001 1011 0000110111"), 8, 2)
    == Picture.of(drawn("..##.... ..##...."))
}

test "rows that are too few are refused, with or without the end of the block" (speckle: Speckle) {
  page = Picture.of(speckle.bitmap())
  coded = encoded(page)
  expect decoded(coded, page.width, page.height + 1) fails :too_few_rows

  // The end of the block takes three bytes, and the rows end in the byte before them.
  expect decoded(coded[..coded.size - 3], page.width, page.height) == page
  expect decoded(coded[..coded.size - 4], page.width, page.height) fails :too_few_rows
}

test "invalid rows are refused" {
  digits = each(
    "011",                          // a change beyond the end
    "001 10100 0000110111",         // a white run that's too long
    "001 1011 0011",                // a black one
    "0001",                         // a pass to the end
    "0000010 0000010",              // a change where the last one was
    "010 000010",                   // one to the left of it
    "001 00110101 010 1  010",      // one before the start
    "001 0111 0000110111",          // a black run of no dots
    "001 0111 11 001 00110101 11",  // a white one
    "001 000000001",                // no run's code
    "00000001",                     // no mode's code
  )

  expect decoded(packed(digits + "1".repeat(32)), 8, 2) fails :bad_rows
}

expect decoded(packed("0000001 111 1111 1111"), 8, 1) fails :extension

test "damaged rows give some dots or are refused" (speckle: Speckle, position: u16, byte: u8) {
  page = Picture.of(speckle.bitmap())
  var coded = encoded(page)
  coded[Int(position) % coded.size] = byte
  found = decoded(coded, page.width, page.height) catch _ { return }
  expect found == Picture.of(found.bitmap())
}
