// Reads a TIFF page's dots, which are in strips of rows that are each coded by themselves.
import ../area { Area }
import ../picture { Picture }
import ./directory { Directory }
import ./flaw { Flaw }
import ./group4
import ./packbits

// `read` is as in fields.stet.
pub fn read_page<E>(page: Directory, read: fn(Int, Int) -> List<u8>? fails E) -> Picture {
  claim never panics

  (width, height) = (page.area.width, page.area.height)
  count = height.ceil_div(page.rows_per_strip)
  starts = page.header.numbers(page.strip_starts, count, read)
  sizes = page.header.numbers(page.strip_sizes, count, read)
  var file = Picture.blank(width, height).into_file()
  first = file.size - page.area.size()
  for number in 0..count {
    top = number * page.rows_per_strip
    strip = Area { width, height: min(page.rows_per_strip, height - top) }
    at = first + top * strip.row_size()
    read_strip(page, starts[number], sizes[number], strip, edit file[at..at + strip.size()], read)
  }

  if page.is_zero_black {
    for edit byte in file[first..] { byte = ~byte }
  }

  Picture.from_raw(width, height, file, first)
}

fn read_strip<E>(
  page: Directory,
  start: u32,
  size: u32,
  strip: Area,
  edit rows: [u8],
  read: fn(Int, Int) -> List<u8>? fails E,
) {
  page.header.expect_inside(start, size)

  // Every strip could claim the rest of a large file as spare bytes, so they're read only if the
  // rows don't end where they nearly always do.
  likely = min(Int(size), 2 * rows.size + 64)
  decode(page, page.header.bytes(start, likely, read), strip, edit rows) catch Flaw(flaw) {
    if likely == size { fail flaw }
    rows.fill(0)
    decode(page, page.header.bytes(start, size, read), strip, edit rows)
  }
}

fn decode(page: Directory, take coded: List<u8>, strip: Area, edit rows: [u8]) {
  // The fill order is that of the stored bytes, whatever their coding.
  if page.is_lowest_bit_first {
    for edit byte in coded { byte = byte.reverse_bits() }
  }

  match page.coding {
    :uncompressed => rows.copy_from(coded.slice(0, rows.size) else fail Flaw.too_few_rows)
    :packbits => packbits.decode(coded, strip, edit rows)
    :group4 => group4.decode(coded, strip, edit rows)
  }
}
