// Reads a TIFF page's dots, which are in strips of rows that are each coded by themselves.
import ../area { Area }
import ../picture { Picture }
import ./directory { Directory, Extent }
import ./flaw { Flaw }
import ./group4
import ./limits { max_spare_bytes }
import ./packbits
import ./source { Source }

pub fn read_page(page: Directory, file: any Source) -> Picture {
  claim never panics

  (width, height) = (page.area.width, page.area.height)
  extents = page.strips(file)
  var dots = Picture.blank(width, height).into_file()
  first = dots.size - page.area.size()
  for number, extent in extents {
    top = number * page.rows_per_strip
    strip = Area { width, height: min(page.rows_per_strip, height - top) }
    at = first + top * strip.row_size()
    read_strip(page, extent, strip, edit dots[at..at + strip.size()], file)
  }

  if page.is_zero_black {
    for edit byte in dots[first..] { byte = ~byte }
  }

  Picture.from_raw(width, height, dots, first)
}

fn read_strip(page: Directory, extent: Extent, strip: Area, edit rows: [u8], file: any Source) {
  Extent { start, size } = extent
  page.header.expect_inside(start, size)

  // Only the last of several strips can be short of rows.
  filler = page.rows_per_strip - strip.height
  match page.coding {
    :uncompressed => {
      stored = bytes_of(page, start, min(Int(size), rows.size), file)
      rows.copy_from(stored.slice(0, rows.size) else fail Flaw.too_few_rows)
      rest = Int(size) - rows.size
      check_end(filler, extra => is_spare(rest - extra * strip.row_size()))
    }
    :packbits => {
      coded = bytes_of(page, start, size, file)
      rest = coded.last_items(packbits.decode(coded, strip, edit rows))
      check_end(filler, extra => {
        packbits.bytes_after(rest, strip, extra) is some(left) and is_spare(left)
      })
    }
    :group4 => {
      found = read_group4(page, extent, strip, filler + 1, edit rows, file)
      check_end(filler, extra => extra == found)
    }
  }
}

// A strip may end after its stated rows, or after exactly the `filler` that makes it as tall as the
// others. `ends_after` says whether it has that many extra rows, and then only spare bytes. In
// Group 4, anything but a whole, valid row is spare.
inline fn check_end(filler: Size, ends_after: fn(Size) -> Bool) {
  if not (ends_after(0) or ends_after(filler)) { fail Flaw.too_many_rows }
}

fn is_spare(byte_count: Int) -> Bool { 0 <= byte_count <= max_spare_bytes }

// Fills `rows`, and returns how many more the strip has, up to `max_extra`.
fn read_group4(
  page: Directory,
  extent: Extent,
  strip: Area,
  max_extra: Size,
  edit rows: [u8],
  file: any Source,
) -> Size {
  // Every strip could claim the rest of a large file as spare bytes, so it's tried from its start
  // first. That start's size only affects the speed. Group 4 seldom takes twice the room of the
  // plain dots, and 64 bytes more allow for a tiny strip and the code that ends a block.
  likely_size = 2 * page.rows_per_strip * strip.row_size() + 64
  if likely_size < extent.size {
    first_part = bytes_of(page, extent.start, likely_size, file)
    if group4.decode_start(first_part, strip, max_extra, edit rows) is some(found) { return found }
    rows.fill(0)
  }

  group4.decode(bytes_of(page, extent.start, extent.size, file), strip, max_extra, edit rows)
}

fn bytes_of(page: Directory, start: u32, size: Size, file: any Source) -> List<u8> {
  var bytes = page.header.bytes(start, size, file)

  // The fill order is that of the stored bytes, whatever their coding.
  if page.is_lowest_bit_first {
    for edit byte in bytes { byte = byte.reverse_bits() }
  }

  bytes
}
