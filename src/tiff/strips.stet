// Reads a TIFF page's dots, which are in strips of rows that are each coded by themselves.
import ../area { Area }
import ../picture { Picture }
import ./directory { Directory }
import ./flaw { Flaw, max_spare_bytes }
import ./group4
import ./packbits
import ./source { Source }

pub fn read_page(page: Directory, file: any Source) -> Picture {
  claim never panics

  (width, height) = (page.area.width, page.area.height)
  extents = page.strips(file)
  var dots = Picture.blank(width, height).into_file()
  first = dots.size - page.area.size()
  for number, extent in extents {
    top = number * page.rows_per_strip
    strip = Area { width, height: min(page.rows_per_strip, height - top) }
    at = first + top * strip.row_size()
    read_strip(page, extent.start, extent.size, strip, edit dots[at..at + strip.size()], file)
  }

  if page.is_zero_black {
    for edit byte in dots[first..] { byte = ~byte }
  }

  Picture.from_raw(width, height, dots, first)
}

fn read_strip(
  page: Directory,
  start: u32,
  size: u32,
  strip: Area,
  edit rows: [u8],
  file: any Source,
) {
  page.header.expect_inside(start, size)

  // Only the last of several strips can be short of rows, and it may be filled out.
  filler = page.rows_per_strip - strip.height
  match page.coding {
    :uncompressed => {
      stored = bytes_of(page, start, min(Int(size), rows.size), file)
      rows.copy_from(stored.slice(0, rows.size) else fail Flaw.too_few_rows)
      ends = [rows.size, rows.size + filler * strip.row_size()]
      if not ends.any(end => end <= size <= end + max_spare_bytes) { fail Flaw.too_many_rows }
    }
    :packbits => packbits.decode(bytes_of(page, start, size, file), strip, filler, edit rows)
    :group4 => {
      // Every strip could claim the rest of a large file as spare bytes, so they're read only if
      // the rows don't end where they nearly always do.
      likely = 2 * page.rows_per_strip * strip.row_size() + 64
      if likely < size {
        first_part = bytes_of(page, start, likely, file)
        ending = group4.decode(first_part, strip, filler, edit rows) catch _ { :open }
        if ending == :closed { return }
        rows.fill(0)
      }

      _ = group4.decode(bytes_of(page, start, size, file), strip, filler, edit rows)
    }
  }
}

fn bytes_of(page: Directory, start: u32, size: Size, file: any Source) -> List<u8> {
  var bytes = page.header.bytes(start, size, file)

  // The fill order is that of the stored bytes, whatever their coding.
  if page.is_lowest_bit_first {
    for edit byte in bytes { byte = byte.reverse_bits() }
  }

  bytes
}
