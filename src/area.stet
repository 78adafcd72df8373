// The size of some rows of dots that are packed as in a raw PBM file. A byte's highest bit is its
// leftmost dot, and each row is padded with zeros to a whole byte.
import ./bitmap { Bitmap, Side, first_dots }

pub data Area { width: Side, height: Side }

pub inline fn Area.row_size(self) -> Size { (@width + 7) >> 3 }

pub inline fn Area.size(self) -> Size { @row_size() * @height }

// The bits of a row's last byte that aren't padding.
pub fn Area.last_byte_dots(self) -> u8 { u8(255) <<% (-@width & 7) }

// Adds the black dots of `stamp` to `rows`, with its top left corner at (x, y). Those that fall
// outside are left out.
pub inline fn Area.stamp(self, edit rows: [u8], stamp: Bitmap, x: Int, y: Int) {
  (top, bottom) = (max(y, 0), min(y + stamp.height, @height))
  if top >= bottom { return }
  if not (0 <= x <= @width - 64) or stamp.width > 56 {
    return @stamp_anywhere(edit rows, stamp, x, y)
  }

  row_size = @row_size()
  var at = top * row_size + (x >> 3)
  for word in stamp.words[top - y..bottom - y] {
    rows.store_le64(at, rows.load_le64(at) | (word >> (x & 7)).swap_bytes())
    at += row_size
  }
}

fn Area.stamp_anywhere(self, edit rows: [u8], stamp: Bitmap, x: Int, y: Int) {
  right = min(x + stamp.width, @width)
  for row in max(y, 0)..min(y + stamp.height, @height) {
    for left in max(x, 0) / 8 * 8..right by 64 {
      count = min(@width - left, 64)
      dots = stamp.window(left - x, row - y) & first_dots(count)
      at = row * @row_size() + left / 8
      if count > 56 {
        rows.store_be64(at, rows.load_be64(at) | dots)
      } else {
        for i in 0..count.ceil_div(8) { rows[at + i] |= u8.wrap(dots >> (56 - 8 * i)) }
      }
    }
  }
}
