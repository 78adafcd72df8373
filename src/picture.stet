// A whole page of dots, kept as the bytes of a raw PBM file, so that reading or writing one copies
// nothing.
import ./bitmap { Bitmap, Side, first_dots }

// The header is always spelled the same way, and the bits that pad each row are zero, so two
// pictures are equal just if their dots are. A byte's highest bit is its leftmost dot.
pub type Picture { pub readonly width: Side, pub readonly height: Side, file: List<u8> }

pub fn Picture.blank(width: Side, height: Side) -> Picture {
  start = header(width, height)
  var file = List.filled(start.size + (width + 7) / 8 * height, u8(0))
  file[..start.size].copy_from(start)
  Picture { width, height, file }
}

// Takes over a file whose rows begin at `start`.
pub fn Picture.from_raw(width: Side, height: Side, take file: List<u8>, start: Size) -> Picture {
  file.truncate(start + (width + 7) / 8 * height)
  if file[..start] != header(width, height).bytes {
    file = concat([header(width, height), file[start..]])
  }

  var picture = Picture { width, height, file }
  picture.clear_padding()
  picture
}

pub fn Picture.of(dots: Bitmap) -> Picture {
  var picture = Picture.blank(dots.width, dots.height)
  picture.stamp(dots, 0, 0)
  picture
}

pub fn Picture.bitmap(self) -> Bitmap {
  var dots = Bitmap.blank(@width, @height)
  for y in 0..@height {
    for x in 0..@width by 64 { dots.paint(x, y, @window(x, y)) }
  }

  dots
}

pub fn Picture.into_file(take self) -> List<u8> { take @file }

pub inline fn Picture.row_size(self) -> Size { (@width + 7) >> 3 }

pub inline fn Picture.row(self, y: Int) -> [u8] { @file[@row_start(y)..@row_start(y + 1)] }

// Returns at least 57 dots from (x, y) rightward, as far as the row goes.
pub inline fn Picture.window(self, x: Size, y: Int) -> u64 {
  @row(y)[x >> 3..].load_le64_padded().swap_bytes() <<% (x & 7)
}

// The bytes from one in row y to the end of the picture. An edit has to leave the padding alone.
pub inline fn Picture.bytes_from(self, y: Int, first: Size) -> edit [u8] {
  require 0 <= y < @height

  @file[@row_start(y) + first..]
}

// The bits of a row's last byte that aren't padding.
pub fn Picture.last_byte_dots(self) -> u8 { u8(255) <<% (-@width & 7) }

// Adds the black dots of `stamp`, with its top left corner at (x, y). Those that fall outside the
// picture are left out.
pub simd fn Picture.stamp(edit self, stamp: Bitmap, x: Int, y: Int) {
  is_inside = 0 <= x <= @width - 64 and 0 <= y <= @height - stamp.height
  if not is_inside or stamp.width > 56 { return @stamp_anywhere(stamp, x, y) }

  row_size = @row_size()
  var at = @row_start(y) + (x >> 3)
  for word in stamp.words {
    @file.store_le64(at, @file.load_le64(at) | (word >> (x & 7)).swap_bytes())
    at += row_size
  }
}

fn Picture.stamp_anywhere(edit self, stamp: Bitmap, x: Int, y: Int) {
  right = min(x + stamp.width, @width)
  for row in max(y, 0)..min(y + stamp.height, @height) {
    for left in max(x, 0) / 8 * 8..right by 64 {
      count = min(@width - left, 64)
      dots = stamp.window(left - x, row - y) & first_dots(count)
      at = @row_start(row) + left / 8
      if count > 56 {
        @file.store_be64(at, @file.load_be64(at) | dots)
      } else {
        for i in 0..count.ceil_div(8) { @file[at + i] |= u8.wrap(dots >> (56 - 8 * i)) }
      }
    }
  }
}

fn header(width: Side, height: Side) -> Text { "P4\n{width} {height}\n" }

inline fn Picture.row_start(self, y: Int) -> Int { @file.size - (@height - y) * @row_size() }

fn Picture.clear_padding(edit self) {
  if @width % 8 == 0 { return }
  for y in 0..@height { @file[@row_start(y + 1) - 1] &= @last_byte_dots() }
}
