// A rectangle of black and white dots, packed 64 to a word. Marks and shapes are bitmaps. A whole
// page is a Picture, which picture.stet describes.

// Netpbm's own programs hold a width or a height in a C int.
pub const max_side = (1 << 31) - 1

pub type Side = Int where 1 <= it <= max_side

// Each row starts a new word, and a word's highest bit is its leftmost dot. A one is black. The
// bits beyond the right edge are always zero, so two bitmaps are equal just if their dots are.
pub type Bitmap {
  pub readonly width: Side,
  pub readonly height: Side,
  pub readonly words: List<u64>,
}

// A word whose first `count` dots are black.
pub inline fn first_dots(count: Int) -> u64 {
  require 1 <= count <= 64

  u64.max_value() <<% (64 - count)
}

pub fn Bitmap.blank(width: Side, height: Side) -> Bitmap {
  Bitmap { width, height, words: List.filled((width + 63) / 64 * height, u64(0)) }
}

// Makes a bitmap that's at most a word wide.
pub inline fn Bitmap.from_rows(width: Side, take rows: List<u64>) -> Bitmap {
  require width <= 64, rows.all(row => row & ~first_dots(width) == 0)

  Bitmap { width, height: rows.size, words: rows }
}

pub fn Bitmap.only_rows(take self, first: Size, end: Size) -> Bitmap {
  require first < end <= @height

  stride = @stride()
  @words.truncate(end * stride)
  @words.remove_range(0, first * stride)
  Bitmap { width: @width, height: end - first, words: take @words }
}

// The number of words in a row.
pub inline fn Bitmap.stride(self) -> Size { (@width + 63) >> 6 }

pub inline fn Bitmap.row(self, y: Int) -> [u64] { @words[y * @stride()..(y + 1) * @stride()] }

// Returns the 64 dots from (x, y) rightward. Everything outside the bitmap is white.
pub inline fn Bitmap.window(self, x: Int, y: Int) -> u64 {
  if y < 0 or y >= @height { return 0 }
  stride = @stride()
  column = x >> 6
  left = if 0 <= column < stride { @words[y * stride + column] } else { 0 }
  right = if -1 <= column < stride - 1 { @words[y * stride + column + 1] } else { 0 }
  (left <<% (x & 63)) | (right >> 1 >> (63 - (x & 63)))
}

pub fn Bitmap.is_black(self, x: Int, y: Int) -> Bool { @window(x, y) >> 63 == 1 }

// Adds a window's black dots from (x, y) rightward. They have to fall inside the bitmap.
pub inline fn Bitmap.paint(edit self, x: Int, y: Int, dots: u64) {
  require 0 <= x < @width, 0 <= y < @height
  require dots == 0 or x + 64 - dots.trailing_zeros() <= @width

  at = y * @stride() + (x >> 6)
  @words[at] |= dots >> (x & 63)
  spilled = dots <<% 1 <<% (63 - (x & 63))
  if spilled != 0 { @words[at + 1] |= spilled }
}

// Blackens the dots of row y from `left` up to, but not including, `right`.
pub inline fn Bitmap.paint_run(edit self, left: Int, right: Int, y: Int) {
  var x = left
  while x < right {
    @paint(x, y, first_dots(min(right - x, 64)))
    x += 64
  }
}

// Adds the black dots of `stamp`, with its top left corner at (x, y).
pub fn Bitmap.stamp(edit self, stamp: Bitmap, x: Int, y: Int) {
  for row in 0..stamp.height {
    for column, word in stamp.row(row) { @paint(x + 64 * column, y + row, word) }
  }
}
