// A whole page of dots, kept as the bytes of a raw PBM file, so that reading or writing one copies
// nothing.
import ./area { Area }
import ./bitmap { Bitmap, Side }

// The header is always spelled the same way, and the bits that pad each row are zero, so two
// pictures are equal just if their dots are.
pub type Picture { pub readonly width: Side, pub readonly height: Side, file: List<u8> }

pub fn Picture.blank(width: Side, height: Side) -> Picture {
  start = header(width, height)
  var file = List.filled(start.size + (width + 7) / 8 * height, u8(0))
  file[..start.size].copy_from(start)
  Picture { width, height, file }
}

// Takes over a file whose rows begin at `start`.
pub fn Picture.from_raw(width: Side, height: Side, take file: List<u8>, start: Size) -> Picture {
  area = Area { width, height }
  file.truncate(start + area.size())
  if width % 8 != 0 {
    for y in 1..=height {
      file[start + y * area.row_size() - 1] &= area.last_byte_dots()
    }
  }

  if file[..start] != header(width, height).bytes {
    file = concat([header(width, height), file[start..]])
  }

  Picture { width, height, file }
}

pub fn Picture.of(dots: Bitmap) -> Picture {
  var picture = Picture.blank(dots.width, dots.height)
  picture.stamp(dots, 0, 0)
  picture
}

pub fn Picture.bitmap(self) -> Bitmap {
  var dots = Bitmap.blank(@width, @height)
  for y in 0..@height {
    for x in 0..@width by 64 { dots.paint(x, y, @window(x, y)) }
  }

  dots
}

pub fn Picture.into_file(take self) -> List<u8> { take @file }

pub inline fn Picture.area(self) -> Area { Area { width: @width, height: @height } }

// An edit has to leave the padding alone.
pub inline fn Picture.rows(self) -> edit [u8] { @file[@file.size - @area().size()..] }

pub inline fn Picture.row(self, y: Int) -> [u8] { @rows().chunk(y, @area().row_size()) }

// Returns at least 57 dots from (x, y) rightward, as far as the row goes.
pub inline fn Picture.window(self, x: Size, y: Int) -> u64 {
  @row(y)[x >> 3..].load_le64_padded().swap_bytes() <<% (x & 7)
}

pub fn Picture.stamp(edit self, stamp: Bitmap, x: Int, y: Int) {
  area = @area()
  area.stamp(edit @rows(), stamp, x, y)
}

fn header(width: Side, height: Side) -> Text { "P4\n{width} {height}\n" }
