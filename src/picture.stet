// A whole page of dots, kept as the bytes of a raw PBM file, so that reading or writing one copies
// nothing.
import ./area { Area }
import ./bitmap { Bitmap, Side }
import ./pbm_format { is_raw_dot_black, raw_header, row_size }

// The header is always spelled the same way, and the bits that pad each row are zero, so two
// pictures are equal just if their dots are.
pub type Picture {
  pub readonly width: Side,
  pub readonly height: Side,
  pub readonly file: List<u8>,
}

pub fn Picture.blank(width: Side, height: Side) -> Picture {
  start = header(width, height)
  var file = List.filled(start.size + (width + 7) / 8 * height, u8(0))
  file[..start.size].copy_from(start)
  Picture { width, height, file }
}

// Takes over a file whose rows begin at `start`.
pub fn Picture.from_raw(width: Side, height: Side, take file: List<u8>, start: Size) -> Picture {
  proved require start + row_size(width) * height <= file.size
  claim result.width == width and result.height == height
  claim result.file == raw_header(width, height) + result.raw_rows()
  claim result.raw_rows().size == row_size(width) * height
  claim every y in 0..height {
    every x in 0..width {
      is_raw_dot_black(result.raw_rows(), width, x, y)
        == is_raw_dot_black((old file)[start..], width, x, y)
    }
  }

  area = Area { width, height }
  file.truncate(start + area.size())
  clear_padding(area, edit file[start..])
  if file[..start] != header(width, height).bytes {
    file = concat([header(width, height), file[start..]])
  }

  Picture { width, height, file }
}

fn clear_padding(area: Area, edit rows: [u8]) {
  proved require rows.size == row_size(area.width) * area.height
  claim every y in 0..area.height {
    every x in 0..area.width {
      is_raw_dot_black(rows, area.width, x, y) == is_raw_dot_black(old rows, area.width, x, y)
    }
  }

  if area.width % 8 == 0 { return }
  for row in 0..area.height {
    invariant every y in 0..area.height {
      every x in 0..area.width {
        is_raw_dot_black(rows, area.width, x, y) == is_raw_dot_black(old rows, area.width, x, y)
      }
    }

    rows[(row + 1) * area.row_size() - 1] &= area.last_byte_dots()
  }
}

pub spec fn Picture.raw_rows(self) -> [u8] {
  @file[min(raw_header(@width, @height).size, @file.size)..]
}

pub fn Picture.of(dots: Bitmap) -> Picture {
  var picture = Picture.blank(dots.width, dots.height)
  picture.stamp(dots, 0, 0)
  picture
}

pub fn Picture.bitmap(self) -> Bitmap {
  var dots = Bitmap.blank(@width, @height)
  for y in 0..@height {
    for x in 0..@width by 64 { dots.paint(x, y, @window(x, y)) }
  }

  dots
}

pub fn Picture.into_file(take self) -> List<u8> { take @file }

pub inline fn Picture.area(self) -> Area { Area { width: @width, height: @height } }

// An edit has to leave the padding alone.
pub inline fn Picture.rows(self) -> edit [u8] { @file[@file.size - @area().size()..] }

pub inline fn Picture.row(self, y: Int) -> [u8] { @rows().chunk(y, @area().row_size()) }

// Returns at least 57 dots from (x, y) rightward, as far as the row goes.
pub inline fn Picture.window(self, x: Size, y: Int) -> u64 {
  @row(y)[x >> 3..].load_le64_padded().swap_bytes() <<% (x & 7)
}

pub fn Picture.stamp(edit self, stamp: Bitmap, x: Int, y: Int) {
  area = @area()
  area.stamp(edit @rows(), stamp, x, y)
}

fn header(width: Side, height: Side) -> Text {
  claim result.bytes == raw_header(width, height)

  "P4\n{width} {height}\n"
}
