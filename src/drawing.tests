// Helpers that let tests write bitmaps as text, or have them generated.
import random
import ./bitmap { Bitmap }

// Makes a bitmap from rows such as "#..#", which are separated by spaces.
pub fn drawn(picture: Str) -> Bitmap {
  rows = picture.words().list()
  bitmap_by(rows[0].size, rows.size, (x, y) => rows[y][x] == '#')
}

pub fn bitmap_by(width: Int, height: Int, is_black: fn(Int, Int) -> Bool) -> Bitmap {
  var dots = Bitmap.blank(width, height)
  for y in 0..height {
    for x in 0..width {
      if is_black(x, y) { dots.paint_run(x, x + 1, y) }
    }
  }

  dots
}

type Width = Int where 1 <= it <= 140  // This is enough for rows of three words.
type Height = Int where 1 <= it <= 24
type Tenths = Int where 0 <= it <= 10

// Describes a bitmap of random dots, from all white to all black.
pub data Speckle { width: Width, height: Height, darkness: Tenths, seed: u16 }

pub fn Speckle.bitmap(self) -> Bitmap {
  var rng = random.new(@seed)
  bitmap_by(@width, @height, (_, _) => rng.below(10) < @darkness)
}

// Blackens the first dot, since a mark has to have some ink.
pub fn with_ink(take dots: Bitmap) -> Bitmap {
  dots.paint_run(0, 1, 0)
  dots
}
