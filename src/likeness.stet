// Measures how alike two marks are, by counting the dots in which they differ when their centers of
// ink coincide.
import ./bitmap { Bitmap }

// What's worked out once for each mark, to make comparisons quick.
//
// `folded` is the mark wrapped around a square of 32 by 32 dots, from its center, with dots that
// land together canceling out. Each word holds two rows. Wrapping can hide a difference but can't
// make one, so comparing two of these never overstates a distance, and for most letters it's exact.
pub data Sketch {
  center_x: Int,
  center_y: Int,
  ink: Int,      // the number of black dots
  outline: Int,  // the number of sides that a black dot shares with a white one
  folded: [u64; 16],
}

// The dots of a word whose distance from its left end has each binary digit set.
const position_digits: [u64; 6] = [
  0x5555_5555_5555_5555,
  0x3333_3333_3333_3333,
  0x0f0f_0f0f_0f0f_0f0f,
  0x00ff_00ff_00ff_00ff,
  0x0000_ffff_0000_ffff,
  0x0000_0000_ffff_ffff,
]

// The bitmap has to have some ink.
pub simd fn sketch(dots: Bitmap) -> Sketch {
  var ink = 0, sum_x = 0, sum_y = 0, run_starts = 0
  for y in 0..dots.height {
    for column, word in dots.row(y) {
      (x, count) = (64 * column, word.count_ones())
      ink += count
      sum_y += y * count
      sum_x += x * count
      for digit in 0..6 {
        sum_x += (word & position_digits[digit]).count_ones() << digit
      }

      run_starts += (word & ~dots.window(x - 1, y)).count_ones()
      run_starts += (word & ~dots.window(x, y - 1)).count_ones()
    }
  }

  (center_x, center_y) = ((sum_x + ink / 2) / ink, (sum_y + ink / 2) / ink)
  var folded = [u64(0); 16]
  for y in 0..dots.height {
    var row = u32(0)
    for word in dots.row(y) { row ^= u32.wrap(word ^ (word >> 32)) }
    place = (y - center_y) & 31
    folded[place % 16] ^= u64(row.rotate_left(center_x % 32)) << (place / 16 * 32)
  }

  Sketch { center_x, center_y, ink, outline: 2 * run_starts, folded }
}

// Returns at most the distance between the marks that these were folded from.
pub inline fn least_distance(a: [u64; 16], b: [u64; 16]) -> Int {
  var count = 0
  for i in 0..16 { count += (a[i] ^ b[i]).count_ones() }
  count
}

pub simd fn distance(a: Bitmap, a_sketch: Sketch, b: Bitmap, b_sketch: Sketch) -> Int {
  (right, down) = (b_sketch.center_x - a_sketch.center_x, b_sketch.center_y - a_sketch.center_y)
  var shared = 0
  for y in 0..a.height {
    for column, word in a.row(y) {
      shared += (word & b.window(64 * column + right, y + down)).count_ones()
    }
  }

  a_sketch.ink + b_sketch.ink - 2 * shared
}

// The largest distance at which a shape is a close match for this mark. Two strikes of one key
// differ along their edges, so it grows with the outline and not with the area.
pub fn Sketch.tolerance(self) -> Int { @outline * 35 / 100 }
