// Measures how alike two marks are, by counting the dots in which they differ when their centers of
// ink coincide.
import ./bitmap { Bitmap }

// What's worked out once for each mark, to make comparisons quick.
//
// `folded` is the mark wrapped around a square of 32 by 32 dots, from its center, with dots that
// land together canceling out. Each word holds two rows. Wrapping can hide a difference but can't
// make one, so comparing two of these never overstates a distance, and for most letters it's exact.
pub data Sketch {
  folded: [u64; 16],
  center: Center,
  ink: Int,      // the number of black dots
  outline: Int,  // the number of sides that a black dot shares with a white one
}

// A mark's center of ink.
pub data Center { x: Int, y: Int }

// The dots of a word whose distance from its left end has each binary digit set.
const position_digits: [u64; 6] = [
  0x5555_5555_5555_5555,
  0x3333_3333_3333_3333,
  0x0f0f_0f0f_0f0f_0f0f,
  0x00ff_00ff_00ff_00ff,
  0x0000_ffff_0000_ffff,
  0x0000_0000_ffff_ffff,
]

// The bitmap has to have some ink.
pub fn sketch(dots: Bitmap) -> Sketch {
  claim result.outline >= 0

  if dots.width <= 64 and dots.height <= 64 {
    letter_sketch(dots.words)
  } else {
    plain_sketch(dots)
  }
}

simd fn plain_sketch(dots: Bitmap) -> Sketch {
  var ink = 0, sum_x = 0, sum_y = 0, run_starts = 0
  for y in 0..dots.height {
    for column, word in dots.row(y) {
      (x, count) = (64 * column, word.count_ones())
      ink += count
      sum_y += y * count
      sum_x += x * count
      for digit in 0..6 {
        sum_x += (word & position_digits[digit]).count_ones() << digit
      }

      run_starts += (word & ~dots.window(x - 1, y)).count_ones()
      run_starts += (word & ~dots.window(x, y - 1)).count_ones()
    }
  }

  (center_x, center_y) = ((sum_x + ink / 2) / ink, (sum_y + ink / 2) / ink)
  var folded = [u64(0); 16]
  for y in 0..dots.height {
    var row = u32(0)
    for word in dots.row(y) { row ^= u32.wrap(word ^ (word >> 32)) }
    place = (y - center_y) & 31
    folded[place / 2] ^= u64(row.rotate_left(center_x % 32)) << (place % 2 * 32)
  }

  Sketch { center: Center { x: center_x, y: center_y }, ink, outline: 2 * run_starts, folded }
}

// Takes eight rows at a time, and keeps its four sums in parts of one word.
simd fn letter_sketch(words: [u64]) -> Sketch {
  require 1 <= words.size <= 64

  var rows = [u64(0); 8 + 64], sums = [u64(0); 8]
  rows[8..8 + words.size].copy_from(words)
  for block in 0..(words.size + 7) / 8 {
    for k in 0..8 {
      y = 8 * block + k
      word = rows[8 + y]
      count = u64(word.count_ones())
      var sum_x = u64(0)
      for digit in 0..6 {
        sum_x += u64((word & position_digits[digit]).count_ones()) << digit
      }

      run_starts = (word & ~(word >> 1)).count_ones() + (word & ~rows[7 + y]).count_ones()
      sum_y = u64(u32(count)) * u64(u32(y))
      sums[k] += (count | (u64(run_starts) << 14) | (sum_x << 28) | (sum_y << 46))
    }
  }

  var total = u64(0)
  for k in 0..8 { total += sums[k] }
  (ink, run_starts) = (u32(total % (1 << 14)), Int((total >> 14) % (1 << 14)))
  center_x = Int((u32((total >> 28) % (1 << 18)) + ink / 2) / ink)
  center_y = Int((u32(total >> 46) + ink / 2) / ink)

  // The 32 folded rows are written twice, so that they can be read from the center's on.
  var twice = [u8(0); 256], folded = [u64(0); 16]
  for half in 0..2 {
    var narrow = [u32(0); 16]
    for k in 0..16 {
      word = rows[8 + 16 * half + k] ^ rows[40 + 16 * half + k]
      narrow[k] = u32.wrap(word ^ (word >> 32))
    }

    for k in 0..16 { narrow[k] = narrow[k].rotate_left(center_x & 31) }
    for k in 0..16 { twice.store_le32(64 * half + 4 * k, narrow[k]) }
    for k in 0..16 { twice.store_le32(128 + 64 * half + 4 * k, narrow[k]) }
  }

  for k in 0..16 { folded[k] = twice.load_le64(4 * (center_y & 31) + 8 * k) }
  Sketch { center: Center { x: center_x, y: center_y }, ink, outline: 2 * run_starts, folded }
}

// Returns at most the distance between the marks that these were folded from.
pub inline fn least_distance(a: [u64; 16], b: [u64; 16]) -> Int {
  var count = 0
  for i in 0..16 { count += (a[i] ^ b[i]).count_ones() }
  count
}

// How far a shape's center is laid from a mark's.
pub data Nudge { x: Int = 0, y: Int = 0 }

pub inline fn distance(
  a: Bitmap,
  a_sketch: Sketch,
  b: Bitmap,
  b_sketch: Sketch,
  nudge: Nudge = Nudge {},
) -> Int {
  right = b_sketch.center.x - a_sketch.center.x - nudge.x
  down = b_sketch.center.y - a_sketch.center.y - nudge.y
  a_sketch.ink + b_sketch.ink - 2 * shared_dots(a, b, right, down)
}

// Returns where the shape is a close match for the mark, if it is within a dot of their centers. A
// center is rounded, so a shape's can be a dot away from those of the very marks that elected it.
pub inline fn fit(dots: Bitmap, own: Sketch, shape: Bitmap, shape_sketch: Sketch) -> Nudge? {
  proved require own.is_of(dots) and shape_sketch.is_of(shape)
  claim if result is some(nudge) { fits_at(dots, shape, nudge) } else { not fits(dots, shape) }

  if distance(dots, own, shape, shape_sketch) <= own.tolerance() { return Nudge {} }

  var best: Nudge? = none, to_beat = own.tolerance() + 1
  for y in -1..=1 {
    for x in -1..=1 {
      found = distance(dots, own, shape, shape_sketch, Nudge { x, y })
      if found < to_beat { (best, to_beat) = (Nudge { x, y }, found) }
    }
  }

  best
}

// Counts the black dots of `a` that are black in `b` too, `right` and `down` from there.
simd fn shared_dots(a: Bitmap, b: Bitmap, right: Int, down: Int) -> Int {
  var shared = 0
  if a.width <= 64 and b.width <= 64 and -64 < right < 64 {
    (top, bottom) = (max(-down, 0), min(a.height, b.height - down))
    if top >= bottom { return 0 }
    (over, under) = (a.words[top..bottom], b.words[top + down..bottom + down])
    for i, word in over {
      shared += (word & (under[i] <<% max(right, 0) >> max(-right, 0))).count_ones()
    }

    return shared
  }

  for y in 0..a.height {
    for column, word in a.row(y) {
      shared += (word & b.window(64 * column + right, y + down)).count_ones()
    }
  }

  shared
}

// The largest distance at which a shape is a close match for this mark. Two strikes of one key
// differ along their edges, so it grows with the outline and not with the area.
pub fn Sketch.tolerance(self) -> Int { @outline * 35 / 100 }

// The rule for a close match, with the two sketches worked out afresh.
pub spec fn is_close(dots: Bitmap, shape: Bitmap) -> Bool {
  opaque

  sketch(dots) returns _
    and sketch(shape) returns _
    and distance(dots, sketch(dots), shape, sketch(shape)) returns _
    and 100 * distance(dots, sketch(dots), shape, sketch(shape)) <= 35 * sketch(dots).outline
}

// The same rule, for a shape that may be laid a dot off center.
pub spec fn fits_at(dots: Bitmap, shape: Bitmap, nudge: Nudge) -> Bool {
  opaque

  -1 <= nudge.x <= 1
    and -1 <= nudge.y <= 1
    and sketch(dots) returns _
    and sketch(shape) returns _
    and distance(dots, sketch(dots), shape, sketch(shape), nudge) returns _
    and 100 * distance(dots, sketch(dots), shape, sketch(shape), nudge) <= 35 * sketch(dots).outline
}

pub spec fn fits(dots: Bitmap, shape: Bitmap) -> Bool {
  any nudge: Nudge { fits_at(dots, shape, nudge) }
}

pub spec fn Sketch.is_of(self, dots: Bitmap) -> Bool {
  sketch(dots) returns _ and sketch(dots) == self
}
