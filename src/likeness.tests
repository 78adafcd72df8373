import ./drawing { Speckle, bitmap_by, drawn, with_ink }

// Stretches a speckle downward, so that it wraps both ways when it's folded.
fn tall(speckle: Speckle) -> Bitmap {
  dots = speckle.bitmap()
  with_ink(bitmap_by(dots.width, 2 * dots.height, (x, y) => dots.is_black(x, y / 2)))
}

fn black_dots(dots: Bitmap) -> List<(Int, Int)> {
  all = List.filled_by(dots.width * dots.height, i => (i % dots.width, i / dots.width))
  all.filter(((x, y)) => dots.is_black(x, y))
}

// The plain version lists the black dots from the center, and counts those that only one mark has.
fn plain_distance(a: Bitmap, b: Bitmap) -> Int {
  (first, second) = (from_center(a), from_center(b))
  first.difference(second).size + second.difference(first).size
}

fn from_center(dots: Bitmap) -> Set<(Int, Int)> {
  black = black_dots(dots)
  center_x = (2 * black.sum(dot => dot.0) + black.size) / (2 * black.size)
  center_y = (2 * black.sum(dot => dot.1) + black.size) / (2 * black.size)
  Set.of(black.map(((x, y)) => (x - center_x, y - center_y)))
}

test "a distance is the plain version's, and folding never overstates it" (a: Speckle, b: Speckle) {
  (first, second) = (tall(a), tall(b))
  expected = plain_distance(first, second)
  expect distance(first, sketch(first), second, sketch(second)) == expected
  expect least_distance(sketch(first).folded, sketch(second).folded) <= expected
}

test "folding is exact for small marks" {
  (three, eight) = (drawn("#### ...# .### ...# ####"), drawn("#### #..# #### #..# ####"))
  expect least_distance(sketch(three).folded, sketch(eight).folded) == 3
}

test "an outline counts every side between black and white" (speckle: Speckle) {
  dots = tall(speckle)
  sides = black_dots(dots).sum(((x, y)) => {
    [(x - 1, y), (x + 1, y), (x, y - 1), (x, y + 1)].count(
      next => not dots.is_black(next.0, next.1)
    )
  })

  expect sketch(dots).outline == sides
}

test "a letter's sketch is the plain one, up to the largest letter" (speckle: Speckle, height: u8) {
  dots = speckle.bitmap()
  (across, down) = (min(dots.width, 64), Int(height) % 64 + 1)
  letter = with_ink(bitmap_by(across, down, (x, y) => dots.is_black(x, y % dots.height)))
  for mark in [
    letter,
    bitmap_by(64, 64, (_, _) => true),
    bitmap_by(64, 64, (x, y) => (x + y) % 2 == 0),
  ] {
    expect sketch(mark) == plain_sketch(mark)
  }
}
