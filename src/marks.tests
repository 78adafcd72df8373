import ./drawing { Speckle, bitmap_by, drawn }

// The plain version floods outward from each black dot that no earlier blob has taken.
fn flooded_marks(page: Bitmap) -> List<Mark> {
  var marks = List<Mark>(), taken = Set<(Int, Int)>()
  for y in 0..page.height {
    for x in 0..page.width {
      if not page.is_black(x, y) or taken.has((x, y)) { continue }
      blob = flood(page, x, y)
      taken.add_all(blob)
      (xs, ys) = (blob.keys().map(dot => dot.0).sorted(), blob.keys().map(dot => dot.1).sorted())
      (width, height) = (xs[xs.size - 1] - xs[0] + 1, ys[ys.size - 1] - ys[0] + 1)
      dots = bitmap_by(width, height, (across, down) => blob.has((xs[0] + across, ys[0] + down)))
      marks.push(Mark { x: xs[0], y: ys[0], dots })
    }
  }

  marks
}

fn flood(page: Bitmap, first_x: Int, first_y: Int) -> Set<(Int, Int)> {
  var blob = Set<(Int, Int)>(), waiting: List<(Int, Int)> = [(first_x, first_y)]
  while waiting.pop() is some((x, y)) {
    if not page.is_black(x, y) or blob.has((x, y)) { continue }
    blob.add((x, y))
    for down in -1..=1 {
      for across in -1..=1 { waiting.push((x + across, y + down)) }
    }
  }

  blob
}

test "the marks are those that a flood fill finds" (speckle: Speckle) {
  page = speckle.bitmap()
  expect find(page)
    == Ink { marks: flooded_marks(page), backdrop: Bitmap.blank(page.width, page.height) }
}

test "corners connect, and a mark has none of the ink that it surrounds" {
  expect find(drawn(".###. #...# #.#.# #...# .###.")).marks == [
    Mark { x: 0, y: 0, dots: drawn(".###. #...# #...# #...# .###.") },
    Mark { x: 2, y: 2, dots: drawn("#") },
  ]
}

test "a run can end at the right edge of a whole word" {
  width = each(64, 128)
  page = bitmap_by(width, 1, (_, _) => true)
  expect find(page).marks == [Mark { x: 0, y: 0, dots: page }]
}

test "a blob that's too wide or too tall for a letter stays in the backdrop" {
  is_upright = each(false, true)
  ink = find(bitmap_by(300, 300, (x, y) => {
    (along, across) = if is_upright { (y, x) } else { (x, y) }
    (across == 0 and along < 256) or (across == 2 and along < 257)
  }))

  expect ink.marks.map(mark => mark.dots.width * mark.dots.height) == [256]
  expect ink.backdrop == bitmap_by(300, 300, (x, y) => if is_upright {
    x == 2 and y < 257
  } else {
    y == 2 and x < 257
  })
}
