import ./drawing { Speckle, bitmap_by, drawn }
import /test/typist { Typewriter }

// The plain version floods outward from each black dot that no earlier blob has taken.
fn flooded_marks(page: Bitmap) -> List<Mark> {
  var marks = List<Mark>(), taken = Set<(Int, Int)>()
  for y in 0..page.height {
    for x in 0..page.width {
      if not page.is_black(x, y) or taken.has((x, y)) { continue }
      blob = flood(page, x, y)
      taken.add_all(blob)
      (xs, ys) = (blob.keys().map(dot => dot.0).sorted(), blob.keys().map(dot => dot.1).sorted())
      (width, height) = (xs[xs.size - 1] - xs[0] + 1, ys[ys.size - 1] - ys[0] + 1)
      dots = bitmap_by(width, height, (across, down) => blob.has((xs[0] + across, ys[0] + down)))
      marks.push(Mark { x: xs[0], y: ys[0], dots })
    }
  }

  marks
}

fn flood(page: Bitmap, first_x: Int, first_y: Int) -> Set<(Int, Int)> {
  var blob = Set<(Int, Int)>(), waiting: List<(Int, Int)> = [(first_x, first_y)]
  while waiting.pop() is some((x, y)) {
    if not page.is_black(x, y) or blob.has((x, y)) { continue }
    blob.add((x, y))
    for down in -1..=1 {
      for across in -1..=1 { waiting.push((x + across, y + down)) }
    }
  }

  blob
}

fn in_order(marks: [Mark]) -> List<Mark> {
  marks.sorted_by(mark => (mark.y, mark.x, mark.dots.words[..]))
}

fn marks_of(page: Bitmap) -> List<Mark> { in_order(find(Picture.of(page))) }

test "the marks are those that a flood fill finds" (speckle: Speckle) {
  page = speckle.bitmap()
  expect marks_of(page) == in_order(flooded_marks(page))
}

test "a typed page's marks are those that a flood fill finds" {
  page = Typewriter(2).page(400, 200, 1)
  expect marks_of(page) == in_order(flooded_marks(page).filter(mark => mark.dots.width <= 256))
}

test "corners connect, and a mark has none of the ink that it surrounds" {
  expect marks_of(drawn(".###. #...# #.#.# #...# .###.")) == [
    Mark { x: 0, y: 0, dots: drawn(".###. #...# #...# #...# .###.") },
    Mark { x: 2, y: 2, dots: drawn("#") },
  ]
}

test "a run can end at the right edge of a whole word" {
  width = each(64, 128)
  page = bitmap_by(width, 1, (_, _) => true)
  expect marks_of(page) == [Mark { x: 0, y: 0, dots: page }]
}

test "a blob that's too wide or too tall for a letter isn't a mark" {
  (is_upright, start) = (each(false, true), each(0, 1))
  found = marks_of(bitmap_by(300, 300, (x, y) => {
    (along, across) = if is_upright { (y - start, x) } else { (x - start, y) }
    (across == 0 and 0 <= along < 256) or (across == 2 and 0 <= along < 257)
  }))

  expect found.map(mark => mark.dots.width * mark.dots.height) == [256]
}
