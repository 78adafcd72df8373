import ./bitmap { Bitmap }
import ./drawing { Speckle }

// Makes a page of black boxes, each given as x, y, width and height.
fn page_of(boxes: [(Int, Int, Int, Int)]) -> Picture {
  var page = Bitmap.blank(200, 60)
  for (x, y, width, height) in boxes {
    for row in y..y + height { page.paint_run(x, x + width, row) }
  }

  Picture.of(page)
}

fn corners(layout: Layout) -> List<(Int, Int)> { layout.marks.map(mark => (mark.x, mark.y)) }

test "marks are read along each line, and lines from the top" {
  layout = of(page_of([(20, 2, 4, 9), (10, 5, 4, 6), (30, 5, 4, 9), (0, 20, 4, 6), (10, 17, 4, 9)]))
  expect corners(layout) == [(10, 5), (20, 2), (30, 5), (0, 20), (10, 17)]
  expect layout.line_sizes == [3, 2]
}

test "lines that slope by more than their spacing stay apart" {
  boxes = List.filled_by(60, i => (i % 30 * 6, i / 30 * 12 + i % 30, 4, 8))
  layout = of(page_of(boxes))
  expect corners(layout) == boxes.map(box => (box.0, box.1))
  expect layout.line_sizes == [30, 30]
}

test "a bracket doesn't merge the lines beside it" {
  boxes = List.filled_by(20, i => (10 + i % 10 * 6, i / 10 * 12, 4, 8))
  expect of(page_of(boxes + [(0, 0, 2, 22)])).line_sizes == [1, 10, 10]
}

test "every mark is in exactly one line" (speckle: Speckle) {
  layout = of(Picture.of(speckle.bitmap()))
  found = marks.find(Picture.of(speckle.bitmap()))
  expect layout.marks.size == found.size and found.all(mark => layout.marks.has(mark))
  expect layout.line_sizes.sum() == found.size and not layout.line_sizes.has(0)
}
