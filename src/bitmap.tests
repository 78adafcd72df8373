import ./drawing { Speckle, bitmap_by, drawn }

test "a window has the dots from its position on, and white outside" {
  dots = drawn("#.# .##")
  expect dots.window(0, 0) == 0b101 << 61
  expect dots.window(1, 1) == 0b11 << 62
  expect dots.window(-62, 1) == 0b01
  for (x, y) in [(-64, 0), (3, 0), (64, 0), (0, -1), (0, 2)] { expect dots.window(x, y) == 0 }
}

test "a window agrees with the single dots" (speckle: Speckle, x: i8, y: u8) {
  dots = speckle.bitmap()
  row = Int(y) % dots.height
  for i in 0..64 {
    column = Int(x) + i
    expected =
      0 <= column < dots.width and (dots.row(row)[column / 64] >> (63 - column % 64)) & 1 == 1
    expect ((dots.window(x, row) >> (63 - i)) & 1 == 1) == expected
  }
}

test "a run can cross words" {
  left = each(0, 1, 63, 64)
  right = each(65, 127, 128, 129, 200)
  var dots = Bitmap.blank(200, 2)
  dots.paint_run(left, right, 0)
  expect dots == bitmap_by(200, 2, (x, y) => y == 0 and left <= x < right)
}

test "a stamp adds its dots and removes none" (under: Speckle, over: Speckle, left: u8) {
  (below, above) = (under.bitmap(), over.bitmap())
  var page = Bitmap.blank(400, 25)
  page.stamp(below, 0, 0)
  page.stamp(above, left, 1)
  expect page
    == bitmap_by(400, 25, (x, y) => below.is_black(x, y) or above.is_black(x - left, y - 1))
}
