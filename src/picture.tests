import ./drawing { Speckle, bitmap_by, drawn }

test "a picture is a raw PBM file" {
  expect Picture.of(drawn("#........# .#......#.")).into_file()
    == concat(["P4\n10 2\n", [0x80, 0x40, 0x40, 0x80]])
}

test "a stamp adds just those of its dots that fall inside" (
  under: Speckle,
  over: Speckle,
  left: i8,
  top: i8,
) {
  (below, above, x, y) = (under.bitmap(), over.bitmap(), Int(left), Int(top) / 8)
  var picture = Picture.of(below)
  picture.stamp(above, x, y)
  expected = bitmap_by(below.width, below.height, (across, down) => {
    below.is_black(across, down) or above.is_black(across - x, down - y)
  })

  expect picture.bitmap() == expected and picture == Picture.of(expected)
}

test "a letter is stamped whole, wherever it starts in a byte" {
  (letter, x) = (bitmap_by(each(1, 56, 57), 2, (_, _) => true), each(0..45))
  var picture = Picture.blank(101, 3)
  picture.stamp(letter, x, 1)
  expect picture.bitmap() == bitmap_by(101, 3, (across, y) => letter.is_black(across - x, y - 1))
}
