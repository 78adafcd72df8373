import ./drawing { Speckle, drawn }

fn dots_in(file: [u8]) -> Bitmap { parse(copy file).bitmap() }

test "a plain file and a raw one, worked by hand, are read" {
  page = drawn("#........# .#......#.")
  raw = concat(["P4\n10 2\n", [0x80, 0x40, 0x40, 0x80]])
  expect format(page) == raw
  expect dots_in(raw) == page
  expect dots_in("P1\n10 2\n1 0 0 0 0 0 0 0 0 1\n0100000010\n") == page
}

test "what's written reads back the same" (speckle: Speckle) {
  expect dots_in(format(speckle.bitmap())) == speckle.bitmap()
}

test "a plain file reads as the same picture as a raw one" (speckle: Speckle) {
  dots = speckle.bitmap()
  var plain = "P1 {dots.width} {dots.height}"
  for y in 0..dots.height {
    plain.add(" # row {y}\n")
    for x in 0..dots.width { plain.add_int(Int(dots.is_black(x, y))) }
  }

  expect parse(plain.into_bytes()).into_file() == format(dots)
}

test "comments and the bits that pad a row aren't dots" {
  expect dots_in(concat(["P4 # scanner 2\r3#wide\n1#high\n", [0xbf]])) == drawn("#.#")
  expect dots_in("P1 2 1 1 # the left one\n0") == drawn("#.")
}

test "pictures with the same dots are equal, however their files are written" {
  expect parse(concat(["P4 3 1 ", [0xbf], "\n"])) == parse(concat(["P4\n3 1\n", [0xa0]]))
}

test "dots that look like spaces or a comment are still dots" {
  expect dots_in("P4 8 3\n\n #") == drawn("....#.#. ..#..... ..#...##")
}

test "what isn't exactly one picture is refused" {
  expect dots_in("") fails :not_pbm
  expect dots_in("P5 1 1 255 x") fails :not_pbm
  for size in ["", "0 1", "1 -1", "2147483648 1", "99999999999999999999 1", "1 1x"] {
    expect dots_in("P4 {size} x") fails :bad_size
  }

  expect dots_in("P1 2 1 12") fails :bad_dot
  for file in [
    "P4 1 1",
    "P4 9 1 x",
    "P1 2 1 1 ",
    "P4 2147483647 2147483647 x",
    "P1 99999 99999 1",
  ] {
    expect dots_in(file) fails :truncated
  }

  expect dots_in("P4 8 1 xP4 8 1 x") fails :trailing_data
  expect dots_in("P1 1 1 10") fails :trailing_data
}

// The header of the first leaves out three rows. The second has the rows 0x81 and 0x20.
test "dots aren't dropped for looking like a comment or a space at the end of a raw file" {
  file =
    each(concat(["P4\n8 1\n", [0x81, 0x23, 0xff, 0x81]]), concat(["P4\r\n8 2\r\n", [0x81, 0x20]]))

  expect dots_in(file) fails :trailing_data
}

// The rows are A and 0x20, and not a line feed and A.
test "a blank line after a raw header doesn't push the last row out" {
  expect dots_in(each("P4\n8 2\n\nA ", "P4 8 2  A ")) fails :trailing_data
}

test "a raw file has just the dots that were written, or is refused" {
  ending = each("\n", " ", "\r\n", " \n")
  dots: [u8; 3] = [each(0, '\n', '\r', ' ', '#'), 0x81, u8(each(0..256))]
  picture = parse(concat(["P4 8 3{ending}", dots])) catch _ {
    expect ending.size == 2
    return
  }

  expect picture.rows() == dots
}

const white_space = " \t\r\n\u{b}\u{c}"

test "white space around a raw file's dots is refused just if it could be read in two ways" {
  before = concat([[each(white_space.bytes)], each("", " ", "\t", "\r", "\n", "\r\n")])
  dots: [u8; 2] = [each(white_space.bytes + [0, '#', 'A']), each(' ', '\n', 'A')]
  after = each("", "\n", " \t")
  file = concat(["P4 8 2", before, dots, after])
  if before.size == 1 and (after.is_empty() or not white_space.bytes.has(dots[0])) {
    expect parse(file).rows() == dots
  } else {
    expect parse(file) fails :trailing_data
  }
}

test "only spaces may follow a raw picture" {
  extra = concat([each("", "\n"), [u8(each(0..256))], each("", "\n", "x")])
  file = concat(["P4 8 1\nx", extra])
  if extra.all(byte => white_space.bytes.has(byte)) {
    expect dots_in(file) == drawn(".####...")
  } else {
    expect dots_in(file) fails :trailing_data
  }
}
