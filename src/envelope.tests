test "the contents come back, but only as the same kind" (contents: List<u8>) {
  file = seal(:page, :third, contents)
  expect open(:page, file) == Opened { version: :third, contents }
  expect open(:library, file) fails :not_library
}

test "any flipped bit, and any cut, is noticed" {
  file = seal(:page, :third, "some contents")
  for bit in 0..8 * file.size {
    var damaged = copy file
    damaged[bit / 8] ^= u8(1) << (bit % 8)
    match bit / 8 {
      0..=3 => expect open(:page, damaged) fails :not_page
      4 if damaged[4] is not 1 | 2 => expect open(:page, damaged) fails :other_version
      else => expect open(:page, damaged) fails :corrupt
    }
  }

  for size in 4..file.size { expect open(:page, file[..size]) fails :corrupt }
}

test "a library may be in the fourth version, but a page may not" {
  expect open(:library, seal(:library, :fourth, "")).version == :fourth
  expect open(:page, seal(:page, :fourth, "")) fails :other_version
}
