import cursor/bits

fn coded(is_black: Bool, dots: Size) -> List<u8> {
  var writer = Writer()
  put(edit writer, is_black, dots)
  writer.finish()
}

fn decoded(bytes: [u8], is_black: Bool, room: Size) -> Size {
  var reader = bits.reader(bytes)
  get(edit reader, is_black, room)
}

test "a run of any length that a page can have comes back, if there's room for it" {
  is_black = each(false, true)
  for dots in 0..=65_535 {
    expect decoded(coded(is_black, dots), is_black, dots) == dots
    if dots > 0 {
      expect decoded(coded(is_black, dots), is_black, dots - 1) fails :bad_rows
    }
  }
}

// T.4 keeps eight zeros for the end of a line, and has a code for all other bits.
test "no code starts another, and none is missing" {
  codes = each(white, black)
  expect codes.size == 104 and codes[103].dots == max_code_dots
  expect codes.sum(code => 8192 >> Int(code.size)) == 8192 - 32
  for next, code in index_of(codes) { expect (code is none) == (next < 32) }
}

test "a run that's cut off is refused" {
  is_black = each(false, true)
  bytes = coded(is_black, 6000)
  for size in 0..bytes.size {
    expect decoded(bytes[..size], is_black, 6000) fails :too_few_rows
  }

  expect decoded([0, 0x10], is_black, 6000) fails :bad_rows
}
