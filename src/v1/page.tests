import random
import /src/drawing { Speckle, bitmap_by, drawn }
import ./inking { layout_of }
import ./priors { Tally }

const three = "#### ...# .### ...# ####"
const eight = "#### #..# #### #..# ####"

fn library_of(shapes: [Bitmap]) -> Library {
  library.decode(library.encode(1, shapes, Tally().priors()))
}

test "a page comes back, however badly its marks are matched" (speckle: Speckle, seed: u16) {
  page = speckle.bitmap()
  library = library_of([drawn(three), drawn("#"), bitmap_by(70, 9, (x, y) => x % 9 == y)])
  ink = layout_of(page)
  var rng = random.new(seed)
  matches = ink.marks.map(_ => {
    (shape, x, y) = (rng.below(4), rng.between(-80, 80), rng.between(-9, 9))
    if shape < 3 { some(Match { shape: u32(shape), x: i16(x), y: i16(y) }) } else { none }
  })

  expect decode(library, encode(library, ink, matches)) == page
}

test "an 8 that's matched with a 3 is still an 8" {
  library = library_of([drawn(three)])
  file = encode(library, layout_of(drawn(eight)), [Match { shape: 0, x: 0, y: 0 }])
  expect decode(library, file) == drawn(eight)
}

test "marks of the largest size, and a frame around them, come back" {
  page = bitmap_by(262, 260, (x, y) => {
    x is 0 | 261 or y is 0 | 259 or (2 <= x < 258 and 2 <= y < 258 and (x == 2 or y % 2 == 0))
  })

  library = library_of([drawn(three)])
  found: Match? = each(none, Match { shape: 0, x: -100, y: -100 })
  expect decode(library, encode(library, layout_of(page), [found])) == page
}

test "another library is refused" {
  file =
    encode(library_of([drawn(three)]), layout_of(drawn(eight)), [Match { shape: 0, x: 0, y: 0 }])
  expect decode(library_of([drawn(eight)]), file) fails :wrong_library
}

test "a size that the file couldn't hold is refused before any memory is taken" {
  library = library_of([])
  var contents = List<u8>()
  contents.put_le64(library.fingerprint)
  for _ in 0..2 { leb128.put(edit contents, bitmap.max_side) }
  contents.grow_by(100, 0)
  expect decode(library, envelope.seal(:page, :first, contents)) fails :corrupt
}

// The checksum is made again, so the damage reaches the code behind it.
test "a forged page is read or refused" (position: u16, byte: u8) {
  library = library_of([drawn(three)])
  ink = layout_of(drawn("###..##.. ..#..##.# ###...... ......... #.#.#...."))
  matches = List.filled_by(ink.marks.size, i => {
    if i % 2 == 0 { some(Match { shape: 0, x: 0, y: 1 }) } else { none }
  })

  file = encode(library, ink, matches)
  var contents = copy envelope.open(:page, file).contents
  contents[8 + Int(position) % (contents.size - 8)] = byte
  _ = decode(library, envelope.seal(:page, :first, contents)) catch e { expect e == :corrupt }
}
