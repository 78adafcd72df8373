import random
import ./drawing { Speckle, bitmap_by, drawn }
import ./placements { Placement }
import ./v1/inking { layout_of }
import ./v1/library as old_library
import ./v1/priors

const three = "#### ...# .### ...# ####"
const eight = "#### #..# #### #..# ####"

fn library_of(shapes: [Bitmap], pages: [Bitmap] = []) -> Library {
  entries = pages.map(dots => Entry { name: "a.pbm", digest: roster.digest_of(Picture.of(dots)) })
  library.decode(library.encode(entries, shapes, Tally().model()))
}

fn encoded(library: Library, dots: Bitmap, take marks: List<Placement>) -> List<u8> {
  shapes = List.filled_by(marks.map(mark => mark.shape + 1).max() else 0, number => number)
  lines = Lines { sizes: marks.chunks(3).map(line => line.size), marks }
  encode(library, Encoder(Tally().model()), 0, Picture.of(dots), Typing { shapes, lines })
}

test "a page comes back, however badly its marks are matched" (speckle: Speckle, seed: u16) {
  page = speckle.bitmap()
  library = library_of([drawn(three), drawn("#"), bitmap_by(70, 9, (x, y) => x % 9 == y)], [page])
  var rng = random.new(seed)
  marks = List.filled_by(rng.below(30), _ => {
    Placement { shape: rng.below(3), x: rng.between(-80, 220), y: rng.between(-9, 33) }
  })

  expect decode(library, encoded(library, page, marks)).bitmap() == page
}

test "an 8 that's matched with a 3 is still an 8" {
  library = library_of([drawn(three)], [drawn(eight)])
  marks: List<Placement> = [Placement { shape: 0, x: 2, y: 5 }]
  expect decode(library, encoded(library, drawn(eight), marks)).bitmap() == drawn(eight)
}

test "a page that's unlike the library's sample brings a model of its own" {
  page = bitmap_by(400, 200, (x, y) => (x + y) % 3 == 0)
  library = library_of([], [page])
  file = encoded(library, page, [])
  expect decode(library, file).bitmap() == page and file.size < 400
}

test "a shape is laid by its foot, in each band that it reaches" {
  area = Area { width: 4096, height: 600 }
  shapes = [bitmap_by(9, 256, (x, y) => (x + y) % 4 == 0)]
  lines = Lines {
    marks: [300, 301, 555, 556].map(y => Placement { shape: 0, x: 7 * y, y }),
    sizes: [4],
  }

  var expected = Picture.blank(4096, 600), rows = List.filled(area.size(), u8(0))
  for mark in lines.marks { expected.stamp(shapes[0], mark.x - 4, mark.y - 256) }
  for i in 0..2 {
    band_of(area, i).lay_shapes(edit rows.chunk(i, band_size(area)), shapes, lines)
  }

  expect rows == expected.rows()

  library = library_of(shapes, [expected.bitmap()])
  file = encode(library, Encoder(Tally().model()), 0, expected, Typing { shapes: [0], lines })
  expect decode(library, file) == expected
}

test "a large blank page comes back" {
  page = Bitmap.blank(60, 50_000)
  library = library_of([], [page])
  expect decode(library, encoded(library, page, [])) == Picture.of(page)
}

test "the first version's pages are still read" (speckle: Speckle) {
  file = old_library.encode(1, [drawn(three)], priors.Tally().priors())
  ink = layout_of(speckle.bitmap())
  matches = List.filled_by(ink.marks.size, i => {
    if i % 2 == 0 { some(v1.Match { shape: 0, x: 0, y: 1 }) } else { none }
  })

  page_file = v1.encode(old_library.decode(file), ink, matches)
  expect decode(library.decode(file), page_file).bitmap() == speckle.bitmap()
  expect decode(library_of([drawn(three)]), page_file) fails :wrong_library
}

test "another library is refused" {
  file = encoded(library_of([drawn(three)]), drawn(eight), [Placement { shape: 0, x: 2, y: 5 }])
  expect decode(library_of([drawn(eight)]), file) fails :wrong_library
}

test "a library with the same shapes is refused unless it lists those dots under that number" {
  file = encoded(library_of([], [drawn(eight)]), drawn(eight), [])
  expect decode(library_of([], [drawn(eight), drawn(three)]), file).bitmap() == drawn(eight)
  for pages in [List<Bitmap>(), [drawn(three)], [drawn(three), drawn(eight)]] {
    expect decode(library_of([], pages), file) fails :not_listed
  }
}

test "a size that the file couldn't hold is refused before any memory is taken" {
  library = library_of([])
  var contents = List<u8>()
  contents.put_le64(library.fingerprint)
  contents.put_le64(0)
  for _ in 0..2 { leb128.put(edit contents, bitmap.max_side) }
  contents.grow_by(100, 255)
  expect decode(library, envelope.seal(:page, :third, contents)) fails :corrupt
}

// The checksum is made again, so the damage reaches the code behind it.
test "a forged page gives its own dots or is refused" (position: u16, byte: u8) {
  dots = drawn("###..##.. ..#..##.# ###...... ......... #.#.#....")
  library = library_of([drawn(three)], [dots])
  marks = List.filled_by(4, i => Placement { shape: 0, x: 3 * i, y: 4 + i % 2 })
  file = encoded(library, dots, marks)
  var contents = copy envelope.open(:page, file).contents
  contents[8 + Int(position) % (contents.size - 8)] = byte
  page = decode(library, envelope.seal(:page, :third, contents)) catch e {
    expect e is :corrupt | :not_listed
    return
  }

  expect page.bitmap() == dots
}
