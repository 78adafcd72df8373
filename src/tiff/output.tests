import codec
import ../drawing { Speckle, bitmap_by, drawn }
import ./tags { Fraction }

fn essence(page: Picture, geometry: Geometry = Geometry {}) -> Essence {
  Essence { digest: roster.digest_of(page), geometry }
}

test "any pages are written in order, in Group 4 with 0 as white" (
  pages: [(Speckle, Geometry); 3],
) {
  var writer = Writer(), wanted = List<Essence>()
  for (speckle, geometry) in pages {
    writer.add(code(Picture.of(speckle.bitmap()), geometry))
    wanted.push(essence(Picture.of(speckle.bitmap()), geometry))
  }

  file = writer.finish(wanted)
  found = directory.list(InMemory(file), 140)
  expect found.size == 3
  for i, page in found {
    expect page.coding == :group4 and not page.is_zero_black and page.at % 2 == 0
    expect page.geometry == pages[i].1
    expect strips.read_page(page, InMemory(file)).bitmap() == pages[i].0.bitmap()
  }
}

test "a file is spelled as TIFF 6.0 says" {
  geometry = Geometry {
    across: Fraction { numerator: 300, denominator: 1 },
    down: Fraction { numerator: 1200, denominator: 2 },
    unit: 2,
    orientation: 3,
  }

  expected = """
    4949 2a00 1c000000
    2c010000 01000000 b0040000 02000000 80080080
    0d00
    0001 0400 01000000 08000000
    0101 0400 01000000 01000000
    0201 0300 01000000 01000000
    0301 0300 01000000 04000000
    0601 0300 01000000 00000000
    1101 0400 01000000 18000000
    1201 0300 01000000 03000000
    1501 0300 01000000 01000000
    1601 0400 01000000 01000000
    1701 0400 01000000 04000000
    1a01 0500 01000000 08000000
    1b01 0500 01000000 10000000
    2801 0300 01000000 02000000
    00000000
    """

  expect codec.hex(file_of(Picture.blank(8, 1), geometry)) == expected.words().list().join("")
}

test "a page may be wider than a TIFF scan can be" {
  page = Picture.of(bitmap_by(70_000, 2, (x, y) => x % 9000 > y))
  expect pages_in(file_of(page, Geometry {})) == [essence(page)]
}

test "a file isn't given out unless it has just the pages that are wanted" {
  (a, b) = (Picture.of(drawn("#.")), Picture.of(drawn(".#")))
  var writer = Writer()
  for page in [a, b] { writer.add(code(page, Geometry {})) }
  wanted = each<List<Essence>>(
    [essence(a)],
    [essence(b), essence(a)],
    [essence(a), essence(b, Geometry { orientation: 1 })],
  )

  expect writer.finish(wanted) fails :not_restored
}

test "a file can't reach beyond its offsets" {
  expect as_long(0xffff_ffff) == 0xffff_ffff
  expect as_long(0x1_0000_0000) fails :too_large
}
