import cursor { ByteOrder }
import ../drawing { Speckle, bitmap_by, drawn }
import ./scanner { Method, Style, file_of, line_of, part_of, sheet_of }

fn pages_of(file: [u8]) -> List<Picture> {
  directory
    .list(file.size, directory.max_scan_side, (at, size) => part_of(file, at, size))
    .map(page => read_page(page, (at, size) => part_of(file, at, size)))
}

test "each page's dots are read, however it's stored" (
  pages: [(Speckle, Style); 3],
  order: ByteOrder,
) {
  file = file_of(pages.map(((speckle, style)) => sheet_of(speckle.bitmap(), style)), order)
  expect pages_of(file) == pages.map(((speckle, _)) => Picture.of(speckle.bitmap()))
}

test "a page that doesn't say otherwise is one uncompressed strip, with the highest bit first" {
  sheet = line_of("AB").having(256, 3, [8]).having(257, 3, [2])
  for stated in [sheet, sheet.having(278, 4, [0xffff_ffff])] {
    expect pages_of(file_of([stated])) == [Picture.of(drawn(".#.....# .#....#."))]
  }
}

test "a strip that's much larger than its dots is read to its end" {
  dots = bitmap_by(800, 2, (x, y) => y == 0 and x % 2 == 0)
  expect pages_of(file_of([sheet_of(dots)])) == [Picture.of(dots)]
}

test "spare bytes aren't read, however many there are" {
  file = file_of([line_of(List.filled(5000, u8(1))).having(256, 3, [8])])
  page = directory.list(file.size, 8, (at, size) => part_of(file, at, size))[0]
  _ = read_page(page, (at, size) => {
    expect size < 100
    part_of(file, at, size)
  })
}

test "a page is refused if its strips don't have all of its rows" {
  sheet = sheet_of(drawn("#.# .#. ##."), Style { method: each(Method.all), strip_height: 2 })
  expect pages_of(file_of([sheet.having(257, 3, [4])])) fails Flaw.too_few_rows
  expect pages_of(file_of([sheet.having(279, 3, [0, 0])])) fails Flaw.too_few_rows
  expect pages_of(file_of([sheet.having(257, 3, [each(2, 5)])])) fails Flaw.invalid(:strip_starts)
  expect pages_of(file_of([sheet.having(279, 3, [9])])) fails Flaw.invalid(:strip_sizes)
}

test "a strip has to be inside the file, even its spare bytes" {
  expect pages_of(file_of([line_of("A").having(279, 4, [9999])])) fails Flaw.cut_short
  expect pages_of(file_of([line_of("A").having(273, 4, [9999])])) fails Flaw.cut_short
  expect pages_of(file_of([line_of("A").having(273, 4, [-8])])) fails Flaw.bad_offset
}

fn sample() -> List<u8> {
  dots = drawn("###..##.. ..#..##.# ###...... ......... #.#.#....")
  file_of(Method.all.map(method => {
    sheet_of(dots, Style { method, strip_height: 3 }).having(282, 5, [300, 1])
  }))
}

test "a file that's cut anywhere is refused" {
  file = sample()
  expect pages_of(file).size == 3
  for size in 0..file.size { expect pages_of(file[..size]) fails _ }
}

test "a file with any byte damaged is refused, or has only one page changed" {
  file = sample()
  intact = pages_of(file)[0]
  for at in 0..file.size {
    for byte in [0, 1, 255, file[at] ^ 1, file[at] ^ 8, file[at] ^ 128] {
      var damaged = copy file
      damaged[at] = byte
      pages = pages_of(damaged) catch _ { continue }
      expect pages.count(page => page != intact) <= 1
    }
  }
}
