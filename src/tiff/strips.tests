import cursor { ByteOrder }
import ../drawing { Speckle, bitmap_by, drawn }
import ./scanner { Method, Sheet, Style, file_of, line_of, sheet_of }
import ./source { InMemory }

fn pages_of(file: [u8]) -> List<Picture> {
  directory.list(InMemory(file), limits.max_scan_side).map(page => read_page(page, InMemory(file)))
}

fn read_sheet(sheet: Sheet) -> List<Picture> { pages_of(file_of([sheet])) }

test "each page's dots are read, however it's stored" (
  pages: [(Speckle, Style); 3],
  order: ByteOrder,
) {
  file = file_of(pages.map(((speckle, style)) => sheet_of(speckle.bitmap(), style)), order)
  expect pages_of(file) == pages.map(((speckle, _)) => Picture.of(speckle.bitmap()))
}

test "a page that doesn't say otherwise is one uncompressed strip, with the highest bit first" {
  sheet = line_of("AB").having(:image_width, :short, [8]).having(:image_length, :short, [2])
  for stated in [sheet, sheet.having(:rows_per_strip, :long, [0xffff_ffff])] {
    expect read_sheet(stated) == [Picture.of(drawn(".#.....# .#....#."))]
  }
}

test "a strip that's much larger than its dots is read to its end" {
  dots = bitmap_by(800, 2, (x, y) => y == 0 and x % 2 == 0)
  expect read_sheet(sheet_of(dots)) == [Picture.of(dots)]
}

// A file that fails the test if 100 bytes are asked for at once.
data ReadSparingly { file: InMemory }

ReadSparingly is Source {
  fn size(self) -> Size { @file.size() }

  fn part(self, at: Int, size: Int) -> List<u8>? {
    expect size < 100
    @file.part(at, size)
  }
}

test "Group 4's spare bytes aren't read, however many there are" {
  coded = sheet_of(drawn(".......#")).strips + List.filled(5000, each(u8(0), 1, 255))
  sheet = line_of(coded).having(:image_width, :short, [8])
  file = file_of([sheet.having(:compression, :short, [Method.fax.compression])])
  page = directory.list(InMemory(file), 8)[0]
  _ = read_page(page, ReadSparingly { file: InMemory(file) })
}

test "a page is refused if its strips don't have all of its rows" {
  sheet = sheet_of(drawn("#.# .#. ##."), Style { method: each(Method.all), strip_height: 2 })
  expect read_sheet(sheet.having(:image_length, :short, [4])) fails Flaw.too_few_rows
  expect read_sheet(sheet.having(:strip_byte_counts, :short, [0, 0])) fails Flaw.too_few_rows
  expect read_sheet(sheet.having(:image_length, :short, [each(2, 5)])) fails Flaw.invalid(
    :strip_starts
  )
  expect read_sheet(sheet.having(:strip_byte_counts, :short, [9])) fails Flaw.invalid(:strip_sizes)
}

test "a strip has to be inside the file, even its spare bytes" {
  expect read_sheet(line_of("A").having(:strip_byte_counts, :long, [9999])) fails Flaw.cut_short
  expect read_sheet(line_of("A").having(:strip_offsets, :long, [9999])) fails Flaw.cut_short
  expect read_sheet(line_of("A").having(:strip_offsets, :long, [-8])) fails Flaw.bad_offset
}

fn sample() -> List<u8> {
  dots = drawn("###..##.. ..#..##.# ###...... ......... #.#.#....")
  file_of(Method.all.map(method => {
    sheet_of(dots, Style { method, strip_height: 3 }).having(:x_resolution, :rational, [300, 1])
  }))
}

test "a file that's cut anywhere is refused" {
  file = sample()
  expect pages_of(file).size == 3
  for size in 0..file.size { expect pages_of(file[..size]) fails _ }
}

test "a file with any byte damaged is refused, or has only one page changed" {
  file = sample()
  intact = pages_of(file)[0]
  for at in 0..file.size {
    for byte in [0, 1, 255, file[at] ^ 1, file[at] ^ 8, file[at] ^ 128] {
      var damaged = copy file
      damaged[at] = byte
      pages = pages_of(damaged) catch _ { continue }
      expect pages.count(page => page != intact) <= 1
    }
  }
}

// One of the strips holds some rows that the page doesn't state.
test "a page is read just if that drops nothing but filler or three bytes" (
  speckle: Speckle,
  any_style: Style,
  choice: u8,
) {
  (dots, style) = (speckle.bitmap(), Style { ..any_style, spare: [] })
  count = dots.height.ceil_div(style.strip_height)
  filler = count * style.strip_height - dots.height
  for number in [Int(choice) % count, count - 1] {
    sheets =
      List.filled_by(filler + 5, extra => sheet_of(dots, style, List.filled(number, 0) + [extra]))
    allowed: List<Int> = if 0 < number == count - 1 { [0, filler] } else { [0] }
    for extra, sheet in sheets {
      is_good = allowed.has(extra)
        or style.method != :fax
          and allowed.any(rows => { 0 <= sheet.strips.size - sheets[rows].strips.size <= 3 })

      if is_good {
        expect read_sheet(sheet) == [Picture.of(dots)]
      } else {
        expect read_sheet(sheet) fails Flaw.too_many_rows
      }
    }
  }
}

test "only Group 4 may have over three spare bytes, after its rows or its filler" {
  (method, spare, filler) = (each(Method.all), each(0..=5), each(0, 3))
  dots = bitmap_by(48, 5, (x, y) => x % 7 == y)
  var sheet = sheet_of(dots, Style { method, strip_height: 4 }, [0, filler])
  sheet.strips.grow_by(spare, each(0, 128, 255))
  edit sizes = sheet.fields.get(:strip_byte_counts) else panic("it has that tag")
  sizes.1[1] += spare
  if method == :fax or spare <= 3 {
    expect read_sheet(sheet) == [Picture.of(dots)]
  } else {
    expect read_sheet(sheet) fails Flaw.too_many_rows
  }
}

// A strip is read in two steps, and these rows end on either side of the first.
test "a row too many is found, however long its code is" {
  stripes = each(0..=400)
  dots = bitmap_by(800, 2, (x, y) => y == 1 and x % 2 == 0 and x < 2 * stripes)
  expect read_sheet(sheet_of(dots).having(:image_length, :short, [1])) fails Flaw.too_many_rows
}

test "a page's only strip can't be filled out" {
  sheet = sheet_of(drawn("#.#"), Style { method: each(Method.all), strip_height: 8 }, [7])
  expect read_sheet(sheet) fails Flaw.too_many_rows
}
