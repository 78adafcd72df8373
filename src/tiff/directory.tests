import cursor { ByteOrder }
import ./limits { max_scan_side }
import ./scanner { Kind, Name, Sheet, file_of, line_of }
import ./source { InMemory }

fn listed(file: [u8]) -> List<Directory> { list(InMemory(file), max_scan_side) }

fn problem_of(file: [u8]) -> Text {
  _ = listed(file) catch e { return "{e}" }
  "none"
}

type Geometries = List<Geometry> where it.size > 0

test "pages are listed in order, with just what each stated" (all: Geometries, order: ByteOrder) {
  sheets = List.filled_by(
    all.size,
    i => line_of("A").having(:image_width, :short, [i + 1]).stating(all[i]),
  )
  pages = listed(file_of(sheets, order))
  expect pages.map(page => page.geometry) == all
  for i, page in pages { expect page.area == Area { width: i + 1, height: 1 } }
}

test "a page may have sides of 65,535 dots" {
  sheet = line_of("A").having(:image_width, :short, [65_535]).having(:image_length, :long, [65_535])
  expect listed(file_of([sheet]))[0].area == Area { width: 65_535, height: 65_535 }
}

test "any other kind of page is refused, by its number" {
  (tag, value, reason) = each(
    (Name.bits_per_sample, 8, "it's gray, and not black and white"),
    (Name.bits_per_sample, 0, "its BitsPerSample tag is invalid"),
    (Name.photometric, 2, "it's in color, and not black and white"),
    (Name.photometric, 3, "it's in color, and not black and white"),
    (Name.photometric, 4, "its PhotometricInterpretation tag is invalid"),
    (Name.samples_per_pixel, 2, "its SamplesPerPixel tag is invalid"),
    (Name.tile_width, 16, "it's in tiles, and not in strips"),
    (Name.tile_offsets, 8, "it's in tiles, and not in strips"),
    (Name.compression, 3, "it has compression 3, which isn't PackBits or Group 4"),
    (Name.compression, 5, "it has compression 5, which isn't PackBits or Group 4"),
    (Name.image_width, 65_536, "it has a side of over 65,535 dots"),
    (Name.image_length, 65_536, "it has a side of over 65,535 dots"),
    (Name.image_length, 0xffff_ffff, "it has a side of over 65,535 dots"),
    (Name.image_width, 0, "its ImageWidth tag is invalid"),
    (Name.rows_per_strip, 0, "its RowsPerStrip tag is invalid"),
    (Name.fill_order, 3, "its FillOrder tag is invalid"),
    (Name.orientation, 0, "its Orientation tag is invalid"),
    (Name.orientation, 9, "its Orientation tag is invalid"),
    (Name.resolution_unit, 4, "its ResolutionUnit tag is invalid"),
    (Name.x_resolution, 300, "its XResolution tag is invalid"),
  )

  sheets = [line_of("A"), line_of("B").having(tag, :long, [value]), line_of("C")]
  expect problem_of(file_of(sheets)) == "page 2: {reason}"
}

test "nothing is guessed for a tag that has no default" {
  (tag, title) = each(
    (Name.image_width, "ImageWidth"),
    (Name.image_length, "ImageLength"),
    (Name.photometric, "PhotometricInterpretation"),
    (Name.strip_offsets, "StripOffsets"),
    (Name.strip_byte_counts, "StripByteCounts"),
  )

  expect problem_of(file_of([line_of("A").lacking(tag)])) == "page 1: it has no {title} tag"
}

test "pages that link in a loop are refused, wherever it closes" {
  sheets = [line_of("A"), line_of("B"), line_of("C")]
  back = listed(file_of(sheets))[each(0..3)].at
  expect problem_of(file_of(sheets, last_link: back)) == "its pages link in a loop"
}

test "a file with no pages, or with a link beyond its end, is refused" {
  expect problem_of(file_of(List<Sheet>())) == "it has no pages"
  expect problem_of(file_of([line_of("A")], last_link: 9999)) == "page 2: the file is cut short"
}

test "no page may have the SubIFDs tag, whatever that holds" {
  var sheets = [line_of("A"), line_of("B"), line_of("C")]
  at = each(0..3)
  sheets[at] = sheets[at].having(
    :sub_ifds,
    each(Kind.short, Kind.long, Kind.unknown),
    List.filled(each(0..=2), each(0, 8)),
  )
  expect problem_of(file_of(sheets, each(ByteOrder.all)))
    == "page {at + 1}: it has a SubIFDs tag, whose pages wouldn't be kept"
}

type Part = directory | first_strip | second_strip | kept_value | other_value

// A file of three pages that ends with this part of one of them, after a gap that nothing uses.
fn file_ending_in(part: Part, number: Int) -> List<u8> {
  sheet = line_of("AB".repeat(600))
    .having(:image_width, :long, [4800])
    .having(:image_length, :short, [2])
    .having(:strip_offsets, :long, [0, 600])
    .having(:rows_per_strip, :short, [1])
    .having(:strip_byte_counts, :long, [600, 600])
    .having(:x_resolution, :rational, [300, 1])
    .having(:description, :ascii, List.filled(600, 120))

  var file = file_of([sheet, sheet, sheet])
  pages = listed(file)
  (page, size) = (pages[number], 2 + 12 * sheet.fields.size + 4)
  (offset_at, part_size) = match part {
    :directory => (if number == 0 { 4 } else { Int(pages[number - 1].at) + size - 4 }, size)
    :first_strip => (page.strip_starts.at, 600)
    :second_strip => (page.strip_starts.at + 4, 600)
    :kept_value => (Int(page.at) + size - 20, 8)
    :other_value => (Int(page.at) + size - 8, 600)
  }

  moved = copy file[Int(file.load_le32(offset_at))..][..part_size]
  file.grow_by(600, 1)
  file.store_le32(offset_at, u32(file.size))
  file + moved
}

test "whichever part of whichever page is last, only 512 bytes or zeros may follow it" {
  file = file_ending_in(each(Part.all), each(0..3))
  for size in [1, 512, 513, 65_536, 65_537, 200_000] {
    zeros = List.filled(size, u8(0))
    expect listed(file + zeros).size == 3
    for at in [0, size / 2, size - 1] {
      var tail = copy zeros
      tail[at] = 1
      if size <= 512 {
        expect listed(file + tail).size == 3
      } else {
        expect problem_of(file + tail).starts_with("it goes on for over 512 bytes")
      }
    }
  }
}

test "a register whose chain is broken at any link is refused" {
  var file = file_of(List.filled(4, line_of("A".repeat(500))))
  link_at = Int(listed(file)[each(0..3)].at) + 2 + 12 * line_of("A").fields.size
  file.store_le32(link_at, 0)
  expect problem_of(file).starts_with("it goes on for over 512 bytes")
}
