import ./scanner { Kind, Sheet, file_of }
import ./source { InMemory }

fn first_fields(file: [u8]) -> Fields {
  header = read_header(InMemory(file))
  header.fields(header.first, InMemory(file))
}

fn sizes_in(file: [u8], count: Size) -> List<u32> {
  found = first_fields(file)
  field = found.find(:strip_sizes) else panic("it has that tag")
  found.header.numbers(field, count, InMemory(file))
}

test "numbers are read in either byte order and any size, in their field or beyond it" {
  (order, count) = (each(ByteOrder.all), each(1..=5))
  (kind, largest) = each((Kind.byte, 0xfe), (Kind.short, 0xfedc), (Kind.long, 0xfedc_ba98))
  values = List.filled_by(count, i => largest - i)
  file = file_of(
    [Sheet {}.having(:software, :ascii, [1, 2, 3, 4, 0]).having(:strip_byte_counts, kind, values)],
    order,
  )
  expect sizes_in(file, count).map(size => Int(size)) == values
  expect sizes_in(file, count + 1) fails Flaw.invalid(:strip_sizes)
}

test "a fraction is read as it was written, and only from a fraction" {
  file = file_of(
    [Sheet {}.having(:x_resolution, :rational, [600, 2]).having(:y_resolution, :long, [300])],
    each(ByteOrder.all),
  )
  found = first_fields(file)
  expect found.fraction(:across, InMemory(file)) == Fraction { numerator: 600, denominator: 2 }
  expect found.fraction(:down, InMemory(file)) fails Flaw.invalid(:down)
  expect found.number(:across, InMemory(file)) fails Flaw.invalid(:across)
  expect found.number(:unit, InMemory(file)) is none
}

test "a file is cut short if it loses even a value that isn't needed" {
  file = file_of([
    Sheet {}.having(:software, :ascii, [1, 2, 3, 4, 0]).having(:unregistered, :unknown, [7]),
  ])
  expect first_fields(file).known.is_empty()
  for size in 4..file.size { expect first_fields(file[..size]) fails Flaw.cut_short }
}

test "a tag can't be stated twice" {
  var file =
    file_of([Sheet {}.having(:image_width, :short, [8]).having(:image_length, :short, [9])])
  file[22] = 0  // This makes the second field's tag the same as the first's.
  expect first_fields(file) fails Flaw.invalid(:width)
}

test "other formats are refused, including BigTIFF" {
  start =
    each("", "II*", "P1 1 1 0", "II+\u{0}\u{8}\u{0}\u{0}\u{0}", "MM*\u{0}\u{8}\u{0}\u{0}\u{0}")
  expect first_fields(start) fails Flaw.not_tiff
}

expect first_fields("II*\u{0}\u{6}\u{0}\u{0}\u{0}\u{0}\u{0}\u{0}\u{0}") fails Flaw.bad_offset
