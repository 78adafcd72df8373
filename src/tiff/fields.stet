// The outer structure of a TIFF file. Its header links to the first page's directory, which lists
// that page's fields and links to the next. A field is a tag and its values.
import cursor { ByteOrder }
import ./flaw { Flaw }
import ./source { Source }
import ./tags { Fraction, Tag }

pub const header_size = 8
pub const field_size = 12

pub data Header { file_size: Size, order: ByteOrder, first: u32 }

pub fn read_header(file: any Source) -> Header {
  file_size = file.size()
  bytes = file.part(0, min(file_size, header_size)) else fail Flaw.cut_short
  order = match bytes {
    ['I', 'I', 42, 0, ..] => ByteOrder.little
    ['M', 'M', 0, 42, ..] => ByteOrder.big
    else => fail Flaw.not_tiff
  }

  Header { file_size, order, first: long_at(order, bytes, 4) }
}

fn short_at(order: ByteOrder, bytes: [u8], at: Int) -> u16 {
  (if order == :big { bytes.be16(at) } else { bytes.le16(at) }) else fail Flaw.cut_short
}

fn long_at(order: ByteOrder, bytes: [u8], at: Int) -> u32 {
  (if order == :big { bytes.be32(at) } else { bytes.le32(at) }) else fail Flaw.cut_short
}

pub fn Header.expect_inside(self, at: Size, size: Size) {
  claim succeeds == (at + size <= @file_size)

  if at + size > @file_size { fail Flaw.cut_short }
}

pub fn Header.bytes(self, at: Size, size: Size, file: any Source) -> List<u8> {
  @expect_inside(at, size)
  if at < header_size and size > 0 { fail Flaw.bad_offset }
  file.part(at, size) else fail Flaw.cut_short
}

// `at` is where its values are in the file.
pub data Field { tag: Tag, kind: u16, count: u32, at: Size }

fn Field.size(self) -> Size { Int(@count) * tags.size_of(@kind) }

// Those of a directory's fields that have known tags. `next` is 0 in the last directory. `end` is
// where the directory and the values of all of its fields, known or not, have ended.
pub data Fields { header: Header, known: List<Field>, next: u32, end: Size }

pub fn Header.fields(self, at: u32, file: any Source) -> Fields {
  size = field_size * Int(short_at(@order, @bytes(at, 2, file), 0))
  first = Int(at) + 2
  bytes = @bytes(first, size + 4, file)
  var known = List<Field>(), end = first + size + 4
  for start in 0..size by field_size {
    (kind, count) = (short_at(@order, bytes, start + 2), long_at(@order, bytes, start + 4))
    values_size = Int(count) * tags.size_of(kind)
    values_at = if values_size <= 4 {
      first + start + 8
    } else {
      Int(long_at(@order, bytes, start + 8))
    }

    // A file is cut short even if it has only lost a value that isn't needed.
    @expect_inside(values_at, values_size)
    end = max(end, values_at + values_size)
    number = short_at(@order, bytes, start)
    tag = Tag.all.first_where(each => each.number == number) else continue
    if known.any(field => field.tag == tag) { fail Flaw.invalid(tag) }
    known.push(Field { tag, kind, count, at: values_at })
  }

  Fields { header: self, known, next: long_at(@order, bytes, size), end }
}

pub fn Fields.find(self, tag: Tag) -> Field? { @known.first_where(field => field.tag == tag) }

// Returns a field's whole numbers, of which there have to be just `count`.
pub fn Header.numbers(self, field: Field, count: Size, file: any Source) -> List<u32> {
  claim if succeeds { result.size == count }

  if field.count != count or not [tags.byte, tags.short, tags.long].has(field.kind) {
    fail Flaw.invalid(field.tag)
  }

  bytes = @bytes(field.at, field.size(), file)
  List.filled_by(count, i => {
    if field.kind == tags.long { return long_at(@order, bytes, 4 * i) }
    if field.kind == tags.short { return u32(short_at(@order, bytes, 2 * i)) }
    u32(bytes.get(i) else fail Flaw.cut_short)
  })
}

pub fn Fields.number(self, tag: Tag, file: any Source) -> Int? {
  Int(@header.numbers(try @find(tag), 1, file)[0])
}

pub fn Fields.fraction(self, tag: Tag, file: any Source) -> Fraction? {
  field = try @find(tag)
  if field.kind != tags.rational or field.count != 1 { fail Flaw.invalid(tag) }
  (order, bytes) = (@header.order, @header.bytes(field.at, field.size(), file))
  Fraction { numerator: long_at(order, bytes, 0), denominator: long_at(order, bytes, 4) }
}
