// Helpers that let tests make TIFF files, with any fields. They share no code with the program's
// reader or its writer of files.
import cursor { ByteOrder }
import ../bitmap { Bitmap }
import ../drawing { bitmap_by }
import ../picture { Picture }
import ./group4
import ./tags { Geometry }

// These are from TIFF 6.0 itself, so that a slip in tags.stet would show.
pub table Name      | number: Int {
  image_width       | 256
  image_length      | 257
  bits_per_sample   | 258
  compression       | 259
  photometric       | 262
  fill_order        | 266
  description       | 270
  strip_offsets     | 273
  orientation       | 274
  samples_per_pixel | 277
  rows_per_strip    | 278
  strip_byte_counts | 279
  x_resolution      | 282
  y_resolution      | 283
  resolution_unit   | 296
  software          | 305
  tile_width        | 322
  tile_offsets      | 324
  sub_ifds          | 330
  unregistered      | 40_000
}

// `size` is that of each number, and a rational has two.
pub table Kind | number: Int | size: Int {
  byte         | 1           | 1
  ascii        | 2           | 1
  short        | 3           | 2
  long         | 4           | 4
  rational     | 5           | 4
  unknown      | 99          | 1
}

// One page of a TIFF file. Its `strip_offsets` count from the start of `strips`.
pub data Sheet { fields: Map<Name, (Kind, List<Int>)> = Map(), strips: List<u8> = [] }

pub fn Sheet.having(take self, tag: Name, kind: Kind, take values: List<Int>) -> Sheet {
  @fields[tag] = (kind, values)
  self
}

// Each sheet's strips come first, and then its directory and the values that don't fit in that.
pub fn file_of(sheets: [Sheet], order: ByteOrder = :little, last_link: Int = 0) -> List<u8> {
  var file = concat([if order == :big { "MM" } else { "II" }, spelled(42, 2, order), [0, 0, 0, 0]])
  var link_at = 4
  for sheet in sheets {
    start = file.size
    file.extend(sheet.strips)
    file[link_at..link_at + 4].copy_from(spelled(file.size, 4, order))
    file.extend(spelled(sheet.fields.size, 2, order))
    link_at = file.size + 12 * sheet.fields.size

    var beyond = List<u8>()
    for tag, (kind, values) in sheet.fields {
      base = if tag == :strip_offsets { start } else { 0 }
      var bytes = values.flat_map(n => spelled(base + n, kind.size, order))
      count = if kind == :rational { values.size / 2 } else { values.size }
      file.extend(spelled(tag.number, 2, order) + spelled(kind.number, 2, order))
      file.extend(spelled(count, 4, order))
      if bytes.size > 4 {
        file.extend(spelled(link_at + 4 + beyond.size, 4, order))
        beyond.extend(bytes)
      } else {
        bytes.grow_to(4, 0)
        file.extend(bytes)
      }
    }

    file.extend(spelled(last_link, 4, order) + beyond)
  }

  file
}

fn spelled(number: Int, size: Int, order: ByteOrder) -> List<u8> {
  List.filled_by(size, i => u8.wrap(number >> (8 * if order == :big { size - 1 - i } else { i })))
}

pub fn Sheet.lacking(take self, tag: Name) -> Sheet {
  _ = @fields.swap_remove(tag)
  self
}

// An uncompressed page of one row, with only the fields that have no defaults.
pub fn line_of(dots: [u8]) -> Sheet {
  Sheet { strips: copy dots }
    .having(:image_width, :long, [8 * dots.size])
    .having(:image_length, :short, [1])
    .having(:photometric, :short, [0])
    .having(:strip_offsets, :long, [0])
    .having(:strip_byte_counts, :long, [dots.size])
}

pub fn Sheet.stating(take self, geometry: Geometry) -> Sheet {
  for (tag, stated) in [(Name.x_resolution, geometry.across), (Name.y_resolution, geometry.down)] {
    if stated is some(it) {
      @fields[tag] = (:rational, [Int(it.numerator), Int(it.denominator)])
    }
  }

  if geometry.unit is some(unit) { @fields[:resolution_unit] = (:short, [unit]) }
  if geometry.orientation is some(orientation) { @fields[:orientation] = (:short, [orientation]) }
  self
}

pub table Method | compression: Int {
  plain          | 1
  packed         | 32_773
  fax            | 4
}

type StripHeight = Int where 1 <= it <= 30
type Spare = List<u8> where it.size <= 3

// How a scanner stores a page. `spare` follows each strip's rows.
pub data Style {
  method: Method = :fax,
  is_zero_black: Bool = false,
  is_reversed: Bool = false,
  strip_height: StripHeight = 30,
  spare: Spare = [],
}

// `extra_rows` says how many more rows each strip holds than the fields state.
pub fn sheet_of(dots: Bitmap, style: Style = Style {}, extra_rows: [Int] = []) -> Sheet {
  var strips = List<u8>(), starts = List<Int>(), sizes = List<Int>()
  for top in 0..dots.height by style.strip_height {
    height = min(style.strip_height, dots.height - top) + (extra_rows.get(starts.size) else 0)
    ones = bitmap_by(dots.width, height, (x, y) => {
      dots.is_black(x, (top + y) % dots.height) != style.is_zero_black
    })

    coded = strip_of(Picture.of(ones), style.method) + style.spare
    starts.push(strips.size)
    sizes.push(coded.size)
    strips.extend(coded.map(byte => if style.is_reversed { byte.reverse_bits() } else { byte }))
  }

  Sheet { strips }
    .having(:image_width, :short, [dots.width])
    .having(:image_length, :long, [dots.height])
    .having(:compression, :short, [style.method.compression])
    .having(:photometric, :short, [Int(style.is_zero_black)])
    .having(:fill_order, :short, [1 + Int(style.is_reversed)])
    .having(:strip_offsets, :long, starts)
    .having(:rows_per_strip, :short, [style.strip_height])
    .having(:strip_byte_counts, :short, sizes)
}

fn strip_of(ones: Picture, method: Method) -> List<u8> {
  if method == :fax { return group4.encode(ones.area(), ones.rows()) }

  // The bits that pad a row may be anything.
  List
    .filled_by(ones.height, y => {
      var row = copy ones.row(y)
      row[row.size - 1] |= 0x55 & ~ones.area().last_byte_dots()
      if method == :plain { return row }
      row.chunks(5).list().flat_map(run => {
        is_repeat = run.size > 1 and run.all(byte => byte == run[0])
        if is_repeat {
          concat([[u8(257 - run.size), run[0]]])
        } else {
          concat([[u8(run.size - 1)], run])
        }
      })
    })
    .flatten()
}
