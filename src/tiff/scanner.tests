// Helpers that let tests make TIFF files, with any fields. They share no code with the program's
// reader or its writer of files.
import cursor { ByteOrder }
import ./tags { Geometry }

// `fields` has each tag's type and values. Those of tag 273 count from the start of `strips`.
pub data Sheet { fields: Map<Int, (Int, List<Int>)> = Map(), strips: List<u8> = [] }

pub fn Sheet.having(take self, tag: Int, kind: Int, take values: List<Int>) -> Sheet {
  @fields[tag] = (kind, values)
  self
}

// Each sheet's strips come first, and then its directory and the values that don't fit in that.
pub fn file_of(sheets: [Sheet], order: ByteOrder = :little, last_link: Int = 0) -> List<u8> {
  var file = concat([if order == :big { "MM" } else { "II" }, spelled(42, 2, order), [0, 0, 0, 0]])
  var link_at = 4
  for sheet in sheets {
    start = file.size
    file.extend(sheet.strips)
    file[link_at..link_at + 4].copy_from(spelled(file.size, 4, order))
    file.extend(spelled(sheet.fields.size, 2, order))
    link_at = file.size + 12 * sheet.fields.size

    var beyond = List<u8>()
    for tag, (kind, values) in sheet.fields {
      size = match kind {
        3 => 2
        4 | 5 => 4
        else => 1
      }

      var bytes = values.flat_map(n => spelled(if tag == 273 { start + n } else { n }, size, order))
      count = if kind == 5 { values.size / 2 } else { values.size }
      file.extend(spelled(tag, 2, order) + spelled(kind, 2, order) + spelled(count, 4, order))
      if bytes.size > 4 {
        file.extend(spelled(link_at + 4 + beyond.size, 4, order))
        beyond.extend(bytes)
      } else {
        bytes.grow_to(4, 0)
        file.extend(bytes)
      }
    }

    file.extend(spelled(last_link, 4, order) + beyond)
  }

  file
}

fn spelled(number: Int, size: Int, order: ByteOrder) -> List<u8> {
  List.filled_by(size, i => u8.wrap(number >> (8 * if order == :big { size - 1 - i } else { i })))
}

pub fn part_of(file: [u8], at: Int, size: Int) -> List<u8>? { copy (try file.slice(at, at + size)) }

pub fn Sheet.lacking(take self, tag: Int) -> Sheet {
  _ = @fields.swap_remove(tag)
  self
}

// An uncompressed page of one row, with only the fields that have no defaults.
pub fn line_of(dots: [u8]) -> Sheet {
  Sheet { strips: copy dots }
    .having(256, 4, [8 * dots.size])
    .having(257, 3, [1])
    .having(262, 3, [0])
    .having(273, 4, [0])
    .having(279, 4, [dots.size])
}

pub fn Sheet.stating(take self, geometry: Geometry) -> Sheet {
  for (tag, stated) in [(282, geometry.across), (283, geometry.down)] {
    if stated is some(it) { @fields[tag] = (5, [Int(it.numerator), Int(it.denominator)]) }
  }

  if geometry.unit is some(unit) { @fields[296] = (3, [unit]) }
  if geometry.orientation is some(orientation) { @fields[274] = (3, [orientation]) }
  self
}
