// PackBits, in which a signed byte n starts each run. From 0 to 127, the next n + 1 bytes are taken
// as they are. From -1 to -127, the next byte is taken 1 - n times. -128 does nothing.
import cursor { Cursor }
import ../area { Area }
import ../bitmap
import ./flaw { Flaw }

// Fills `rows`, and returns how many bytes are left over.
pub fn decode(coded: [u8], area: Area, edit rows: [u8]) -> Size {
  require rows.size == area.size()

  claim never panics
  claim terminates

  var reader = cursor.new(coded)
  spans_rows = get_rows(edit reader, area.row_size(), edit rows)

  // TIFF packs each row by itself, though some writers don't. A damaged length also runs on into
  // the next row, but then it leaves bytes over.
  if spans_rows and not reader.is_at_end() { fail Flaw.bad_rows }
  reader.remaining()
}

// Returns how many bytes follow this many rows of the area's width, or none if it hasn't that many.
pub fn bytes_after(coded: [u8], area: Area, row_count: Size) -> Size? {
  require row_count <= bitmap.max_side

  claim never panics
  claim terminates

  var reader = cursor.new(coded), ignored = List.filled(row_count * area.row_size(), u8(0))
  _ = get_rows(edit reader, area.row_size(), edit ignored) catch _ { return none }
  reader.remaining()
}

// Returns whether any run went on into the next row.
fn get_rows(edit reader: Cursor, row_size: Size, edit rows: [u8]) -> Bool {
  var at = 0, spans_rows = false
  while at < rows.size {
    lead = Int(i8.wrap(reader.u8() catch _ { fail Flaw.too_few_rows }))
    if lead == -128 { continue }
    size = lead.abs() + 1
    bytes = reader.bytes(if lead < 0 { 1 } else { size }) catch _ { fail Flaw.too_few_rows }
    if size > rows.size - at { fail Flaw.bad_rows }
    if lead < 0 { rows[at..at + size].fill(bytes[0]) } else { rows[at..at + size].copy_from(bytes) }
    if at % row_size + size > row_size { spans_rows = true }
    at += size
  }

  spans_rows
}
