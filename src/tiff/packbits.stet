// PackBits, in which a signed byte n starts each run. From 0 to 127, the next n + 1 bytes are taken
// as they are. From -1 to -127, the next byte is taken 1 - n times. -128 does nothing.
import cursor
import ../area { Area }
import ./flaw { Flaw }

// Fills `rows`, and ignores whatever follows the last of them in `coded`.
pub fn decode(coded: [u8], area: Area, edit rows: [u8]) {
  require rows.size == area.size()

  claim never panics
  claim terminates

  var reader = cursor.new(coded), at = 0, spans_rows = false
  while at < rows.size {
    lead = Int(i8.wrap(reader.u8() catch _ { fail Flaw.too_few_rows }))
    if lead == -128 { continue }
    size = lead.abs() + 1
    bytes = reader.bytes(if lead < 0 { 1 } else { size }) catch _ { fail Flaw.too_few_rows }
    if size > rows.size - at { fail Flaw.bad_rows }
    if lead < 0 { rows[at..at + size].fill(bytes[0]) } else { rows[at..at + size].copy_from(bytes) }
    if at % area.row_size() + size > area.row_size() { spans_rows = true }
    at += size
  }

  // TIFF packs each row by itself, though some writers don't. A damaged length also runs on into
  // the next row, but then it leaves bytes over.
  if spans_rows and not reader.is_at_end() { fail Flaw.bad_rows }
}
