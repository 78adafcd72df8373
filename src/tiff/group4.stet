// Group 4, the fax coding of ITU-T T.6. A row is coded by its changes, which are the places where a
// dot differs from the one before it. It starts white, and so does an imagined row above the first.
//
// In T.6's words, a0 is how far the row has been coded, and a1 and a2 are its next two changes. b1
// is the next change in the row above that's to the same color as a1, and b2 is the one after that.
import cursor/bits { Reader, Writer }
import ../area { Area }
import ./flaw { Flaw }
import ./runs

// a0 starts before the first dot, so that a change at that dot is still to come.
const before_row = -1

// The codes for an a1 from three dots left of b1 to three right of it, and their sizes in bits.
const vertical_codes = [(2, 7), (2, 6), (2, 3), (1, 1), (3, 3), (3, 6), (3, 7)]

// A row's changes in order, of which the even ones are to black.
type Row { width: Size, changes: List<Size> = [] }

// Whether its changes are in order, and before `end`.
spec fn Row.rises_until(self, end: Int) -> Bool {
  every i, change in @changes { change < end and (i == 0 or @changes[i - 1] < change) }
}

// Those beyond the last are at the end of the row.
inline fn Row.change(self, number: Int) -> Size { @changes.get(number) else @width }

// Returns the number of b1 in this row, from that of the last b1. `count` is how many changes the
// row below has had.
inline fn Row.find_b1(self, last: Size, a0: Int, count: Size) -> Size {
  var number = if last % 2 == count % 2 { last } else if last == 0 { 1 } else { last - 1 }
  while number < @changes.size and @changes[number] <= a0 { number += 2 }
  number
}

fn Row.read(edit self, dots: [u8]) {
  @changes.clear()
  var last_dot = u64(0)
  for at in 0..dots.size by 8 {
    word = dots[at..].load_le64_padded().swap_bytes().reverse_bits()
    var edges = word ^ ((word <<% 1) | last_dot)
    last_dot = word >> 63
    while edges != 0 {
      x = 8 * at + edges.trailing_zeros()
      if x < @width { @changes.push(x) }
      edges &= edges - 1
    }
  }
}

// `dots` has to be white.
fn Row.paint(self, edit dots: [u8]) {
  proved require @rises_until(@width) and @width <= 8 * dots.size

  for number in 0..@changes.size by 2 {
    (left, last) = (@changes[number], @change(number + 1) - 1)
    (from_left, up_to_last) = (u8(255) >> (left & 7), u8(255) <<% (7 - (last & 7)))
    if left >> 3 == last >> 3 {
      dots[left >> 3] |= from_left & up_to_last
    } else {
      dots[left >> 3] |= from_left
      dots[(left >> 3) + 1..last >> 3].fill(255)
      dots[last >> 3] |= up_to_last
    }
  }
}

pub fn encode(area: Area, rows: [u8]) -> List<u8> {
  require rows.size == area.size()

  var writer = Writer(), above = Row { width: area.width }, row = Row { width: area.width }
  for dots in rows.chunks(area.row_size()) {
    row.read(dots)
    put_row(edit writer, above, row)
    swap(edit above, edit row)
  }

  writer.put(0x001_001, 24)  // the end of the block
  writer.finish()
}

fn put_row(edit writer: Writer, above: Row, row: Row) {
  var a0 = before_row, count = 0, b = 0
  while a0 < row.width {
    b = above.find_b1(b, a0, count)
    (a1, b1, b2) = (row.change(count), above.change(b), above.change(b + 1))
    if b2 < a1 {
      writer.put(1, 4)
      a0 = b2
    } else if -3 <= a1 - b1 <= 3 {
      (code, size) = vertical_codes[a1 - b1 + 3]
      writer.put(code, size)
      (a0, count) = (a1, count + 1)
    } else {
      a2 = row.change(count + 1)
      writer.put(1, 3)
      runs.put(edit writer, count % 2 == 1, a1 - max(a0, 0))
      runs.put(edit writer, count % 2 == 0, a2 - a1)
      (a0, count) = (a2, count + 2)
    }
  }
}

// Fills `rows`, which have to be white. Returns how many more whole, valid rows follow them, up to
// `max_extra`.
pub fn decode(coded: [u8], area: Area, max_extra: Size, edit rows: [u8]) -> Size {
  require rows.size == area.size()

  claim never panics
  claim terminates

  var reader = bits.reader(coded)
  get_rows(edit reader, area, max_extra, edit rows)
}

// Does the same with only the first of a strip's bytes. Returns none if the rest might matter.
pub fn decode_start(start: [u8], area: Area, max_extra: Size, edit rows: [u8]) -> Size? {
  require rows.size == area.size()

  claim never panics
  claim terminates

  var reader = bits.reader(start)
  extra = get_rows(edit reader, area, max_extra, edit rows) catch _ { return none }

  // What stopped the count may have been a code that was cut off.
  if reader.remaining() < runs.max_code_size { none } else { extra }
}

fn get_rows(edit reader: Reader, area: Area, max_extra: Size, edit rows: [u8]) -> Size {
  var above = Row { width: area.width }, row = Row { width: area.width }
  for y in 0..area.height {
    get_row(edit reader, above, edit row)
    row.paint(edit rows.chunk(y, area.row_size()))
    swap(edit above, edit row)
  }

  for extra in 0..max_extra {
    get_row(edit reader, above, edit row) catch _ { return extra }
    swap(edit above, edit row)
  }

  max_extra
}

type Mode = pass | horizontal | vertical(Int)

inline fn get_mode(edit reader: Reader) -> Mode {
  next = reader.peek() >> 57
  (mode, size) = match next {
    64..=127 => (Mode.vertical(0), 1)
    48..=63 => (Mode.vertical(1), 3)
    32..=47 => (Mode.vertical(-1), 3)
    16..=31 => (Mode.horizontal, 3)
    8..=15 => (Mode.pass, 4)
    6 | 7 => (Mode.vertical(2), 6)
    4 | 5 => (Mode.vertical(-2), 6)
    3 => (Mode.vertical(3), 7)
    2 => (Mode.vertical(-3), 7)
    1 => fail Flaw.extension
    else => fail if is_at_end(reader) { Flaw.too_few_rows } else { Flaw.bad_rows }
  }

  reader.skip(size) catch _ { fail Flaw.too_few_rows }
  mode
}

// Only zeros are left, or the eleven that start the end of the block.
fn is_at_end(reader: Reader) -> Bool { reader.peek() >> 53 == 0 }

// Each code has to move a0 to the right, and keep it in the row. Other readers patch up one that
// doesn't, and not all in the same way.
fn get_row(edit reader: Reader, above: Row, edit row: Row) {
  claim row.width == old row.width
  claim if succeeds { row.rises_until(row.width) }

  row.changes.clear()
  var a0 = before_row, b = 0
  while a0 < row.width {
    invariant row.rises_until(min(a0 + 1, row.width))

    b = above.find_b1(b, a0, row.changes.size)
    match get_mode(edit reader) {
      :pass => {
        b2 = above.change(b + 1)
        if not (a0 < b2 < row.width) { fail Flaw.bad_rows }
        a0 = b2
      }
      :vertical(offset) => row.advance(edit a0, above.change(b) + offset)
      :horizontal => {
        (is_black, start) = (row.changes.size % 2 == 1, max(a0, 0))
        a1 = start + runs.get(edit reader, is_black, row.width - start)
        a2 = a1 + runs.get(edit reader, not is_black, row.width - a1)
        row.advance(edit a0, a1)
        if a1 < row.width { row.advance(edit a0, a2) }
      }
    }
  }
}

inline fn Row.advance(edit self, edit a0: Int, change: Int) {
  if not (a0 < change <= @width) { fail Flaw.bad_rows }
  if change < @width { @changes.push(change) }
  a0 = change
}
