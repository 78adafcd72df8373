// Lists all that has to be coded of a page's dots. sweep.stet says which those are.
import ./picture { Picture }
import ./sweep { Sweep, lane_count, strip_size }

// A nibble to code. From the low end, it has its four dots, the last dot before it in its lane, and
// its context. The first five of those bits are its outcome.
pub type Item = u32 where it < 1 << 21

pub const outcome_count = 32

pub inline fn context_of(item: Item) -> u16 { u16(item >> 5) }

pub inline fn outcome_of(item: Item) -> Int { Int(item & 31) }

// `items` has one for each lane in turn. `surprise_gaps` has the number of nibbles, quiet or not,
// between each surprise and the one before.
pub data Nibbles { items: List<Item>, surprise_gaps: List<Int> }

pub simd fn list(page: Picture, guide: Picture) -> Nibbles {
  require page.width == guide.width, page.height == guide.height

  var items = List<Item>(), surprise_gaps = List<Int>(), gap_start = 0
  var row_items = [Item(0); 2 * strip_size]
  for first in 0..page.row_size() by strip_size {
    var rows = Sweep(guide, first)
    for y in 0..page.height {
      rows.start_row(guide, y)
      rows.read_row(page, y, slot => {
        surprise_gaps.push(slot - gap_start)
        gap_start = slot + 1
      })

      gap_start -= rows.width()
      lane_size = rows.make_lanes()
      if lane_size == 0 { continue }

      var last = [u8(0); lane_count]
      for lane in 0..lane_count {
        last[lane] = rows.dot_above_left(rows.slot(lane * lane_size))
      }

      for i in 0..lane_size {
        for lane in 0..lane_count {
          slot = rows.slot(lane * lane_size + i)
          nibble = rows.nibble(slot)
          outcome = ((last[lane] <<% 4) | nibble) & 31
          row_items[lane_count * i + lane] = (u32(rows.context(slot)) << 5) + u32(outcome)
          last[lane] = nibble
        }
      }

      items.extend(row_items[..lane_count * lane_size])
    }
  }

  Nibbles { items, surprise_gaps }
}
