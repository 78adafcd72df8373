// Lists all that has to be coded of some rows of a page. sweep.stet says which those are.
import ./area { Area }
import ./sweep { Sweep, lane_count, max_nibbles, strip_size }

pub const outcome_count = 32

// A nibble's four dots, after the last dot before it in its lane.
pub type Outcome = u8 where it < outcome_count

// The first two lists have a nibble from each lane in turn. `surprise_gaps` has the number of
// spans between each surprise and the one before.
pub data Nibbles { contexts: List<u16>, outcomes: List<Outcome>, surprise_gaps: List<Int> }
  where contexts.size == outcomes.size

pub simd fn list(area: Area, page: [u8], guide: [u8]) -> Nibbles {
  require page.size == area.size(), guide.size == area.size()

  var contexts = List<u16>(), outcomes = List<Outcome>(), surprise_gaps = List<Int>(), gap_start = 0

  // Few pages have more than a third of their nibbles busy.
  contexts.reserve(area.size() * 2 / 3)
  outcomes.reserve(area.size() * 2 / 3)

  // A row's nibbles come after the dots that its lanes start from.
  var row_nibbles = [u8(0); lane_count + max_nibbles]
  var row_contexts = [u16(0); max_nibbles], row_outcomes = [Outcome(0); max_nibbles]
  for first in 0..area.row_size() by strip_size {
    var rows = Sweep(area, guide, first)
    for y in 0..area.height {
      rows.start_row(guide, y)
      rows.read_row(page, y, span => {
        surprise_gaps.push(span - gap_start)
        gap_start = span + 1
      })

      gap_start -= rows.span_count()
      lane_size = rows.make_lanes()
      if lane_size == 0 { continue }

      for lane in 0..lane_count {
        row_nibbles[lane] = rows.dot_above_left(rows.slot(lane * lane_size))
      }

      for i in 0..lane_size {
        for lane in 0..lane_count {
          slot = rows.slot(lane * lane_size + i)
          row_contexts[lane_count * i + lane] = rows.context(slot)
          row_nibbles[lane_count * (i + 1) + lane] = rows.nibble(slot)
        }
      }

      count = lane_count * lane_size
      for first_nibble in 0..count by 64 {
        for k in 0..64 {
          at = first_nibble + k
          row_outcomes[at] = ((row_nibbles[at] <<% 4) | row_nibbles[lane_count + at]) & 31
        }
      }

      contexts.extend(row_contexts[..count])
      outcomes.extend(row_outcomes[..count])
    }
  }

  Nibbles { contexts, outcomes, surprise_gaps }
}
