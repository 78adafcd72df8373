// Codes where a page's marks are, as steps along its lines. From the top of the stack, there's a
// series for each of these:
//
//   lines      for each line, its number of marks less one, and its start from the last line's
//   shapes     each mark's shape
//   advances   each mark that doesn't start a line, across from the one before
//   drops      and down from the baseline
part placements_format

import ./bit_stack { Reader, Writer }
import ./bitmap { Side }
import ./damage { Damage }
import ./marks { max_mark_side }
import ./series { from_signed, to_signed }
import ./series_format { pop_series }

// `shape` is a position in the page's own list of shapes.
pub data Placement { shape: Int, x: Int, y: Int }

// `marks` has the first line's marks, then the second line's, and so on. No line is empty.
pub data Lines { marks: List<Placement> = [], sizes: List<Int> = [] }

pub spec fn Lines.is_well_formed(self) -> Bool {
  @sizes.sum() == @marks.size and every size in @sizes { size >= 1 }
}

// The last three heights in a line, with the latest first.
type Baseline { recent: (Int, Int, Int) }

fn Baseline.new(y: Int) -> Baseline { Baseline { recent: (y, y, y) } }

// This is a median, so that it follows a sloping line and ignores a single descender.
inline fn Baseline.y(self) -> Int {
  (a, b, c) = @recent
  max(min(a, b), min(max(a, b), c))
}

inline fn Baseline.add(edit self, y: Int) { @recent = (y, @recent.0, @recent.1) }

// The four series, in the order that they're read.
data Steps {
  heads: List<Int> = [],
  shapes: List<Int> = [],
  advances: List<Int> = [],
  drops: List<Int> = [],
}

pub fn put(edit writer: Writer, lines: Lines) {
  claim if lines.is_well_formed() { is_on_top(writer.stack(), lines, (old writer).stack()) }

  steps = steps_of(lines)
  series.put(edit writer, steps.drops)
  series.put(edit writer, steps.advances)
  series.put(edit writer, steps.shapes)
  series.put(edit writer, steps.heads)
}

// Fails if a mark is nowhere near a page of this size.
pub fn get(edit reader: Reader, width: Side, height: Side) -> Lines {
  claim if succeeds { result.is_well_formed() }
  claim every lines: Lines {
    every rest: List<Bool> {
      if (old reader).is_inside() and is_on_top((old reader).stack(), lines, rest) {
        succeeds == lines.is_near(width, height)
          and if succeeds { result == lines and reader.has(rest) }
      }
    }
  }

  heads = series.get(edit reader)
  shapes = series.get(edit reader)
  advances = series.get(edit reader)
  drops = series.get(edit reader)
  lines_of(Steps { heads, shapes, advances, drops }, width, height)
}

fn steps_of(lines: Lines) -> Steps {
  claim if lines.is_well_formed() {
    spells(result.heads, result.shapes, result.advances, result.drops, lines)
  }

  var heads = List<Int>(), advances = List<Int>(), drops = List<Int>()
  var last_start = (0, 0), first = 0
  for line, size in lines.sizes {
    invariant first == lines.first_of(line) and last_start == lines.start_before(line)
    invariant heads.size == 3 * line and drops.size == advances.size
    invariant if lines.is_well_formed() { advances.size == first - line }
    invariant if lines.is_well_formed() {
      every earlier in 0..line { spells_line(heads, advances, drops, lines, earlier) }
    }

    spec before = (heads, advances, drops)
    start = lines.marks[first]
    heads.extend([
      size - 1,
      from_signed(start.x - last_start.0),
      from_signed(start.y - last_start.1),
    ])
    last_start = (start.x, start.y)
    var baseline = Baseline(start.y)
    for i in first + 1..first + size {
      invariant drops.size == advances.size and advances.size == before.1.size + i - first - 1
      invariant before.1.is_prefix_of(advances) and before.2.is_prefix_of(drops)
      invariant baseline.recent == lines.recent(first, i)
      invariant if lines.is_well_formed() {
        every mark in first + 1..i { spells_step(advances, drops, lines, line, mark) }
      }

      advances.push(from_signed(lines.marks[i].x - lines.marks[i - 1].x))
      drops.push(from_signed(lines.marks[i].y - baseline.y()))
      baseline.add(lines.marks[i].y)
    }

    first += size
  }

  Steps { heads, shapes: lines.marks.map(mark => mark.shape), advances, drops }
}

fn lines_of(steps: Steps, width: Side, height: Side) -> Lines {
  claim if succeeds { result.is_well_formed() }
  claim every wanted: Lines {
    if spells(steps.heads, steps.shapes, steps.advances, steps.drops, wanted) {
      succeeds == wanted.is_near(width, height) and if succeeds { result == wanted }
    }
  }

  Steps { heads, shapes, advances, drops } = steps
  if heads.size % 3 != 0 or drops.size != advances.size { fail Damage.corrupt }
  if shapes.size != heads.size / 3 + advances.size { fail Damage.corrupt }

  var lines = Lines {}, start = (0, 0), step = 0
  lines.marks.reserve(shapes.size)
  for line in 0..heads.size / 3 {
    invariant lines.is_well_formed() and lines.is_near(width, height)
    invariant lines.sizes.size == line and step == lines.marks.size - line and step >= 0
    invariant every wanted: Lines {
      if spells(heads, shapes, advances, drops, wanted) {
        lines.sizes == wanted.sizes[..line]
          and lines.marks.is_prefix_of(wanted.marks)
          and start == wanted.start_before(line)
      }
    }

    spec first = lines.marks.size
    prove every wanted: Lines {
      if spells(heads, shapes, advances, drops, wanted) {
        first == wanted.first_of(line)
          and first + wanted.sizes[line] - line - 1 <= advances.size
          and spells_line(heads, advances, drops, wanted, line)
      }
    } by {
      room_after(wanted.sizes, line)
    }

    head = heads[3 * line..3 * line + 3]
    if not (0 <= head[0] <= advances.size - step) { fail Damage.corrupt }
    lines.sizes.push(head[0] + 1)
    start = (start.0 + to_signed(head[1]), start.1 + to_signed(head[2]))
    var x = start.0, y = start.1, baseline = Baseline(start.1)
    if not (is_near(x, width) and is_near(y, height)) { fail Damage.corrupt }
    lines.marks.push(Placement { shape: shapes[lines.marks.size], x, y })
    for done in 0..head[0] {
      invariant lines.marks.size == first + 1 + done
        and step == first - line + done
        and lines.is_near(width, height)
      invariant every wanted: Lines {
        if spells(heads, shapes, advances, drops, wanted) {
          lines.marks.is_prefix_of(wanted.marks)
            and x == wanted.at(first + done).x
            and baseline.recent == wanted.recent(first, first + 1 + done)
        }
      }

      prove every wanted: Lines {
        if spells(heads, shapes, advances, drops, wanted) {
          spells_step(advances, drops, wanted, line, first + 1 + done)
            and first + 1 + done < wanted.marks.size
        }
      }

      (x, y) = (x + to_signed(advances[step]), baseline.y() + to_signed(drops[step]))
      if not (is_near(x, width) and is_near(y, height)) { fail Damage.corrupt }
      lines.marks.push(Placement { shape: shapes[lines.marks.size], x, y })
      baseline.add(y)
      step += 1
    }
  }

  if step != advances.size { fail Damage.corrupt }
  lines
}

// A shape may hang over the edge of the page.
inline fn is_near(position: Int, side: Side) -> Bool {
  -max_mark_side <= position <= side + max_mark_side
}
