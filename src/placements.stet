// Codes where a page's marks are, as steps along its lines. From the top of the stack, there's a
// series for each of these:
//
//   lines      for each line, its number of marks less one, and its start from the last line's
//   shapes     each mark's shape
//   advances   each mark that doesn't start a line, across from the one before
//   drops      and down from the baseline
import ./bit_stack { Reader, Writer }
import ./bitmap { Side }
import ./damage { Damage }
import ./marks { max_mark_side }
import ./series { from_signed, to_signed }

// `shape` is a position in the page's own list of shapes.
pub data Placement { shape: Int, x: Int, y: Int }

// `marks` has the first line's marks, then the second line's, and so on. No line is empty.
pub data Lines { marks: List<Placement> = [], sizes: List<Int> = [] }

pub spec fn Lines.is_well_formed(self) -> Bool {
  @sizes.sum() == @marks.size and every size in @sizes { size >= 1 }
}

// The last three heights in a line, with the latest first.
type Baseline { recent: (Int, Int, Int) }

fn Baseline.new(y: Int) -> Baseline { Baseline { recent: (y, y, y) } }

// This is a median, so that it follows a sloping line and ignores a single descender.
inline fn Baseline.y(self) -> Int {
  (a, b, c) = @recent
  max(min(a, b), min(max(a, b), c))
}

inline fn Baseline.add(edit self, y: Int) { @recent = (y, @recent.0, @recent.1) }

pub fn put(edit writer: Writer, lines: Lines) {
  var heads = List<Int>(), advances = List<Int>(), drops = List<Int>()
  var last_start = (0, 0), first = 0
  for size in lines.sizes {
    start = lines.marks[first]
    heads.extend([
      size - 1,
      from_signed(start.x - last_start.0),
      from_signed(start.y - last_start.1),
    ])
    last_start = (start.x, start.y)
    var baseline = Baseline(start.y)
    for i in first + 1..first + size {
      advances.push(from_signed(lines.marks[i].x - lines.marks[i - 1].x))
      drops.push(from_signed(lines.marks[i].y - baseline.y()))
      baseline.add(lines.marks[i].y)
    }

    first += size
  }

  series.put(edit writer, drops)
  series.put(edit writer, advances)
  series.put(edit writer, lines.marks.map(mark => mark.shape))
  series.put(edit writer, heads)
}

// Fails if a mark is nowhere near a page of this size.
pub fn get(edit reader: Reader, width: Side, height: Side) -> Lines {
  claim if succeeds { result.is_well_formed() }

  heads = series.get(edit reader)
  shapes = series.get(edit reader)
  advances = series.get(edit reader)
  drops = series.get(edit reader)
  if heads.size % 3 != 0 or drops.size != advances.size { fail Damage.corrupt }
  if shapes.size != heads.size / 3 + advances.size { fail Damage.corrupt }

  var lines = Lines {}, start = (0, 0), step = 0
  lines.marks.reserve(shapes.size)
  for head in heads.chunks(3) {
    invariant lines.is_well_formed()

    if not (0 <= head[0] <= advances.size - step) { fail Damage.corrupt }
    lines.sizes.push(head[0] + 1)
    start = (start.0 + to_signed(head[1]), start.1 + to_signed(head[2]))
    var x = start.0, y = start.1, baseline = Baseline(start.1)
    if not (is_near(x, width) and is_near(y, height)) { fail Damage.corrupt }
    lines.marks.push(Placement { shape: shapes[lines.marks.size], x, y })
    for done in 0..head[0] {
      invariant lines.sizes.sum() == lines.marks.size + head[0] - done

      (x, y) = (x + to_signed(advances[step]), baseline.y() + to_signed(drops[step]))
      if not (is_near(x, width) and is_near(y, height)) { fail Damage.corrupt }
      lines.marks.push(Placement { shape: shapes[lines.marks.size], x, y })
      baseline.add(y)
      step += 1
    }
  }

  if step != advances.size { fail Damage.corrupt }
  lines
}

// A shape may hang over the edge of the page.
inline fn is_near(position: Int, side: Side) -> Bool {
  -max_mark_side <= position <= side + max_mark_side
}
