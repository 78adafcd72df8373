// Puts a page's marks in reading order, so that each is a short and regular step from the last. Any
// order would be restored correctly, and a poor one only takes more room.
import ./marks { Mark, max_mark_side }
import ./picture { Picture }

// `marks` has the first line's marks from left to right, then the second line's, and so on.
pub data Layout { marks: List<Mark>, line_sizes: List<Int> }

data Line { top: Int, marks: List<Mark> }

// Sweeps across the page from the left. A mark joins the line that last covered its middle row, and
// then covers its own rows for that line, which lets a line slope as it does on a crooked scan.
pub fn of(page: Picture) -> Layout {
  claim result.line_sizes.sum() == result.marks.size
    and every size in result.line_sizes { size >= 1 }

  var unplaced = marks.find(page)
  unplaced.sort_by_int(mark => mark.x)

  // A stamp or a bracket that's much taller than the letters would merge the lines that it covers.
  tallest_letter = 2 * typical_height(unplaced)
  var lines = List<Line>(), line_at_row = List<Int?>.filled(page.height, none)
  for mark in take unplaced {
    invariant every line in lines { line.marks.size >= 1 }

    line = line_at_row[mark.y + mark.dots.height / 2] else lines.size
    if line == lines.size { lines.push(Line { top: mark.y, marks: [] }) }
    if mark.dots.height <= tallest_letter {
      line_at_row[mark.y..mark.y + mark.dots.height].fill(line)
    }

    lines[line].marks.push(mark)
  }

  lines.sort_by_int(line => line.top)
  var layout = Layout { marks: [], line_sizes: [] }
  for line in take lines {
    layout.line_sizes.push(line.marks.size)
    layout.marks.append(take line.marks)
  }

  layout
}

// Returns the median height. Each mark counts as often as it's tall, so that dust can't outvote
// letters.
fn typical_height(found: [Mark]) -> Int {
  var weights = [0; max_mark_side + 1]
  for mark in found { weights[mark.dots.height] += mark.dots.height }

  var height = 0, remaining = weights.sum() / 2
  while remaining > weights[height] {
    remaining -= weights[height]
    height += 1
  }

  height
}
