// How a page's lines are spelled in the four series, a mark at a time. Only claims use this.
part of placements

pub spec fn Lines.is_near(self, width: Side, height: Side) -> Bool {
  every mark in @marks { is_near(mark.x, width) and is_near(mark.y, height) }
}

// Whether a stack has these lines on top of `rest`.
pub spec fn is_on_top(stack: [Bool], lines: Lines, rest: [Bool]) -> Bool {
  pop_series(stack) is some(heads)
    and pop_series(heads.rest) is some(shapes)
    and pop_series(shapes.rest) is some(advances)
    and pop_series(advances.rest) is some(drops)
    and drops.rest == rest
    and spells(heads.numbers, shapes.numbers, advances.numbers, drops.numbers, lines)
}

pub spec fn spells(
  heads: [Int],
  shapes: [Int],
  advances: [Int],
  drops: [Int],
  lines: Lines,
) -> Bool {
  lines.is_well_formed()
    and heads.size == 3 * lines.sizes.size
    and shapes == lines.marks.map(mark => mark.shape)
    and advances.size == lines.marks.size - lines.sizes.size
    and drops.size == advances.size
    and every line in 0..lines.sizes.size { spells_line(heads, advances, drops, lines, line) }
}

spec fn spells_line(heads: [Int], advances: [Int], drops: [Int], lines: Lines, line: Int) -> Bool {
  (first, before) = (lines.first_of(line), lines.start_before(line))
  lines.sizes.get(line) is some(size)
    and heads.get(3 * line) == size - 1
    and is_coded(heads, 3 * line + 1, lines.at(first).x - before.0)
    and is_coded(heads, 3 * line + 2, lines.at(first).y - before.1)
    and every mark in first + 1..first + size { spells_step(advances, drops, lines, line, mark) }
}

spec fn spells_step(advances: [Int], drops: [Int], lines: Lines, line: Int, mark: Int) -> Bool {
  (a, b, c) = lines.recent(lines.first_of(line), mark)
  is_coded(advances, mark - line - 1, lines.at(mark).x - lines.at(mark - 1).x)
    and is_coded(drops, mark - line - 1, lines.at(mark).y - max(min(a, b), min(max(a, b), c)))
}

spec fn is_coded(numbers: [Int], at: Int, difference: Int) -> Bool {
  numbers.get(at) == if difference >= 0 { 2 * difference } else { -2 * difference - 1 }
}

spec fn Lines.at(self, mark: Int) -> Placement {
  @marks.get(mark) else Placement { shape: 0, x: 0, y: 0 }
}

spec fn Lines.first_of(self, line: Int) -> Int { @sizes[..min(max(line, 0), @sizes.size)].sum() }

spec fn Lines.start_before(self, line: Int) -> (Int, Int) {
  if line <= 0 { (0, 0) } else { (@at(@first_of(line - 1)).x, @at(@first_of(line - 1)).y) }
}

// The three heights before a mark, in the line that starts at `first`.
spec fn Lines.recent(self, first: Int, mark: Int) -> (Int, Int, Int) {
  (@at(max(mark - 1, first)).y, @at(max(mark - 2, first)).y, @at(max(mark - 3, first)).y)
}

proof fn room_after(sizes: [Int], line: Int) {
  require 0 <= line < sizes.size, every size in sizes { size >= 1 }

  claim sizes[..line].sum() + sizes[line] + sizes.size - line - 1 <= sizes.sum()
}
