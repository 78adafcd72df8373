fn encoded(lines: Lines) -> List<u8> {
  var writer = Writer()
  put(edit writer, lines)
  writer.finish()
}

fn decoded(bytes: [u8], width: Side, height: Side) -> Lines {
  var reader = Reader(bytes)
  lines = get(edit reader, width, height)
  reader.finish()
  lines
}

test "any lines come back" (drawn: List<List<(u16, u16, u16)>>) {
  var lines = Lines {}
  for line in drawn.filter(line => not line.is_empty()) {
    lines.sizes.push(line.size)
    for (shape, x, y) in line { lines.marks.push(Placement { shape, x: Int(x) - 256, y }) }
  }

  expect decoded(encoded(lines), 65535, 65535) == lines
}

test "even spacing on a sloping line takes about a bit a mark" {
  marks = List.filled_by(4000, i => Placement { shape: 0, x: 30 * i, y: i / 8 })
  expect encoded(Lines { marks, sizes: [4000] }).size < 500
}

test "a mark that's far from the page is refused" {
  (x, y) = each((-257, 0), (0, -257), (267, 0), (0, 277))
  marks: List<Placement> = [Placement { shape: 0, x: 0, y: 0 }, Placement { shape: 0, x, y }]
  sizes: List<Int> = each([2], [1, 1])
  expect decoded(encoded(Lines { marks, sizes }), 10, 20) fails :corrupt
}

test "lists whose sizes don't agree are read or refused" (lists: [List<u8>; 4]) {
  var writer = Writer()
  for list in lists {
    series.put(edit writer, list.first_items(4).map(number => Int(number % 3)))
  }

  _ = decoded(writer.finish(), 9, 9) catch e { expect e == :corrupt }
}
