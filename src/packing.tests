import ./drawing { Speckle, drawn }
import /test/typist { Typewriter }

data Packed { plan: Plan, library: List<u8>, pages: List<List<u8>> }

fn packed(pages: [Bitmap]) -> Packed {
  scans = pages.map(dots => pbm.format(dots))
  var survey = Survey(), tally = Tally()
  for scan in scans { survey.add(examine(scan)) }
  plan = survey.finish()
  for number in plan.sample() { tally.add(plan.tally(number, scans[number])) }
  file = plan.library_file(tally)
  shelf = library.decode(file)
  Packed {
    pages: List.filled_by(scans.size, i => plan.page_file(shelf, i, scans[i])),
    library: file,
    plan,
  }
}

test "any pages come back, and each shape has two marks" (first: Speckle, second: Speckle) {
  pages = [first.bitmap(), second.bitmap()]
  result = packed(pages)
  shelf = library.decode(result.library)
  for i in reverse 0..2 { expect page.decode(shelf, result.pages[i]) == pages[i] }
  for shape in 0..shelf.shapes.size {
    expect result.plan.choices.count(choice => choice == u32(shape)) >= 2
  }
}

test "a shape's two marks can be on different pages, and a mark with no match has no shape" {
  result = packed([drawn("###.#.... #.#.#.... ###.#####"), drawn("###.### .#..#.# .#..###")])
  expect library.decode(result.library).shapes == [drawn("### #.# ###")]
  expect result.plan.choices == [0, none, none, 0]
}

test "typed pages mostly use shapes, and shrink to a fraction" {
  typewriter = Typewriter(1)
  pages = List.filled_by(4, seed => typewriter.page(900, 700, seed))
  result = packed(pages)
  choices = result.plan.choices
  expect choices.count(choice => choice is none) < choices.size / 10
  expect result.plan.shapes.size < choices.size / 6
  expect result.pages.sum(file => file.size) < 25 * choices.size
}

test "a scan that changes between the passes is refused" {
  result = packed([drawn("#.#")])
  changed = pbm.format(each(drawn("#.."), drawn("#.##")))
  expect result.plan.tally(0, changed) fails Trouble.changed
  expect result.plan.page_file(library.decode(result.library), 0, changed) fails Trouble.changed
}
