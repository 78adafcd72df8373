import codec
import ./drawing { Speckle, drawn }
import /test/typist { Typewriter }

data Packed { plan: Plan, library: List<u8>, pages: List<List<u8>> }

fn packed(pages: [Bitmap]) -> Packed {
  scans = pages.map(dots => pbm.format(dots))
  var survey = Survey(), tally = Tally()
  for scan in scans { survey.add(examine(scan)) }
  plan = survey.finish()
  for number in plan.sample() { tally.add(plan.tally(number, scans[number])) }
  file = plan.library_file(tally)
  shelf = library.decode(file)
  Packed {
    pages: List.filled_by(scans.size, i => plan.page_file(shelf, i, scans[i])),
    library: file,
    plan,
  }
}

test "any pages come back, and each shape has two marks" (first: Speckle, second: Speckle) {
  pages = [first.bitmap(), second.bitmap()]
  result = packed(pages)
  shelf = library.decode(result.library)
  for i in reverse 0..2 { expect page.decode(shelf, result.pages[i]) == pages[i] }
  for shape in 0..shelf.shapes.size {
    expect result.plan.choices.count(choice => choice == u32(shape)) >= 2
  }
}

test "a shape's two marks can be on different pages, and a mark with no match has no shape" {
  result = packed([drawn("###.#.... #.#.#.... ###.#####"), drawn("###.### .#..#.# .#..###")])
  expect library.decode(result.library).shapes == [drawn("### #.# ###")]
  expect result.plan.choices == [0, none, none, 0]
}

test "a page is coded with the shapes that were chosen for its own marks, center on center" {
  pages = [drawn("#####"), drawn("###.... #.#.... ###.... ....... .#####.")]
  plan = packed(pages).plan
  expect plan.matches(1, pbm.format(pages[1]), layout.of(pages[1]))
    == [none, Match { shape: 0, x: 0, y: 0 }]
}

test "typed pages mostly use shapes, and shrink to a fraction" {
  typewriter = Typewriter(1)
  pages = List.filled_by(4, seed => typewriter.page(900, 700, seed))
  result = packed(pages)
  choices = result.plan.choices
  expect choices.count(choice => choice is none) < choices.size / 10
  expect result.plan.shapes.size < choices.size / 6
  expect result.pages.sum(file => file.size) < 25 * choices.size
}

test "a scan that changes between the passes is refused" {
  result = packed([drawn("#.#")])
  changed = pbm.format(each(drawn("#.."), drawn("#.##")))
  expect result.plan.tally(0, changed) fails Trouble.changed
  expect result.plan.page_file(library.decode(result.library), 0, changed) fails Trouble.changed
}

// This has a backdrop, two lines, marks with and without a shape, and a mark of two strips.
fn sample_page() -> Bitmap {
  var dots = Bitmap.blank(260, 24)
  dots.paint_run(1, 259, 0)
  dots.paint_run(100, 170, 22)
  for i in 0..12 {
    letter = ["#### ...# .### ...# ####", "#### #..# #### #..# ####", ".#. ##. .#. .#. ###"][i % 3]
    dots.stamp(drawn(letter), 3 + i % 6 * 8, 3 + i / 6 * 9 + i % 2)
  }

  dots
}

// If this fails, the format has changed, and archives that people already have can't be read.
test "an archive from the first version still decodes" {
  library_file = from_hex(
    "474c594c0101021b005fc080001b274f215fe34f1cae21b781675ccdf833e92edf0faa398741615a8bad07f7"
      + "0afcd5e2bad3"
  )

  page_file = from_hex(
    "474c595001e0ce90dedc77f79f840218fb3105b489f40b5bf2bb12069ebc5ff550d1afd0e87231e5037ad71a"
      + "f77e60bc61db76d7a217dd3a591e7274909cef5cc8490223eadcf2ff12016aedd7d1b733716e82e358802b"
  )

  expect page.decode(library.decode(library_file), page_file) == sample_page()
}

fn from_hex(digits: Str) -> List<u8> { codec.from_hex(digits) else panic("that isn't hex") }
