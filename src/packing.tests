import random
import ./drawing { Speckle, bitmap_by, drawn }
import ./marks
import /test/typist { Typewriter }

data Packed { plan: Plan, kit: Kit, pages: List<List<u8>> }

fn draft_of(pbm_files: [List<u8>]) -> Draft {
  var survey = Survey()
  while survey.next_batch(pbm_files.size) is some(batch) {
    for file in pbm_files[batch.first..batch.end] { survey.add(examine(batch.open_groups, file)) }
  }

  survey.finish()
}

fn packed(pages: [Bitmap]) -> Packed {
  pbm_files = pages.map(dots => pbm.format(dots))
  draft = draft_of(pbm_files)
  misfits = List.filled_by(pbm_files.size, number => draft.find_misfits(number, pbm_files[number]))
  plan = draft.finish(misfits)
  var tally = Tally()
  for number in plan.sample() { plan.tally(number, pbm_files[number], edit tally) }
  kit = plan.kit(List.filled_by(pbm_files.size, number => original.of_pbm("{number}.pbm")), tally)
  Packed {
    pages: List.filled_by(pbm_files.size, i => plan.page_file(kit, i, pbm_files[i])),
    kit,
    plan,
  }
}

// The library's number for the shape of each mark that has one.
fn Plan.shapes_used(self, number: Int) -> List<Int> {
  typing = @typing(number)
  typing.lines.marks.map(mark => typing.shapes[mark.shape])
}

// Five pages take three batches.
test "any pages come back, and each shape has two marks" (speckles: [Speckle; 5]) {
  pages = speckles.map(speckle => speckle.bitmap())
  result = packed(pages)
  library = library.decode(result.kit.file)
  for i in reverse 0..pages.size {
    expect page.decode(library, result.pages[i]).bitmap() == pages[i]
  }

  used = result.pages.flat_map(file => {
    typing = page.typing_in(library, file) else panic("it's readable")
    typing.lines.marks.map(mark => typing.shapes[mark.shape])
  })

  for shape in 0..result.kit.shape_count() { expect used.count(other => other == shape) >= 2 }
}

// The center of ink is far from the foot, and the mark touches every edge of its page.
test "the largest marks are accepted, however lopsided" {
  (is_top, is_left) = (each(false, true), each(false, true))
  dots = bitmap_by(256, 256, (x, y) => {
    (across, down) = (if is_left { x } else { 255 - x }, if is_top { y } else { 255 - y })
    across == down or max(across, down) < 100
  })

  result = packed([dots, dots, dots])
  expect result.plan.shapes == [dots]
  expect page.decode(library.decode(result.kit.file), result.pages[2]).bitmap() == dots
}

// A batch has two pages at first, so these take three batches.
test "a mark is counted when it joins a group from an earlier batch" {
  (ring, bar, post) = (drawn("### #.# ###"), drawn("#######"), drawn("# # # # # # #"))
  plan = packed([ring, bar, post, ring, bar, bar]).plan
  expect plan.sizes == [2, 3, 1] and plan.shapes == [ring, bar]
  expect List.filled_by(6, number => plan.shapes_used(number)) == [[0], [1], [], [0], [1], [1]]
}

// No two of these are close to each other.
table Letter | picture: Str {
  ring       | "### #.# ###"
  bar        | "#######"
  post       | "# # # # # # #"
  speck      | "#"
  slash      | "......# .....#. ....#.. ...#... ..#.... .#..... #......"
  block      | "####### ####### ####### ####### ####### ####### #######"
}

type Line = List<Letter> where it.size <= 3
type TypedPages = List<Line> where 1 <= it.size <= 10  // That's up to four batches.

fn typed(line: [Letter]) -> Bitmap {
  var dots = Bitmap.blank(30, 7)
  for i, letter in line {
    mark = drawn(letter.picture)
    dots.stamp(mark, 10 * i, 3 - mark.height / 2)
  }

  dots
}

// The model counts the letters that were typed, and the answer is read from the files alone.
test "the files have a shape and placements for just the letters that recur" (lines: TypedPages) {
  result = packed(lines.map(line => typed(line)))
  letters = lines.flatten()
  recurring = Letter.all.filter(letter => letters.count(other => other == letter) >= 2)
  library = library.decode(result.kit.file)
  :stock(stock) = library.contents else panic("it's new")
  expect stock.shape_count() == recurring.size
  for number, line in lines {
    typing = page.typing_in(library, result.pages[number]) else panic("it's readable")
    shapes = stock.shapes(typing.shapes)
    expect typing.lines.marks.map(mark => shapes[mark.shape])
      == line.filter(letter => recurring.has(letter)).map(letter => drawn(letter.picture))
  }
}

test "a shape's two marks can be on different pages, and a mark with no match has no shape" {
  pages = [drawn("###.#.... #.#.#.... ###.#####"), drawn("###.### .#..#.# .#..###")]
  plan = packed(pages).plan
  expect plan.shapes == [drawn("### #.# ###")] and plan.sizes == [2, 1, 1]
  expect plan.typing(0).lines.marks == [Placement { shape: 0, x: 1, y: 3 }]
  expect plan.typing(1).lines.marks == [Placement { shape: 0, x: 5, y: 3 }]
}

test "a page is coded with the shapes that were chosen for its own marks, center on center" {
  pages = [drawn("#####"), drawn("###.... #.#.... ###.... ....... .#####.")]
  plan = packed(pages).plan
  typing = plan.typing(1)
  expect typing.shapes.map(shape => plan.shapes[shape]) == [drawn("#####")]
  expect typing.lines.marks == [Placement { shape: 0, x: 3, y: 5 }]
}

// These are close to each other, and elect a full block. Its center of ink is a row lower than
// theirs, so center on center it differs from each in five dots.
test "a shape is laid where it's close to the marks that elected it" {
  result = packed([drawn("###.###.### ##..#.#..##")])
  expect result.plan.shapes == [drawn("### ###")]
  expect result.plan.typing(0).lines.marks == [1, 5, 9].map(x => Placement { shape: 0, x, y: 2 })
}

test "a mark that the votes have left behind is coded on its own" {
  plan = packed([drawn("#..###.#.# ##.###.###")]).plan
  expect plan.shapes == [drawn("### ###")]
  expect plan.typing(0).lines.marks == [4, 8].map(x => Placement { shape: 0, x, y: 2 })
}

// Lays each shape where its page's file puts it, and compares it dot by dot with the mark that has
// its center of ink within a dot of the shape's.
fn expect_close_shapes(pages: [Bitmap]) {
  result = packed(pages)
  library = library.decode(result.kit.file)
  :stock(stock) = library.contents else panic("it's new")
  var uses = List.filled(stock.shape_count(), 0)
  for number, file in result.pages {
    typing = page.typing_in(library, file) else panic("it's readable")
    (shapes, found) = (stock.shapes(typing.shapes), marks.find(Picture.of(pages[number])))
    for placed in typing.lines.marks {
      shape = shapes[placed.shape]
      (left, top) = (placed.x - shape.width / 2, placed.y - shape.height)
      middle = likeness.sketch(shape).center
      expect found.any(mark => {
        center = likeness.sketch(mark.dots).center
        (mark.x + center.x - left - middle.x).abs() <= 1
          and (mark.y + center.y - top - middle.y).abs() <= 1
          and is_close_at(mark.dots, shape, left - mark.x, top - mark.y)
      })

      uses[typing.shapes[placed.shape]] += 1
    }
  }

  expect uses.all(count => count >= 2)
  expect result.plan.mark_count == pages.sum(dots => marks.find(Picture.of(dots)).size)
  expect result.plan.lone_count() == result.plan.mark_count - uses.sum()
}

// The shape's top left corner is at (left, top) on the mark.
fn is_close_at(dots: Bitmap, shape: Bitmap, left: Int, top: Int) -> Bool {
  var differences = 0, outline = 0
  for y in min(top, 0)..=max(dots.height, top + shape.height) {
    for x in min(left, 0)..=max(dots.width, left + shape.width) {
      dot = dots.is_black(x, y)
      differences += Int(dot != shape.is_black(x - left, y - top))
      outline += Int(dot != dots.is_black(x - 1, y)) + Int(dot != dots.is_black(x, y - 1))
    }
  }

  100 * differences <= 35 * outline
}

type BlotSide = Int where 2 <= it <= 7
type PageCount = Int where 1 <= it <= 6  // That's up to three batches.

// Small blots with dots missing are alike enough to share groups, and their votes move the shapes.
test "a mark is only coded with a shape that's close to it, and each shape has two such marks" (
  width: BlotSide,
  height: BlotSide,
  page_count: PageCount,
  seed: u16,
) {
  var rng = random.new(seed)
  expect_close_shapes(List.filled_by(page_count, _ => {
    bitmap_by(96, 16, (x, y) => x % 8 < width and y % 8 < height and rng.below(10) < 8)
  }))
}

test "a typed mark is only coded with a shape that's close to it" {
  typewriter = Typewriter(2)
  expect_close_shapes(List.filled_by(4, seed => typewriter.page(900, 400, seed)))
}

test "typed pages mostly use shapes, and shrink to a fraction" {
  typewriter = Typewriter(1)
  pages = List.filled_by(4, seed => typewriter.page(900, 700, seed))
  result = packed(pages)
  mark_count = result.plan.mark_count
  expect result.plan.lone_count() < mark_count / 10
  expect result.plan.shapes.size < mark_count / 6
  expect result.pages.sum(file => file.size) < 25 * mark_count
}

test "a page that changes between the passes is refused" {
  result = packed([drawn("#.#")])
  changed = pbm.format(each(drawn("#.."), drawn("#.##")))
  var tally = Tally()
  expect draft_of([pbm.format(drawn("#.#"))]).find_misfits(0, changed) fails Changed {}
  expect result.plan.tally(0, changed, edit tally) fails Changed {}
  expect result.plan.page_file(result.kit, 0, changed) fails Changed {}
}
