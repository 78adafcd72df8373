import random
import ./drawing { Speckle, bitmap_by, drawn }
import ./hex { from_hex }
import ./marks
import /test/typist { Typewriter }

data Packed { plan: Plan, kit: Kit, pages: List<List<u8>> }

fn draft_of(pbm_files: [List<u8>]) -> Draft {
  var survey = Survey()
  while survey.next_batch(pbm_files.size) is some(batch) {
    for file in pbm_files[batch.first..batch.end] { survey.add(examine(batch.open_groups, file)) }
  }

  survey.finish()
}

fn packed(pages: [Bitmap]) -> Packed {
  pbm_files = pages.map(dots => pbm.format(dots))
  draft = draft_of(pbm_files)
  misfits = List.filled_by(pbm_files.size, number => draft.find_misfits(number, pbm_files[number]))
  plan = draft.finish(misfits)
  var tally = Tally()
  for number in plan.sample() { plan.tally(number, pbm_files[number], edit tally) }
  kit = plan.kit(List.filled_by(pbm_files.size, number => original.of_pbm("{number}.pbm")), tally)
  Packed {
    pages: List.filled_by(pbm_files.size, i => plan.page_file(kit, i, pbm_files[i])),
    kit,
    plan,
  }
}

// The library's number for the shape of each mark that has one.
fn Plan.shapes_used(self, number: Int) -> List<Int> {
  typing = @typing(number)
  typing.lines.marks.map(mark => typing.shapes[mark.shape])
}

// Five pages take three batches.
test "any pages come back, and each shape has two marks" (speckles: [Speckle; 5]) {
  pages = speckles.map(speckle => speckle.bitmap())
  result = packed(pages)
  library = library.decode(result.kit.file)
  for i in reverse 0..pages.size {
    expect page.decode(library, result.pages[i]).bitmap() == pages[i]
  }

  used = result.pages.flat_map(file => {
    typing = page.typing_in(library, file) else panic("it's readable")
    typing.lines.marks.map(mark => typing.shapes[mark.shape])
  })

  for shape in 0..result.kit.shape_count() { expect used.count(other => other == shape) >= 2 }
}

// The center of ink is far from the foot, and the mark touches every edge of its page.
test "the largest marks are accepted, however lopsided" {
  (is_top, is_left) = (each(false, true), each(false, true))
  dots = bitmap_by(256, 256, (x, y) => {
    (across, down) = (if is_left { x } else { 255 - x }, if is_top { y } else { 255 - y })
    across == down or max(across, down) < 100
  })

  result = packed([dots, dots, dots])
  expect result.plan.shapes == [dots]
  expect page.decode(library.decode(result.kit.file), result.pages[2]).bitmap() == dots
}

// A batch has two pages at first, so these take three batches.
test "a mark is counted when it joins a group from an earlier batch" {
  (ring, bar, post) = (drawn("### #.# ###"), drawn("#######"), drawn("# # # # # # #"))
  plan = packed([ring, bar, post, ring, bar, bar]).plan
  expect plan.sizes == [2, 3, 1] and plan.shapes == [ring, bar]
  expect List.filled_by(6, number => plan.shapes_used(number)) == [[0], [1], [], [0], [1], [1]]
}

// No two of these are close to each other.
table Letter | picture: Str {
  ring       | "### #.# ###"
  bar        | "#######"
  post       | "# # # # # # #"
  speck      | "#"
  slash      | "......# .....#. ....#.. ...#... ..#.... .#..... #......"
  block      | "####### ####### ####### ####### ####### ####### #######"
}

type Line = List<Letter> where it.size <= 3
type TypedPages = List<Line> where 1 <= it.size <= 10  // That's up to four batches.

fn typed(line: [Letter]) -> Bitmap {
  var dots = Bitmap.blank(30, 7)
  for i, letter in line {
    mark = drawn(letter.picture)
    dots.stamp(mark, 10 * i, 3 - mark.height / 2)
  }

  dots
}

// The model counts the letters that were typed, and the answer is read from the files alone.
test "the files have a shape and placements for just the letters that recur" (lines: TypedPages) {
  result = packed(lines.map(line => typed(line)))
  letters = lines.flatten()
  recurring = Letter.all.filter(letter => letters.count(other => other == letter) >= 2)
  library = library.decode(result.kit.file)
  :stock(stock) = library.contents else panic("it's new")
  expect stock.shape_count() == recurring.size
  for number, line in lines {
    typing = page.typing_in(library, result.pages[number]) else panic("it's readable")
    shapes = stock.shapes(typing.shapes)
    expect typing.lines.marks.map(mark => shapes[mark.shape])
      == line.filter(letter => recurring.has(letter)).map(letter => drawn(letter.picture))
  }
}

test "a shape's two marks can be on different pages, and a mark with no match has no shape" {
  pages = [drawn("###.#.... #.#.#.... ###.#####"), drawn("###.### .#..#.# .#..###")]
  plan = packed(pages).plan
  expect plan.shapes == [drawn("### #.# ###")] and plan.sizes == [2, 1, 1]
  expect plan.typing(0).lines.marks == [Placement { shape: 0, x: 1, y: 3 }]
  expect plan.typing(1).lines.marks == [Placement { shape: 0, x: 5, y: 3 }]
}

test "a page is coded with the shapes that were chosen for its own marks, center on center" {
  pages = [drawn("#####"), drawn("###.... #.#.... ###.... ....... .#####.")]
  plan = packed(pages).plan
  typing = plan.typing(1)
  expect typing.shapes.map(shape => plan.shapes[shape]) == [drawn("#####")]
  expect typing.lines.marks == [Placement { shape: 0, x: 3, y: 5 }]
}

// These are close to each other, and elect a full block. Its center of ink is a row lower than
// theirs, so center on center it differs from each in five dots.
test "a shape is laid where it's close to the marks that elected it" {
  result = packed([drawn("###.###.### ##..#.#..##")])
  expect result.plan.shapes == [drawn("### ###")]
  expect result.plan.typing(0).lines.marks == [1, 5, 9].map(x => Placement { shape: 0, x, y: 2 })
}

test "a mark that the votes have left behind is coded on its own" {
  plan = packed([drawn("#..###.#.# ##.###.###")]).plan
  expect plan.shapes == [drawn("### ###")]
  expect plan.typing(0).lines.marks == [4, 8].map(x => Placement { shape: 0, x, y: 2 })
}

// Lays each shape where its page's file puts it, and compares it dot by dot with the mark that has
// its center of ink within a dot of the shape's.
fn expect_close_shapes(pages: [Bitmap]) {
  result = packed(pages)
  library = library.decode(result.kit.file)
  :stock(stock) = library.contents else panic("it's new")
  var uses = List.filled(stock.shape_count(), 0)
  for number, file in result.pages {
    typing = page.typing_in(library, file) else panic("it's readable")
    (shapes, found) = (stock.shapes(typing.shapes), marks.find(Picture.of(pages[number])))
    for placed in typing.lines.marks {
      shape = shapes[placed.shape]
      (left, top) = (placed.x - shape.width / 2, placed.y - shape.height)
      middle = likeness.sketch(shape).center
      expect found.any(mark => {
        center = likeness.sketch(mark.dots).center
        (mark.x + center.x - left - middle.x).abs() <= 1
          and (mark.y + center.y - top - middle.y).abs() <= 1
          and is_close_at(mark.dots, shape, left - mark.x, top - mark.y)
      })

      uses[typing.shapes[placed.shape]] += 1
    }
  }

  expect uses.all(count => count >= 2)
  expect result.plan.mark_count == pages.sum(dots => marks.find(Picture.of(dots)).size)
  expect result.plan.lone_count() == result.plan.mark_count - uses.sum()
}

// The shape's top left corner is at (left, top) on the mark.
fn is_close_at(dots: Bitmap, shape: Bitmap, left: Int, top: Int) -> Bool {
  var differences = 0, outline = 0
  for y in min(top, 0)..=max(dots.height, top + shape.height) {
    for x in min(left, 0)..=max(dots.width, left + shape.width) {
      dot = dots.is_black(x, y)
      differences += Int(dot != shape.is_black(x - left, y - top))
      outline += Int(dot != dots.is_black(x - 1, y)) + Int(dot != dots.is_black(x, y - 1))
    }
  }

  100 * differences <= 35 * outline
}

type BlotSide = Int where 2 <= it <= 7
type PageCount = Int where 1 <= it <= 6  // That's up to three batches.

// Small blots with dots missing are alike enough to share groups, and their votes move the shapes.
test "a mark is only coded with a shape that's close to it, and each shape has two such marks" (
  width: BlotSide,
  height: BlotSide,
  page_count: PageCount,
  seed: u16,
) {
  var rng = random.new(seed)
  expect_close_shapes(List.filled_by(page_count, _ => {
    bitmap_by(96, 16, (x, y) => x % 8 < width and y % 8 < height and rng.below(10) < 8)
  }))
}

test "a typed mark is only coded with a shape that's close to it" {
  typewriter = Typewriter(2)
  expect_close_shapes(List.filled_by(4, seed => typewriter.page(900, 400, seed)))
}

test "typed pages mostly use shapes, and shrink to a fraction" {
  typewriter = Typewriter(1)
  pages = List.filled_by(4, seed => typewriter.page(900, 700, seed))
  result = packed(pages)
  mark_count = result.plan.mark_count
  expect result.plan.lone_count() < mark_count / 10
  expect result.plan.shapes.size < mark_count / 6
  expect result.pages.sum(file => file.size) < 25 * mark_count
}

test "a page that changes between the passes is refused" {
  result = packed([drawn("#.#")])
  changed = pbm.format(each(drawn("#.."), drawn("#.##")))
  var tally = Tally()
  expect draft_of([pbm.format(drawn("#.#"))]).find_misfits(0, changed) fails Changed {}
  expect result.plan.tally(0, changed, edit tally) fails Changed {}
  expect result.plan.page_file(result.kit, 0, changed) fails Changed {}
}

// This has a backdrop, two lines, marks with and without a shape, and a mark of two strips.
fn sample_page() -> Bitmap {
  var dots = Bitmap.blank(260, 24)
  dots.paint_run(1, 259, 0)
  dots.paint_run(100, 170, 22)
  for i in 0..12 {
    letter = ["#### ...# .### ...# ####", "#### #..# #### #..# ####", ".#. ##. .#. .#. ###"][i % 3]
    dots.stamp(drawn(letter), 3 + i % 6 * 8, 3 + i / 6 * 9 + i % 2)
  }

  dots
}

// If this fails, the format has changed, and archives that people already have can't be read.
test "an archive from the first version still decodes" {
  library_file = from_hex(
    "474c594c0101021b005fc080001b274f215fe34f1cae21b781675ccdf833e92edf0faa398741615a8bad07f7"
      + "0afcd5e2bad3"
  )

  page_file = from_hex(
    "474c595001e0ce90dedc77f79f840218fb3105b489f40b5bf2bb12069ebc5ff550d1afd0e87231e5037ad71a"
      + "f77e60bc61db76d7a217dd3a591e7274909cef5cc8490223eadcf2ff12016aedd7d1b733716e82e358802b"
  )

  expect page.decode(library.decode(library_file), page_file).bitmap() == sample_page()
}

// This has two bands and two strips, with a shape across both of their borders.
fn large_sample_page() -> Bitmap {
  var dots = Bitmap.blank(4400, 500)
  dots.stamp(sample_page(), 4090, 244)
  dots
}

// This isn't in the sample, and is so unlike it that it brings its own model.
fn odd_sample_page() -> Bitmap { bitmap_by(300, 60, (x, y) => y == 0 or (x + y) % 3 == 0) }

test "an archive from the second version still decodes" {
  library_file = from_hex(
    "474c594c0202794060006c70dc6cfb67dbbfdbfffffff7fff7f7ffffffffffffffbfffffffffffffb37082b7"
      + "cf24d41704371962b165d348bbbbcd05c68e037968f4fdffffffffffffffffffffffffffffdfffffffffffff"
      + "ffffbcb94d5c9e7ef8f3f9fd87bfffe50f87cc04d720f9fcf0a7ffb70f0060004d205808ee91482e07082c80"
      + "4d0005081445df800358047051011266a4ce"
  )

  small_file = from_hex(
    "474c5950024c79c7014c05568d8402183c2081892951fcf9b3ec2cfbffffffffffffffffffffffffffffffff"
      + "ffffffffff199ec2e30440c3c2d9b515e0fe7f74748e480138ce614559493060009042a6664bae45f4842881"
      + "d8cd6d6dd85aa0624a8cc9d9e054ff250f52f2ccd6d364305fafcafd6a6ad4f1c9f854e692779a52ccd6cba7"
      + "34e713dcb9f3abf2301d10e5816489"
  )

  large_file = from_hex(
    "474c5950024c79c7014c05568db022f4034690c0c49428fe889f7df6ffffffffffffffffffffffffffffffff"
      + "ffffffffff23ce5ef57ff1e99100685838bbb602dcff8f8ece112900c739ac282b19c6ffffffffffffff3042"
      + "8014d6ffffffffffffffffffffffffffffffffffffffffffffffff7cbef9e91108194fd5c64a25d19934547e"
      + "bbf1db09c22bc061b1ed186cff470000c0f239a0048d04a311529993394bccdec1507580b4a916ce70146183"
      + "61218b796464d3d87e9f718f573d282a0057aace32"
  )

  odd_file = from_hex(
    "474c5950024c79c7014c05568dac023c7bf80386009527e4bf61feff7fffffffffefffdffdffbffffffff7ff"
      + "ffffffffff1f496440c2ff8009bf59cbfe61fdd7fc87f2fcb0f8fcb058e76fd87f5676ed1f057bb4fdffffff"
      + "ffff7fffffffffdffffffdfffffffffffffffffffff648dae01a8971f840d012b846a07fa16463fe011d8743"
      + "d0742c7147306000400a999a17a12c160b7ecf217cb951b951b951b95521a5efc761980d36c36cc01d1f01e4"
      + "89ed7c3e"
  )

  library = library.decode(library_file)
  expect page.decode(library, small_file) == Picture.of(sample_page())
  expect page.decode(library, large_file) == Picture.of(large_sample_page())
  expect page.decode(library, odd_file) == Picture.of(odd_sample_page())
}
