import ./drawing { Speckle, bitmap_by }
import ./likeness { sketch }
import ./marks
import ./matching { Matcher }
import ./picture { Picture }

fn ring(size: Int) -> Bitmap {
  bitmap_by(size, size, (x, y) => min(x, y) < 3 or max(x, y) >= size - 3)
}

fn cross(size: Int) -> Bitmap {
  bitmap_by(size, size, (x, y) => (x - size / 2).abs() < 2 or (y - size / 2).abs() < 2)
}

fn with_dot(take dots: Bitmap, x: Int, y: Int) -> Bitmap {
  dots.paint_run(x, x + 1, y)
  dots
}

fn Grouper.add_all(edit self, all: [Bitmap]) -> List<Int> {
  all.map(dots => @add(dots, sketch(dots)))
}

test "similar marks share a group and a cleaned shape, and an odd one has neither" {
  var grouper = Grouper()
  flawed = [4, 9, 14].map(x => with_dot(ring(21), x, 3))
  expect grouper.add_all([flawed[0], cross(21), flawed[1], flawed[2]]) == [0, 1, 0, 0]
  expect grouper.finish().shapes == [ring(21), none]
}

test "a full bin closes the group that has waited longest, and keeps its shape" {
  var grouper = Grouper(capacity: 2)
  solid = bitmap_by(21, 21, (_, _) => true)
  expect grouper.add_all([ring(21), cross(21), cross(21), ring(21), solid, ring(21), cross(21)])
    == [0, 1, 1, 0, 2, 0, 3]
  expect grouper.finish().shapes == [ring(21), cross(21), none, none]
}

test "a mark joins the nearest close shape that a plain search finds" (speckle: Speckle) {
  var grouper = Grouper()
  for mark in marks.find(Picture.of(speckle.bitmap())).first_items(40) {
    own = sketch(mark.dots)
    var close = List<(Int, Int)>()
    for height in max(mark.dots.height - 2, 1)..=mark.dots.height + 2 {
      for width in max(mark.dots.width - 2, 1)..=mark.dots.width + 2 {
        for entry in grouper.catalog.bin(width, height) {
          distance = likeness.distance(mark.dots, own, entry.shape, sketch(entry.shape))
          if distance <= own.tolerance() { close.push((distance, entry.group)) }
        }
      }
    }

    next_number = grouper.groups.size
    number = grouper.add(mark.dots, own)
    if close.min() is some((least, _)) {
      expect close.has((least, number))
    } else {
      expect number == next_number
    }
  }
}

fn outcome_of(open_groups: Catalog, all: [Bitmap]) -> Outcome {
  var matcher = Matcher(open_groups)
  for dots in all { _ = matcher.add(dots, sketch(dots)) }
  matcher.finish()
}

test "pages that were matched at the same time share their new groups, and vote on the old" {
  var grouper = Grouper()
  flawed = [4, 9, 14].map(x => with_dot(ring(21), x, 3))
  _ = grouper.add_all([flawed[0]])
  open_groups = grouper.copy_catalog()
  expect grouper.add_outcome(outcome_of(open_groups, [flawed[1], cross(21)])) == [0, 1]
  expect grouper.add_outcome(outcome_of(open_groups, [cross(21), flawed[2]])) == [1, 0]
  expect grouper.finish() == Groups { sizes: [3, 2], shapes: [ring(21), cross(21)] }
}

test "a group that closes while a page is being matched with it keeps its shape" {
  var grouper = Grouper(capacity: 1)
  _ = grouper.add_all([ring(21)])
  open_groups = grouper.copy_catalog()
  expect grouper.add_outcome(outcome_of(open_groups, [cross(21)])) == [1]
  expect grouper.add_outcome(outcome_of(open_groups, [ring(21), ring(21)])) == [0]
  expect grouper.finish() == Groups { sizes: [3, 1], shapes: [ring(21), none] }
}
