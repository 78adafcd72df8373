import ./drawing { Speckle }
import ./grouping { Grouper }
import ./marks
import ./picture { Picture }
import /test/typist { Typewriter }

// The plain version measures the distance to every shape in every bin that's near enough.
fn close_groups(open_groups: Catalog, dots: Bitmap) -> List<Int> {
  var groups = List<Int>()
  own = likeness.sketch(dots)
  for height in dots.height - 2..=dots.height + 2 {
    for width in dots.width - 2..=dots.width + 2 {
      for entry in open_groups.bin(width, height) {
        distance = likeness.distance(dots, own, entry.shape, likeness.sketch(entry.shape))
        if 100 * distance <= 35 * own.outline { groups.push(entry.group) }
      }
    }
  }

  groups
}

fn expect_close_matches(earlier: Bitmap, page: Bitmap) {
  var grouper = Grouper()
  for mark in marks.find(Picture.of(earlier)) {
    _ = grouper.add(mark.dots, likeness.sketch(mark.dots))
  }

  (open_groups, found) = (grouper.copy_catalog(), marks.find(Picture.of(page)))
  var matcher = Matcher(open_groups)
  choices = found.map(mark => matcher.add(mark.dots, likeness.sketch(mark.dots)))
  outcome = matcher.finish()
  for i, mark in found {
    close = close_groups(open_groups, mark.dots)
    if outcome.joinings[choices[i]].found is some(chosen) {
      expect close.has(chosen.group)
    } else {
      expect close.is_empty()
      expect outcome.referrals.any(other => other.joining == choices[i] and other.dots == mark.dots)
    }
  }

  for i, joining in outcome.joinings { expect joining.mark_count == choices.count(n => n == i) }
}

test "a mark joins a close group, unless a plain search finds none" (a: Speckle, b: Speckle) {
  expect_close_matches(a.bitmap(), b.bitmap())
}

test "a typed mark joins a close group, unless a plain search finds none" {
  typewriter = Typewriter(3)
  expect_close_matches(typewriter.page(900, 400, 1), typewriter.page(900, 400, 2))
}
