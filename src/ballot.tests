import ./drawing { Speckle, bitmap_by, drawn, with_ink }
import ./likeness { sketch }

fn winner_of(voters: [Bitmap]) -> Bitmap? {
  var ballot = Ballot(voters[0], sketch(voters[0]).center)
  for dots in voters[1..] { ballot.add(dots, sketch(dots).center) }
  ballot.winner()
}

test "flaws that only one mark has are voted out" {
  flawed = [
    "##### #...# #...# #...# ####.",
    ".##### .#...# ##...# .#...# .#####",
    "##### #...# #.#.# #...# #####",
  ]
  expect winner_of(flawed.map(picture => drawn(picture))) == drawn("##### #...# #...# #...# #####")
}

test "marks that share no dot have no winner" {
  expect winner_of([drawn("#.#"), drawn("# . #"), drawn("#")]) is none
}

test "identical marks elect themselves, up to the largest size and the most voters" {
  (width, height, voters) = each((1, 1, max_voters), (70, 3, 3), (256, 255, 1))
  dots = bitmap_by(width, height, (x, y) => x == 0 or y == 0 or (x + y) % 3 == 0)
  expect winner_of(List.filled(voters, dots)) == dots
}

// The plain version counts each dot's votes by itself.
test "the winner has just the dots that most marks have" (speckles: [Speckle; 7], is_few: Bool) {
  voters =
    speckles.first_items(if is_few { 3 } else { 7 }).map(speckle => with_ink(speckle.bitmap()))
  centers = voters.map(dots => sketch(dots).center)
  var elected = List<(Int, Int)>()
  for y in -border..voters[0].height + border {
    for x in -border..voters[0].width + border {
      var votes = 0
      for i, dots in voters {
        votes += Int(
          dots.is_black(x + centers[i].x - centers[0].x, y + centers[i].y - centers[0].y)
        )
      }

      if 2 * votes > voters.size { elected.push((x, y)) }
    }
  }

  left = elected.map(dot => dot.0).min() else return expect_no_winner(voters)
  (right, top) = (elected.map(dot => dot.0).max() else left, elected[0].1)
  var expected = Bitmap.blank(right - left + 1, elected[elected.size - 1].1 - top + 1)
  for (x, y) in elected { expected.paint_run(x - left, x - left + 1, y - top) }
  expect winner_of(voters) == expected
}

fn expect_no_winner(voters: [Bitmap]) { expect winner_of(voters) is none }
