import ./drawing { bitmap_by, drawn }
import ./likeness { sketch }

fn winner_of(voters: [Bitmap]) -> Bitmap? {
  var ballot = Ballot(voters[0], sketch(voters[0]))
  for dots in voters[1..] { ballot.add(dots, sketch(dots)) }
  ballot.winner()
}

test "flaws that only one mark has are voted out" {
  flawed = [
    "##### #...# #...# #...# ####.",
    ".##### .#...# ##...# .#...# .#####",
    "##### #...# #.#.# #...# #####",
  ]
  expect winner_of(flawed.map(picture => drawn(picture))) == drawn("##### #...# #...# #...# #####")
}

test "marks that share no dot have no winner" {
  expect winner_of([drawn("#.#"), drawn("# . #"), drawn("#")]) is none
}

test "identical marks elect themselves, up to the largest size and the most voters" {
  (width, height, voters) = each((1, 1, max_voters), (70, 3, 3), (256, 255, 1))
  dots = bitmap_by(width, height, (x, y) => x == 0 or y == 0 or (x + y) % 3 == 0)
  expect winner_of(List.filled(voters, dots)) == dots
}
