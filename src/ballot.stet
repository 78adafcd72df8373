// Finds the shape that represents some similar marks, by a vote on each dot. Ragged edges cancel
// out, so it predicts them better than any one of them would.
import ./bitmap { Bitmap, Side, first_dots }
import ./likeness { Center }
import ./marks { max_mark_side }

pub const max_voters = 31

// How far beyond the first mark's box a dot can get votes.
const border = 3

// The votes are on a grid, on which each mark is laid with its center at `center`. `digits` has a
// plane of words for each binary digit of the counts, from the lowest, so one step adds 64 votes.
pub type Ballot {
  width: Side,
  height: Side,
  center: Center,
  digits: List<u64> = [],
  pub readonly voters: Int = 0,
}

pub fn Ballot.new(first: Bitmap, center: Center) -> Ballot {
  across = min(border, (max_mark_side - first.width) / 2)
  down = min(border, (max_mark_side - first.height) / 2)
  var ballot = Ballot {
    width: first.width + 2 * across,
    height: first.height + 2 * down,
    center: Center { x: center.x + across, y: center.y + down },
  }

  ballot.add(first, center)
  ballot
}

pub simd fn Ballot.add(edit self, dots: Bitmap, center: Center) {
  require @voters < max_voters

  @voters += 1
  (stride, plane_size) = ((@width + 63) / 64, @plane_size())
  @digits.grow_to(@voters.bit_width() * plane_size, 0)
  (right, down) = (center.x - @center.x, center.y - @center.y)
  var carries = List.filled(plane_size, u64(0))
  for column in 0..stride {
    for y in max(-down, 0)..min(@height, dots.height - down) {
      carries[y * stride + column] = dots.window(64 * column + right, y + down)
    }
  }

  for digit in 0..@voters.bit_width() {
    edit plane = @digits.chunk(digit, plane_size)
    for i in 0..plane_size {
      (plane[i], carries[i]) = (plane[i] ^ carries[i], plane[i] & carries[i])
    }
  }
}

// Votes are only counted after 1, 3, 7… marks. Then there are no ties, and a dot has a majority
// just if its count's highest digit is set.
pub fn Ballot.can_count(self) -> Bool { u64(@voters + 1).is_power_of_two() }

// Returns the dots that most of the marks have, in the smallest box that holds them. Returns none
// if there aren't any.
pub fn Ballot.winner(self) -> Bitmap? {
  require @can_count()

  var grid = Bitmap.blank(@width, @height)
  var left: Int = @width
  var right = 0
  var top: Int = @height
  var bottom = 0
  highest = @digits.last_items(@plane_size())
  for y in 0..@height {
    for x in 0..@width by 64 {
      word = highest[y * grid.stride() + x / 64] & first_dots(min(@width - x, 64))
      if word == 0 { continue }
      grid.paint(x, y, word)
      (left, right) =
        (min(left, x + word.leading_zeros()), max(right, x + 64 - word.trailing_zeros()))
      (top, bottom) = (min(top, y), y + 1)
    }
  }

  if bottom == 0 { return none }
  var shape = Bitmap.blank(right - left, bottom - top)
  for y in top..bottom {
    for x in left..right by 64 { shape.paint(x - left, y - top, grid.window(x, y)) }
  }

  shape
}

fn Ballot.plane_size(self) -> Size { (@width + 63) / 64 * @height }
