// Finds the shape that represents some similar marks, by a vote on each dot. Ragged edges cancel
// out, so it predicts them better than any one of them would.
import ./bitmap { Bitmap }
import ./likeness { Sketch }
import ./marks { max_mark_side }

pub const max_voters = 127

// How far beyond the first mark's box a dot can get votes.
const border = 3

// `votes` is a grid, by rows, on which each mark is laid with its center at (center_x, center_y).
pub type Ballot {
  width: Int,
  height: Int,
  center_x: Int,
  center_y: Int,
  votes: List<u8>,
  pub readonly voters: Int = 0,
}

pub fn Ballot.new(first: Bitmap, sketch: Sketch) -> Ballot {
  across = min(border, (max_mark_side - first.width) / 2)
  down = min(border, (max_mark_side - first.height) / 2)
  (width, height) = (first.width + 2 * across, first.height + 2 * down)
  var ballot = Ballot {
    width,
    height,
    center_x: sketch.center_x + across,
    center_y: sketch.center_y + down,
    votes: List.filled(width * height, 0),
  }

  ballot.add(first, sketch)
  ballot
}

pub fn Ballot.add(edit self, dots: Bitmap, sketch: Sketch) {
  require @voters < max_voters

  @voters += 1
  (right, down) = (sketch.center_x - @center_x, sketch.center_y - @center_y)
  for y in 0..@height {
    for left in 0..@width by 64 {
      var rest = dots.window(left + right, y + down) & bitmap.first_dots(min(@width - left, 64))
      while rest != 0 {
        @votes[y * @width + left + 63 - rest.trailing_zeros()] += 1
        rest &= rest - 1
      }
    }
  }
}

// Returns the dots that most of the marks have, in the smallest box that holds them. Returns none
// if there aren't any.
pub fn Ballot.winner(self) -> Bitmap? {
  var left = @width, right = 0, top = @height, bottom = 0
  for y in 0..@height {
    row = @votes.chunk(y, @width)
    first = row.find_where(count => @is_majority(count)) else continue
    last = row.find_last_where(count => @is_majority(count)) else continue
    (left, right, top, bottom) = (min(left, first), max(right, last + 1), min(top, y), y + 1)
  }

  if bottom == 0 { return none }
  var shape = Bitmap.blank(right - left, bottom - top)
  for y in top..bottom {
    for x in left..right {
      shape.paint(x - left, y - top, u64(Int(@is_majority(@votes[y * @width + x]))) << 63)
    }
  }

  shape
}

fn Ballot.is_majority(self, count: u8) -> Bool { 2 * Int(count) > @voters }
