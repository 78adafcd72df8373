// Sorts a stream of marks into groups of similar ones. A mark joins the group whose shape is
// nearest, if that's a close match, and otherwise starts a group of its own.
//
// Groups are shelved by the size of their first mark, and a mark is only compared with those of
// about its own size. A full shelf closes the group that has waited longest for a member. That
// bounds the time for each mark, and frees the dots of marks that never recur.
import ./ballot { Ballot }
import ./bitmap { Bitmap }
import ./likeness { Sketch }
import ./marks { max_mark_side }

const shelf_capacity = 96

// How many dots a mark's width or height may differ from its group's. The nearest come first, since
// an early match rules out more of the rest.
const size_differences = [0, -1, 1, -2, 2]

// A group that marks can still join. It has no ballot until its second mark does.
type OpenGroup { number: Int, shape: Bitmap, sketch: Sketch, ballot: Ballot?, last_joined: Int }

// `keys` repeats each group's folded shape, so that a search reads one compact list.
type Shelf { keys: List<[u64; 16]> = [], groups: List<OpenGroup> = [] }

data Place { shelf: Int, slot: Int }

pub type Grouper {
  capacity: Int,
  shelves: List<Shelf>,
  shapes: List<Bitmap?> = [],  // by group, once it's closed
  mark_count: Int = 0,
}

pub fn Grouper.new(capacity: Int = shelf_capacity) -> Grouper {
  require capacity >= 1

  Grouper { capacity, shelves: List.filled(max_mark_side * max_mark_side, Shelf {}) }
}

// Returns the number of the mark's group. Groups are numbered from 0 as they start.
pub fn Grouper.add(edit self, dots: Bitmap, sketch: Sketch) -> Int {
  @mark_count += 1
  place = @nearest(dots, sketch) else return @start_group(dots, sketch)
  edit shelf = @shelves[place.shelf]
  edit group = shelf.groups[place.slot]
  group.last_joined = @mark_count
  if group.vote(dots, sketch) { shelf.keys[place.slot] = group.sketch.folded }
  group.number
}

// Returns each group's shape, or none if it only ever had one mark.
pub fn Grouper.finish(take self) -> List<Bitmap?> {
  var shapes = take @shapes
  for shelf in @shelves {
    for group in shelf.groups { shapes[group.number] = group.final_shape() }
  }

  shapes
}

fn shelf_for(width: Int, height: Int) -> Int? {
  if not (1 <= width <= max_mark_side and 1 <= height <= max_mark_side) { return none }
  (height - 1) * max_mark_side + width - 1
}

simd fn Grouper.nearest(self, dots: Bitmap, sketch: Sketch) -> Place? {
  var best: Place? = none, to_beat = sketch.tolerance() + 1
  for taller in size_differences {
    for wider in size_differences {
      shelf = shelf_for(dots.width + wider, dots.height + taller) else continue
      for slot, key in @shelves[shelf].keys {
        if likeness.least_distance(sketch.folded, key) >= to_beat { continue }
        group = @shelves[shelf].groups[slot]
        distance = likeness.distance(dots, sketch, group.shape, group.sketch)
        if distance == 0 { return Place { shelf, slot } }
        if distance < to_beat { (best, to_beat) = (Place { shelf, slot }, distance) }
      }
    }
  }

  best
}

fn Grouper.start_group(edit self, dots: Bitmap, sketch: Sketch) -> Int {
  number = @shapes.size
  @shapes.push(none)
  edit shelf = @shelves[shelf_for(dots.width, dots.height) else panic("it's too large for a mark")]
  if shelf.groups.size == @capacity {
    slot = shelf.groups.find_min_by(group => group.last_joined) else panic("the shelf is full")
    closed = shelf.groups.swap_remove(slot)
    _ = shelf.keys.swap_remove(slot)
    @shapes[closed.number] = closed.final_shape()
  }

  shelf.keys.push(sketch.folded)
  shelf.groups.push(OpenGroup {
    number,
    shape: dots,
    sketch,
    ballot: none,
    last_joined: @mark_count,
  })

  number
}

// Returns true if the group has a new shape. The votes are counted after 3, 7, 15… marks, which are
// odd numbers so that there are no ties.
fn OpenGroup.vote(edit self, dots: Bitmap, sketch: Sketch) -> Bool {
  if @ballot is none { @ballot = Ballot(@shape, @sketch.center) }
  edit votes = @ballot else panic("it was just made")
  if votes.voters == ballot.max_voters { return false }
  votes.add(dots, sketch.center)
  if not votes.can_count() { return false }

  @shape = votes.winner() else return false
  @sketch = likeness.sketch(@shape)
  true
}

fn OpenGroup.final_shape(self) -> Bitmap? {
  if @ballot is none { none } else { @shape }
}
