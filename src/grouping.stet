// Sorts a stream of marks into groups of similar ones. A mark joins a group whose shape is a close
// match, and otherwise starts a group of its own.
//
// A full shelf closes the group that has waited longest for a member. That bounds the time for each
// mark, and frees the dots of marks that never recur.
import ./ballot { Ballot }
import ./bitmap { Bitmap }
import ./catalog { Catalog, Entry, Place }
import ./likeness { Center, Sketch }

const shelf_capacity = 96

// A group has a ballot from its second mark until it's closed or has had all of its voters.
// `shape` is only set once it's closed.
type Group {
  size: Int = 0,
  last_joined: Int = 0,
  ballot: Box<Ballot>? = none,
  shape: Box<Bitmap>? = none,
}

pub type Grouper {
  capacity: Int,
  catalog: Catalog = Catalog(),
  groups: List<Group> = [],
  clock: Int = 0,
}

pub fn Grouper.new(capacity: Int = shelf_capacity) -> Grouper {
  require capacity >= 1

  Grouper { capacity }
}

// Adds a mark to the nearest close group. Returns that group's number, and groups are numbered
// from 0 as they start.
pub fn Grouper.add(edit self, dots: Bitmap, sketch: Sketch) -> Int {
  found = @catalog.nearest(dots, sketch) else return @start_group(dots, sketch)
  group = @catalog.entry(found.place).group
  @count(group, 1)
  @vote(group, found.place, dots, sketch.center)
  group
}

// Each group's number of marks, and its shape if that's two or more.
pub data Groups { sizes: List<Int>, shapes: List<Bitmap?> }

pub fn Grouper.finish(take self) -> Groups {
  var shapes = @groups.map(group => group.shape.map(shape => copy shape.value))
  @catalog.each_entry(entry => {
    if @groups[entry.group].size > 1 { shapes[entry.group] = entry.shape }
  })

  Groups { sizes: @groups.map(group => group.size), shapes }
}

fn Grouper.count(edit self, group: Int, mark_count: Int) {
  @clock += 1
  @groups[group].size += mark_count
  @groups[group].last_joined = @clock
}

fn Grouper.vote(edit self, group: Int, place: Place, dots: Bitmap, center: Center) {
  entry = @catalog.entry(place)
  if not entry.wants_votes { return }
  edit record = @groups[group]
  if record.ballot is none {
    record.ballot = Box.of(Ballot(entry.shape, entry.sketch.center))
  }

  edit votes = record.ballot else panic("it was just made")
  votes.add(dots, center)
  if not votes.can_count() { return }

  shape = votes.winner() else entry.shape
  wants_votes = votes.voters < ballot.max_voters
  if not wants_votes { record.ballot = none }
  @catalog.set(place, Entry { sketch: likeness.sketch(shape), shape, group, wants_votes })
}

fn Grouper.start_group(edit self, dots: Bitmap, sketch: Sketch) -> Int {
  shelf = @catalog.shelf(dots.width, dots.height)
  var slot = shelf.size
  if slot == @capacity {
    slot = shelf.find_min_by(entry => @groups[entry.group].last_joined) else panic("it's full")
    edit closed = @groups[shelf[slot].group]
    closed.ballot = none
    if closed.size > 1 { closed.shape = Box.of(shelf[slot].shape) }
  }

  group = @groups.size
  @groups.push(Group {})
  @count(group, 1)
  place = Place { width: dots.width, height: dots.height, slot }
  @catalog.set(place, Entry { sketch, shape: dots, group, wants_votes: true })
  group
}
