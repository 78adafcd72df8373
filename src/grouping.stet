// Sorts a stream of marks into groups of similar ones. A mark joins a group whose shape is a close
// match, and otherwise starts a group of its own.
//
// A full bin closes the group that has waited longest for a member. That bounds the time for each
// mark, and frees the dots of marks that never recur.
import ./ballot { Ballot }
import ./bitmap { Bitmap }
import ./catalog { Catalog, Entry, Place }
import ./likeness { Center, Sketch }
import ./matching { Outcome }

const bin_capacity = 96

// A group has a ballot from its second mark until it's closed or has had all of its voters.
// `shape` is only set once it's closed.
type Group {
  size: Int = 0,
  last_joined: Int = 0,
  ballot: Box<Ballot>? = none,
  shape: Box<Bitmap>? = none,
}

pub type Grouper {
  capacity: Int,
  catalog: Catalog = Catalog(),
  groups: List<Group> = [],
  closed_since_copy: List<Int> = [],
  clock: Int = 0,
}

pub fn Grouper.new(capacity: Int = bin_capacity) -> Grouper {
  require capacity >= 1

  Grouper { capacity }
}

// Adds a mark to the nearest close group. Returns that group's number, and groups are numbered
// from 0 as they start.
pub fn Grouper.add(edit self, dots: Bitmap, sketch: Sketch) -> Int {
  proved require sketch.is_of(dots)

  // A mark that doesn't start a group of its own was close to the shape of the one that it joins.
  claim if result == old @groups.size {
    @groups.size == result + 1
  } else {
    (old @catalog).has_match(result, dots)
  }

  claim @groups.size >= old @groups.size and 0 <= result < @groups.size

  place = @catalog.nearest(dots, sketch) else return @start_group(dots, sketch)
  group = @catalog.entry(place).group
  @count(group, 1)
  @vote(group, place, dots, sketch.center)
  group
}

// Returns a copy of the catalog for pages to be matched against. Every outcome from the last copy
// has to have been added.
pub fn Grouper.copy_catalog(edit self) -> Catalog {
  @drop_lone_shapes()
  @catalog
}

// Returns the group of each of the outcome's joinings.
pub fn Grouper.add_outcome(edit self, outcome: Outcome) -> List<u32> {
  // A mark that was matched is in the group that it was matched with. Any other is in the group
  // that `add` gave it.
  claim result.size == outcome.joinings.size
  claim every i, joining in outcome.joinings {
    if joining.found is some(found) { result[i] == found.group }
  }

  claim every referral in outcome.referrals {
    if outcome.joinings[referral.joining].found is none {
      any Grouper.add(_, dots, _) returned group {
        dots == referral.dots and result[referral.joining] == group
      }
    }
  }

  var groups = List.filled(outcome.joinings.size, u32(0))
  for i, joining in outcome.joinings {
    group = joining.found?.group else continue
    @count(group, joining.mark_count)
    groups[i] = u32(group)
  }

  for number, referral in outcome.referrals {
    invariant every earlier in outcome.referrals[..number] {
      if outcome.joinings[earlier.joining].found is none {
        any Grouper.add(_, dots, _) returned group {
          dots == earlier.dots and groups[earlier.joining] == group
        }
      }
    }

    joining = outcome.joinings[referral.joining]
    if joining.found is some(found) {
      @vote(found.group, found.place, referral.dots, referral.center)
    } else {
      groups[referral.joining] = u32(@add(referral.dots, likeness.sketch(referral.dots)))
    }
  }

  groups
}

// Each group's number of marks, and its shape if that's two or more.
pub data Groups { sizes: List<Int>, shapes: List<Bitmap?> }

pub fn Grouper.finish(take self) -> Groups {
  @drop_lone_shapes()
  var shapes = @groups.map(group => group.shape.map(shape => copy shape.value))
  @catalog.each_entry(entry => {
    if @groups[entry.group].size > 1 { shapes[entry.group] = entry.shape }
  })

  Groups { sizes: @groups.map(group => group.size), shapes }
}

// A closed group can still gain marks from a copy of the catalog, so it keeps its shape until then.
fn Grouper.drop_lone_shapes(edit self) {
  for group in @closed_since_copy {
    if @groups[group].size < 2 { @groups[group].shape = none }
  }

  @closed_since_copy.clear()
}

fn Grouper.count(edit self, group: Int, mark_count: Int) {
  @clock += 1
  @groups[group].size += mark_count
  @groups[group].last_joined = @clock
}

fn Grouper.vote(edit self, group: Int, place: Place, dots: Bitmap, center: Center) {
  entry = @catalog.entry(place)
  if entry.group != group or not entry.wants_votes { return }
  edit record = @groups[group]
  if record.ballot is none {
    record.ballot = Box.of(Ballot(entry.shape, entry.sketch.center))
  }

  edit votes = record.ballot else panic("it was just made")
  votes.add(dots, center)
  if not votes.can_count() { return }

  shape = votes.winner() else entry.shape
  wants_votes = votes.voters < ballot.max_voters
  if not wants_votes { record.ballot = none }
  @catalog.set(place, Entry(shape, likeness.sketch(shape), group, wants_votes))
}

fn Grouper.start_group(edit self, dots: Bitmap, sketch: Sketch) -> Int {
  proved require sketch.is_of(dots)
  claim result == old @groups.size and @groups.size == result + 1
  claim any place: Place {
    @catalog.find(place) is some(entry) and entry.group == result and entry.shape == dots
  }

  bin = @catalog.bin(dots.width, dots.height)
  var slot = bin.size
  if slot == @capacity {
    slot = bin.find_min_by(entry => @groups[entry.group].last_joined) else panic("it's full")
    edit closed = @groups[bin[slot].group]
    closed.ballot = none
    closed.shape = Box.of(bin[slot].shape)
    @closed_since_copy.push(bin[slot].group)
  }

  group = @groups.size
  @groups.push(Group {})
  @count(group, 1)
  place = Place { width: dots.width, height: dots.height, slot }
  @catalog.set(place, Entry(dots, sketch, group, wants_votes: true))
  group
}
