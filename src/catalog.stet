// The shapes of the groups that are open to new marks. They're kept in bins by the size of their
// first mark, and a mark is only compared with those of about its own size.
import ./bitmap { Bitmap }
import ./keys { Keys, key_of }
import ./likeness { Sketch }
import ./marks { max_mark_side }

// How many dots a mark's width or height may differ from its group's. The nearest come first, since
// an early match rules out more of the rest.
const size_differences = [0, -1, 1, -2, 2]

pub type Entry {
  pub readonly sketch: Sketch,
  pub readonly shape: Bitmap,
  pub readonly group: Int,
  pub readonly wants_votes: Bool,
}
  claim @sketch.is_of(@shape)

pub fn Entry.new(take shape: Bitmap, sketch: Sketch, group: Int, wants_votes: Bool) -> Entry {
  proved require sketch.is_of(shape)

  Entry { sketch, shape, group, wants_votes }
}

// A copy of the catalog shares its entries.
type Bin { keys: Keys = Keys(), entries: List<Frozen<Entry>> = [] }

// A bin's size, and a position in it.
pub data Place { width: Int, height: Int, slot: Int }

// `bins` is by height and then width. Each list is only as long as it has to be.
pub type Catalog { bins: List<List<Bin>> = [] }

pub fn Catalog.new() -> Catalog { Catalog {} }

pub inline fn Catalog.entry(self, place: Place) -> read Entry {
  @bins[place.height][place.width].entries[place.slot]
}

pub spec fn Catalog.find(self, place: Place) -> Entry? {
  row = try @bins.get(place.height)
  bin = try row.get(place.width)
  entry = try bin.entries.get(place.slot)
  entry.value
}

// Whether the shape in this place is that group's, and is a close match for the mark.
pub spec fn Catalog.matches(self, place: Place, group: Int, dots: Bitmap) -> Bool {
  @find(place) is some(entry)
    and entry.group == group
    and likeness.is_close(dots, entry.shape)
    and -2 <= place.width - dots.width <= 2
    and -2 <= place.height - dots.height <= 2
}

pub spec fn Catalog.has_match(self, group: Int, dots: Bitmap) -> Bool {
  any place: Place { @matches(place, group, dots) }
}

pub fn Catalog.bin(self, width: Int, height: Int) -> [Frozen<Entry>] {
  if @bins.get(height) is some(row) and row.get(width) is some(bin) { bin.entries } else { [] }
}

pub fn Catalog.each_entry(self, visit: fn(Entry)) {
  for row in @bins {
    for bin in row {
      for entry in bin.entries { visit(entry) }
    }
  }
}

// Replaces an entry, or adds one at the end of a bin.
pub fn Catalog.set(edit self, place: Place, take entry: Entry) {
  require place.width <= max_mark_side, place.height <= max_mark_side

  claim @find(place) == entry

  @bins.grow_to(place.height + 1, [])
  @bins[place.height].grow_to(place.width + 1, Bin {})
  edit bin = @bins[place.height][place.width]
  bin.keys.set(place.slot, key_of(entry.sketch))
  if place.slot == bin.entries.size {
    bin.entries.push(Frozen.of(entry))
  } else {
    bin.entries[place.slot] = Frozen.of(entry)
  }
}

pub inline fn Catalog.is_close(self, place: Place, dots: Bitmap, sketch: Sketch) -> Bool {
  proved require sketch.is_of(dots)
  claim if result {
    @find(place) is some(entry) and @matches(place, entry.group, dots)
  }

  if (place.width - dots.width).abs() > 2 or (place.height - dots.height).abs() > 2 { return false }
  entry = @entry(place)
  likeness.distance(dots, sketch, entry.shape, entry.sketch) <= sketch.tolerance()
}

// Returns the nearest close match.
pub simd fn Catalog.nearest(self, dots: Bitmap, sketch: Sketch) -> Place? {
  proved require sketch.is_of(dots)
  claim @is_match_or_none(result, dots)

  key = key_of(sketch)
  var best: Place? = none, to_beat = sketch.tolerance() + 1
  for taller in size_differences {
    height = dots.height + taller
    row = @bins.get(height) else continue
    for wider in size_differences {
      width = dots.width + wider
      bin = row.get(width) else continue
      for first in 0..bin.keys.size by 64 {
        var hopeful = bin.keys.nearer_than(key, to_beat, first)
        while hopeful != 0 {
          // Only a close match can beat the best so far.
          invariant @is_match_or_none(best, dots) and to_beat <= sketch.tolerance() + 1

          slot = first + hopeful.trailing_zeros()
          hopeful &= hopeful - 1
          entry = bin.entries[slot]
          if likeness.least_distance(sketch.folded, entry.sketch.folded) >= to_beat { continue }
          distance = likeness.distance(dots, sketch, entry.shape, entry.sketch)
          if distance >= to_beat { continue }
          (best, to_beat) = (Place { width, height, slot }, distance)
          if distance == 0 { return best }
        }
      }
    }
  }

  best
}

pub spec fn Catalog.is_match_or_none(self, choice: Place?, dots: Bitmap) -> Bool {
  if choice is some(place) {
    @find(place) is some(entry) and @matches(place, entry.group, dots)
  }
}
