// Matches one page's marks against a catalog, which it only reads, so any number of pages can be
// matched at once.
//
// A page comes from one typewriter, so the groups that it has used already are tried first. The
// whole catalog is only searched if the likeliest of those isn't a close match. Always searching it
// would make an archive about 2% smaller.
import ./bitmap { Bitmap }
import ./catalog { Catalog, Place }
import ./keys { Keys, key_of }
import ./likeness { Center, Sketch }

const max_favorites = 256

pub data Found { group: Int, place: Place }

// A group in the catalog, and how many of the page's marks join it. A mark with no close match has
// one to itself, with nothing found.
pub data Joining { found: Found?, wants_marks: Bool, mark_count: Int = 0 }

// A mark whose dots the grouper needs, for a vote or because it had no close match.
pub data Referral { dots: Bitmap, center: Center, joining: Int }

pub data Outcome { joinings: List<Joining> = [], referrals: List<Referral> = [] }

// `favorites` has the position in `joinings` for each of `keys`.
pub type Matcher {
  catalog: read Catalog,
  outcome: Outcome = Outcome {},
  joining_of_group: Map<Int, Int> = Map(),
  keys: Keys = Keys(),
  favorites: List<Int> = [],
}

pub fn Matcher.new(catalog: Catalog) -> Matcher { Matcher { catalog } }

// Returns the position of the mark's joining.
pub simd fn Matcher.add(edit self, take dots: Bitmap, sketch: Sketch) -> Int {
  joining = @favorite(dots, sketch) else @search(dots, sketch)
  edit chosen = @outcome.joinings[joining]
  chosen.mark_count += 1
  if chosen.wants_marks {
    @outcome.referrals.push(Referral { dots, center: sketch.center, joining })
  }

  joining
}

pub fn Matcher.finish(take self) -> Outcome { take @outcome }

inline fn Matcher.favorite(self, dots: Bitmap, sketch: Sketch) -> Int? {
  if @keys.size == 0 { return none }
  joining = @favorites[@keys.nearest(key_of(sketch))]
  place = try @outcome.joinings[joining].found?.place
  if @catalog.is_close(place, dots, sketch) { joining } else { none }
}

fn Matcher.search(edit self, dots: Bitmap, sketch: Sketch) -> Int {
  next = @outcome.joinings.size
  place = @catalog.nearest(dots, sketch) else {
    @outcome.joinings.push(Joining { found: none, wants_marks: true })
    return next
  }

  entry = @catalog.entry(place)
  joining = @joining_of_group.get_or_insert(entry.group, next)
  if joining == next {
    found = Found { group: entry.group, place }
    @outcome.joinings.push(Joining { found, wants_marks: entry.wants_votes })
    number = (@joining_of_group.size - 1) % max_favorites
    @keys.set(number, key_of(entry.sketch))
    @favorites.grow_to(@keys.size, 0)
    @favorites[number] = joining
  }

  joining
}
