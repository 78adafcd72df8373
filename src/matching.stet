// Matches one page's marks against a catalog, which it only reads, so any number of pages can be
// matched at once.
//
// A page comes from one typewriter, so the groups that it has used already are tried first. The
// whole catalog is only searched if the likeliest of those isn't a close match. Always searching it
// would make an archive about 2% smaller.
import ./bitmap { Bitmap }
import ./catalog { Catalog, Place }
import ./keys { Keys, key_of }
import ./likeness { Center, Sketch }
import ./marks { Mark }
import ./placements { Placement }

const max_favorites = 256

pub data Found { group: Int, place: Place }

// A group in the catalog, and how many of the page's marks join it. A mark with no close match has
// one to itself, with nothing found.
pub data Joining { found: Found?, wants_marks: Bool, mark_count: Int = 0 }

// A mark whose dots the grouper needs, for a vote or because it had no close match.
pub data Referral { dots: Bitmap, center: Center, joining: Int }

pub type Outcome {
  pub readonly joinings: List<Joining> = [],
  pub readonly referrals: List<Referral> = [],
}
  claim every referral in @referrals { 0 <= referral.joining < @joinings.size }

  // Marks with no close match never share a joining.
  claim every later in 0..@referrals.size {
    every earlier in 0..later {
      @referrals[earlier].joining != @referrals[later].joining
        or @joinings[@referrals[later].joining].found is not none
    }
  }

// Whether the mark was close to the shape of this joining's group, or else is passed on whole.
pub spec fn Outcome.accounts_for(self, catalog: Catalog, dots: Bitmap, joining: Int) -> Bool {
  @joinings.get(joining) is some(chosen)
    and if chosen.found is some(found) {
      catalog.has_match(found.group, dots)
    } else {
      any referral in @referrals { referral.joining == joining and referral.dots == dots }
    }
}

// Whether it accounts for each of these marks, and gives one with no close match a joining to
// itself. A placement's `shape` is its mark's joining.
pub spec fn Outcome.settles(self, catalog: Catalog, marks: [Mark], placed: [Placement]) -> Bool {
  placed.size == marks.size and every i, mark in marks {
    @accounts_for(catalog, mark.dots, placed[i].shape) and every earlier in 0..i {
      placed[earlier].shape != placed[i].shape or @joinings[placed[i].shape].found is not none
    }
  }
}

pub spec fn Outcome.continues(self, earlier: Outcome) -> Bool {
  earlier.referrals.is_prefix_of(@referrals)
    and earlier.joinings.size <= @joinings.size
    and every i, joining in earlier.joinings { @joinings[i].found == joining.found }
}

// `favorites` has the position in `joinings` for each of `keys`.
pub type Matcher {
  pub readonly catalog: read Catalog,
  pub readonly outcome: Outcome = Outcome {},
  joining_of_group: Map<Int, Int> = Map(),
  keys: Keys = Keys(),
  favorites: List<Int> = [],
}
  claim every group, joining in @joining_of_group {
    @outcome.joinings.get(joining) is some(known)
      and known.found is some(found)
      and found.group == group
  }
  claim every joining in @outcome.joinings {
    if joining.found is some(found) {
      @catalog.find(found.place) is some(entry) and entry.group == found.group
    }
  }

pub fn Matcher.new(catalog: Catalog) -> Matcher { Matcher { catalog } }

// Returns the position of the mark's joining.
pub simd fn Matcher.add(edit self, take dots: Bitmap, sketch: Sketch) -> Int {
  proved require sketch.is_of(dots)
  claim @outcome.accounts_for(@catalog, dots, result)
  claim if @outcome.joinings[result].found is none { result == (old @outcome).joinings.size }

  // What was settled for earlier marks stays so.
  claim identical(@catalog, old @catalog) and @outcome.continues(old @outcome)

  joining = @favorite(dots, sketch) else @search(dots, sketch)
  edit chosen = @outcome.joinings[joining]
  chosen.mark_count += 1
  if chosen.wants_marks {
    @outcome.referrals.push(Referral { dots, center: sketch.center, joining })
  }

  joining
}

pub fn Matcher.finish(take self) -> Outcome { take @outcome }

inline fn Matcher.favorite(self, dots: Bitmap, sketch: Sketch) -> Int? {
  proved require sketch.is_of(dots)
  claim if result is some(joining) {
    @outcome.joinings.get(joining) is some(chosen)
      and chosen.found is some(found)
      and @catalog.matches(found.place, found.group, dots)
  }

  if @keys.size == 0 { return none }
  joining = @favorites[@keys.nearest(key_of(sketch))]
  place = try @outcome.joinings[joining].found?.place
  if @catalog.is_close(place, dots, sketch) { joining } else { none }
}

fn Matcher.search(edit self, dots: Bitmap, sketch: Sketch) -> Int {
  proved require sketch.is_of(dots)
  claim identical(@catalog, old @catalog)
    and @outcome.continues(old @outcome)
    and @outcome.referrals == (old @outcome).referrals
  claim @outcome.joinings.get(result) is some(chosen)
    and if chosen.found is some(found) {
      @catalog.has_match(found.group, dots)
    } else {
      chosen.wants_marks and result == (old @outcome).joinings.size
    }

  next = @outcome.joinings.size
  place = @catalog.nearest(dots, sketch) else {
    @outcome.joinings.push(Joining { found: none, wants_marks: true })
    return next
  }

  entry = @catalog.entry(place)
  joining = @joining_of_group.get_or_insert(entry.group, next)
  if joining == next {
    found = Found { group: entry.group, place }
    @outcome.joinings.push(Joining { found, wants_marks: entry.wants_votes })
    number = (@joining_of_group.size - 1) % max_favorites
    @keys.set(number, key_of(entry.sketch))
    @favorites.grow_to(@keys.size, 0)
    @favorites[number] = joining
  }

  joining
}
