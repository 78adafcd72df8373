// The odds of each nibble in each context. A page is decoded by itself, so these are learned once
// from a sample of the pages, and kept in the library.
//
// Contexts that have much the same odds form a class and share a table, which keeps the tables
// small enough for a processor's cache. Class 0 is for every context that was too rare to judge.
import parallel
import ./ans
import ./bit_stack { Reader, Writer }
import ./damage { Damage }
import ./nibbles { Nibbles, outcome_count }
import ./series

pub const context_count = 1 << 16
pub const max_classes = 128
pub const state_bits = 8

// A table has a share for each nibble. Its last state is kept for those whose share is zero.
pub const table_size = 16
const shared_states = (1 << state_bits) - 1

const rare_count = 3  // A context that's seen less often than this doesn't repay being listed.
const bits_per_class = 200.0  // about what it takes to store one
const refinements = 3

// `members` has each context that isn't in class 0, in order. `shares` has two tables for each
// class, which are for after a white dot and after a black one.
pub type Model { pub readonly members: List<Member>, pub readonly shares: List<Int> }

pub data Member { context: u16, class: u8 }

type Counts = [Int; outcome_count]

// How often each context has had each outcome. `rows` has each context's position in `counts`, plus
// one, or zero if it hasn't been seen. A count stops at four billion, which is enough to judge by.
pub type Tally { rows: Box<[u32; context_count]>, counts: List<[u32; outcome_count]> = [] }

pub fn Tally.new() -> Tally { Tally { rows: Box.of([0; context_count]) } }

pub fn Tally.count(edit self, dots: Nibbles) {
  for i, context in dots.contexts {
    row = @row_for(context)
    edit count = @counts[row][dots.outcomes[i]]
    count = count.saturating_add(1)
  }
}

pub fn Tally.add(edit self, other: Tally) {
  for context, other_row in other.rows {
    if other_row == 0 { continue }
    row = @row_for(u16(context))
    for outcome, edit count in @counts[row] {
      count = count.saturating_add(other.counts[other_row - 1][outcome])
    }
  }
}

pub fn Tally.model(self) -> Model {
  var contexts = List<u16>(), common = List<Counts>(), rare = [0; outcome_count]
  for context, row in @rows {
    if row == 0 { continue }
    var counts = [0; outcome_count]
    for outcome, count in @counts[row - 1] { counts[outcome] = count }
    if counts.sum() < rare_count {
      add_counts(edit rare, counts)
    } else {
      contexts.push(u16(context))
      common.push(counts)
    }
  }

  var classes = seed_classes(common, rare)
  for _ in 0..refinements {
    classes = nearest_classes(common, totals_of(common, classes, rare))
  }

  members = List.filled_by(contexts.size, i => Member { context: contexts[i], class: classes[i] })
  Model {
    members: members.filter(member => member.class != 0),
    shares: totals_of(common, classes, rare).flat_map(counts => {
      shares_for(counts[..table_size]) + shares_for(counts[table_size..])
    }),
  }
}

pub fn Model.class_count(self) -> Int { @shares.size / outcome_count }

pub fn put(edit writer: Writer, model: Model) {
  series.put(edit writer, model.members.map(member => Int(member.class)))
  series.put_rising(edit writer, model.members.map(member => Int(member.context)))
  series.put(edit writer, model.shares)
}

pub fn get(edit reader: Reader) -> Model {
  shares = series.get(edit reader)
  class_count = shares.size / outcome_count
  if shares.size % outcome_count != 0 or not (1 <= class_count <= max_classes) {
    fail Damage.corrupt
  }

  if shares.chunks(table_size).any(table => table.sum() != shared_states) { fail Damage.corrupt }

  contexts = series.get_rising(edit reader, context_count)
  classes = series.get(edit reader)
  if classes.size != contexts.size or classes.any(class => class >= class_count) {
    fail Damage.corrupt
  }

  members =
    List.filled_by(contexts.size, i => Member { context: u16(contexts[i]), class: u8(classes[i]) })
  Model { members, shares }
}

inline fn Tally.row_for(edit self, context: u16) -> Int {
  if @rows[context] == 0 {
    @counts.push([0; outcome_count])
    @rows[context] = u32(@counts.size)
  }

  Int(@rows[context]) - 1
}

fn add_counts(edit total: Counts, more: Counts) {
  for outcome in 0..outcome_count { total[outcome] += more[outcome] }
}

fn totals_of(common: [Counts], classes: [u8], rare: Counts) -> List<Counts> {
  var totals = List.filled(Int(classes.max() else 0) + 1, [0; outcome_count])
  totals[0] = rare
  for i, counts in common { add_counts(edit totals[classes[i]], counts) }
  totals
}

// Starts each new class from the context that loses most by not having one of its own.
simd fn seed_classes(common: [Counts], rare: Counts) -> List<u8> {
  weights = common.map(counts => weights_of(counts))
  least_costs = List.filled_by(common.size, i => cost_of(weights[i], prices_for(common[i])))
  var classes = List.filled(common.size, u8(0)), losses = List.filled(common.size, F32.infinity())
  var prices = prices_for(rare)
  for class in 0..max_classes {
    var seed = 0, greatest_loss = F32(0)
    for i, edit loss in losses {
      new_loss = cost_of(weights[i], prices) - least_costs[i]
      if new_loss < loss { (loss, classes[i]) = (new_loss, u8(class)) }
      if loss > greatest_loss { (seed, greatest_loss) = (i, loss) }
    }

    if greatest_loss < bits_per_class { break }
    prices = prices_for(common[seed])
  }

  classes
}

fn nearest_classes(common: [Counts], totals: [Counts]) -> List<u8> {
  all_prices = totals.map(counts => prices_for(counts))
  parallel.map(common, counts => nearest_class(counts, all_prices))
}

simd fn nearest_class(counts: Counts, all_prices: [[F32; outcome_count]]) -> u8 {
  weights = weights_of(counts)
  var nearest = 0, least_cost = F32.infinity()
  for class, prices in all_prices {
    cost = cost_of(weights, prices)
    if cost < least_cost { (nearest, least_cost) = (class, cost) }
  }

  u8(nearest)
}

// About how many bits each outcome takes, with tables that are made for these counts. None takes
// more than a whole state and the nibble itself.
fn prices_for(counts: Counts) -> [F32; outcome_count] {
  var prices = [F32(state_bits + 4); outcome_count]
  for first in [0, table_size] {
    total = F32(counts[first..first + table_size].sum())
    for outcome in first..first + table_size {
      if total == 0.0 {
        prices[outcome] = 4.0
      } else if counts[outcome] > 0 {
        prices[outcome] = min((total / F32(counts[outcome])).log2(), prices[outcome])
      }
    }
  }

  prices
}

inline fn weights_of(counts: Counts) -> [F32; outcome_count] {
  var weights = [F32(0); outcome_count]
  for outcome, count in counts { weights[outcome] = F32(count) }
  weights
}

inline fn cost_of(weights: [F32; outcome_count], prices: [F32; outcome_count]) -> F32 {
  var sums = [F32(0); 8]
  for first in 0..outcome_count by 8 {
    for k in 0..8 { sums[k] += weights[first + k] * prices[first + k] }
  }

  ((sums[0] + sums[4]) + (sums[2] + sums[6])) + ((sums[1] + sums[5]) + (sums[3] + sums[7]))
}

// A nibble that's rarer than one in 1,000 isn't worth a state.
fn shares_for(counts: [Int]) -> List<Int> {
  total = counts.sum()
  weights = counts.map(count => {
    if total == 0 { 1024 } else if 1000 * count < total { 0 } else { 1024 * count }
  })

  var shares = ans.share_out(weights + [1], state_bits)
  shares.truncate(table_size)
  shares
}
