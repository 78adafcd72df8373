// The tables for Duda's asymmetric numeral systems, which code a whole symbol with one lookup, and
// can take far less than a bit for it.
//
// A coder is in one of 2^n states, and each symbol has a share of them in proportion to its odds.
// A decoder's state tells it the next symbol, and it then pops a few bits to find its next state.
// An encoder does the reverse, so it starts from the last symbol.
part ans_lemmas

import ./ans_format { are_shares, first_rank, move_for, owner, seen_before, strides_to, symbols_of }
import ./bit_stack

// A state's symbol. The state after it is `base` plus the number in the next `bit_count` bits.
// `rank` orders all the states by their symbols, which is how an encoder finds one.
pub data Step { symbol: Int, bit_count: Int, base: Int, rank: Int }

pub const min_state_bits = 5
pub const max_state_bits = 10

pub type StateBits = Int where min_state_bits <= it <= max_state_bits

// Divides the states among the symbols. Each that has been counted gets at least one.
pub fn share_out(counts: [Int], state_bits: StateBits) -> List<Int> {
  require 1 <= counts.count(count => count > 0) <= 1 << state_bits
  require counts.size <= 256, counts.all(count => count >= 0)

  claim are_shares(result, state_bits) and result.size == counts.size
  claim every symbol, share in result { (share > 0) == (counts[symbol] > 0) }

  (total, state_count) = (counts.sum(), 1 << state_bits)
  var shares = counts.map(count => {
    if count == 0 { 0 } else { max((count * state_count + total / 2) / total, 1) }
  })

  // Rounding leaves a few too many or too few. The largest shares feel the difference least.
  var excess = shares.sum() - state_count
  while excess != 0 {
    invariant excess == shares.sum() - state_count and shares.size == counts.size
    invariant every symbol, share in shares { share >= 0 and (share > 0) == (counts[symbol] > 0) }

    largest = shares.find_max_by(share => share) else panic("there's a symbol")
    cut = min(excess, shares[largest].ceil_div(8))
    shares[largest] -= cut
    excess -= cut
  }

  shares
}

// Returns each state's symbol. An odd stride reaches every state, and spreads each symbol's states
// over the whole range.
fn spread(shares: [Int], state_bits: StateBits) -> [u8; 1 << max_state_bits] {
  require shares.size <= 256, shares.sum() == 1 << state_bits
  require shares.all(share => 0 <= share <= 1 << state_bits)

  claim every state in 0..1 << state_bits { result[state] == symbols_of(shares, state_bits)[state] }
  claim every symbol, share in shares {
    seen_before(symbols_of(shares, state_bits), 1 << state_bits, symbol) == share
  }

  var symbols = [u8(0); 1 << max_state_bits], at = 0
  spec state_count = 1 << state_bits
  spec var rank = 0

  // Each state's symbol, or -1 while it has none.
  spec var dealt = range_list(0, state_count).map(_ => -1)
  proof first_stride(state_bits)
  for symbol, share in shares {
    invariant rank == first_rank(shares, symbol)
      and 0 <= at < state_count
      and dealt.size == state_count
    invariant every state in 0..state_count {
      if strides_to(state, state_bits) < rank {
        dealt[state] == symbols[state]
          and dealt[state] == owner(shares, strides_to(state, state_bits))
      } else {
        dealt[state] == -1
      }
    }

    for done in 0..share {
      invariant rank == first_rank(shares, symbol) + done
        and 0 <= at < state_count
        and dealt.size == state_count
      invariant rank >= state_count or strides_to(at, state_bits) == rank
      invariant every state in 0..state_count {
        if strides_to(state, state_bits) < rank {
          dealt[state] == symbols[state]
            and dealt[state] == owner(shares, strides_to(state, state_bits))
        } else {
          dealt[state] == -1
        }
      }

      invariant every other in 0..shares.size {
        dealt.count(found => found == other)
          == if other < symbol { shares[other] } else if other == symbol { done } else { 0 }
      }

      proof ans_format.owner_of_rank(shares, symbol, rank)
      proof one_stride(at, state_bits)
      symbols[at] = u8(symbol)
      spec dealt = dealt.with_item_at(at, symbol)
      spec rank += 1
      at = next_state(at, state_bits)
    }
  }

  prove dealt == symbols_of(shares, state_bits)
  symbols
}

inline fn next_state(state: Int, state_bits: StateBits) -> Int {
  state_count = 1 << state_bits
  (state + state_count * 5 / 8 + 3) & (state_count - 1)
}

// Returns the states in the order of their ranks, which is how an encoder finds one.
pub fn states_by_rank(shares: [Int], state_bits: StateBits) -> [u16; 1 << max_state_bits] {
  claim are_shares(shares, state_bits)
  claim every rank in 0..1 << state_bits { has_rank(result[rank], rank, shares, state_bits) }

  var states = [u16(0); 1 << max_state_bits]
  each_step(shares, state_bits, (state, step) => {
    invariant every rank in 0..1 << state_bits {
      if rank - first_rank(shares, owner(shares, rank))
          < seen_before(symbols_of(shares, state_bits), state, owner(shares, rank)) {
        has_rank(states[rank], rank, shares, state_bits)
      }
    }

    proof ans_format.owner_of_rank(shares, step.symbol, step.rank)
    states[step.rank] = u16(state)
  })

  prove every rank in 0..1 << state_bits { has_rank(states[rank], rank, shares, state_bits) } by {
    ans_format.rank_is_owned(shares, rank)
  }

  states
}

pub spec fn has_rank(state: Int, rank: Int, shares: [Int], state_bits: StateBits) -> Bool {
  (symbols, symbol) = (symbols_of(shares, state_bits), owner(shares, rank))
  symbols.get(state) == symbol
    and first_rank(shares, symbol) + seen_before(symbols, state, symbol) == rank
}

// Passes each state to `visit` with its step. The shares have to add up to the number of states.
pub inline fn each_step(shares: [Int], state_bits: StateBits, visit: fn(Int, Step)) {
  state_count = 1 << state_bits
  symbols = spread(shares, state_bits)
  var seen = [u16(0); 256], firsts = [u16(0); 256], first = 0
  for symbol, share in shares {
    invariant first == first_rank(shares, symbol)
    invariant every other in 0..symbol { firsts[other] == first_rank(shares, other) }

    firsts[symbol] = u16(first)
    first += share
  }

  for state in 0..state_count {
    invariant every other in 0..256 {
      seen[other] == seen_before(symbols_of(shares, state_bits), state, other)
    }

    symbol = symbols[state]
    number = shares[symbol] + seen[symbol]
    bit_count = state_bits + 1 - number.bit_width()
    base = (number << bit_count) - state_count
    step = Step { symbol, bit_count, base, rank: firsts[symbol] + seen[symbol] }
    proof seen_less_than_share(shares, state_bits, state)
    visit(state, step)
    seen[symbol] += 1
  }
}

// What an encoder needs for one symbol. `bias` plus a state has the number of bits to push from bit
// 12 up, and those bits at its low end.
pub data Rule { bias: u16 = 0, rank_bias: u16 = 0 }

// `first` is the sum of the shares before this one.
pub fn Rule.new(share: Int, first: Int, state_bits: StateBits) -> Rule {
  require 1 <= share <= 1 << state_bits

  claim if 0 <= first <= (1 << state_bits) - share { result.is_for(share, first, state_bits) }

  most_bits = state_bits + 1 - share.bit_width()
  Rule {
    bias: u16((most_bits << 12) + (1 << state_bits) - (share << most_bits)),
    rank_bias: u16.wrap(first - share),
  }
}

// The bits that lead from an earlier state to a later one, and the earlier one's rank.
pub data Undoing { bits: u64, bit_count: Int, rank: u16 }

pub inline fn Rule.undo(self, state: Int, state_bits: StateBits) -> Undoing {
  require 0 <= state < 1 << state_bits

  sum = state + @bias
  bit_count = sum >> 12
  Undoing {
    bits: bit_stack.low_bits(u64(sum), bit_count),
    bit_count,
    rank: u16.wrap(((state + (1 << state_bits)) >> bit_count) + @rank_bias),
  }
}

spec fn bias_for(share: Int, state_bits: StateBits) -> Int {
  require 1 <= share <= 1 << state_bits

  most_bits = state_bits + 1 - share.bit_width()
  (most_bits << 12) + (1 << state_bits) - (share << most_bits)
}

// Whether this is the rule for a symbol that has these ranks.
pub spec fn Rule.is_for(self, share: Int, first: Int, state_bits: StateBits) -> Bool {
  1 <= share <= 1 << state_bits
    and 0 <= first <= (1 << state_bits) - share
    and @bias == bias_for(share, state_bits)
    and @rank_bias == u16.wrap(first - share)
}
