// The tables for Duda's asymmetric numeral systems, which code a whole symbol with one lookup, and
// can take far less than a bit for it.
//
// A coder is in one of 2^n states, and each symbol has a share of them in proportion to its odds.
// A decoder's state tells it the next symbol, and it then pops a few bits to find its next state.
// An encoder does the reverse, so it starts from the last symbol.
import ./bit_stack

// A state's symbol. The state after it is `base` plus the number in the next `bit_count` bits.
// `rank` orders all the states by their symbols, which is how an encoder finds one.
pub data Step { symbol: Int, bit_count: Int, base: Int, rank: Int }

pub const min_state_bits = 5
pub const max_state_bits = 10

pub type StateBits = Int where min_state_bits <= it <= max_state_bits

// Divides the states among the symbols. Each that has been counted gets at least one.
pub fn share_out(counts: [Int], state_bits: StateBits) -> List<Int> {
  require 1 <= counts.count(count => count > 0) <= 1 << state_bits

  (total, state_count) = (counts.sum(), 1 << state_bits)
  var shares = counts.map(count => {
    if count == 0 { 0 } else { max((count * state_count + total / 2) / total, 1) }
  })

  // Rounding leaves a few too many or too few. The largest shares feel the difference least.
  var excess = shares.sum() - state_count
  while excess != 0 {
    largest = shares.find_max_by(share => share) else panic("there's a symbol")
    cut = min(excess, shares[largest].ceil_div(8))
    shares[largest] -= cut
    excess -= cut
  }

  shares
}

// Passes each state to `visit` with its step. The shares have to add up to the number of states.
pub inline fn each_step(shares: [Int], state_bits: StateBits, visit: fn(Int, Step)) {
  state_count = 1 << state_bits

  // An odd stride reaches every state, and spreads each symbol's states over the whole range.
  var symbols = [u8(0); 1 << max_state_bits], seen = [u16(0); 256], firsts = [u16(0); 256]
  var at = 0, first = 0
  for symbol, share in shares {
    firsts[symbol] = u16(first)
    first += share
    for _ in 0..share {
      symbols[at] = u8(symbol)
      at = (at + state_count * 5 / 8 + 3) & (state_count - 1)
    }
  }

  for state in 0..state_count {
    symbol = symbols[state]
    number = shares[symbol] + seen[symbol]
    bit_count = state_bits + 1 - number.bit_width()
    base = (number << bit_count) - state_count
    visit(state, Step { symbol, bit_count, base, rank: firsts[symbol] + seen[symbol] })
    seen[symbol] += 1
  }
}

// What an encoder needs for one symbol. `bias` plus a state has the number of bits to push from bit
// 12 up, and those bits at its low end.
pub data Rule { bias: u16 = 0, rank_bias: u16 = 0 }

// `first_rank` is the sum of the shares before this one.
pub fn Rule.new(share: Int, first_rank: Int, state_bits: StateBits) -> Rule {
  require 1 <= share <= 1 << state_bits

  most_bits = state_bits + 1 - share.bit_width()
  Rule {
    bias: u16((most_bits << 12) + (1 << state_bits) - (share << most_bits)),
    rank_bias: u16.wrap(first_rank - share),
  }
}

// The bits that lead from an earlier state to a later one, and the earlier one's rank.
pub data Undoing { bits: u64, bit_count: Int, rank: u16 }

pub inline fn Rule.undo(self, state: Int, state_bits: StateBits) -> Undoing {
  require 0 <= state < 1 << state_bits

  sum = state + @bias
  bit_count = sum >> 12
  Undoing {
    bits: bit_stack.low_bits(u64(sum), bit_count),
    bit_count,
    rank: u16.wrap(((state + (1 << state_bits)) >> bit_count) + @rank_bias),
  }
}
