// What each of a coder's states means, for some shares of them. Only claims use this.

pub spec fn are_shares(shares: [Int], state_bits: Int) -> Bool {
  5 <= state_bits <= 10
    and shares.size <= 256
    and shares.sum() == 1 << state_bits
    and every share in shares { 0 <= share <= 1 << state_bits }
}

// The shares are laid end to end, as ranks. This is where a symbol's begins.
pub spec fn first_rank(shares: [Int], symbol: Int) -> Int {
  shares[..min(max(symbol, 0), shares.size)].sum()
}

// The symbol whose share has this rank.
pub spec fn owner(shares: [Int], rank: Int) -> Int {
  claim 0 <= result < max(shares.size, 1)

  last = shares.size - 1
  if last <= 0 {
    0
  } else if rank >= shares[..last].sum() {
    last
  } else {
    owner(shares[..last], rank)
  }
}

// Symbols are dealt to states at a stride of five eighths of the states, plus three. This is how
// many strides it takes to reach a state, and each factor is the inverse of that stride.
pub spec fn strides_to(state: Int, state_bits: Int) -> Int {
  opaque

  match state_bits {
    5 => state * 7 % 32
    6 => state * 3 % 64
    7 => state * 91 % 128
    8 => state * 11 % 256
    9 => state * 363 % 512
    else => state * 43 % 1024
  }
}

// Each state's symbol.
pub spec fn symbols_of(shares: [Int], state_bits: Int) -> [Int] {
  opaque

  require 5 <= state_bits <= 10
  claim result.size == 1 << state_bits
  claim every symbol in result { 0 <= symbol < max(shares.size, 1) }

  range_list(0, 1 << state_bits).map(state => owner(shares, strides_to(state, state_bits)))
}

// How many of the states before `end` have this symbol.
pub spec fn seen_before(symbols: [Int], end: Int, symbol: Int) -> Int {
  symbols[..min(max(end, 0), symbols.size)].count(other => other == symbol)
}

// The state after this one is `base` plus the number in the next `bit_count` bits.
pub spec data Move { symbol: Int, bit_count: Int, base: Int }

// A symbol's states are numbered upward from its share.
pub spec fn move_for(symbol: Int, number: Int, state_bits: Int) -> Move {
  if not (5 <= state_bits <= 10 and 1 <= number < 2 << state_bits) {
    return Move { symbol, bit_count: -1, base: 0 }
  }

  bit_count = state_bits + 1 - number.bit_width()
  Move { symbol, bit_count, base: (number << max(bit_count, 0)) - (1 << state_bits) }
}

pub spec fn move_from(state: Int, shares: [Int], state_bits: Int) -> Move? {
  opaque

  if not (are_shares(shares, state_bits) and 0 <= state < 1 << state_bits) { return none }
  symbols = symbols_of(shares, state_bits)
  symbol = symbols[state]
  move_for(symbol, shares[symbol] + seen_before(symbols, state, symbol), state_bits)
}

pub proof fn owner_of_rank(shares: [Int], symbol: Int, rank: Int) {
  require 0 <= symbol < shares.size, every share in shares { share >= 0 }
  require first_rank(shares, symbol) <= rank < first_rank(shares, symbol) + shares[symbol]

  claim owner(shares, rank) == symbol

  last = shares.size - 1
  if symbol < last { owner_of_rank(shares[..last], symbol, rank) }
}

pub proof fn rank_is_owned(shares: [Int], rank: Int) {
  require 0 <= rank < shares.sum()

  claim owner(shares, rank) < shares.size
  claim first_rank(shares, owner(shares, rank))
    <= rank
    < first_rank(shares, owner(shares, rank)) + shares[owner(shares, rank)]

  last = shares.size - 1
  if last > 0 and rank < shares[..last].sum() { rank_is_owned(shares[..last], rank) }
}
