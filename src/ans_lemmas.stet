// The facts about strides and bits that the claims in ans.stet and series.stet rest on.
part of ans

proof fn first_stride(state_bits: StateBits) {
  claim strides_to(0, state_bits) == 0
  claim every state in 0..1 << state_bits { 0 <= strides_to(state, state_bits) < 1 << state_bits }
}

proof fn one_stride(state: Int, state_bits: StateBits) {
  require 0 <= state < 1 << state_bits

  claim 0 <= next_state(state, state_bits) < 1 << state_bits
  claim if strides_to(state, state_bits) + 1 < 1 << state_bits {
    strides_to(next_state(state, state_bits), state_bits) == strides_to(state, state_bits) + 1
  }

  claim every other in 0..1 << state_bits {
    if other != state {
      strides_to(other, state_bits) != strides_to(state, state_bits)
    }
  }
}

// Whether each symbol has just its share of the states.
spec fn is_dealt_out(shares: [Int], state_bits: StateBits) -> Bool {
  are_shares(shares, state_bits) and every symbol, share in shares {
    seen_before(symbols_of(shares, state_bits), 1 << state_bits, symbol) == share
  }
}

proof fn seen_less_than_share(shares: [Int], state_bits: StateBits, state: Int) {
  require is_dealt_out(shares, state_bits), 0 <= state < 1 << state_bits

  spec symbols = symbols_of(shares, state_bits)
  claim shares.size > 0 and seen_before(symbols, state, symbols[state]) < shares[symbols[state]]
}

// A symbol's rule leads back from any state to one of that symbol's ranks, whose move returns
// there.
pub proof fn a_move_follows_its_undoing(
  rule: Rule,
  share: Int,
  first: Int,
  state_bits: StateBits,
  state: Int,
) {
  require rule.is_for(share, first, state_bits), 0 <= state < 1 << state_bits

  spec undoing = rule.undo(state, state_bits)
  spec move = move_for(0, share + undoing.rank - first, state_bits)
  claim first <= undoing.rank < first + share
  claim move.bit_count == undoing.bit_count and move.base + undoing.bits == state

  spec whole = state + (1 << state_bits)
  spec count = undoing.bit_count
  prove 0 <= count <= state_bits
  prove share <= whole >> count < 2 * share
  prove (whole >> count).bit_width() == state_bits + 1 - count
  spec most = state_bits + 1 - share.bit_width()
  prove count <= most <= state_bits
  prove (share << most) % (1 << count) == 0
  prove (state + rule.bias) % (1 << count) == whole % (1 << count)
  prove undoing.bits == (state + rule.bias) % (1 << count)
}
