test "the shares add up, and only a counted symbol has one" (drawn: List<u32>, bits: StateBits) {
  counts = drawn.first_items(31).map(count => Int(count)) + [1]
  shares = share_out(counts, bits)
  expect shares.sum() == 1 << bits
  for symbol, share in shares { expect share >= 0 and (share > 0) == (counts[symbol] > 0) }
}

test "an encoder's rule undoes each of a decoder's steps" (drawn: List<u8>, bits: StateBits) {
  shares = share_out(drawn.first_items(31).map(count => Int(count)) + [1], bits)
  var ranks = Set<Int>()
  each_step(shares, bits, (_, step) => {
    ranks.add(step.rank)
    rule = Rule(shares[step.symbol], shares[..step.symbol].sum(), bits)
    for popped in [0, (1 << step.bit_count) - 1] {
      expect rule.undo(step.base + popped, bits)
        == Undoing { bits: u64(popped), bit_count: step.bit_count, rank: u16(step.rank) }
    }
  })

  expect ranks.size == 1 << bits
}

expect share_out([900, 0, 99, 1], 5) == [28, 0, 3, 1]
