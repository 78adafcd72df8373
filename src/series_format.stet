// What a reader finds in a series that's on top of a stack. Only claims use this.
import ./ans_format
import ./bit_list { Popped, pop, pop_number }

pub spec data Series { numbers: List<Int>, rest: List<Bool> }

// Pops shares until they add up to `left`. At most `room` symbols have one.
pub spec fn pop_shares(stack: [Bool], left: Int, room: Int) -> Series? {
  decreases max(room, 0)

  if left <= 0 { return Series { numbers: [], rest: stack } }
  if room <= 0 { return none }
  share = try pop_number(stack)
  if share.value > left { return none }
  later = try pop_shares(share.rest, left - share.value, room - 1)
  Series { numbers: [share.value] + later.numbers, rest: later.rest }
}

// The symbols from 192 on stand for numbers of 8 binary digits, then 9, and so on.
pub spec fn pop_value(stack: [Bool], symbol: Int) -> Popped? {
  opaque

  if symbol < 192 { return Popped { value: symbol, rest: stack } }
  low = try pop(stack, symbol - 185)
  Popped { value: (1 << (symbol - 185)) + low.value, rest: low.rest }
}

// Pops `count` numbers, which have to lead to state 0.
pub spec fn pop_numbers(
  stack: [Bool],
  shares: [Int],
  state_bits: Int,
  state: Int,
  count: Int,
) -> Series? {
  decreases max(count, 0)

  if count <= 0 {
    return if state == 0 { some(Series { numbers: [], rest: stack }) } else { none }
  }

  move = try ans_format.move_from(state, shares, state_bits)
  offset = try pop(stack, move.bit_count)
  number = try pop_value(offset.rest, move.symbol)
  later = try pop_numbers(number.rest, shares, state_bits, move.base + offset.value, count - 1)
  Series { numbers: [number.value] + later.numbers, rest: later.rest }
}

pub spec fn state_bits_for(count: Int) -> Int {
  if count < 32 {
    5
  } else if count < 64 {
    6
  } else if count < 128 {
    7
  } else if count < 2048 {
    8
  } else if count < 4096 {
    9
  } else {
    10
  }
}

pub spec fn pop_series(stack: [Bool]) -> Series? {
  opaque

  count = try pop_number(stack)
  if count.value == 0 { return Series { numbers: [], rest: count.rest } }
  if count.value / 1024 > count.rest.size { return none }
  state_bits = state_bits_for(count.value)
  shares = try pop_shares(count.rest, 1 << state_bits, 241)
  state = try pop(shares.rest, state_bits)
  pop_numbers(state.rest, shares.numbers, state_bits, state.value, count.value)
}
