// Codes a list of whole numbers, so that its common values are cheap. From the top of the stack:
//
//   how many numbers there are, and nothing more if that's none
//   each symbol's share of the states, until they add up
//   the first state, and then each number's bits
//
// A small number is a symbol by itself. A larger one's symbol says how many binary digits it has,
// and all but the first of those are stored as they are.
import leb128
import ./ans { Rule, StateBits }
import ./ans_format { are_shares, first_rank, move_from }
import ./bit_list { Popped }
import ./bit_stack { Reader, Writer, low_bits }
import ./damage { Damage }
import ./series_format { Series, pop_numbers, pop_series, pop_shares, pop_value }

const small_count = 192
const fewest_digits = 7  // after the first, in a number that isn't small
const symbol_count = small_count + bit_stack.max_count - fewest_digits

pub fn put(edit writer: Writer, numbers: [Int]) {
  claim pop_series(writer.stack()) == Series { numbers, rest: (old writer).stack() }

  if numbers.is_empty() {
    writer.push_number(0)
    return
  }

  shares = shares_for(numbers)
  put_numbers(edit writer, numbers, shares)
  put_shares(edit writer, shares)
  writer.push_number(numbers.size)
}

pub fn get(edit reader: Reader) -> List<Int> {
  claim if (old reader).is_inside() and pop_series((old reader).stack()) is some(top) {
    succeeds and result == top.numbers and reader.has(top.rest)
  }

  count = reader.pop_number()
  if count == 0 { return [] }

  // A decoder can't pass through all of its states without popping a bit.
  if count >> ans.max_state_bits > reader.bits_left() { fail Damage.corrupt }

  state_bits = state_bits_for(count)
  shares = get_shares(edit reader, state_bits)
  get_numbers(edit reader, count, shares, state_bits)
}

// Codes numbers that each are more than the last, by the gaps between them.
pub fn put_rising(edit writer: Writer, numbers: [Int]) {
  gaps = List.filled_by(numbers.size, i => numbers[i] - (numbers.get(i - 1) else -1) - 1)
  put(edit writer, gaps)
}

// Fails unless they're all below `limit`.
pub fn get_rising(edit reader: Reader, limit: Size) -> List<Int> {
  var numbers = get(edit reader), next = 0
  for edit number in numbers {
    number += next
    if number >= limit { fail Damage.corrupt }
    next = number + 1
  }

  numbers
}

// The numbers 0, -1, 1, -2, 2… are coded as 0, 1, 2, 3, 4…
pub inline fn from_signed(number: Int) -> Int {
  claim result == if number >= 0 { 2 * number } else { -2 * number - 1 }

  Int(leb128.zigzag(number))
}

pub inline fn to_signed(number: Int) -> Int {
  claim number == if result >= 0 { 2 * result } else { -2 * result - 1 }

  leb128.from_zigzag(u64(number))
}

data PackedStep { symbol: u8 = 0, bit_count: u8 = 0, base: u16 = 0 }

// There are always enough states for every symbol that occurs. More would fit the odds better, but
// take longer to set up.
fn state_bits_for(count: Size) -> StateBits {
  claim result == series_format.state_bits_for(count)

  digits = count.bit_width()
  (if digits <= 8 { digits } else { max(digits - 3, 8) }).clamp(
    ans.min_state_bits, ans.max_state_bits,
  )
}

inline fn symbol_of(number: Int) -> Int {
  require 0 <= number < 1 << bit_stack.max_count

  claim 0 <= result < symbol_count and result == symbol_for(number)

  if number < small_count { number } else { small_count + number.bit_width() - 1 - fewest_digits }
}

spec fn symbol_for(number: Int) -> Int {
  if not (small_count <= number < 1 << 56) { number } else { 184 + number.bit_width() }
}

// Returns the share of each symbol, up to the last that occurs.
fn shares_for(numbers: [Int]) -> List<Int> {
  require numbers.size > 0

  spec state_bits = series_format.state_bits_for(numbers.size)
  claim are_shares(result, state_bits)
    and 0 < result.size <= symbol_count
    and result[result.size - 1] > 0
  claim every share in result { share < 1 << state_bits }
  claim every number in numbers { result.get(symbol_for(number)) is some(share) and share > 0 }

  var counts = [0; symbol_count]
  for done, number in numbers {
    invariant counts.sum() == done and every count in counts { count >= 0 }
    invariant every i in 0..done {
      counts.get(symbol_for(numbers[i])) is some(count) and count > 0
    }

    counts[symbol_of(number)] += 1
  }

  // A symbol that had every state would take no room, and `get` couldn't bound the list's size.
  if counts.has(numbers.size) { counts[Int(counts[0] > 0)] = 1 }

  last = counts.find_last_where(count => count > 0) else panic("there's a number")

  // A symbol that occurs alone has the whole count, so by now there are two.
  prove if every i in 0..last { counts[i] == 0 } { counts.sum() == counts[last] }

  shares = ans.share_out(counts[..last + 1], state_bits_for(numbers.size))

  shares
}

fn put_shares(edit writer: Writer, shares: [Int]) {
  proved require 0 < shares.size <= symbol_count
    and shares[shares.size - 1] > 0
    and every share in shares { share >= 0 }
  claim pop_shares(writer.stack(), shares.sum(), symbol_count)
    == Series { numbers: shares, rest: (old writer).stack() }
  claim writer.stack().size >= (old writer).stack().size

  for i in reverse 0..shares.size {
    invariant pop_shares(writer.stack(), shares[i..].sum(), symbol_count - i)
      == Series { numbers: shares[i..], rest: (old writer).stack() }

    writer.push_number(shares[i])
  }
}

fn put_numbers(edit writer: Writer, numbers: [Int], shares: [Int]) {
  spec bits = series_format.state_bits_for(numbers.size)
  proved require are_shares(shares, bits) and every share in shares { share < 1 << bits }
  proved require every number in numbers {
    shares.get(symbol_for(number)) is some(share) and share > 0
  }

  claim bit_list.pop(writer.stack(), bits) is some(state)
    and pop_numbers(state.rest, shares, bits, state.value, numbers.size)
      == Series { numbers, rest: (old writer).stack() }
  claim numbers.size / 1024 <= writer.stack().size

  state_bits = state_bits_for(numbers.size)
  states = ans.states_by_rank(shares, state_bits)
  rules = rules_for(shares, state_bits)
  var state = 0
  for i in reverse 0..numbers.size {
    invariant 0 <= state < 1 << state_bits
    invariant pop_numbers(writer.stack(), shares, state_bits, state, numbers.size - i)
      == Series { numbers: numbers[i..], rest: (old writer).stack() }
    invariant numbers.size - i <= 1024 * writer.stack().size + state

    symbol = put_value(edit writer, numbers[i])
    undoing = rules[symbol].undo(state, state_bits)
    proof ans.a_move_follows_its_undoing(
      rules[symbol],
      shares[symbol],
      first_rank(shares, symbol),
      state_bits,
      state,
    )
    proof move_of_rank(states[undoing.rank], undoing.rank, symbol, shares, state_bits)
    writer.push(undoing.bits, undoing.bit_count)
    state = states[undoing.rank]
  }

  writer.push(u64(state), state_bits)
}

proof fn move_of_rank(state: Int, rank: Int, symbol: Int, shares: [Int], state_bits: StateBits) {
  require are_shares(shares, state_bits),
    0 <= symbol < shares.size,
    shares[symbol] < 1 << state_bits
  require first_rank(shares, symbol) <= rank < first_rank(shares, symbol) + shares[symbol]
  require ans.has_rank(state, rank, shares, state_bits)

  spec move =
    ans_format.move_for(symbol, shares[symbol] + rank - first_rank(shares, symbol), state_bits)
  claim 0 <= state < 1 << state_bits and move_from(state, shares, state_bits) == move
  claim if move.bit_count == 0 { move.base < state }

  ans_format.owner_of_rank(shares, symbol, rank)
}

fn rules_for(shares: [Int], state_bits: StateBits) -> [Rule; symbol_count] {
  proved require are_shares(shares, state_bits)
  claim every symbol, share in shares {
    if share > 0 {
      symbol < symbol_count and result[symbol].is_for(share, first_rank(shares, symbol), state_bits)
    }
  }

  var rules = [Rule {}; symbol_count], first = 0
  for symbol, share in shares {
    invariant first == first_rank(shares, symbol)
    invariant every other in 0..symbol {
      if shares[other] > 0 {
        other < symbol_count
          and rules[other].is_for(shares[other], first_rank(shares, other), state_bits)
      }
    }

    if share > 0 { rules[symbol] = Rule(share, first, state_bits) }
    first += share
  }

  rules
}

// Pushes the digits that a number's symbol leaves out, and returns that symbol.
inline fn put_value(edit writer: Writer, number: Int) -> Int {
  claim result == symbol_for(number) and 0 <= result < symbol_count
  claim pop_value(writer.stack(), result) == Popped { value: number, rest: (old writer).stack() }
  claim writer.stack().size >= (old writer).stack().size

  symbol = symbol_of(number)
  if number >= small_count {
    digits = number.bit_width() - 1
    prove (1 << digits) + Int(low_bits(u64(number), digits)) == number
    writer.push(low_bits(u64(number), digits), digits)
  }

  symbol
}

inline fn get_value(edit reader: Reader, symbol: Int) -> Int {
  claim if (old reader).is_inside() and pop_value((old reader).stack(), symbol) is some(top) {
    result == top.value and reader.has(top.rest)
  }

  if symbol < small_count { return symbol }
  digits = symbol - small_count + fewest_digits
  (1 << digits) + Int(reader.pop(digits))
}

fn get_shares(edit reader: Reader, state_bits: StateBits) -> List<Int> {
  spec whole = pop_shares((old reader).stack(), 1 << state_bits, symbol_count)
  claim if (old reader).is_inside() and whole is some(top) {
    succeeds and result == top.numbers and reader.has(top.rest)
  }

  var shares = List<Int>(), left: Int = 1 << state_bits
  while left > 0 {
    invariant if (old reader).is_inside() and whole is some(top) {
      reader.is_inside()
        and pop_shares(reader.stack(), left, symbol_count - shares.size) is some(later)
        and top.numbers == shares + later.numbers
        and top.rest == later.rest
    }

    share = reader.pop_number()
    if share > left or shares.size == symbol_count { fail Damage.corrupt }
    shares.push(share)
    left -= share
  }

  shares
}

fn steps_for(shares: [Int], state_bits: StateBits) -> [PackedStep; 1 << ans.max_state_bits] {
  claim every state in 0..1 << state_bits {
    move_from(state, shares, state_bits) == result[state].move()
  }

  var steps = [PackedStep {}; 1 << ans.max_state_bits]
  ans.each_step(shares, state_bits, (state, step) => {
    invariant every earlier in 0..state {
      move_from(earlier, shares, state_bits) == steps[earlier].move()
    }

    steps[state] = PackedStep {
      symbol: u8(step.symbol),
      bit_count: u8(step.bit_count),
      base: u16(step.base),
    }
  })

  steps
}

spec fn PackedStep.move(self) -> ans_format.Move {
  ans_format.Move { symbol: @symbol, bit_count: @bit_count, base: @base }
}

fn get_numbers(
  edit reader: Reader,
  count: Size,
  shares: [Int],
  state_bits: StateBits,
) -> List<Int> {
  spec whole = if bit_list.pop((old reader).stack(), state_bits) is some(first)
      and (old reader).is_inside() {
    pop_numbers(first.rest, shares, state_bits, first.value, count)
  } else {
    none
  }

  claim if whole is some(top) { succeeds and result == top.numbers and reader.has(top.rest) }

  steps = steps_for(shares, state_bits)
  var numbers = List.filled(count, 0), state = Int(reader.pop(state_bits))
  for i in 0..count {
    invariant if whole is some(top) {
      reader.is_inside()
        and pop_numbers(reader.stack(), shares, state_bits, state, count - i) is some(later)
        and top.numbers == numbers[..i] + later.numbers
        and top.rest == later.rest
    }

    prove if whole is not none { 0 <= state < 1 << state_bits } by {
      unfold move_from(state, shares, state_bits)
    }

    step = steps[state]
    state = Int(step.base) + Int(reader.pop(step.bit_count))
    numbers[i] = get_value(edit reader, step.symbol)
  }

  if state != 0 { fail Damage.corrupt }
  numbers
}
