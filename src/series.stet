// Codes a list of whole numbers, so that its common values are cheap. From the top of the stack:
//
//   how many numbers there are, and nothing more if that's none
//   each symbol's share of the states, until they add up
//   the first state, and then each number's bits
//
// A small number is a symbol by itself. A larger one's symbol says how many binary digits it has,
// and all but the first of those are stored as they are.
import leb128
import ./ans { Rule, StateBits }
import ./bit_stack { Reader, Writer, low_bits }
import ./damage { Damage }

const small_count = 192
const fewest_digits = 7  // after the first, in a number that isn't small
const symbol_count = small_count + bit_stack.max_count - fewest_digits

pub fn put(edit writer: Writer, numbers: [Int]) {
  if not numbers.is_empty() {
    var counts = [0; symbol_count]
    for number in numbers { counts[symbol_of(number)] += 1 }

    // A symbol that had every state would take no room, and `get` couldn't bound the list's size.
    if counts.has(numbers.size) { counts[Int(counts[0] > 0)] = 1 }

    last = counts.find_last_where(count => count > 0) else panic("there's a number")
    shares = ans.share_out(counts[..last + 1], state_bits_for(numbers.size))
    put_numbers(edit writer, numbers, shares)
    for share in reverse shares { writer.push_number(share) }
  }

  writer.push_number(numbers.size)
}

pub fn get(edit reader: Reader) -> List<Int> {
  count = reader.pop_number()
  if count == 0 { return [] }

  // A decoder can't pass through all of its states without popping a bit.
  if count >> ans.max_state_bits > reader.bits_left() { fail Damage.corrupt }

  state_bits = state_bits_for(count)
  var steps = [PackedStep {}; 1 << ans.max_state_bits]
  ans.each_step(get_shares(edit reader, state_bits), state_bits, (state, step) => {
    steps[state] = PackedStep {
      symbol: u8(step.symbol),
      bit_count: u8(step.bit_count),
      base: u16(step.base),
    }
  })

  var numbers = List.filled(count, 0), state = Int(reader.pop(state_bits))
  for edit number in numbers {
    step = steps[state]
    state = Int(step.base) + Int(reader.pop(step.bit_count))
    number = step.symbol
    if number >= small_count {
      digits = number - small_count + fewest_digits
      number = (1 << digits) + Int(reader.pop(digits))
    }
  }

  if state != 0 { fail Damage.corrupt }
  numbers
}

// Codes numbers that each are more than the last, by the gaps between them.
pub fn put_rising(edit writer: Writer, numbers: [Int]) {
  gaps = List.filled_by(numbers.size, i => numbers[i] - (numbers.get(i - 1) else -1) - 1)
  put(edit writer, gaps)
}

// Fails unless they're all below `limit`.
pub fn get_rising(edit reader: Reader, limit: Size) -> List<Int> {
  var numbers = get(edit reader), next = 0
  for edit number in numbers {
    number += next
    if number >= limit { fail Damage.corrupt }
    next = number + 1
  }

  numbers
}

// The numbers 0, -1, 1, -2, 2… are coded as 0, 1, 2, 3, 4…
pub inline fn from_signed(number: Int) -> Int { Int(leb128.zigzag(number)) }

pub inline fn to_signed(number: Int) -> Int { leb128.from_zigzag(u64(number)) }

data PackedStep { symbol: u8 = 0, bit_count: u8 = 0, base: u16 = 0 }

// There are always enough states for every symbol that occurs. More would fit the odds better, but
// take longer to set up.
fn state_bits_for(count: Size) -> StateBits {
  digits = count.bit_width()
  (if digits <= 8 { digits } else { max(digits - 3, 8) }).clamp(
    ans.min_state_bits, ans.max_state_bits,
  )
}

inline fn symbol_of(number: Int) -> Int {
  require 0 <= number < 1 << bit_stack.max_count

  if number < small_count { number } else { small_count + number.bit_width() - 1 - fewest_digits }
}

fn put_numbers(edit writer: Writer, numbers: [Int], shares: [Int]) {
  state_bits = state_bits_for(numbers.size)
  var states = [u16(0); 1 << ans.max_state_bits]
  ans.each_step(shares, state_bits, (state, step) => { states[step.rank] = u16(state) })

  var rules = [Rule {}; symbol_count], first_rank = 0
  for symbol, share in shares {
    if share > 0 { rules[symbol] = Rule(share, first_rank, state_bits) }
    first_rank += share
  }

  var state = 0
  for number in reverse numbers {
    if number >= small_count {
      digits = number.bit_width() - 1
      writer.push(low_bits(u64(number), digits), digits)
    }

    undoing = rules[symbol_of(number)].undo(state, state_bits)
    writer.push(undoing.bits, undoing.bit_count)
    state = states[undoing.rank]
  }

  writer.push(u64(state), state_bits)
}

fn get_shares(edit reader: Reader, state_bits: StateBits) -> List<Int> {
  var shares = List<Int>(), left: Int = 1 << state_bits
  while left > 0 {
    share = reader.pop_number()
    if share > left or shares.size == symbol_count { fail Damage.corrupt }
    shares.push(share)
    left -= share
  }

  shares
}
