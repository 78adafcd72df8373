// A stack of bits as a plain list, with its top first. Only claims use this. Each function says
// what a reader finds on top of a stack, so a writer's claim and a reader's make a round trip.

// What was on top of a stack, and the bits under it.
pub spec data Popped { value: Int, rest: List<Bool> }

pub spec fn is_set(word: u64, position: Int) -> Bool {
  0 <= position < 64 and (word >> position) & 1 == 1
}

// A number's lowest bit is on top.
pub spec fn value_of(bits: [Bool]) -> Int {
  claim result >= 0

  if bits.size == 0 { 0 } else { Int(bits[0]) + 2 * value_of(bits[1..]) }
}

pub spec fn pop(stack: [Bool], count: Int) -> Popped? {
  opaque

  claim if result is some(top) {
    top.value >= 0 and top.rest.size == stack.size - count and count >= 0
  }

  if not (0 <= count <= stack.size) { return none }
  Popped { value: value_of(stack[..count]), rest: stack[count..] }
}

// Elias's gamma code has a zero for each binary digit after the first, a one, and those digits.
pub spec fn pop_number(stack: [Bool]) -> Popped? {
  opaque

  claim if result is some(top) { top.value >= 0 }

  digits = try stack.find_where(bit => bit)
  if digits >= 56 { return none }
  low = try pop(stack[digits + 1..], digits)
  Popped { value: (1 << digits) + low.value - 1, rest: low.rest }
}

pub spec fn bit_in(bytes: [u8], position: Int) -> Bool {
  0 <= position < 8 * bytes.size and is_set(bytes[position / 8], position % 8)
}

pub spec fn bits_from(bytes: [u8], position: Int) -> [Bool] {
  range_list(position, 8 * bytes.size).map(at => bit_in(bytes, at))
}

// In a file, a stack's top is marked by the lowest one in its first byte.
pub spec fn stack_in(bytes: [u8]) -> List<Bool>? {
  opaque

  if bytes.size == 0 or bytes[0] == 0 { return none }
  bits_from(bytes, bytes[0].trailing_zeros() + 1)
}

pub proof fn value_of_word(bits: [Bool], word: u64) {
  require bits.size < 64, word >> bits.size == 0
  require every i in 0..bits.size { bits[i] == is_set(word, i) }
  decreases bits.size

  claim value_of(bits) == word

  if bits.size > 0 { value_of_word(bits[1..], word >> 1) }
}
