// Bits that are read back in the opposite order to that in which they were written, which is what
// the coders that use ans.stet need. In the file, the last bits to be pushed come first, from the
// low end of each byte.
import ./bit_list { Popped, bit_in, bits_from, is_set, stack_in }
import ./damage { Damage }

// This many bits can be moved by one load or store, wherever they start in a byte.
pub const max_count = 56

pub type Count = Int where 0 <= it <= max_count

pub inline fn low_bits(word: u64, count: Int) -> u64 {
  require 0 <= count < 64

  word & ((u64(1) << count) - 1)
}

// Only the first `size` of the bytes are in use. The bits that don't yet fill one are at the low
// end of `pending`.
pub type Writer { bytes: List<u8> = [], size: Size = 0, pending: u64 = 0, pending_count: Int = 0 }
  where 0 <= pending_count < 8
  claim @size <= @bytes.size

// Counts from the bottom of the stack.
spec fn Writer.bit(self, number: Int) -> Bool {
  if 0 <= number < 8 * min(@size, @bytes.size) {
    is_set(@bytes[number / 8], 7 - number % 8)
  } else {
    is_set(@pending, @height() - 1 - number)
  }
}

spec fn Writer.height(self) -> Int { 8 * @size + @pending_count }

pub spec fn Writer.stack(self) -> [Bool] {
  opaque

  claim result.size == @height()

  range_list(0, @height()).map(depth => @bit(@height() - 1 - depth))
}

pub fn Writer.new() -> Writer {
  claim result.stack().size == 0

  Writer {}
}

pub inline fn Writer.push(edit self, bits: u64, count: Count) {
  require bits >> count == 0

  claim bit_list.pop(@stack(), count) == Popped { value: bits, rest: (old self).stack() }
  claim @stack().size == (old self).stack().size + count and @stack()[count..] == (old self).stack()
  claim every i in 0..count { @stack()[i] == is_set(bits, i) }

  @append(bits, count)
  proof { bit_list.value_of_word(@stack()[..count], bits) }
}

inline fn Writer.append(edit self, bits: u64, count: Count) {
  proved require bits >> count == 0

  claim @height() == (old self).height() + count
  claim every number in 0..(old self).height() { @bit(number) == (old self).bit(number) }
  claim every i in 0..count { @bit(@height() - 1 - i) == is_set(bits, i) }

  if @size + 8 > @bytes.size { @bytes.grow_by(@size / 2 + 64, 0) }
  total = @pending_count + count
  @pending = (@pending <<% count) | bits
  @bytes.store_be64(@size, @pending.rotate_right(total))
  proof {
    shifted_in(old @pending, bits, count)
    prove every k in 0..total {
      is_set(@bytes[@size + k / 8], 7 - k % 8) == is_set(@pending, total - 1 - k)
    } by {
      stored_bit(@bytes, @size, @pending, total, k)
    }
  }

  @size += total >> 3
  @pending_count = total & 7
}

// Pushes some pieces, from the last. Each has its count in its lowest byte, and its bits above
// that.
pub simd fn Writer.push_all(edit self, pieces: [u64]) {
  @bytes.grow_to(@size + 8 * pieces.size + 8, 0)
  edit out = @bytes[..]
  var size = @size, pending = @pending, count = @pending_count
  for piece in reverse pieces {
    added = Count(Int(piece & 255))
    pending = (pending <<% added) | (piece >> 8)
    count += added
    out.store_be64(size, pending.rotate_right(count))
    size += count >> 3
    count &= 7
  }

  (@size, @pending, @pending_count) = (size, pending, count)
}

// Pushes a number in Elias's gamma code, which is shortest for small ones.
pub fn Writer.push_number(edit self, number: Int) {
  require 0 <= number < (1 << max_count) - 1

  claim bit_list.pop_number(@stack()) == Popped { value: number, rest: (old self).stack() }
  claim @stack().size > (old self).stack().size

  digits = (number + 1).bit_width() - 1
  @push(low_bits(u64(number + 1), digits), digits)
  spec under = @stack()
  @push(u64(1) << digits, digits + 1)
  proof {
    prove (1 << digits) + Int(low_bits(u64(number + 1), digits)) == number + 1
    prove every i in 0..digits + 1 { @stack()[i] == (i == digits) }
    prove @stack().find_where(bit => bit) == digits
  }
}

pub fn Writer.bit_count(self) -> Int { 8 * @size + @pending_count }

// A one marks the top of the stack, and zeros fill the rest of its byte.
pub fn Writer.finish(take self) -> List<u8> {
  claim stack_in(result) == (old self).stack()

  count = 8 - @pending_count
  @push(u64(1) << (count - 1), count)
  spec full = self
  var bytes = take @bytes
  bytes.truncate(@size)
  bytes.reverse()
  proof {
    prove full.pending_count == 0 and bytes.size == full.size
    lowest_one(bytes[0], count - 1)
    prove bits_from(bytes, count) == full.stack()[count..]
  }

  bytes
}

// Past the end of its bytes, a reader finds zeros, and `finish` then fails.
pub type Reader { bytes: [u8], position: Size }

pub spec fn Reader.stack(self) -> [Bool] {
  opaque

  claim result.size == max(8 * @bytes.size - @position, 0)

  bits_from(@bytes, @position)
}

// Whether it hasn't gone past the end, and has just these bits left.
pub spec fn Reader.has(self, stack: [Bool]) -> Bool { @is_inside() and @stack() == stack }

pub spec fn Reader.is_inside(self) -> Bool { @position <= 8 * @bytes.size }

pub fn Reader.new(bytes: [u8]) -> Reader {
  claim if stack_in(bytes) is some(stack) { succeeds and result.has(stack) }

  first = bytes.first() else fail Damage.corrupt
  if first == 0 { fail Damage.corrupt }
  Reader { bytes, position: first.trailing_zeros() + 1 }
}

// Returns a word that has at least the next `max_count` bits, from its low end.
pub inline fn Reader.peek(self) -> u64 {
  claim every i in 0..max_count { is_set(result, i) == bit_in(@bytes, @position + i) }

  at = @position >> 3
  word = @bytes.le64(at) else @bytes[min(at, @bytes.size)..].load_le64_padded()
  prove every k in 0..8 { u8.wrap(word >> (8 * k)) == (@bytes.get(at + k) else 0) }

  word >> (@position & 7)
}

pub inline fn Reader.skip(edit self, count: Count) {
  claim if count <= (old self).stack().size { @stack() == (old self).stack()[count..] }
  claim if (old self).is_inside() and count <= (old self).stack().size { @is_inside() }

  @position += count
}

pub inline fn Reader.pop(edit self, count: Count) -> u64 {
  claim if (old self).is_inside() and bit_list.pop((old self).stack(), count) is some(top) {
    result == top.value and @has(top.rest)
  }

  bits = low_bits(@peek(), count)
  proof if count <= @stack().size { bit_list.value_of_word(@stack()[..count], bits) }

  @skip(count)
  bits
}

pub inline fn Reader.pop_number(edit self) -> Size {
  claim if (old self).is_inside() and bit_list.pop_number((old self).stack()) is some(top) {
    succeeds and result == top.value and @has(top.rest)
  }

  digits = @peek().trailing_zeros()
  proof if @stack().find_where(bit => bit) is some(first) and first < max_count {
    unfold @stack()
    prove every i in 0..first + 1 { is_set(@peek(), i) == (i == first) }
  }

  if digits >= max_count { fail Damage.corrupt }
  @skip(digits + 1)
  (1 << digits) + Int(@pop(digits)) - 1
}

pub fn Reader.bits_left(self) -> Int {
  claim if @is_inside() { result == @stack().size }

  8 * @bytes.size - @position
}

// Fails unless the bits ended with a byte, and only zeros follow it.
pub fn Reader.finish(self) {
  claim if @has([]) { succeeds }

  if @bits_left() < 0 or @position % 8 != 0 { fail Damage.corrupt }
  if @bytes[@position / 8..].any(byte => byte != 0) { fail Damage.corrupt }
}

proof fn shifted_in(pending: u64, bits: u64, count: Count) {
  require bits >> count == 0

  claim every i in 0..64 {
    is_set((pending <<% count) | bits, i)
      == if i < count { is_set(bits, i) } else { is_set(pending, i - count) }
  }
}

proof fn stored_bit(bytes: [u8], at: Int, pending: u64, total: Int, k: Int) {
  require 0 <= at, at + 8 <= bytes.size, 0 <= k < total < 64
  require bytes.load_be64(at) == pending.rotate_right(total)

  claim is_set(bytes[at + k / 8], 7 - k % 8) == is_set(pending, total - 1 - k)

  word = bytes.load_be64(at)
  prove is_set(word, 63 - k) == is_set(pending, total - 1 - k)
  prove bytes[at + k / 8] == u8.wrap(word >> (8 * (7 - k / 8)))
  bit_of_byte(word, 63 - k)
}

proof fn bit_of_byte(word: u64, i: Int) {
  require 0 <= i < 64

  claim is_set(word, i) == is_set(u8.wrap(word >> (8 * (i / 8))), i % 8)
}

proof fn lowest_one(word: u64, position: Int) {
  require 0 <= position < 64
  require every i in 0..position + 1 { is_set(word, i) == (i == position) }

  claim word.trailing_zeros() == position
}
