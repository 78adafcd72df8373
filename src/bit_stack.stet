// Bits that are read back in the opposite order to that in which they were written, which is what
// the coders that use ans.stet need. In the file, the last bits to be pushed come first, from the
// low end of each byte.
import ./damage { Damage }

// This many bits can be moved by one load or store, wherever they start in a byte.
pub const max_count = 56

pub type Count = Int where 0 <= it <= max_count

pub inline fn low_bits(word: u64, count: Int) -> u64 {
  require 0 <= count < 64

  word & ((u64(1) << count) - 1)
}

// Only the first `size` of the bytes are in use. The bits that don't yet fill one are at the low
// end of `pending`.
pub type Writer { bytes: List<u8> = [], size: Size = 0, pending: u64 = 0, pending_count: Int = 0 }
  where 0 <= pending_count < 8

pub fn Writer.new() -> Writer { Writer {} }

pub inline fn Writer.push(edit self, bits: u64, count: Count) {
  require bits >> count == 0

  if @size + 8 > @bytes.size { @bytes.grow_by(@size / 2 + 64, 0) }
  total = @pending_count + count
  @pending = (@pending <<% count) | bits
  @bytes.store_be64(@size, @pending.rotate_right(total))
  @size += total >> 3
  @pending_count = total & 7
}

// Pushes some pieces, from the last. Each has its count in its lowest byte, and its bits above
// that.
pub simd fn Writer.push_all(edit self, pieces: [u64]) {
  @bytes.grow_to(@size + 8 * pieces.size + 8, 0)
  edit out = @bytes[..]
  var size = @size, pending = @pending, count = @pending_count
  for piece in reverse pieces {
    added = Count(Int(piece & 255))
    pending = (pending <<% added) | (piece >> 8)
    count += added
    out.store_be64(size, pending.rotate_right(count))
    size += count >> 3
    count &= 7
  }

  (@size, @pending, @pending_count) = (size, pending, count)
}

// Pushes a number in Elias's gamma code, which is shortest for small ones.
pub fn Writer.push_number(edit self, number: Int) {
  require 0 <= number < (1 << max_count) - 1

  digits = (number + 1).bit_width() - 1
  @push(low_bits(u64(number + 1), digits), digits)
  @push(u64(1) << digits, digits + 1)
}

pub fn Writer.bit_count(self) -> Int { 8 * @size + @pending_count }

// A one marks the top of the stack, and zeros fill the rest of its byte.
pub fn Writer.finish(take self) -> List<u8> {
  count = 8 - @pending_count
  @push(u64(1) << (count - 1), count)
  @bytes.truncate(@size)
  @bytes.reverse()
  take @bytes
}

// Past the end of its bytes, a reader finds zeros, and `finish` then fails.
pub type Reader { bytes: [u8], position: Size }

pub fn Reader.new(bytes: [u8]) -> Reader {
  first = bytes.first() else fail Damage.corrupt
  if first == 0 { fail Damage.corrupt }
  Reader { bytes, position: first.trailing_zeros() + 1 }
}

// Returns a word that has at least the next `max_count` bits, from its low end.
pub inline fn Reader.peek(self) -> u64 {
  at = @position >> 3
  word = @bytes.le64(at) else @bytes[min(at, @bytes.size)..].load_le64_padded()
  word >> (@position & 7)
}

pub inline fn Reader.skip(edit self, count: Count) { @position += count }

pub inline fn Reader.pop(edit self, count: Count) -> u64 {
  bits = low_bits(@peek(), count)
  @skip(count)
  bits
}

pub inline fn Reader.pop_number(edit self) -> Size {
  digits = @peek().trailing_zeros()
  if digits >= max_count { fail Damage.corrupt }
  @skip(digits + 1)
  (1 << digits) + Int(@pop(digits)) - 1
}

pub fn Reader.bits_left(self) -> Int { 8 * @bytes.size - @position }

// Fails unless the bits ended with a byte, and only zeros follow it.
pub fn Reader.finish(self) {
  if @bits_left() < 0 or @position % 8 != 0 { fail Damage.corrupt }
  if @bytes[@position / 8..].any(byte => byte != 0) { fail Damage.corrupt }
}
