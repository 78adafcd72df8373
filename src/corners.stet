// Codes one of the library's shapes by itself, so that a page can read just those that it uses.
//
// A corner is a dot where it and its three neighbors above and on the left have an odd number of
// black dots. An elected shape is smooth, so it has few. From the top of the stack, there are the
// shape's width and height less one, how many corners it has, and the gap before each, by rows.
import ./bit_stack { Reader, Writer }
import ./bitmap { Bitmap, first_dots }
import ./damage { Damage }
import ./marks { max_mark_side }

const side_bits = 8

expect max_mark_side == 1 << side_bits

pub fn encode(shape: Bitmap) -> List<u8> {
  require shape.width <= max_mark_side, shape.height <= max_mark_side

  var gaps = List<Int>(), next = 0
  for y in 0..shape.height {
    for x in 0..shape.width by 64 {
      upper = shape.window(x, y - 1) ^ shape.window(x - 1, y - 1)
      lower = shape.window(x, y) ^ shape.window(x - 1, y)
      var corners = ((upper ^ lower) & first_dots(min(shape.width - x, 64))).reverse_bits()
      while corners != 0 {
        position = y * shape.width + x + corners.trailing_zeros()
        gaps.push(position - next)
        next = position + 1
        corners &= corners - 1
      }
    }
  }

  var writer = Writer()
  for gap in reverse gaps { writer.push_number(gap) }
  writer.push_number(gaps.size)
  for side in [shape.height, shape.width] { writer.push(u64(side - 1), side_bits) }
  writer.finish()
}

// `bytes` may go on after the shape.
pub simd fn decode(bytes: [u8]) -> Bitmap {
  var reader = Reader(bytes)
  width = Int(reader.pop(side_bits)) + 1
  height = Int(reader.pop(side_bits)) + 1
  stride = (width + 63) / 64
  var words = List.filled(stride * height, u64(0)), next = 0
  for _ in 0..reader.pop_number() {
    position = next + reader.pop_number()
    if position >= width * height { fail Damage.corrupt }
    (x, y) = (Int(u32(position) % u32(width)), Int(u32(position) / u32(width)))

    // A corner flips every dot from it rightward, and later all of those below.
    words[y * stride + (x >> 6)] ^= u64.max_value() >> (x & 63)
    for column in (x >> 6) + 1..stride { words[y * stride + column] ^= u64.max_value() }
    next = position + 1
  }

  if reader.bits_left() < 0 { fail Damage.corrupt }
  for i in stride..words.size { words[i] ^= words[i - stride] }
  Bitmap.from_words(width, height, words)
}
