// Codes one of the library's shapes by itself, so that a page can read just those that it uses.
//
// From the top of its stack, there are the shape's width and height less one, and then all of its
// nibbles by rows, in one lane. A nibble's context is the six dots above it and the six above
// those.
import ./bit_stack { Reader, Writer }
import ./bitmap { Bitmap }
import ./damage { Damage }
import ./marks { max_mark_side }
import ./nibbles { Nibbles, Outcome }
import ./raster { Decoder, Encoder }

const side_bits = 8

expect max_mark_side == 1 << side_bits

// Takes two windows that start a dot to the left of the nibble. No nibble of a page has one of
// these contexts.
inline fn context_of(above: u64, two_above: u64) -> u16 {
  u16(0x8001 | ((above >> 58) << 8) | ((two_above >> 58) << 1))
}

// A window has room for this many dots, and one on each side.
const span = 60

pub fn list(shape: Bitmap) -> Nibbles {
  var contexts = List<u16>(), outcomes = List<Outcome>()
  var last = u8(0)
  for y in 0..shape.height {
    for x in 0..shape.width by span {
      (row, above, two_above) =
        (shape.window(x, y), shape.window(x - 1, y - 1), shape.window(x - 1, y - 2))
      for at in 0..min(shape.width - x, span) by 4 {
        last = ((last <<% 4) | u8(row <<% at >> 60)) & 31
        contexts.push(context_of(above <<% at, two_above <<% at))
        outcomes.push(last)
      }
    }

    last = 0
  }

  Nibbles { contexts, outcomes, surprise_gaps: [] }
}

pub fn encode(encoder: Encoder, shape: Bitmap) -> List<u8> {
  require shape.width <= max_mark_side, shape.height <= max_mark_side

  var writer = Writer()
  encoder.put_lane(edit writer, list(shape))
  for side in [shape.height, shape.width] { writer.push(u64(side - 1), side_bits) }
  writer.finish()
}

// `bytes` may go on after the shape.
pub simd fn decode(decoder: Decoder, bytes: [u8]) -> Bitmap {
  var reader = Reader(bytes)
  width = Int(reader.pop(side_bits)) + 1
  height = Int(reader.pop(side_bits)) + 1
  var shape = Bitmap.blank(width, height), lane = raster.Lane(edit reader)
  for y in 0..height {
    lane.start_row()
    for x in 0..width by span {
      (above, two_above) = (shape.window(x - 1, y - 1), shape.window(x - 1, y - 2))
      count = min(width - x, span)
      var row = u64(0)
      for at in 0..count by 4 {
        nibble =
          decoder.get_next(edit reader, edit lane, context_of(above <<% at, two_above <<% at))
        row |= u64(nibble) << (60 - at)
      }

      shape.paint(x, y, row & bitmap.first_dots(count))
    }
  }

  if reader.bits_left() < 0 or not lane.is_at_end() { fail Damage.corrupt }
  shape
}
