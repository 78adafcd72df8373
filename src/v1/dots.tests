import ./coder { Encoder, even_model }
import /src/drawing { Speckle, bitmap_by }

type Recorder { bits: List<(Context, Bit)> = [] }

Recorder is Sink {
  fn put(edit self, context: Context, bit: Bit) { @bits.push((context, bit)) }
}

// The plain version looks up each neighbor by itself. A round trip would still pass if `put` and
// `get` both used the wrong neighbors.
fn plain_bits(dots: Bitmap, overlay: Overlay?) -> List<(Context, Bit)> {
  var bits = List<(Context, Bit)>()
  for left in 0..dots.width by 56 {
    right = min(left + 56, dots.width)
    for y in 0..dots.height {
      for x in left..right {
        var seen = List<Bool>()
        if overlay is some(under) {
          for i in 0..9 {
            seen.push(under.shape.is_black(under.x + x + i % 3 - 1, under.y + y + i / 3 - 1))
          }
        }

        spans = if overlay is none {
          [(-2, -1, 2), (-1, -2, 2), (0, -3, -1)]
        } else {
          [(-2, 0, -1), (-1, -1, 1), (0, -2, -1)]
        }

        for (down, first, last) in spans {
          for at in x + first..=x + last { seen.push(at < right and dots.is_black(at, y + down)) }
        }

        var number = 0
        for is_black in seen { number = 2 * number + Int(is_black) }
        base = if overlay is none { contexts.lone_dots } else { contexts.matched_dots }
        bits.push((base + number, Int(dots.is_black(x, y))))
      }
    }
  }

  bits
}

test "each dot's context is the neighbors in the diagram" (
  mark: Speckle,
  other: Speckle,
  x: i8,
  y: i8,
) {
  (dots, shape) = (mark.bitmap(), other.bitmap())
  overlay = Overlay { shape, x, y: Int(y) / 16 }
  var lone = Recorder {}, matched = Recorder {}
  put_lone(edit lone, dots)
  put_matched(edit matched, dots, overlay)
  expect lone.bits == plain_bits(dots, none)
  expect matched.bits == plain_bits(dots, overlay)
}

test "dots come back, whatever shape they're predicted from" (
  mark: Speckle,
  other: Speckle,
  x: i8,
  y: i8,
) {
  (dots, shape) = (mark.bitmap(), other.bitmap())
  overlay = Overlay { shape, x, y: Int(y) / 16 }
  var encoder = Encoder(even_model())
  put_lone(edit encoder, dots)
  put_matched(edit encoder, dots, overlay)
  put_backdrop(edit encoder, dots)
  bytes = encoder.finish()

  var decoder = Decoder(even_model(), bytes)
  var copies = List.filled(3, Bitmap.blank(dots.width, dots.height))
  get_lone(edit decoder, edit copies[0])
  get_matched(edit decoder, edit copies[1], overlay)
  get_backdrop(edit decoder, edit copies[2])
  decoder.finish()
  expect copies == [dots, dots, dots]
}

test "a backdrop's repeated rows take one bit each, and come back" {
  frame = bitmap_by(112, 100, (x, y) => x is 0 | 55 | 56 | 111 or y is 0 | 99)
  var recorder = Recorder {}, encoder = Encoder(even_model())
  put_backdrop(edit recorder, frame)
  expect recorder.bits.size == 2 * 100 + 3 * 112

  put_backdrop(edit encoder, frame)
  bytes = encoder.finish()
  var decoder = Decoder(even_model(), bytes), restored = Bitmap.blank(112, 100)
  get_backdrop(edit decoder, edit restored)
  expect restored == frame
}
