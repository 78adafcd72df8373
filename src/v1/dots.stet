// Codes a bitmap's dots, each in the context of its neighbors. `?` is the dot that's being coded.
//
//   on its own        with a shape: the mark     and the shape
//     . # # # #                . # # #             # # #
//     # # # # #                # # ?               # # #
//   # # # ?                                        # # #
//
// A shape only supplies contexts, so a poor one costs room but can never change a dot.
//
// A bitmap is coded in strips, from left to right, and each strip from the top down. That way, a
// row and its neighbors each fit in one word. Dots to the right of the strip count as white.
import /src/bitmap { Bitmap, first_dots }
import ./coder { Decoder, Sink }
import ./contexts { Bit, Context }

const strip_width = 56
const margin = 3  // A row's window starts this many dots to the left of its strip.

type DotCount = Int where 1 <= it <= strip_width

// The windows on the two rows above, and the dots in this row's margin as a number.
data Known { two_above: u64, above: u64, before: u64 }

trait Predictor {
  // Moves to the dot at (x, y), which starts a row of a strip.
  start_row(edit self, x: Int, y: Int, known: Known)
  context(self) -> Context

  // Moves past a dot.
  step(edit self, dot: Bit)
}

// Predicts a dot from the bitmap's own dots.
type Lone { two_above: u64 = 0, above: u64 = 0, before: u64 = 0 }

Lone is Predictor {
  inline fn start_row(edit self, _x: Int, _y: Int, known: Known) {
    @two_above = known.two_above <<% (margin - 1)
    @above = known.above <<% (margin - 2)
    @before = known.before
  }

  inline fn context(self) -> Context {
    contexts.lone_dots + Int((@two_above >> 60) * 256 + (@above >> 59) * 8 + (@before & 7))
  }

  inline fn step(edit self, dot: Bit) {
    @two_above = @two_above <<% 1
    @above = @above <<% 1
    @before = (@before <<% 1) | u64(dot)
  }
}

// A shape, and where on it the mark's top left corner falls.
pub data Overlay { shape: read Bitmap, x: Int, y: Int }

// Predicts a dot from a shape too.
type Matched { overlay: Overlay, shape_rows: [u64; 3] = [0; 3], above: u64 = 0, before: u64 = 0 }

Matched is Predictor {
  inline fn start_row(edit self, x: Int, y: Int, known: Known) {
    for i in 0..3 {
      @shape_rows[i] = @overlay.shape.window(@overlay.x + x - 1, @overlay.y + y - 1 + i)
    }

    @above = known.above <<% (margin - 1)
    @before = known.before
  }

  inline fn context(self) -> Context {
    shape = (@shape_rows[0] >> 61) * 64 + (@shape_rows[1] >> 61) * 8 + (@shape_rows[2] >> 61)
    contexts.matched_dots + Int(shape * 32 + (@above >> 61) * 4 + (@before & 3))
  }

  inline fn step(edit self, dot: Bit) {
    for i in 0..3 { @shape_rows[i] = @shape_rows[i] <<% 1 }
    @above = @above <<% 1
    @before = (@before <<% 1) | u64(dot)
  }
}

pub fn put_lone<S: Sink>(edit sink: S, dots: Bitmap) { put(edit sink, dots, Lone {}, false) }

pub fn put_matched<S: Sink>(edit sink: S, dots: Bitmap, overlay: Overlay) {
  from overlay

  put(edit sink, dots, Matched { overlay }, false)
}

// A backdrop is mostly empty, so each row starts with a bit that says whether it repeats the last.
pub fn put_backdrop<S: Sink>(edit sink: S, dots: Bitmap) { put(edit sink, dots, Lone {}, true) }

// These three paint on a blank bitmap of the size that was put.
pub fn get_lone(edit decoder: Decoder, edit dots: Bitmap) {
  get(edit decoder, edit dots, Lone {}, false)
}

pub fn get_matched(edit decoder: Decoder, edit dots: Bitmap, overlay: Overlay) {
  from overlay

  get(edit decoder, edit dots, Matched { overlay }, false)
}

pub fn get_backdrop(edit decoder: Decoder, edit dots: Bitmap) {
  get(edit decoder, edit dots, Lone {}, true)
}

// Whether so many bytes could hold a bitmap of this size. Each row of each strip takes at least one
// bit, so a decoder can refuse an impossible size before it allocates anything.
pub fn could_fit(width: bitmap.Side, height: bitmap.Side, byte_count: Size) -> Bool {
  width.ceil_div(strip_width) * height / coder.max_bits_per_byte <= byte_count
}

inline fn put<S: Sink, P: Predictor>(
  edit sink: S,
  dots: Bitmap,
  take predictor: P,
  skips_repeats: Bool,
) {
  for x in 0..dots.width by strip_width {
    count = DotCount(min(dots.width - x, strip_width))
    var two_above = u64(0), above = u64(0)
    for y in 0..dots.height {
      row = dots.window(x - margin, y) & first_dots(margin + count)
      is_repeat = skips_repeats and row <<% margin == above <<% margin
      if skips_repeats { sink.put(repeat_context(two_above, above), Int(is_repeat)) }
      if not is_repeat {
        predictor.start_row(x, y, Known { two_above, above, before: row >> (64 - margin) })
        var rest = row <<% margin
        for _ in 0..count {
          dot = Int(rest >> 63)
          sink.put(predictor.context(), dot)
          predictor.step(dot)
          rest = rest <<% 1
        }
      }

      (two_above, above) = (above, row)
    }
  }
}

inline fn get<P: Predictor>(
  edit decoder: Decoder,
  edit dots: Bitmap,
  take predictor: P,
  skips_repeats: Bool,
) {
  for x in 0..dots.width by strip_width {
    count = DotCount(min(dots.width - x, strip_width))
    var two_above = u64(0), above = u64(0)
    for y in 0..dots.height {
      before = if x == 0 { 0 } else { dots.window(x - margin, y) >> (64 - margin) }
      var found = u64(0)
      if skips_repeats and decoder.get(repeat_context(two_above, above)) == 1 {
        found = above <<% margin
      } else {
        predictor.start_row(x, y, Known { two_above, above, before })
        for _ in 0..count {
          dot = decoder.get(predictor.context())
          predictor.step(dot)
          found = (found <<% 1) | u64(dot)
        }

        found = found <<% (64 - count)
      }

      if found != 0 { dots.paint(x, y, found) }
      (two_above, above) = (above, (before << (64 - margin)) | (found >> margin))
    }
  }
}

inline fn repeat_context(two_above: u64, above: u64) -> Context {
  contexts.repeated_rows + if above == 0 { 0 } else if above == two_above { 1 } else { 2 }
}
