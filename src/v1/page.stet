// The first version of the file for one page. The program only reads these now, and what writes
// them here and in the rest of this folder is kept for the tests. Inside its envelope, it has:
//
//   8 bytes    its library's fingerprint
//   varints    its width and height
//   the rest   its backdrop and then its lines of marks, coded from the library's priors
//
// A mark is coded as its shape's number, where that shape is placed, how far the mark's four edges
// are from the shape's, and every one of the mark's dots. One with no shape is coded as its size,
// its dots and its place.
import cursor
import leb128
import /src/bitmap { Bitmap, Side }
import ./coder { Decoder, Encoder, Sink }
import /src/damage { Damage }
import ./dots { Overlay }
import /src/envelope
import ./library { Library, get_shape, put_shape }
import /src/marks { Mark, max_mark_side }
import ./numbers

// A shape's number, and where on that shape a mark's top left corner falls.
pub data Match { shape: u32, x: i16, y: i16 }

// `marks` has each line's marks in turn, and `backdrop` has the rest of the page's ink.
pub data Layout { marks: List<Mark>, line_sizes: List<Int>, backdrop: Bitmap }

// `matches` has an item for each of the layout's marks.
pub fn encode(library: Library, layout: Layout, matches: [Match?]) -> List<u8> {
  var encoder = Encoder(library.model)
  put_ink(edit encoder, library.shapes, layout, matches)

  var contents = List<u8>()
  contents.put_le64(library.fingerprint)
  leb128.put(edit contents, u64(layout.backdrop.width))
  leb128.put(edit contents, u64(layout.backdrop.height))
  contents.append(encoder.finish())
  envelope.seal(:page, :first, contents)
}

pub fn decode(library: Library, file: [u8]) -> Bitmap {
  // A page is only ever decoded with the library that it names, and with its checksum intact.
  claim if succeeds {
    file.le64(envelope.header_size) == library.fingerprint and envelope.is_intact(file)
  }

  var header = cursor.new(envelope.open(:page, file).contents)
  fingerprint = header.le64() catch _ { fail Damage.corrupt }
  if fingerprint != library.fingerprint { fail Damage.wrong_library }
  width = get_side(edit header)
  height = get_side(edit header)
  if not dots.could_fit(width, height, header.remaining()) { fail Damage.corrupt }

  var decoder = Decoder(library.model, header.rest)
  var page = Bitmap.blank(width, height)
  var pen = Pen {}
  dots.get_backdrop(edit decoder, edit page)
  for _ in 0..numbers.get(edit decoder, :line_count) {
    for i in 0..=numbers.get(edit decoder, :line_size) {
      mark = get_mark(edit decoder, edit pen, i == 0, library.shapes)
      fits_across = 0 <= mark.x <= width - mark.dots.width
      if not (fits_across and 0 <= mark.y <= height - mark.dots.height) { fail Damage.corrupt }
      page.stamp(mark.dots, mark.x, mark.y)
    }
  }

  decoder.finish()
  page
}

pub fn put_ink<S: Sink>(edit sink: S, shapes: [Bitmap], layout: Layout, matches: [Match?]) {
  from shapes
  require matches.size == layout.marks.size

  dots.put_backdrop(edit sink, layout.backdrop)
  numbers.put(edit sink, :line_count, layout.line_sizes.size)
  var pen = Pen {}, first = 0
  for size in layout.line_sizes {
    numbers.put(edit sink, :line_size, size - 1)
    for i in first..first + size {
      put_mark(edit sink, edit pen, i == first, shapes, layout.marks[i], matches[i])
    }

    first += size
  }
}

fn get_side(edit header: cursor.Cursor) -> Side {
  number = header.varint_size() catch _ { fail Damage.corrupt }
  Side.of(number) else fail Damage.corrupt
}

fn put_mark<S: Sink>(
  edit sink: S,
  edit pen: Pen,
  starts_line: Bool,
  shapes: [Bitmap],
  mark: Mark,
  found: Match?,
) {
  from shapes

  chosen = found else {
    numbers.put(edit sink, :shape, 0)
    put_shape(edit sink, mark.dots)
    pen.put_place(edit sink, starts_line, mark.dots, mark.x, mark.y)
    return
  }

  (shape, x, y) = (shapes[chosen.shape], Int(chosen.x), Int(chosen.y))
  numbers.put(edit sink, :shape, Int(chosen.shape) + 1)
  pen.put_place(edit sink, starts_line, shape, mark.x - x, mark.y - y)
  numbers.put_signed(edit sink, :left_edge, x)
  numbers.put_signed(edit sink, :top_edge, y)
  numbers.put_signed(edit sink, :right_edge, x + mark.dots.width - shape.width)
  numbers.put_signed(edit sink, :bottom_edge, y + mark.dots.height - shape.height)
  dots.put_matched(edit sink, mark.dots, Overlay { shape, x, y })
}

fn get_mark(edit decoder: Decoder, edit pen: Pen, starts_line: Bool, shapes: [Bitmap]) -> Mark {
  from shapes

  number = numbers.get(edit decoder, :shape)
  if number == 0 {
    lone = get_shape(edit decoder)
    (x, y) = pen.get_place(edit decoder, starts_line, lone)
    return Mark { x, y, dots: lone }
  }

  shape = shapes.get(number - 1) else fail Damage.corrupt
  (left, top) = pen.get_place(edit decoder, starts_line, shape)
  x = numbers.get_signed(edit decoder, :left_edge)
  y = numbers.get_signed(edit decoder, :top_edge)
  width = shape.width + numbers.get_signed(edit decoder, :right_edge) - x
  height = shape.height + numbers.get_signed(edit decoder, :bottom_edge) - y
  if not (1 <= width <= max_mark_side and 1 <= height <= max_mark_side) { fail Damage.corrupt }

  var mark = Mark { x: left + x, y: top + y, dots: Bitmap.blank(width, height) }
  dots.get_matched(edit decoder, edit mark.dots, Overlay { shape, x, y })
  mark
}

// The middle of a letter's bottom edge. A typewriter spaces its letters' centers evenly, and stands
// most of them on one baseline.
data Foot { x: Int = 0, y: Int = 0 }

// Where the current line started, and its last three feet, with the latest first.
type Pen { line_start: Foot = Foot {}, recent: [Foot; 3] = [Foot {}; 3] }

// Returns what the next foot is measured from. The baseline is a median, so that it follows a
// sloping line and ignores a single descender.
fn Pen.origin(self, starts_line: Bool) -> Foot {
  if starts_line { return @line_start }
  (a, b, c) = (@recent[0].y, @recent[1].y, @recent[2].y)
  Foot { x: @recent[0].x, y: max(min(a, b), min(max(a, b), c)) }
}

fn Pen.move_to(edit self, starts_line: Bool, foot: Foot) {
  if starts_line { @line_start = foot }
  @recent = if starts_line { [foot; 3] } else { [foot, @recent[0], @recent[1]] }
}

fn Pen.put_place<S: Sink>(
  edit self,
  edit sink: S,
  starts_line: Bool,
  dots: Bitmap,
  x: Int,
  y: Int,
) {
  (origin, foot) = (@origin(starts_line), Foot { x: x + dots.width / 2, y: y + dots.height })
  numbers.put_signed(edit sink, if starts_line { :indent } else { :advance }, foot.x - origin.x)
  numbers.put_signed(edit sink, if starts_line { :line_feed } else { :drop }, foot.y - origin.y)
  @move_to(starts_line, foot)
}

// Returns the position of the top left corner of `dots`.
fn Pen.get_place(edit self, edit decoder: Decoder, starts_line: Bool, dots: Bitmap) -> (Int, Int) {
  var foot = @origin(starts_line)
  foot.x += numbers.get_signed(edit decoder, if starts_line { :indent } else { :advance })
  foot.y += numbers.get_signed(edit decoder, if starts_line { :line_feed } else { :drop })
  @move_to(starts_line, foot)
  (foot.x - dots.width / 2, foot.y - dots.height)
}
