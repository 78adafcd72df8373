// The file for one page. Inside its envelope, it has:
//
//   8 bytes    its library's fingerprint
//   varints    its width and height
//   the rest   a stack, and then any zeros that it takes to reach `least_size`
//
// From its top, the stack has a series of the library's shapes that the page uses, the placements
// of its marks, a bit that says whether a model of the page's own comes next, and its dots.
//
// The shapes are laid in their places to make a guide, which predicts the dots of their marks. A
// mark that has no shape has nothing under it, so it's predicted from its own dots.
import cursor
import leb128
import ./bit_stack { Reader, Writer }
import ./bitmap { Bitmap, Side }
import ./damage { Damage }
import ./envelope
import ./library { Library }
import ./model { Tally }
import ./nibbles { Nibbles }
import ./picture { Picture }
import ./placements { Lines }
import ./raster { Decoder, Encoder }
import ./series
import ./v1/page as v1

// `shapes` has the library's numbers for the page's shapes, in order. Each mark is placed by its
// shape's foot.
pub data Typing { shapes: List<Int> = [], lines: Lines = Lines {} }

// The middle of a shape's bottom edge. A typewriter spaces its letters' centers evenly, and stands
// most of them on one baseline.
pub fn foot_of(shape: Bitmap) -> (Int, Int) { (shape.width / 2, shape.height) }

// `shapes` are the page's own, as a placement numbers them.
pub fn guide(width: Side, height: Side, shapes: [Bitmap], lines: Lines) -> Picture {
  var picture = Picture.blank(width, height)
  for mark in lines.marks {
    shape = shapes.get(mark.shape) else fail Damage.corrupt
    (across, down) = foot_of(shape)
    picture.stamp(shape, mark.x - across, mark.y - down)
  }

  picture
}

// `encoder` has to be made from the library's model.
pub fn encode(shelf: Library, encoder: Encoder, page: Picture, typing: Typing) -> List<u8> {
  :current(stock) = shelf.contents else panic("pages are only coded with a new library")
  dots =
    nibbles.list(page, guide(page.width, page.height, stock.shapes(typing.shapes), typing.lines))
  var writer = with_best_model(encoder, dots)
  placements.put(edit writer, typing.lines)
  series.put_rising(edit writer, typing.shapes)
  var stack = writer.finish(), contents = List<u8>()
  stack.grow_to(least_size(page.width, page.height), 0)

  contents.put_le64(shelf.fingerprint)
  leb128.put(edit contents, u64(page.width))
  leb128.put(edit contents, u64(page.height))
  contents.append(stack)
  envelope.seal(:page, contents)
}

pub fn decode(shelf: Library, file: [u8]) -> Picture {
  // A page is only ever decoded with the library that it names, and with its checksum intact.
  tested claim if succeeds {
    file.le64(5) == shelf.fingerprint and envelope.is_intact(file)
  }

  var header = cursor.new(envelope.open(:page, file))
  fingerprint = header.le64() catch _ { fail Damage.corrupt }
  if fingerprint != shelf.fingerprint { fail Damage.wrong_library }
  match shelf.contents {
    :first_version(old) if envelope.is_first_version(file) => Picture.of(v1.decode(old, file))
    :current(stock) if not envelope.is_first_version(file) => get_page(stock, header)
    else => fail Damage.corrupt
  }
}

fn get_page(stock: library.Stock, take header: cursor.Cursor) -> Picture {
  width = get_side(edit header)
  height = get_side(edit header)
  if header.remaining() < least_size(width, height) { fail Damage.corrupt }

  var reader = Reader(header.rest)
  shapes = stock.shapes(series.get_rising(edit reader, stock.shape_count()))
  var page = guide(width, height, shapes, placements.get(edit reader, width, height))
  if reader.pop(1) == 1 {
    own = Decoder(model.get(edit reader))
    own.get(edit reader, edit page)
  } else {
    stock.decoder.get(edit reader, edit page)
  }

  reader.finish()
  page
}

fn get_side(edit header: cursor.Cursor) -> Side {
  number = header.varint_size() catch _ { fail Damage.corrupt }
  Side.of(number) else fail Damage.corrupt
}

// A blank page takes no bits, so without this a tiny file could claim any amount of memory.
fn least_size(width: Side, height: Side) -> Size { width.ceil_div(56) * height / 8192 }

// Typing takes little more than a bit for each busy nibble. A page that takes over two is unlike
// the library's sample, and may do better with a model of its own.
fn with_best_model(encoder: Encoder, dots: Nibbles) -> Writer {
  var shared = Writer()
  encoder.put(edit shared, dots)
  shared.push(0, 1)
  if shared.bit_count() <= 2 * dots.contexts.size + 8192 { return shared }

  odds = Tally.of(dots).model()
  var own = Writer()
  Encoder(odds).put(edit own, dots)
  model.put(edit own, odds)
  own.push(1, 1)
  if own.bit_count() < shared.bit_count() { own } else { shared }
}
