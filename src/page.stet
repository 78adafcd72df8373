// The file for one page. Inside its envelope, it has:
//
//   8 bytes         its library's fingerprint
//   8 bytes         its number in the library's roster, if that has one
//   varints         its width and height
//   varint, bytes   a stack about the whole page
//   the rest        a stack for each band's dots, and any zeros that it takes to reach `least_size`
//
// From its top, the first stack has a series of the library's shapes that the page uses, the
// placements of its marks, a bit that says whether a model of the page's own comes next, and a
// series of where each band's stack starts. A band is some of the page's rows. Bands fit in a
// processor's cache, and can be decoded at the same time.
//
// The shapes are laid in their places to make a guide, which predicts the dots of their marks. A
// mark that has no shape has nothing under it, so it's predicted from its own dots.
import cursor
import leb128
import ./area { Area }
import ./bit_stack { Reader, Writer }
import ./bitmap { Bitmap, Side }
import ./damage { Damage }
import ./envelope
import ./library { Library, Stock }
import ./marks { max_mark_side }
import ./model { Tally }
import ./nibbles { Nibbles }
import ./picture { Picture }
import ./placements { Lines, Placement }
import ./raster { Decoder, Encoder }
import ./roster { Entry }
import ./series
import ./v1/page as v1
import ./version

// Where the first two fields are in the file.
const fingerprint_at = envelope.header_size
const fingerprint_size = 8
const number_at = fingerprint_at + fingerprint_size
const number_size = 8

// `shapes` has the library's numbers for the page's shapes, in order. Each mark is placed by its
// shape's foot.
pub data Typing { shapes: List<Int> = [], lines: Lines = Lines {} }

// The library's number for each mark's shape.
pub spec fn shapes_used(shapes: [Int], marks: [Placement]) -> [Int] {
  marks.map(mark => shapes.get(mark.shape) else -1)
}

// The middle of a shape's bottom edge. A typewriter spaces its letters' centers evenly, and stands
// most of them on one baseline.
pub fn foot_of(shape: Bitmap) -> (Int, Int) { (shape.width / 2, shape.height) }

// Passes on each band's nibbles. `shapes` are the page's own, as a placement numbers them.
pub fn each_band(page: Picture, shapes: [Bitmap], lines: Lines, visit: fn(Nibbles)) {
  var guide = List<u8>()
  for number, rows in page.rows().chunks(band_size(page.area())).list() {
    band = band_of(page.area(), number)
    guide.clear()
    guide.grow_to(rows.size, 0)
    band.lay_shapes(edit guide, shapes, lines)
    visit(nibbles.list(band.area, rows, guide))
  }
}

// `encoder` has to be made from the library's model.
pub fn encode(
  library: Library,
  encoder: Encoder,
  number: Size,
  page: Picture,
  typing: Typing,
) -> List<u8> {
  claim if succeeds { result.le64(number_at) == u64(number) }

  :stock(stock) = library.contents else panic("pages are only coded with a new library")
  var dots = with_best_model(encoder, page, stock.shapes(typing.shapes), typing.lines)
  placements.put(edit dots.writer, typing.lines)
  series.put_rising(edit dots.writer, typing.shapes)
  dots.bands.grow_to(least_size(page.area()), 0)

  var contents = List<u8>()
  contents.put_le64(library.fingerprint)
  contents.put_le64(u64(number))
  leb128.put(edit contents, u64(page.width))
  leb128.put(edit contents, u64(page.height))
  cursor.put_length_prefixed(edit contents, (take dots.writer).finish())
  contents.extend(dots.bands)
  envelope.seal(:page, version.latest_for_pages, contents)
}

pub fn decode(library: Library, file: [u8]) -> Picture {
  // A page is only ever decoded with the library that it names, and with its checksum intact.
  claim if succeeds {
    file.le64(fingerprint_at) == library.fingerprint and envelope.is_intact(file)
  }

  // Its dots are those that the library lists under its number.
  claim if succeeds and library.roster is not none {
    entry_for(library, file) is some(entry) and entry.digest == roster.digest_of(result)
  }

  opened = envelope.open(:page, file)
  fingerprint = opened.contents.le64(0) else fail Damage.corrupt
  if fingerprint != library.fingerprint { fail Damage.wrong_library }
  if opened.version.has_stock != library.version.has_stock { fail Damage.corrupt }
  page = match library.contents {
    :v1(old) => Picture.of(v1.decode(old, file))
    :stock(stock) => get_page(stock, body_of(library, opened.contents) else fail Damage.corrupt)
  }

  // Other archives can have the same fingerprint, as all those of blank pages do.
  if library.roster is not none and entry_for(library, file)?.digest != roster.digest_of(page) {
    fail Damage.not_listed
  }

  page
}

// Returns what the library lists under the number that's in a page's file. Only `decode` shows that
// the file does hold that page.
pub fn entry_for(library: Library, file: [u8]) -> read Entry? {
  some(entries) = library.roster else return none
  entries.get(try Int.of(try file.le64(number_at)))
}

// Returns a page's contents from its width on.
fn body_of(library: Library, contents: [u8]) -> [u8]? {
  start = fingerprint_size + if library.version.has_roster { number_size } else { 0 }
  contents.slice(start, contents.size)
}

// `extract` decodes just the shapes that its page uses, where `unpack` and pack's check load them
// all. It can't refuse a page that they accept, or give another.
pub proof fn loading_keeps_pages(whole: Library, lazy: Library, file: [u8]) {
  require whole.is_loaded_copy_of(lazy)

  claim if decode(whole, file) returns _ { not (decode(lazy, file) fails _) }
  claim if decode(whole, file) returns page and decode(lazy, file) returns same { same == page }

  unfold decode
  if whole.contents is :stock(a)
      and lazy.contents is :stock(b)
      and envelope.open(:page, file) returns opened
      and body_of(whole, opened.contents) is some(body) {
    loading_keeps_dots(a, b, body)
  }
}

proof fn loading_keeps_dots(whole: Stock, lazy: Stock, contents: [u8]) {
  require identical(whole.coded, lazy.coded)

  claim if get_page(whole, contents) returns _ { not (get_page(lazy, contents) fails _) }
  claim if get_page(whole, contents) returns page and get_page(lazy, contents) returns same {
    same == page
  }

  if get_head(whole.shape_count(), contents) returns head
      and whole.shapes(head.typing.shapes) returns shapes {
    prove every number in head.typing.shapes { lazy.coded.shape(number) is not none }
    if lazy.shapes(head.typing.shapes) returns same { prove identical(same, shapes) }
  }
}

// The start of a page's file, as far as its placements.
data Head { area: Area, typing: Typing, reader: Reader, bands: [u8] }

fn get_head(shape_count: Size, contents: [u8]) -> Head {
  claim if succeeds { result.bands.size >= least_size(result.area) }

  var header = cursor.new(contents)
  area = Area { width: get_side(edit header), height: get_side(edit header) }
  stack = header.length_prefixed() catch _ { fail Damage.corrupt }
  bands = header.rest
  if bands.size < least_size(area) { fail Damage.corrupt }

  var reader = Reader(stack)
  shapes = series.get_rising(edit reader, shape_count)
  lines = placements.get(edit reader, area.width, area.height)
  if lines.marks.any(mark => mark.shape >= shapes.size) { fail Damage.corrupt }
  Head { area, typing: Typing { shapes, lines }, reader, bands }
}

// Returns the placements that `decode` reads from a file, or none if it's damaged or in the first
// version.
pub fn typing_in(library: Library, file: [u8]) -> Typing? {
  :stock(stock) = library.contents else return none
  opened = envelope.open(:page, file) catch _ { return none }
  head = get_head(stock.shape_count(), try body_of(library, opened.contents)) catch _ {
    return none
  }

  take head.typing
}

fn get_page(stock: Stock, contents: [u8]) -> Picture {
  claim if succeeds {
    get_head(stock.shape_count(), contents) returns head
      and stock.shapes(head.typing.shapes) returns shapes
      and get_dots(stock.coded.decoder, shapes, head) returns page
      and identical(page, result)
  }

  claim if get_head(stock.shape_count(), contents) returns head
      and stock.shapes(head.typing.shapes) returns shapes
      and get_dots(stock.coded.decoder, shapes, head) returns _ {
    succeeds
  }

  head = get_head(stock.shape_count(), contents)
  get_dots(stock.coded.decoder, stock.shapes(head.typing.shapes), head)
}

fn get_dots(shared: Decoder, shapes: [Bitmap], head: Head) -> Picture {
  claim if succeeds { result.area() == head.area }

  Head { area, bands, .. } = head
  lines = head.typing.lines
  var reader = copy head.reader
  own = if reader.pop(1) == 1 { some(Decoder(model.get(edit reader))) } else { none }
  starts = series.get_rising(edit reader, bands.size)
  reader.finish()
  size = band_size(area)
  if starts.size != area.size().ceil_div(size) { fail Damage.corrupt }

  var page = Picture.blank(area.width, area.height)
  page.rows().parallel_chunks(size, (first, edit rows) => {
    (number, band) = (first / size, band_of(area, first / size))
    var dots = Reader(bands[starts[number]..starts.get(number + 1) else bands.size])

    // New memory that's read before it's written costs two page faults instead of one.
    for at in 0..rows.size by 4096 { rows[at] = 0 }
    band.lay_shapes(edit rows, shapes, lines)
    if own is some(decoder) {
      decoder.get(edit dots, band.area, edit rows)
    } else {
      shared.get(edit dots, band.area, edit rows)
    }

    dots.finish()
  })

  page
}

fn get_side(edit header: cursor.Cursor) -> Side {
  number = header.varint_size() catch _ { fail Damage.corrupt }
  Side.of(number) else fail Damage.corrupt
}

// A blank page takes no bits, so without this a tiny file could claim any amount of memory.
fn least_size(page: Area) -> Size { page.width.ceil_div(56) * page.height / 8192 }

data Band { top: Int, area: Area }

// A page has a band for each 128 KB, up to eight, but they have at least 64 rows.
fn band_height(page: Area) -> Side {
  max(page.height.ceil_div((page.size() >> 17).clamp(1, 8)), 64)
}

fn band_size(page: Area) -> Size { band_height(page) * page.row_size() }

fn band_of(page: Area, number: Int) -> Band {
  top = number * band_height(page)
  Band { top, area: Area { width: page.width, height: min(band_height(page), page.height - top) } }
}

simd fn Band.lay_shapes(self, edit rows: [u8], shapes: [Bitmap], lines: Lines) {
  for mark in lines.marks {
    if not (@top < mark.y < @top + @area.height + max_mark_side) { continue }
    shape = shapes[mark.shape]
    (across, down) = foot_of(shape)
    @area.stamp(edit rows, shape, mark.x - across, mark.y - down - @top)
  }
}

// The bottom of the page's stack, and the bands' stacks.
data CodedDots { writer: Writer = Writer(), bands: List<u8> = [], nibble_count: Int = 0 }

fn CodedDots.size(self) -> Int { @writer.bit_count() / 8 + @bands.size }

fn coded_dots(encoder: Encoder, page: Picture, shapes: [Bitmap], lines: Lines) -> CodedDots {
  var dots = CodedDots {}, starts = List<Int>()
  each_band(page, shapes, lines, band => {
    var writer = Writer()
    encoder.put(edit writer, band)
    starts.push(dots.bands.size)
    dots.bands.extend(writer.finish())
    dots.nibble_count += band.contexts.size
  })

  series.put_rising(edit dots.writer, starts)
  dots
}

// Typing takes little more than a bit for each busy nibble. A page that takes over two is unlike
// the library's sample, and may do better with a model of its own.
fn with_best_model(encoder: Encoder, page: Picture, shapes: [Bitmap], lines: Lines) -> CodedDots {
  var shared = coded_dots(encoder, page, shapes, lines)
  shared.writer.push(0, 1)
  if shared.size() <= shared.nibble_count / 4 + 1024 { return shared }

  var tally = Tally()
  each_band(page, shapes, lines, band => tally.count(band))
  odds = tally.model()
  var own = coded_dots(Encoder(odds), page, shapes, lines)
  model.put(edit own.writer, odds)
  own.writer.push(1, 1)
  if own.size() < shared.size() { own } else { shared }
}
