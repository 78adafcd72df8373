// The file that all of an archive's pages share. Inside its envelope, it has:
//
//   varint          how many pages were coded with it
//   …               the roster of those pages, if its version has one
//   varint, bytes   a stack with the model, and then a series of where each shape's bytes start
//   the rest        each shape's bytes
//
// Each page repeats the library's fingerprint, which is the start of the SHA-256 of all that
// follows the roster, since that's what the page is coded with. version.stet says how the earlier
// versions differ.
import cursor
import leb128
import parallel
import sha256
import ./bit_stack { Reader, Writer }
import ./bitmap { Bitmap }
import ./damage { Damage }
import ./envelope
import ./model { Model }
import ./picture { Picture }
import ./raster { Decoder, Encoder }
import ./roster { Entry }
import ./series
import ./shape_code
import ./v1/library as v1
import ./version { Version }

// Only `decode` makes one, so pages are coded with just what a later reader will find in the file.
pub type Library {
  pub readonly version: Version,
  pub readonly page_count: Size,
  pub readonly fingerprint: u64,
  pub readonly roster: List<Entry>?,
  pub readonly contents: Contents,
}
  claim (@roster is not none) == @version.has_roster
  claim (@contents is :stock(_)) == @version.has_stock

pub type Contents = v1(v1.Library) | stock(Stock)

// A shape stays coded until a page asks for it, unless they've all been loaded.
pub type Stock { pub readonly coded: CodedShapes, pub readonly loaded: List<Bitmap> = [] }
  // Loading a shape early doesn't change it.
  claim @loaded.size == 0 or @loaded.size == @coded.starts.size
  claim every number, shape in @loaded { @coded.shape(number) == shape }

pub type CodedShapes { pub readonly decoder: Decoder, starts: List<Int>, bytes: List<u8> }

pub fn encode(pages: [Entry], shapes: [Bitmap], odds: Model) -> List<u8> {
  var shape_starts = List<Int>(), shape_bytes = List<u8>()
  encoder = Encoder(odds)
  for bytes in parallel.map(shapes, shape => shape_code.encode(encoder, shape)) {
    shape_starts.push(shape_bytes.size)
    shape_bytes.extend(bytes)
  }

  var writer = Writer(), contents = List<u8>()
  series.put_rising(edit writer, shape_starts)
  model.put(edit writer, odds)
  version = roster.version_for(pages)
  leb128.put(edit contents, u64(pages.size))
  roster.put(edit contents, pages, version)
  cursor.put_length_prefixed(edit contents, writer.finish())
  contents.append(shape_bytes)
  envelope.seal(:library, version, contents)
}

pub fn decode(file: [u8]) -> Library {
  claim if succeeds { envelope.is_intact(file) }

  envelope.Opened { version, contents } = envelope.open(:library, file)
  var header = cursor.new(contents)
  page_count = header.varint_size() catch _ { fail Damage.corrupt }
  pages = if version.has_roster { some(roster.get(edit header, page_count, version)) } else { none }
  fingerprint = sha256.sha256(if version.has_roster { header.rest } else { file }).load_le64(0)
  Library {
    version,
    page_count,
    fingerprint,
    roster: pages,
    contents: if version.has_stock { :stock(get_stock(header)) } else { :v1(v1.decode(file)) },
  }
}

fn get_stock(take header: cursor.Cursor) -> Stock {
  stack = header.length_prefixed() catch _ { fail Damage.corrupt }
  var reader = Reader(stack)
  decoder = Decoder(model.get(edit reader))
  shape_starts = series.get_rising(edit reader, header.remaining())
  reader.finish()
  Stock { coded: CodedShapes { decoder, starts: shape_starts, bytes: copy header.rest } }
}

// Also decodes every shape, which pays if there are many pages to read.
pub fn decode_whole(file: [u8]) -> Library {
  claim if succeeds { decode(file) returns lazy and result.is_loaded_copy_of(lazy) }

  var library = decode(file)
  if edit library.contents is :stock(stock) {
    loaded = stock.coded.shapes(List.filled_by(stock.shape_count(), number => number))
    stock.loaded = loaded
  }

  library
}

// Whether the two differ only in which shapes have been loaded.
pub spec fn Library.is_loaded_copy_of(self, other: Library) -> Bool {
  if @contents is :stock(stock) and other.contents is :stock(lazy) {
    @version == other.version
      and @fingerprint == other.fingerprint
      and @roster == other.roster
      and identical(stock.coded, lazy.coded)
  } else {
    identical(self, other)
  }
}

// Whether these dots may come back under this name. A library with no roster allows any.
pub spec fn Library.allows(self, name: Str, dots: Picture) -> Bool {
  if @roster is some(entries) {
    any entry in entries {
      entry.name == name and entry.digest == roster.digest_of(dots)
    }
  }
}

pub fn Stock.shape_count(self) -> Size { @coded.starts.size }

pub fn Stock.shapes(self, numbers: [Int]) -> List<Bitmap> {
  claim succeeds == every number in numbers { @coded.shape(number) is not none }
  claim if succeeds {
    result.size == numbers.size and every i, number in numbers { @coded.shape(number) == result[i] }
  }

  if @loaded.is_empty() { return @coded.shapes(numbers) }
  numbers.map(number => @loaded[number])
}

fn CodedShapes.shapes(self, numbers: [Int]) -> List<Bitmap> {
  claim succeeds == every number in numbers { @shape(number) is not none }
  claim if succeeds {
    result.size == numbers.size and every i, number in numbers { @shape(number) == result[i] }
  }

  found = parallel.map(numbers, number => @shape(number))
  var shapes = List<Bitmap>()
  for shape in take found { shapes.push(shape else fail Damage.corrupt) }
  shapes
}

// Returns none if it's damaged.
pub fn CodedShapes.shape(self, number: Int) -> Bitmap? {
  shape_code.decode(@decoder, @bytes[@starts[number]..]) catch _ { none }
}
