// What a TIFF file's directories say about its pages.
import ../area { Area }
import ../bitmap { Side }
import ./fields { Field, Fields, Header }
import ./flaw { Flaw, Problem }
import ./limits { max_tail_bytes }
import ./source { Source }
import ./tags { Geometry, Orientation, Tag, Unit }

// How much of a file's tail is held at once.
const tail_chunk_size = 1 << 16

pub table Coding | number: Int {
  uncompressed   | 1
  group4         | 4
  packbits       | 32_773
}

// A page's lists of strips stay in the file, so this is small whatever the file claims.
pub data Directory {
  header: Header,
  at: u32,
  next: u32,
  fields_end: Size,
  area: Area,
  coding: Coding,
  is_zero_black: Bool,
  is_lowest_bit_first: Bool,
  rows_per_strip: Side,
  strip_starts: Field,
  strip_sizes: Field,
  geometry: Geometry,
}

// Returns the directories of all of a file's pages, in order.
pub fn list(file: any Source, max_side: Side) -> List<Directory> {
  claim never panics

  // No page is left out or out of order, from the one that the header links to until the last.
  claim if succeeds {
    result.size > 0
      and result[0].at == result[0].header.first
      and result[result.size - 1].next == 0
      and every i in 1..result.size { result[i].at == result[i - 1].next }
  }

  header = fields.read_header(file) catch Flaw(flaw) { fail Problem { flaw } }
  if header.first == 0 { fail Problem { flaw: :no_pages } }

  var pages = List<Directory>(), seen = Set<u32>(), at = header.first
  while at != 0 {
    invariant at == if pages.is_empty() { header.first } else { pages[pages.size - 1].next }
    invariant if pages.size > 0 { pages[0].header == header and pages[0].at == header.first }

    // Each page has an offset of its own, and there are only so many.
    invariant pages.all_distinct(page => Int(page.at)) and every page in pages { seen.has(page.at) }
    decreases (1 << 32) - pages.size

    if seen.has(at) { fail Problem { flaw: :looped } }
    seen.add(at)
    number = pages.size + 1
    page = read_at(header, at, file) catch Flaw(flaw) { fail Problem { flaw, page: number } }
    if max(page.area.width, page.area.height) > max_side {
      fail Problem { flaw: :too_large, page: number }
    }

    pages.push(page)

    // So there can't be more pages than offsets.
    proof pigeonhole_in_range(pages, listed => Int(listed.at), 0, 1 << 32)
    at = page.next
  }

  refuse_long_tail(header, pages, file)
  pages
}

// What follows the pages could be more pages, which nothing links to.
fn refuse_long_tail(header: Header, pages: [Directory], file: any Source) {
  var end: Size = 0
  for page in pages { end = max(end, page.fields_end) }

  // Nearly every file ends with fields or its last page's strips, so few lists of strips are read.
  for i, page in reverse pages {
    if header.file_size - end <= max_tail_bytes { break }
    strips = page.strips(file) catch Flaw(flaw) { fail Problem { flaw, page: i + 1 } }
    for strip in strips { end = max(end, Int(strip.start) + strip.size) }
  }

  if header.file_size - end <= max_tail_bytes { return }
  for at in end..header.file_size by tail_chunk_size {
    bytes = file.part(at, min(tail_chunk_size, header.file_size - at))
      else fail Problem { flaw: :cut_short }
    if bytes.any(byte => byte != 0) { fail Problem { flaw: :long_tail } }
  }
}

// Where a strip's bytes are in the file.
pub data Extent { start: u32, size: u32 }

pub fn Directory.strips(self, file: any Source) -> List<Extent> {
  claim if succeeds { result.size == @area.height.ceil_div(@rows_per_strip) }

  count = @area.height.ceil_div(@rows_per_strip)
  starts = @header.numbers(@strip_starts, count, file)
  sizes = @header.numbers(@strip_sizes, count, file)
  List.filled_by(count, i => Extent { start: starts[i], size: sizes[i] })
}

pub fn read_at(header: Header, at: u32, file: any Source) -> Directory {
  claim never panics
  claim if succeeds { result.header == header and result.at == at }

  found = header.fields(at, file)
  if found.find(:tile_width) is not none or found.find(:tile_starts) is not none { fail Flaw.tiled }
  if found.find(:sub_pages) is not none { fail Flaw.sub_pages }
  is_zero_black = read_shades(found, file)
  compression = found.number(:compression, file) else 1
  coding = Coding.all.first_where(each => each.number == compression)
    else fail Flaw.compression(compression)

  area = Area { width: read_side(found, :width, file), height: read_side(found, :height, file) }
  fill_order = found.number(:fill_order, file) else 1
  if fill_order is not 1 | 2 { fail Flaw.invalid(:fill_order) }
  rows_per_strip = found.number(:rows_per_strip, file) else area.height
  Directory {
    header,
    at,
    next: found.next,
    fields_end: found.end,
    area,
    coding,
    is_zero_black,
    is_lowest_bit_first: fill_order == 2,
    rows_per_strip: Side.of(min(rows_per_strip, area.height))
      else fail Flaw.invalid(:rows_per_strip),
    strip_starts: found.find(:strip_starts) else fail Flaw.missing(:strip_starts),
    strip_sizes: found.find(:strip_sizes) else fail Flaw.missing(:strip_sizes),
    geometry: read_geometry(found, file),
  }
}

// Refuses a page that isn't black and white, and returns whether 0 is black.
fn read_shades(found: Fields, file: any Source) -> Bool {
  photometric = found.number(:photometric, file) else fail Flaw.missing(:photometric)
  if photometric is 2 | 3 | 5 | 6 | 8 { fail Flaw.color }
  if photometric > 1 { fail Flaw.invalid(:photometric) }
  if (found.number(:samples_per_dot, file) else 1) != 1 { fail Flaw.invalid(:samples_per_dot) }
  bits = found.number(:bits_per_sample, file) else 1
  if bits == 0 { fail Flaw.invalid(:bits_per_sample) }
  if bits > 1 { fail Flaw.gray }
  photometric == 1
}

fn read_side(found: Fields, tag: Tag, file: any Source) -> Side {
  side = found.number(tag, file) else fail Flaw.missing(tag)
  if side == 0 { fail Flaw.invalid(tag) }
  Side.of(side) else fail Flaw.too_large
}

fn read_geometry(found: Fields, file: any Source) -> Geometry {
  Geometry {
    across: found.fraction(:across, file),
    down: found.fraction(:down, file),
    unit: found.number(:unit, file).map(n => Unit.of(n) else fail Flaw.invalid(:unit)),
    orientation: found.number(:orientation, file)
      .map(n => { Orientation.of(n) else fail Flaw.invalid(:orientation) }),
  }
}
