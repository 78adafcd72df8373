// The three passes that pack some scans. Each takes a scan at a time, so that only a couple of
// bytes for each mark have to stay in memory.
//
// 1. A Survey finds and groups every page's marks, and ends as a Plan.
// 2. The plan tallies a sample of the pages, and the model from that completes the library.
// 3. The plan codes each page with that library.
import crc
import ./bit_stack { Reader, Writer }
import ./bitmap { Bitmap }
import ./catalog { Catalog }
import ./grouping { Grouper }
import ./layout
import ./library { Library }
import ./likeness
import ./matching { Matcher, Outcome }
import ./model { Tally }
import ./page { Typing }
import ./pbm
import ./pbm_format { is_exact_copy }
import ./picture { Picture }
import ./placements { Lines, Placement }
import ./raster { Encoder }
import ./selection { Selection }
import ./shape_code

const min_batch_size = 2
const max_batch_size = 64

// More pages than this hardly improve the model.
const max_sample_size = 32

pub table Trouble | message: LogLine {
  changed         | "it changed while it was being packed"
  not_restored    | "its coded page didn't decode to the same dots, which is a bug in this program"
}

Trouble is Shown {
  fn text(self) -> LogLine { @message }
}

// What the survey needs from a scan. `lines` is coded, and has each mark's center of ink and the
// position of its joining.
pub type Findings { checksum: u32, lines: List<u8>, outcome: Outcome }

// Any number of scans can be examined at once.
pub fn examine(open_groups: Catalog, take scan: List<u8>) -> Findings {
  checksum = crc.crc32(0, scan)
  layout.Layout { marks, line_sizes } = layout.of(pbm.parse(scan))
  var matcher = Matcher(open_groups), lines = Lines { sizes: line_sizes }, writer = Writer()
  lines.marks.reserve(marks.size)
  for mark in take marks {
    sketch = likeness.sketch(mark.dots)
    shape = matcher.add(take mark.dots, sketch)
    lines.marks.push(Placement { shape, x: mark.x + sketch.center.x, y: mark.y + sketch.center.y })
  }

  placements.put(edit writer, lines)
  Findings { checksum, lines: writer.finish(), outcome: matcher.finish() }
}

// What a scan was when its marks were found. `groups` has the group behind each of the shapes that
// `lines` names.
data PageEntry { checksum: u32, groups: List<u32>, lines: List<u8> }

pub type Survey { grouper: Grouper, pages: List<PageEntry> = [] }

pub fn Survey.new() -> Survey { Survey { grouper: Grouper() } }

// The numbers of some pages, and the groups that they're examined against.
pub data Batch { first: Size, end: Size, open_groups: Catalog }

// Returns none once all the pages have been added. Batches start small, while most marks are new.
// Their sizes don't depend on the machine, so neither does the archive.
pub fn Survey.next_batch(edit self, page_count: Size) -> Batch? {
  first = @pages.size
  if first >= page_count { return none }
  end = min(first + first.clamp(min_batch_size, max_batch_size), page_count)
  Batch { first, end, open_groups: @grouper.copy_catalog() }
}

pub fn Survey.add(edit self, found: Findings) {
  groups = @grouper.add_outcome(found.outcome)
  @pages.push(PageEntry { checksum: found.checksum, groups, lines: found.lines })
}

pub type Plan {
  pub readonly shapes: List<Bitmap>,
  pub readonly sizes: List<Int>,  // how many marks each group has
  selected: Selection,
  feet: List<(Int, Int)>,  // each shape's foot, from its center of ink
  pages: List<PageEntry>,
}
  // A shape is in the library only if at least two marks use it.
  claim @shapes.size == @selected.groups.size
  claim every group in @selected.groups { 0 <= group < @sizes.size and @sizes[group] >= 2 }

pub fn Survey.finish(take self) -> Plan {
  grouping.Groups { sizes, shapes: elected } = @grouper.finish()
  selected = selection.select(sizes)
  shapes = selected.groups.map(group => elected[group] else panic("a group of two has a shape"))
  feet = shapes.map(shape => {
    (foot, sketch) = (page.foot_of(shape), likeness.sketch(shape))
    (foot.0 - sketch.center.x, foot.1 - sketch.center.y)
  })

  Plan { shapes, sizes, selected, feet, pages: take @pages }
}

// Returns the numbers of the pages to tally, which are spread evenly.
pub fn Plan.sample(self) -> List<Int> {
  size = min(@pages.size, max_sample_size)
  List.filled_by(size, i => i * @pages.size / size)
}

pub fn Plan.tally(self, number: Int, take scan: List<u8>, edit tally: Tally) {
  original = @parse_again(number, scan)
  typing = @typing(number, original)
  shapes = typing.shapes.map(shape => @shapes[shape])
  page.each_band(original, shapes, typing.lines, band => tally.count(band))
}

// The library's file, and what's needed to code pages with it.
pub type Kit { pub readonly file: List<u8>, pub readonly shelf: Library, encoder: Encoder }
  // `shelf` is what `unpack` will read from the file, and differs from what `extract` will only in
  // having its shapes loaded.
  claim library.decode_whole(@file) returns whole and identical(whole, @shelf)
  claim library.decode(@file) returns lazy and @shelf.is_loaded_copy_of(lazy)

pub fn Plan.kit(self, take tally: Tally) -> Kit {
  for shape in @shapes { tally.count(shape_code.list(shape)) }
  odds = tally.model()
  file = library.encode(@pages.size, @shapes, odds)
  shelf = library.decode_whole(file) catch _ { panic("a new library is readable") }
  Kit { file, shelf, encoder: Encoder(odds) }
}

// Whether these two files give back just the dots of `scan` as `unpack` reads them, and no others
// as `extract` does.
pub spec fn restores(library_file: [u8], page_file: [u8], scan: [u8]) -> Bool {
  library.decode_whole(library_file) returns whole
    and page.decode(whole, page_file) returns picture
    and is_exact_copy(picture.file, scan)
    and library.decode(library_file) returns lazy
    and if page.decode(lazy, page_file) returns same { same == picture }
}

// Returns a page's file, but only after it has decoded that and compared every dot.
pub fn Plan.page_file(self, kit: Kit, number: Int, take scan: List<u8>) -> List<u8> {
  claim if succeeds { page.decode(kit.shelf, result) == pbm.parse(old scan) }
  claim if succeeds { restores(kit.file, result, old scan) }

  // Nor does `extract` refuse it.
  claim if succeeds and library.decode(kit.file) returns lazy {
    (page.decode(lazy, result) never fails _)
  }

  original = @parse_again(number, scan)
  file = page.encode(kit.shelf, kit.encoder, original, @typing(number, original))
  restored = page.decode(kit.shelf, file) catch _ { fail Trouble.not_restored }
  if restored != original { fail Trouble.not_restored }
  proof if library.decode(kit.file) returns lazy { page.loading_keeps_pages(kit.shelf, lazy, file) }
  file
}

inline fn Plan.parse_again(self, number: Int, take scan: List<u8>) -> Picture {
  checksum = crc.crc32(0, scan)
  original = pbm.parse(scan)
  if checksum != @pages[number].checksum { fail Trouble.changed }
  original
}

// Lays the shape that was chosen for each mark on it, center on center.
fn Plan.typing(self, number: Int, original: Picture) -> Typing {
  entry = @pages[number]
  var reader = Reader(entry.lines)
  found = placements.get(edit reader, original.width, original.height)
  chosen = entry.groups.map(group => @selected.shapes[group])
  var shapes = chosen.filter_map(shape => shape)
  shapes.sort_by_int(shape => shape)
  shapes.dedup()

  // For each of the page's groups, this has the step from a mark's placement to its shape's.
  steps = chosen.map(choice => {
    shape = try choice
    (x, y) = @feet[shape]
    some(Placement { shape: shapes.partition_point(other => other < shape), x, y })
  })

  var lines = Lines {}, first = 0
  lines.marks.reserve(found.marks.size)
  for size in found.sizes {
    before = lines.marks.size
    for mark in found.marks[first..first + size] {
      step = steps[mark.shape] else continue
      lines.marks.push(Placement { shape: step.shape, x: mark.x + step.x, y: mark.y + step.y })
    }

    if lines.marks.size > before { lines.sizes.push(lines.marks.size - before) }
    first += size
  }

  Typing { shapes, lines }
}
