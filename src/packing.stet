// The four passes that pack some pages. Each takes a page at a time, as the bytes of a PBM file, so
// that only a couple of bytes for each mark have to stay in memory.
//
// 1. A Survey finds and groups every page's marks, and ends as a Draft.
// 2. The draft compares each mark with its group's final shape, and ends as a Plan.
// 3. The plan tallies a sample of the pages, and the model from that completes the library.
// 4. The plan codes each page with that library.
import crc
import parallel
import ./area { Area }
import ./bit_list
import ./bit_stack { Reader, Writer }
import ./bitmap { Bitmap }
import ./catalog { Catalog }
import ./grouping { Grouper }
import ./layout
import ./library { Library }
import ./likeness { Nudge, Sketch }
import ./marks { Mark }
import ./matching { Matcher, Outcome }
import ./model { Tally }
import ./original { Original }
import ./page { Typing }
import ./pbm
import ./pbm_format { is_exact_copy }
import ./picture { Picture }
import ./placements { Lines, Placement }
import ./raster { Encoder }
import ./roster { Entry }
import ./selection { Selection }
import ./shape_code

const min_batch_size = 2
const max_batch_size = 64

// More pages than this hardly improve the model.
const max_sample_size = 32

const no_group = -1

// A page isn't what it was in the first pass.
pub data Changed {}

pub data NotRestored {}

NotRestored is Shown {
  fn text(self) -> LogLine {
    "its coded page didn't decode to the same dots and marks, which is a bug in this program"
  }
}

// What the survey needs from a page. `lines` is coded, and has each mark's center of ink and the
// position of its joining.
pub type Findings { checksum: u32, digest: u64, area: Area, lines: List<u8>, outcome: Outcome }

// Any number of pages can be examined at once.
pub fn examine(open_groups: Catalog, take pbm_file: List<u8>) -> Findings {
  // Each mark's placement names a group whose shape was close to it, or else a joining that no
  // other mark has.
  claim if succeeds
      and pbm.parse(old pbm_file) returns picture
      and layout.of(picture) returns laid {
    if read_lines(result.lines, result.area) is some(found) {
      result.outcome.settles(open_groups, laid.marks, found.marks)
    }
  }

  checksum = crc.crc32(0, pbm_file)
  picture = pbm.parse(pbm_file)
  (digest, area) = (roster.digest_of(picture), picture.area())
  layout.Layout { marks, line_sizes } = layout.of(picture)
  spec sizes = line_sizes
  var matcher = Matcher(open_groups), lines = Lines { sizes: line_sizes }
  lines.marks.reserve(marks.size)
  spec all = marks
  for i, mark in take marks {
    invariant lines.sizes == sizes and identical(matcher.catalog, open_groups)
    invariant matcher.outcome.settles(open_groups, all[..i], lines.marks)

    sketch = likeness.sketch(mark.dots)
    shape = matcher.add(take mark.dots, sketch)
    lines.marks.push(Placement { shape, x: mark.x + sketch.center.x, y: mark.y + sketch.center.y })
  }

  Findings { checksum, digest, area, lines: write_lines(lines), outcome: matcher.finish() }
}

fn write_lines(lines: Lines) -> List<u8> {
  claim if lines.is_well_formed() { spells_lines(result, lines) }

  var writer = Writer()
  placements.put(edit writer, lines)
  writer.finish()
}

fn read_lines(bytes: [u8], area: Area) -> Lines? {
  claim if result is some(found) { found.is_well_formed() }
  claim every written: Lines {
    if spells_lines(bytes, written) {
      result == if written.is_near(area.width, area.height) { some(written) } else { none }
    }
  }

  var reader = Reader(bytes) catch _ { return none }
  placements.get(edit reader, area.width, area.height) catch _ { none }
}

spec fn spells_lines(bytes: [u8], lines: Lines) -> Bool {
  bit_list.stack_in(bytes) is some(stack) and placements.is_on_top(stack, lines, [])
}

// What a page was when its marks were found. `groups` has the group behind each of the shapes that
// `lines` names.
data PageEntry {
  checksum: u32,
  digest: u64,
  area: Area,
  groups: List<u32>,
  lines: List<u8>,
  misfits: List<Misfit> = [],
}

// A mark that isn't close to its group's final shape, center on center. If no nudge helps, it
// leaves the group.
pub data Misfit { mark: Int, nudge: Nudge? }

// Returns the page's marks, with each one's `shape` as a position in `groups`, or `no_group`.
fn PageEntry.found(self) -> Lines? {
  claim if result is some(found) { found.is_well_formed() }
  claim if result is some(found) {
    read_lines(@lines, @area) is some(joined) and keeps_all_but(found.marks, joined.marks, @misfits)
  }

  var found = try read_lines(@lines, @area)
  for misfit in @misfits {
    edit mark = found.marks[misfit.mark]
    if misfit.nudge is some(nudge) {
      (mark.x, mark.y) = (mark.x + nudge.x, mark.y + nudge.y)
    } else {
      mark.shape = no_group
    }
  }

  found
}

spec fn has_left(misfits: [Misfit], mark: Int) -> Bool {
  any misfit in misfits { misfit.mark == mark and misfit.nudge is none }
}

// Whether each mark is in the group that it joined, unless it has left.
spec fn keeps_all_but(kept: [Placement], joined: [Placement], misfits: [Misfit]) -> Bool {
  kept.size == joined.size and every i, mark in kept {
    mark.shape == if has_left(misfits, i) { no_group } else { joined[i].shape }
  }
}

inline fn PageEntry.parse_again(self, take pbm_file: List<u8>) -> Picture {
  checksum = crc.crc32(0, pbm_file)
  original = pbm.parse(pbm_file)
  if checksum != @checksum { fail Changed {} }
  original
}

// The group of each of the page's marks.
spec fn PageEntry.labels(self) -> [Int] {
  found = @found() else return []
  found.marks.map(mark => @label_of(mark))
}

spec fn PageEntry.label_of(self, mark: Placement) -> Int {
  if 0 <= mark.shape < @groups.size { Int(@groups[mark.shape]) } else { no_group }
}

spec fn marks_in(pages: [PageEntry], group: Int) -> Int {
  pages.sum(entry => entry.labels().count(label => label == group))
}

// Counts from the very placements that the pages will be coded with. Each quarter of the pages can
// have a core.
fn count_marks(pages: [PageEntry], group_count: Size) -> List<Int> {
  claim result.size == group_count
  claim every group, size in result { size == marks_in(pages, group) }

  cuts = [0, pages.size / 4, pages.size / 2, 3 * pages.size / 4, pages.size]
  parts = parallel.filled_by(4, i => count_part(pages[cuts[i]..cuts[i + 1]], group_count))
  List.filled_by(
    group_count,
    group => parts[0][group] + parts[1][group] + parts[2][group] + parts[3][group],
  )
}

fn count_part(pages: [PageEntry], group_count: Size) -> List<Int> {
  claim result.size == group_count
  claim every group, size in result { size == marks_in(pages, group) }

  var sizes = List.filled(group_count, 0)
  for number, entry in pages {
    // So far, the sizes count the marks of the pages before this one.
    invariant every group in 0..group_count { sizes[group] == marks_in(pages[..number], group) }

    found = entry.found() else panic("a survey can read its own placements")
    for i, mark in found.marks {
      invariant every group in 0..group_count {
        sizes[group]
          == marks_in(pages[..number], group) + entry.labels()[..i].count(label => label == group)
      }

      if mark.shape != no_group { sizes[entry.groups[mark.shape]] += 1 }
    }
  }

  sizes
}

pub type Survey { grouper: Grouper, pages: List<PageEntry> = [] }

pub fn Survey.new() -> Survey { Survey { grouper: Grouper() } }

// The numbers of some pages, and the groups that they're examined against.
pub data Batch { first: Size, end: Size, open_groups: Catalog }

// Returns none once all the pages have been added. Batches start small, while most marks are new.
// Their sizes don't depend on the machine, so neither does the archive.
pub fn Survey.next_batch(edit self, page_count: Size) -> Batch? {
  first = @pages.size
  if first >= page_count { return none }
  end = min(first + first.clamp(min_batch_size, max_batch_size), page_count)
  Batch { first, end, open_groups: @grouper.copy_catalog() }
}

pub fn Survey.add(edit self, found: Findings) {
  // The page keeps its placements, with the groups that the grouper gave them.
  claim @pages.size == (old @pages).size + 1 and (old @pages).is_prefix_of(@pages)
  claim any Grouper.add_outcome(_, outcome) returned groups {
    outcome == found.outcome
      and @pages[@pages.size - 1] == PageEntry {
        checksum: found.checksum,
        digest: found.digest,
        area: found.area,
        groups,
        lines: found.lines,
      }
  }

  groups = @grouper.add_outcome(found.outcome)
  @pages.push(PageEntry {
    checksum: found.checksum,
    digest: found.digest,
    area: found.area,
    groups,
    lines: found.lines,
  })
}

// A group's shape, after all of the votes.
type Elected { shape: Bitmap, sketch: Sketch }
  claim @sketch.is_of(@shape)

// `elected` has an item for each group, which is none if that has only one mark.
pub type Draft { elected: List<Box<Elected>?>, mark_count: Int, pages: List<PageEntry> }

pub fn Survey.finish(take self) -> Draft {
  claim result.pages == @pages

  grouping.Groups { sizes, shapes } = @grouper.finish()

  // The grouper kept or dropped each shape by its own count.
  if sizes != count_marks(@pages, shapes.size) { panic("the grouper counted each mark once") }
  elected = shapes.map(choice => {
    shape = try choice
    some(Box.of(Elected { shape, sketch: likeness.sketch(shape) }))
  })

  Draft { elected, mark_count: sizes.sum(), pages: take @pages }
}

// Each mark was close to its group's shape when it joined, but later votes can move a shape. Any
// number of pages can be searched at once.
pub simd fn Draft.find_misfits(self, number: Int, take pbm_file: List<u8>) -> List<Misfit> {
  claim if succeeds
      and pbm.parse(old pbm_file) returns picture
      and layout.of(picture) returns laid {
    @is_settled_by(result, number, laid.marks)
  }

  entry = @pages[number]
  found = read_lines(entry.lines, entry.area) else panic("a survey can read its own placements")
  laid = layout.of(entry.parse_again(pbm_file))
  if laid.marks.size != found.marks.size { fail Changed {} }

  var misfits = List<Misfit>()
  for i, mark in laid.marks {
    invariant every earlier in 0..i {
      has_left(misfits, earlier)
        or @suits(entry.label_of(found.marks[earlier]), laid.marks[earlier].dots)
    }

    chosen = @elected[entry.groups[found.marks[i].shape]] else continue
    nudge = likeness.fit(mark.dots, likeness.sketch(mark.dots), chosen.shape, chosen.sketch)
    if nudge != Nudge {} { misfits.push(Misfit { mark: i, nudge }) }
  }

  misfits
}

// Whether a mark is close to this group's shape, if it has one.
spec fn Draft.suits(self, group: Int, dots: Bitmap) -> Bool {
  if @elected.get(group) is some(some(chosen)) { likeness.fits(dots, chosen.shape) }
}

// Whether each of a page's marks either leaves its group, or is close to that group's shape.
pub spec fn Draft.is_settled_by(self, misfits: [Misfit], number: Int, page_marks: [Mark]) -> Bool {
  @pages.get(number) is some(entry)
    and read_lines(entry.lines, entry.area) is some(joined)
    and joined.marks.size == page_marks.size
    and every i, mark in page_marks {
      has_left(misfits, i) or @suits(entry.label_of(joined.marks[i]), mark.dots)
    }
}

pub type Plan {
  pub readonly shapes: List<Bitmap>,
  pub readonly sizes: List<Int>,  // how many marks each group has
  pub readonly mark_count: Int,   // including those that have left their groups
  selected: Selection,
  feet: List<(Int, Int)>,  // each shape's foot, from its center of ink
  pages: List<PageEntry>,
}
  claim every group, size in @sizes { size == marks_in(@pages, group) }

  // A shape is in the library only if at least two marks are in its group.
  claim @shapes.size == @selected.groups.size and @selected.shapes.size == @sizes.size
  claim every shape, group in @selected.groups {
    0 <= group < @sizes.size and @sizes[group] >= 2 and @selected.shapes[group] == shape
  }

  // A mark has its group's shape, and has none only if no other mark is in its group.
  claim every group, choice in @selected.shapes {
    if choice is some(shape) {
      0 <= shape < @shapes.size and @selected.groups[shape] == group
    } else {
      @sizes[group] < 2
    }
  }

// `misfits` has each page's. The marks are counted again, without those that leave their groups.
pub fn Draft.finish(take self, misfits: [List<Misfit>]) -> Plan {
  require misfits.size == @pages.size

  claim every number in 0..misfits.size {
    every page_marks: List<Mark> {
      if (old self).is_settled_by(misfits[number], number, page_marks) {
        result.has_close_shapes(number, page_marks)
      }
    }
  }

  for number, edit entry in @pages { entry.misfits = misfits[number] }
  sizes = count_marks(@pages, @elected.size)
  selected = selection.select(sizes)
  shapes = selected.groups.map(group => {
    chosen = @elected[group] else panic("a group of two has a shape")
    copy chosen.shape
  })

  feet = shapes.map(shape => {
    (foot, sketch) = (page.foot_of(shape), likeness.sketch(shape))
    (foot.0 - sketch.center.x, foot.1 - sketch.center.y)
  })

  Plan { shapes, sizes, mark_count: @mark_count, selected, feet, pages: take @pages }
}

// Whether each of a page's marks that has a shape is close to it, as it goes into the library.
pub spec fn Plan.has_close_shapes(self, number: Int, page_marks: [Mark]) -> Bool {
  @pages.get(number) is some(entry) and every i, label in entry.labels() {
    if @shape_for(label) is some(shape) {
      page_marks.get(i) is some(mark)
        and @shapes.get(shape) is some(dots)
        and likeness.fits(mark.dots, dots)
    }
  }
}

// How many marks are coded on their own.
pub fn Plan.lone_count(self) -> Int { @mark_count - @selected.groups.sum(group => @sizes[group]) }

// Returns the numbers of the pages to tally, which are spread evenly.
pub fn Plan.sample(self) -> List<Int> {
  size = min(@pages.size, max_sample_size)
  List.filled_by(size, i => i * @pages.size / size)
}

pub fn Plan.tally(self, number: Int, take pbm_file: List<u8>, edit tally: Tally) {
  original = @pages[number].parse_again(pbm_file)
  typing = @typing(number)
  shapes = typing.shapes.map(shape => @shapes[shape])
  page.each_band(original, shapes, typing.lines, band => tally.count(band))
}

// The library's file, and what's needed to code pages with it.
pub type Kit { pub readonly file: List<u8>, pub readonly library: Library, encoder: Encoder }
  // `library` is what `unpack` will read from the file, and differs from what `extract` will only
  // in having its shapes loaded.
  claim library.decode_whole(@file) returns whole and identical(whole, @library)
  claim library.decode(@file) returns lazy and @library.is_loaded_copy_of(lazy)

pub fn Kit.shape_count(self) -> Size {
  if @library.contents is :stock(stock) { stock.shape_count() } else { 0 }
}

// `originals` says where each page came from.
pub fn Plan.kit(self, originals: [Original], take tally: Tally) -> Kit {
  require originals.size == @pages.size

  claim result.library.roster is some(entries)
    and entries.size == originals.size
    and every number, entry in entries {
      entry.name == originals[number].name and entry.tiff == originals[number].part()
    }

  for shape in @shapes { tally.count(shape_code.list(shape)) }
  odds = tally.model()
  entries = List.filled_by(originals.size, i => {
    Entry { name: originals[i].name, digest: @pages[i].digest, tiff: originals[i].part() }
  })

  file = library.encode(entries, @shapes, odds)
  library = library.decode_whole(file) catch _ { panic("a new library is readable") }
  if not (library.contents is :stock(stock) and stock.loaded == @shapes) {
    panic("a new library has the shapes that it was given")
  }

  if library.roster != entries { panic("a new library lists the pages that it was given") }
  Kit { file, library, encoder: Encoder(odds) }
}

// Whether these two files give back just the dots of `pbm_file` as `unpack` reads them, and no
// others as `extract` does.
pub spec fn restores(library_file: [u8], page_file: [u8], pbm_file: [u8]) -> Bool {
  library.decode_whole(library_file) returns whole
    and page.decode(whole, page_file) returns picture
    and is_exact_copy(picture.file, pbm_file)
    and library.decode(library_file) returns lazy
    and if page.decode(lazy, page_file) returns same { same == picture }
}

// Returns a page's file, but only after it has decoded that and compared every dot and placement.
pub fn Plan.page_file(self, kit: Kit, number: Int, take pbm_file: List<u8>) -> List<u8> {
  require kit.shape_count() == @shapes.size

  claim if succeeds { page.decode(kit.library, result) == pbm.parse(old pbm_file) }
  claim if succeeds { restores(kit.file, result, old pbm_file) }
  claim if succeeds { @is_stored_in(kit, number, result) }

  // It has this page's number, under which the library lists the page's dots.
  claim if succeeds and kit.library.roster is some(entries) {
    entries.get(number) is some(entry)
      and page.entry_for(kit.library, result) == entry
      and entry.digest == roster.digest_of(pbm.parse(old pbm_file))
  }

  // Nor does `extract` refuse it.
  claim if succeeds and library.decode(kit.file) returns lazy {
    page.decode(lazy, result) never fails _
  }

  original = @pages[number].parse_again(pbm_file)
  typing = @typing(number)
  file = page.encode(kit.library, kit.encoder, number, original, typing)
  restored = page.decode(kit.library, file) catch _ { fail NotRestored {} }
  if restored != original or page.typing_in(kit.library, file) != typing { fail NotRestored {} }
  proof if library.decode(kit.file) returns lazy {
    page.loading_keeps_pages(kit.library, lazy, file)
  }

  file
}

// The library's number for the shape of each placement in a page's file.
pub spec fn stored_shapes(kit: Kit, file: [u8]) -> [Int] {
  typing = page.typing_in(kit.library, file) else return []
  page.shapes_used(typing.shapes, typing.lines.marks)
}

// Whether a file has a placement for just those of a page's marks whose groups have shapes.
pub spec fn Plan.is_stored_in(self, kit: Kit, number: Int, file: [u8]) -> Bool {
  0 <= number < @pages.size
    and kit.shape_count() == @shapes.size
    and stored_shapes(kit, file) == @shapes_for(@pages[number].labels())
}

// Each shape in the library's file has at least two placements in the pages' files.
// `Plan.page_file` claims what this requires of each.
pub proof fn two_marks_use_each_shape(plan: Plan, kit: Kit, files: [List<u8>]) {
  require 0 < files.size == plan.pages.size
  require every number, file in files { plan.is_stored_in(kit, number, file) }

  claim every shape in 0..kit.shape_count() {
    files.sum(file => stored_shapes(kit, file).count(used => used == shape)) >= 2
  }

  prove every shape in 0..plan.shapes.size {
    files.sum(file => stored_shapes(kit, file).count(used => used == shape)) >= 2
  } by {
    group = plan.selected.groups[shape]
    prove every number in 0..files.size {
      stored_shapes(kit, files[number]).count(used => used == shape)
        == plan.pages[number].labels().count(label => label == group)
    } by {
      shapes_follow_labels(plan, plan.pages[number].labels(), shape)
    }

    prove every n in 0..files.size + 1 {
      files[..n].sum(file => stored_shapes(kit, file).count(used => used == shape))
        == marks_in(plan.pages[..n], group)
    }
  }
}

proof fn shapes_follow_labels(plan: Plan, labels: [Int], shape: Int) {
  require 0 <= shape < plan.shapes.size

  claim plan.shapes_for(labels).count(used => used == shape)
    == labels.count(label => label == plan.selected.groups[shape])
}

// Lays the shape that was chosen for each mark on it, center on center unless it was nudged.
fn Plan.typing(self, number: Int) -> Typing {
  // Each mark has the shape that was chosen for its group, if there is one.
  claim 0 <= number < @pages.size
    and page.shapes_used(result.shapes, result.lines.marks) == @shapes_for(@pages[number].labels())

  entry = @pages[number]
  found = entry.found() else panic("a survey can read its own placements")
  chosen = entry.groups.map(group => @selected.shapes[group])
  var shapes = chosen.filter_map(shape => shape)
  shapes.sort_by_int(shape => shape)
  shapes.dedup()

  // For each of the page's groups, this has the step from a mark's placement to its shape's.
  steps = chosen.map(choice => {
    shape = try choice
    (x, y) = @feet[shape]
    some(Placement { shape: position_in(shapes, shape), x, y })
  })

  prove every i in 0..entry.groups.size {
    if steps[i] is some(step) {
      0 <= step.shape < shapes.size and @shape_for(Int(entry.groups[i])) == shapes[step.shape]
    } else {
      @shape_for(Int(entry.groups[i])) is none
    }
  }

  var lines = Lines {}, first = 0
  lines.marks.reserve(found.marks.size)
  for line, size in found.sizes {
    invariant first == found.sizes[..line].sum() and 0 <= first <= found.marks.size
    invariant page.shapes_used(shapes, lines.marks) == @shapes_for(entry.labels()[..first])

    before = lines.marks.size
    for i in first..first + size {
      invariant i <= found.marks.size
      invariant page.shapes_used(shapes, lines.marks) == @shapes_for(entry.labels()[..i])

      mark = found.marks[i]
      if mark.shape == no_group { continue }
      step = steps[mark.shape] else continue
      lines.marks.push(Placement { shape: step.shape, x: mark.x + step.x, y: mark.y + step.y })
    }

    if lines.marks.size > before { lines.sizes.push(lines.marks.size - before) }
    first += size
  }

  Typing { shapes, lines }
}

fn position_in(sorted: [Int], shape: Int) -> Int {
  claim 0 <= result < sorted.size and sorted[result] == shape

  position = sorted.partition_point(other => other < shape)
  if sorted[position] != shape { panic("a page lists all of its shapes") }
  position
}

spec fn Plan.shape_for(self, group: Int) -> Int? {
  if 0 <= group < @selected.shapes.size { @selected.shapes[group] } else { none }
}

spec fn Plan.shapes_for(self, labels: [Int]) -> [Int] {
  labels.filter_map(group => @shape_for(group))
}
