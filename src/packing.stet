// The three passes that pack some scans. Each takes a scan at a time, so that only a number for
// each mark has to stay in memory.
//
// 1. A Survey groups every page's marks, and ends as a Plan.
// 2. The plan tallies a sample of the pages, and the priors from that complete the library.
// 3. The plan codes each page with that library.
import crc
import ./bitmap { Bitmap }
import ./grouping { Grouper }
import ./layout { Layout }
import ./v1/library { Library }
import ./likeness { Sketch }
import ./marks { Mark }
import ./v1/page { Match }
import ./pbm
import ./v1/priors { Tally }
import ./selection

// More pages than this hardly improve the priors.
const max_sample_size = 32

pub table Trouble | message: LogLine {
  changed         | "it changed while it was being packed"
  not_restored    | "its coded page didn't decode to the same dots, which is a bug in this program"
}

Trouble is Shown {
  fn text(self) -> LogLine { @message }
}

// What the survey needs from a scan. Any number of these can be made at once.
pub type Findings { checksum: u32, marks: List<Mark>, sketches: List<Sketch> }

pub fn examine(scan: [u8]) -> Findings {
  marks = take layout.of(pbm.parse(copy scan).bitmap()).marks
  Findings {
    checksum: crc.crc32(0, scan),
    sketches: marks.map(mark => likeness.sketch(mark.dots)),
    marks,
  }
}

// Which of all the marks are one page's, and what its scan was when they were found.
data PageEntry { checksum: u32, first_mark: Size, mark_count: Size }

pub type Survey { grouper: Grouper, labels: List<u32> = [], pages: List<PageEntry> = [] }

pub fn Survey.new() -> Survey { Survey { grouper: Grouper() } }

pub fn Survey.add(edit self, found: Findings) {
  @pages.push(PageEntry {
    checksum: found.checksum,
    first_mark: @labels.size,
    mark_count: found.marks.size,
  })

  for i, mark in found.marks {
    @labels.push(u32(@grouper.add(mark.dots, found.sketches[i])))
  }
}

pub type Plan {
  pub readonly shapes: List<Bitmap>,
  sketches: List<Sketch>,
  pub readonly choices: List<u32?>,  // each mark's shape, through all the pages
  pages: List<PageEntry>,
}
  // A shape is in the library only if at least two marks use it.
  claim every shape in 0..@shapes.size {
    @choices.count(choice => choice is some(n) and n == shape) >= 2
  }

pub fn Survey.finish(take self) -> Plan {
  elected = @grouper.finish()
  selected = selection.select(@labels, elected.size)
  shapes = selected.groups.map(group => elected[group] else panic("a group of two has a shape"))
  Plan {
    sketches: shapes.map(shape => likeness.sketch(shape)),
    shapes,
    choices: take selected.choices,
    pages: take @pages,
  }
}

// Returns the numbers of the pages to tally, which are spread evenly.
pub fn Plan.sample(self) -> List<Int> {
  size = min(@pages.size, max_sample_size)
  List.filled_by(size, i => i * @pages.size / size)
}

pub fn Plan.tally(self, number: Int, scan: [u8]) -> Tally {
  ink = layout.of(pbm.parse(copy scan).bitmap())
  var tally = Tally()
  page.put_ink(edit tally, @shapes, ink, @matches(number, scan, ink))
  tally
}

pub fn Plan.library_file(self, take tally: Tally) -> List<u8> {
  for shape in @shapes { library.put_shape(edit tally, shape) }
  library.encode(@pages.size, @shapes, tally.priors())
}

// Returns a page's file, but only after it has decoded that and compared every dot.
pub fn Plan.page_file(self, shelf: Library, number: Int, scan: [u8]) -> List<u8> {
  tested claim if succeeds { page.decode(shelf, result) == pbm.parse(copy scan).bitmap() }

  original = pbm.parse(copy scan).bitmap()
  ink = layout.of(original)
  file = page.encode(shelf, ink, @matches(number, scan, ink))
  restored = page.decode(shelf, file) catch _ { fail Trouble.not_restored }
  if restored != original { fail Trouble.not_restored }
  file
}

// Lays each mark on the shape that was chosen for it, center on center.
fn Plan.matches(self, number: Int, scan: [u8], ink: Layout) -> List<Match?> {
  entry = @pages[number]
  if crc.crc32(0, scan) != entry.checksum or ink.marks.size != entry.mark_count {
    fail Trouble.changed
  }

  List.filled_by(entry.mark_count, i => {
    shape = try @choices[entry.first_mark + i]
    (under, over) = (@sketches[shape], likeness.sketch(ink.marks[i].dots))
    some(Match {
      shape,
      x: i16(under.center_x - over.center_x),
      y: i16(under.center_y - over.center_y),
    })
  })
}
