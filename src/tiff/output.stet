// Writes TIFF files, lowest byte first. Each page has its resolutions, one strip in Group 4 with 0
// as white, and then its directory.
import parallel
import ../area { Area }
import ../bitmap
import ../picture { Picture }
import ../roster
import ./directory { Coding, Directory }
import ./group4
import ./source { InMemory }
import ./strips
import ./tags { Geometry, Tag, long, rational, short }

pub table Trouble | message: LogLine {
  too_large       | "it would take more than the 4 GB that a TIFF file can have"
  not_restored    | "its TIFF file didn't read back as the same pages, which is a bug in this program"
}

Trouble is Shown {
  fn text(self) -> LogLine { @message }
}

pub type CodedPage { area: Area, geometry: Geometry, strip: List<u8> }

// Any number of pages can be coded at once.
pub fn code(page: Picture, geometry: Geometry) -> CodedPage {
  CodedPage { area: page.area(), geometry, strip: group4.encode(page.area(), page.rows()) }
}

// `link_at` is where the offset of the next page's directory goes.
pub type Writer { file: List<u8>, link_at: Size }

pub fn Writer.new() -> Writer { Writer { file: ['I', 'I', 42, 0, 0, 0, 0, 0], link_at: 4 } }

pub fn Writer.add(edit self, page: CodedPage) {
  @file.grow_by(@file.size % 2, 0)  // Offsets have to be even.
  (across_at, down_at) = (@put_fraction(page.geometry.across), @put_fraction(page.geometry.down))

  // The tags have to be in order. Each has one value, which is in its field unless it's a fraction.
  var stated = List<(Tag, u16, Int)>()
  stated.push((:width, long, page.area.width))
  stated.push((:height, long, page.area.height))
  stated.push((:bits_per_sample, short, 1))
  stated.push((:compression, short, Coding.group4.number))
  stated.push((:photometric, short, 0))
  stated.push((:strip_starts, long, @file.size))
  if page.geometry.orientation is some(turn) { stated.push((:orientation, short, turn)) }
  stated.push((:samples_per_dot, short, 1))
  stated.push((:rows_per_strip, long, page.area.height))
  stated.push((:strip_sizes, long, page.strip.size))
  if across_at is some(at) { stated.push((:across, rational, at)) }
  if down_at is some(at) { stated.push((:down, rational, at)) }
  if page.geometry.unit is some(unit) { stated.push((:unit, short, unit)) }

  @file.extend(page.strip)
  @file.grow_by(@file.size % 2, 0)
  @file.store_le32(@link_at, as_long(@file.size))
  @file.put_le16(u16(stated.size))
  for (tag, kind, value) in stated {
    @file.put_le16(tag.number)
    @file.put_le16(kind)
    @file.put_le32(1)
    @file.put_le32(as_long(value))
  }

  @link_at = as_long(@file.size)
  @file.put_le32(0)
}

// Returns where it was put.
fn Writer.put_fraction(edit self, stated: tags.Fraction?) -> Size? {
  fraction = try stated
  @file.put_le32(fraction.numerator)
  @file.put_le32(fraction.denominator)
  @file.size - 8
}

fn as_long(number: Int) -> u32 { u32.of(number) else fail Trouble.too_large }

// What has to come back of a page.
pub data Essence { digest: u64, geometry: Geometry }

// Returns the file, but only after it has read that back and found just these pages.
pub fn Writer.finish(take self, wanted: [Essence]) -> List<u8> {
  claim if succeeds { pages_in(result) == wanted }

  if pages_in(@file) != wanted { fail Trouble.not_restored }
  take @file
}

// Reads a file as `pack` reads a scan, though a page that came from PBM may be larger than those.
pub fn pages_in(file: [u8]) -> List<Essence>? {
  // No file can hang the reader. This is claimed here, since `pack`'s reads wait for the disk.
  claim terminates

  pages = directory.list(InMemory(file), bitmap.max_side) catch _ { return none }
  some(parallel.map(pages, page => essence_of(file, page))) catch _ { none }
}

fn essence_of(file: [u8], page: Directory) -> Essence {
  dots = strips.read_page(page, InMemory(file))
  Essence { digest: roster.digest_of(dots), geometry: page.geometry }
}

// Returns a file of one page.
pub fn file_of(page: Picture, geometry: Geometry) -> List<u8> {
  claim if succeeds {
    pages_in(result) == [Essence { digest: roster.digest_of(page), geometry }]
  }

  var writer = Writer()
  writer.add(code(page, geometry))
  writer.finish([Essence { digest: roster.digest_of(page), geometry }])
}
