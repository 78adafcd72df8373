// The files that scenes start with. Each list has a folder of scans, which is named `scans`.
import ../tiff/samples
import ../tiff/scanner { file_of, line_of }
import ../tiff/tags { Fraction, Geometry }

// The scans read OL and TO, and the L is close enough to share the O's shape. No dot is in the
// first column, so as raw PBM they're also text.
pub const first_scan = "P1 8 3 01110100 01010100 01110111"
pub const first_raw = "P4\n8 3\ntTw"
pub const second_scan = "P1 8 3 01110111 00100101 00100111"
pub const second_raw = "P4\n8 3\nw%'"

pub const words: List<(Text, List<u8>)> = [
  ("scans/a.pbm", first_scan.bytes),
  ("scans/b.PBM", second_scan.bytes),
  ("other/c.pbm", second_scan.bytes),
]

// The files in an archive of those scans.
pub const archive_names: List<Text> = ["library", "a.pbm.page", "b.PBM.page"]

// Each page is one byte of dots, which is its own letter.
pub const letters: List<(Text, List<u8>)> = [
  ("scans/a.pbm", "P1 8 1 01000001".bytes),
  ("scans/b.pbm", "P1 8 1 01000010".bytes),
]

// Both have comments, and the first has ink in the bits that pad its rows.
pub const commented: List<(Text, List<u8>)> = [
  ("scans/a.PBM", "P4\n# shelf 4\n4 2\nOo".bytes),
  ("scans/b.pbm", "P1\n8 2\n00111000 # first row\n00110000\n# the end\n".bytes),
]

// Two good scans, with room for a bad or late one between their names.
pub const rings: List<(Text, List<u8>)> = [
  ("scans/a.pbm", "P1 7 3  1110111 1010101 1110111".bytes),
  ("scans/c.pbm", "P1 8 3\n01110000\n01010001\n01110001\n".bytes),
]

pub const rings_summary = "pages: 2, in 109 bytes\nshapes: 1, in a library of 79 bytes\n"
  + "marks: 4, with 1 coded on their own\n"

// A bad scan, and what's said of it as scans/b.pbm.
pub const cut_scan = "P1 7 3  1110111 101"
pub const cut_line = "glyphs: scans/b.pbm: it ends before its last dot\n"

// A good scan in each format, and a bad one.
pub const mixed: List<(Text, List<u8>)> = [
  ("scans/a.pbm", first_scan.bytes),
  ("scans/b.pbm", cut_scan.bytes),
  ("scans/c.tif", file_of([line_of("A")])),
]

pub const tiffs: List<(Text, List<u8>)> = [
  ("scans/book.TIFF", samples.book),
  ("scans/one.tif", samples.one),
  ("scans/old.pbm", "P1 8 1 01000001".bytes),
]

// The name, the dots and the geometry of each page in `tiffs`.
pub const tiff_pages: List<(Text, Text, Geometry)> = [
  ("book.TIFF.1", "P4\n8 4\n808<", resolution(300, 300, 2)),
  ("book.TIFF.2", "P4\n8 3\n>0`", Geometry { ..resolution(300, 600, 2), orientation: 3 }),
  ("book.TIFF.3", "P4\n16 2\nABCD", Geometry {}),
  ("old.pbm", "P4\n8 1\nA", Geometry {}),
  ("one.tif", "P4\n16 1\n<f", resolution(118, 118, 3)),
]

fn resolution(across: u32, down: u32, unit: Int) -> Geometry {
  Geometry {
    across: Fraction { numerator: across, denominator: 1 },
    down: Fraction { numerator: down, denominator: 1 },
    unit,
  }
}
