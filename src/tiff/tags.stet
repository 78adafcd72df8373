// The tags of TIFF 6.0 that this program reads or writes, under the names that it gives them.
pub table Tag     | number: u16 | title: LogLine {
  width           | 256         | "ImageWidth"
  height          | 257         | "ImageLength"
  bits_per_sample | 258         | "BitsPerSample"
  compression     | 259         | "Compression"
  photometric     | 262         | "PhotometricInterpretation"
  fill_order      | 266         | "FillOrder"
  strip_starts    | 273         | "StripOffsets"
  orientation     | 274         | "Orientation"
  samples_per_dot | 277         | "SamplesPerPixel"
  rows_per_strip  | 278         | "RowsPerStrip"
  strip_sizes     | 279         | "StripByteCounts"
  across          | 282         | "XResolution"
  down            | 283         | "YResolution"
  unit            | 296         | "ResolutionUnit"
  tile_width      | 322         | "TileWidth"
  tile_starts     | 324         | "TileOffsets"
  sub_pages       | 330         | "SubIFDs"
}

// The types of a tag's values.
pub const byte = 1
pub const short = 3
pub const long = 4
pub const rational = 5

// The number of bytes in a value. Readers have to pass over a type that they don't know.
pub table size_of(kind: u16) -> u8 {
  1 or 2 or 6 or 7   => 1
  3 or 8             => 2
  4 or 9 or 11 or 13 => 4
  5 or 10 or 12      => 8
  else               => 0
}

// The tags that a page keeps. Each is none if the page didn't state it.
pub data Geometry {
  across: Fraction? = none,  // dots to the unit
  down: Fraction? = none,
  unit: Unit? = none,
  orientation: Orientation? = none,
}

// It's kept as it was written, so 600/2 isn't 300/1.
pub data Fraction { numerator: u32, denominator: u32 }

pub type Unit = Int where 1 <= it <= 3  // no unit, an inch or a centimeter
pub type Orientation = Int where 1 <= it <= 8
