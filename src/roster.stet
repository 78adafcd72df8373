// A library's list of its archive's pages. For each, in the order of their numbers, it has:
//
//   varint, bytes   its name in UTF-8, which is its scan's, with a number if that has several pages
//   8 bytes         the digest of its size and dots
//
// In a version that has sources, each entry goes on to say where its page came from:
//
//   1 byte          0 for PBM, and then nothing follows, or 1 for TIFF
//   varint, bytes   the TIFF file's name
//   twice           0 if the resolution across, or down, wasn't stated, or 1 and two 4-byte numbers
//   2 bytes         the unit and the orientation, or 0 for one that wasn't stated
import cursor { Cursor }
import xxh
import ./damage { Damage }
import ./picture { Picture }
import ./tiff/tags { Fraction, Geometry, Orientation, Unit }
import ./version { Version }

pub data Entry { name: Text, digest: u64, tiff: TiffPart? = none }

// A page's part in a TIFF scan. That scan's pages are listed in their own order.
pub data TiffPart { scan: Text, geometry: Geometry }

// A page that came from PBM states nothing.
pub fn Entry.geometry(self) -> Geometry { @tiff?.geometry else Geometry {} }

pub data TiffScan { name: Text, pages: List<Entry> }

pub fn tiff_scans(entries: [Entry]) -> List<TiffScan> {
  // Each scan has all of its pages, in order, and no others.
  claim every scan in result {
    scan.pages == entries.filter(entry => entry.tiff?.scan == scan.name)
  }

  claim every entry in entries {
    if entry.tiff is some(part) {
      any scan in result { scan.name == part.scan }
    }
  }

  entries
    .group_by(entry => copy entry.tiff?.scan)
    .filter_map((scan, pages) => { some(TiffScan { name: try scan, pages }) })
}

// This tells pages apart, though not ones that were made to collide. SHA-256 would take twelve
// times as long, which is a third of the time that it takes to restore a page.
pub fn digest_of(page: Picture) -> u64 { xxh.xxh64(page.file) }

// An archive of only PBM scans stays in the third version, which more builds can open.
pub fn version_for(entries: [Entry]) -> Version {
  if entries.any(entry => entry.tiff is not none) { :fourth } else { :third }
}

pub fn put(edit bytes: List<u8>, entries: [Entry], version: Version) {
  for entry in entries {
    cursor.put_length_prefixed(edit bytes, entry.name)
    bytes.put_le64(entry.digest)
    if version.has_sources { bytes.push(u8(Int(entry.tiff is not none))) }
    if entry.tiff is some(part) { put_part(edit bytes, part) }
  }
}

fn put_part(edit bytes: List<u8>, part: TiffPart) {
  cursor.put_length_prefixed(edit bytes, part.scan)
  for stated in [part.geometry.across, part.geometry.down] {
    bytes.push(u8(Int(stated is not none)))
    if stated is some(fraction) {
      bytes.put_le32(fraction.numerator)
      bytes.put_le32(fraction.denominator)
    }
  }

  bytes.push(u8(part.geometry.unit else 0))
  bytes.push(u8(part.geometry.orientation else 0))
}

pub fn get(edit reader: Cursor, page_count: Size, version: Version) -> List<Entry> {
  var entries = List<Entry>()
  for _ in 0..page_count {
    entries.push(get_entry(edit reader, version) catch _ { fail Damage.corrupt })
  }

  entries
}

fn get_entry(edit reader: Cursor, version: Version) -> Entry {
  name = get_name(edit reader)
  digest = reader.le64()
  is_tiff = version.has_sources and get_flag(edit reader)
  Entry { name, digest, tiff: if is_tiff { some(get_part(edit reader)) } else { none } }
}

fn get_part(edit reader: Cursor) -> TiffPart {
  scan = get_name(edit reader)
  across = get_fraction(edit reader)
  down = get_fraction(edit reader)
  unit = get_stated(edit reader).map(n => Unit.of(n) else fail Damage.corrupt)
  orientation = get_stated(edit reader).map(n => Orientation.of(n) else fail Damage.corrupt)
  TiffPart { scan, geometry: Geometry { across, down, unit, orientation } }
}

fn get_name(edit reader: Cursor) -> Text {
  copy (reader.length_prefixed().utf8() else fail Damage.corrupt)
}

fn get_flag(edit reader: Cursor) -> Bool {
  byte = reader.u8()
  if byte > 1 { fail Damage.corrupt }
  byte == 1
}

fn get_fraction(edit reader: Cursor) -> Fraction? {
  if not get_flag(edit reader) { return none }
  numerator = reader.le32()
  Fraction { numerator, denominator: reader.le32() }
}

fn get_stated(edit reader: Cursor) -> Int? {
  byte = reader.u8()
  if byte == 0 { none } else { Int(byte) }
}
