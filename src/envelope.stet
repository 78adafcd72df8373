// The wrapping that both kinds of file share:
//
//   4 bytes   which kind of file it is
//   1 byte    the format's version
//   …         the contents
//   4 bytes   the CRC-32 of all that comes before, lowest byte first
import crc
import ./damage { Damage }
import ./version { Version }

pub const header_size = 5

pub table Kind | signature: Str | mismatch: Damage | latest: Version {
  library      | "GLYL"         | :not_library     | version.latest_for_libraries
  page         | "GLYP"         | :not_page        | version.latest_for_pages
}

pub data Opened { version: Version, contents: [u8] }

pub spec fn is_intact(file: [u8]) -> Bool {
  file.size >= 4 and file.le32(file.size - 4) == crc.crc32_of(0, file[..file.size - 4])
}

// No file that differs from an intact one in a single byte is intact.
pub proof fn a_changed_byte_shows(file: [u8], at: Int, byte: u8) {
  require is_intact(file), 0 <= at < file.size, byte != file[at]

  claim not is_intact(file.with_item_at(at, byte))

  end = file.size - 4
  if at < end { crc.crc32_shows_change(0, file[..end], at, byte) }
}

pub proof fn contents_come_back(kind: Kind, version: Version, contents: [u8]) {
  require version.number <= kind.latest.number

  claim open(kind, seal(kind, version, contents)) == Opened { version, contents }
}

pub fn seal(kind: Kind, version: Version, contents: [u8]) -> List<u8> {
  var file = concat([kind.signature, [version.number], contents])
  file.put_le32(crc.crc32(0, file))
  file
}

pub fn open(kind: Kind, file: [u8]) -> Opened {
  claim never panics
  claim if succeeds {
    is_intact(file) and result.contents == file[header_size..file.size - 4]
  }

  if not file.starts_with(kind.signature) { fail kind.mismatch }
  end = file.size - 4
  if end < header_size { fail Damage.corrupt }
  stated = version.numbered(file[header_size - 1]) else fail Damage.other_version
  if stated.number > kind.latest.number { fail Damage.other_version }
  if crc.crc32(0, file[..end]) != file.load_le32(end) { fail Damage.corrupt }
  Opened { version: stated, contents: file[header_size..end] }
}
