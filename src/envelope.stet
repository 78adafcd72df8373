// The wrapping that both kinds of file share:
//
//   4 bytes   which kind of file it is
//   1 byte    the format's version
//   …         the contents
//   4 bytes   the CRC-32 of all that comes before, lowest byte first
import crc
import ./damage { Damage }

pub const first_version = 1
const second_version = 2
pub const third_version = 3
pub const fourth_version = 4
const header_size = 5

// The fourth version only changed the library, so its pages are in the third.
pub table Kind | signature: Str | mismatch: Damage | latest_version: u8 {
  library      | "GLYL"         | :not_library     | fourth_version
  page         | "GLYP"         | :not_page        | third_version
}

pub spec fn is_intact(file: [u8]) -> Bool {
  file.size >= 4 and file.le32(file.size - 4) == crc.crc32_of(0, file[..file.size - 4])
}

// No file that differs from an intact one in a single byte is intact.
pub proof fn a_changed_byte_shows(file: [u8], at: Int, byte: u8) {
  require is_intact(file), 0 <= at < file.size, byte != file[at]

  claim not is_intact(file.with_item_at(at, byte))

  end = file.size - 4
  if at < end { crc.crc32_shows_change(0, file[..end], at, byte) }
}

pub proof fn contents_come_back(kind: Kind, contents: [u8]) {
  claim open(kind, seal(kind, contents)) == contents
}

pub fn seal(kind: Kind, contents: [u8], version: u8 = third_version) -> List<u8> {
  var file = concat([kind.signature, [version], contents])
  file.put_le32(crc.crc32(0, file))
  file
}

// Returns the contents.
pub fn open(kind: Kind, file: [u8]) -> [u8] {
  claim never panics
  claim if succeeds {
    is_intact(file) and result == file[header_size..file.size - 4]
  }

  if not file.starts_with(kind.signature) { fail kind.mismatch }
  end = file.size - 4
  if end < header_size { fail Damage.corrupt }
  if not (first_version <= file[header_size - 1] <= kind.latest_version) {
    fail Damage.other_version
  }

  if crc.crc32(0, file[..end]) != file.load_le32(end) { fail Damage.corrupt }
  file[header_size..end]
}

pub fn is_first_version(file: [u8]) -> Bool { file.get(header_size - 1) == first_version }

pub fn is_second_version(file: [u8]) -> Bool { file.get(header_size - 1) == second_version }

pub fn is_fourth_version(file: [u8]) -> Bool { file.get(header_size - 1) == fourth_version }
