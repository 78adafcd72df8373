// A library's list of its archive's pages. For each, in the order of their numbers, it has:
//
//   varint, bytes   the name of its scan, in UTF-8
//   8 bytes         the digest of its size and dots
import cursor { Cursor }
import xxh
import ./damage { Damage }
import ./picture { Picture }

pub data Entry { name: Text, digest: u64 }

// This tells pages apart, though not ones that were made to collide. SHA-256 would take twelve
// times as long, which is a third of the time that it takes to restore a page.
pub fn digest_of(page: Picture) -> u64 { xxh.xxh64(page.file) }

pub fn put(edit bytes: List<u8>, entries: [Entry]) {
  for entry in entries {
    cursor.put_length_prefixed(edit bytes, entry.name)
    bytes.put_le64(entry.digest)
  }
}

pub fn get(edit reader: Cursor, page_count: Size) -> List<Entry> {
  var entries = List<Entry>()
  for _ in 0..page_count {
    bytes = reader.length_prefixed() catch _ { fail Damage.corrupt }
    name = copy (bytes.utf8() else fail Damage.corrupt)
    digest = reader.le64() catch _ { fail Damage.corrupt }
    entries.push(Entry { name, digest })
  }

  entries
}
