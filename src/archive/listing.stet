// Lists the scans in a folder, and the pages in an archive.
import io
import ../original
import ./disk
import ./paths { page_suffix, scan_in }

// Returns the names of a folder's scans, and the names of everything else in it.
pub fn list_scans(folder: Path) -> (List<Text>, List<Text>) {
  var scans = List<Text>(), others = List<Text>()
  for name in disk.list_names(folder) {
    if is_scan(folder, name) { scans.push(name) } else { others.push(name) }
  }

  (scans, others)
}

// Returns the names of the scans that have come since `known` were listed. Only they are looked up,
// so that the answer is as fresh as it can be.
pub fn list_late_scans(folder: Path, known: [Text]) -> List<Text> {
  claim if succeeds {
    any io.list_names(listed) returned names {
      listed == folder and every name in names {
        known.has(name) or result.has(name) or is_scan(folder, name) returned false
      }
    }
  }

  earlier = Set.of(known)
  var late = List<Text>()
  latest = disk.list_names(folder)
  for i, name in latest {
    invariant every seen in latest[..i] {
      known.has(seen) or late.has(seen) or is_scan(folder, seen) returned false
    }

    if not earlier.has(name) and is_scan(folder, name) { late.push(name) }
  }

  late
}

fn is_scan(folder: Path, name: Str) -> Bool {
  original.format_of(name) is not none and disk.may_be_file(scan_in(folder, name))
}

// Returns the names of the pages that an archive has files for.
internal fn list_pages(archive: Path) -> List<Text> {
  disk.list_names(archive)
    .filter(name => name.ends_with(page_suffix) and disk.may_be_file("{archive}/{name}"))
    .map(name => copy name.trim_suffix(page_suffix))
}
