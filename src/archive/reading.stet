// Lists a scan's pages, and reads them one at a time, whatever the scan's format.
import cores
import io
import ../damage { Damage }
import ../failure { Failure }
import ../original { Original }
import ../packing { Changed, NotRestored }
import ../pbm
import ../tiff/directory { Directory }
import ../tiff/fields
import ../tiff/flaw { Flaw, Problem }
import ../tiff/limits { max_scan_side }
import ../tiff/strips
import ./disk
import ./paths { max_file_name_bytes, scan_in }

// Returns all of the pages of the scans that have these names, in order.
internal fn list_originals(scans: Path, names: [Text]) -> List<Original> {
  cores.map(names, name => originals_in(scans, name)).flatten()
}

internal fn originals_in(scans: Path, name: Str) -> List<Original> {
  claim if succeeds {
    if original.format_of(name) == :tiff {
      any read_directories(from) returned pages {
        from == scan_in(scans, name) and result == original.of_tiff(name, pages)
      }
    } else {
      result == [original.of_pbm(name)]
    }
  }

  path = scan_in(scans, name)
  pages = if original.format_of(name) == :tiff {
    original.of_tiff(name, read_directories(path))
  } else {
    [original.of_pbm(name)]
  }

  if pages.any(source => paths.is_too_long(source.name)) {
    reason =
      "its name is too long, since a page's file name would be over {max_file_name_bytes} bytes"
    fail Failure.bad_scan("{path}", reason)
  }

  pages
}

fn read_directories(path: Path) -> List<Directory> {
  directory.list(disk.open(path), max_scan_side) catch Problem(problem) {
    fail Failure.bad_scan("{path}", "{problem}")
  }
}

// Returns a page as a PBM file.
fn read_page(scans: Path, source: Original) -> List<u8> {
  claim if succeeds {
    if source.tiff is some(page) {
      any read_tiff_page(from, listed) returned dots {
        from == scan_in(scans, source.scan) and listed == page.directory and dots == result
      }
    } else {
      any io.read(from, _) returned file { from == scan_in(scans, source.scan) and file == result }
    }
  }

  path = scan_in(scans, source.scan)
  page = source.tiff else return disk.read(path)
  dots = read_tiff_page(path, page.directory) catch Flaw(flaw) {
    fail Failure.bad_scan(place_of(scans, source), "{flaw}")
  }

  dots else fail Failure.changed(place_of(scans, source))
}

// Only this page's bytes are read. Returns none if its tags have changed since they were listed,
// and the passes notice if its dots have.
fn read_tiff_page(path: Path, listed: Directory) -> List<u8>? {
  file = disk.open(path)
  header = fields.read_header(file)
  if header != listed.header or directory.read_at(header, listed.at, file) != listed { return none }
  strips.read_page(listed, file).into_file()
}

// Passes a page to `use` as a PBM file, and names it if there's something wrong with it.
internal fn with_page<T: Owned>(
  scans: Path,
  source: Original,
  use: fn(take List<u8>) -> T fails pbm.Problem | Damage | Changed | NotRestored,
) -> T {
  file = read_page(scans, source)
  use(file) catch e {
    place = place_of(scans, source)
    fail match e {
      pbm.Problem(problem) => Failure.bad_scan(place, "{problem}")
      Changed(_) => Failure.changed(place)
      else => Failure.at(place, "{e}")
    }
  }
}

// How a message names a page.
fn place_of(scans: Path, source: Original) -> Text {
  path = scan_in(scans, source.scan)
  if source.tiff is some(page) { "{path}: page {page.number}" } else { "{path}" }
}
