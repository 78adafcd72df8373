// What `unpack` and `extract` share: reading the library, and judging a page by it.
import ../damage { Damage }
import ../failure { Failure }
import ../library { Library }
import ../page
import ../picture { Picture }
import ../roster { Entry }
import ../tiff/output { Essence }
import ./disk
import ./paths { page_suffix }

// Names the library's file if there's something wrong with it.
internal fn read_library(path: Path, decode: fn([u8]) -> Library fails Damage) -> Library {
  file = disk.read(path)
  decode(file) catch e { fail Failure.at(path, "{e}") }
}

// With no `name`, any of the archive's pages will do.
internal fn restore(library: Library, path: Path, file: [u8], name: Str?) -> Picture {
  picture = page.decode(library, file) catch e { fail Failure.at(path, "{e}") }
  if name is some(wanted) and page.entry_for(library, file) is some(held) and held.name != wanted {
    fail Failure.at(path, "it holds another page, which was packed as {held.name}{page_suffix}")
  }

  picture
}

internal fn essence_of(entry: Entry) -> Essence {
  Essence { digest: entry.digest, geometry: entry.geometry() }
}
