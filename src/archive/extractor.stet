// Restores one page, from its own file and the library.
import io
import ../failure { Failure }
import ../library { decode }
import ../packing
import ../page
import ../pbm_format { is_exact_copy }
import ../picture { Picture }
import ../tiff/output
import ../tiff/tags { Geometry }
import ./disk
import ./paths { page_named_by }
import ./restoring { essence_of, read_library, restore }

// Returns one page as a PBM file.
pub fn extract(library_path: Path, page_path: Path) -> List<u8> {
  // It reads just two files, and if pack made those of some page, it returns that page's dots.
  claim never uses files except [io.read]
  claim before io.read(from, _) { from == library_path or from == page_path }
  claim if succeeds {
    any io.read(first, _) returned library_file {
      any io.read(second, _) returned page_file {
        first == library_path and second == page_path and every pbm_file: List<u8> {
          if packing.restores(library_file, page_file, pbm_file) { is_exact_copy(result, pbm_file) }
        }
      }
    }
  }

  // From a file that's named as a page, it only returns what's listed under that name.
  claim if succeeds and page_named_by(page_path) is some(name) {
    any io.read(from, _) returned library_file {
      from == library_path
        and decode(library_file) returns library
        and any dots: Picture { dots.file == result and library.allows(name, dots) }
    }
  }

  file = disk.read(page_path)
  library = read_library(library_path, bytes => decode(bytes))
  restore(library, page_path, file, page_named_by(page_path)).into_file()
}

// Returns one page as a TIFF file.
pub fn extract_tiff(library_path: Path, page_path: Path) -> List<u8> {
  claim never uses files except [io.read]
  claim before io.read(from, _) { from == library_path or from == page_path }

  // It reads back as the page that the library lists under the file's name, if it has a page's.
  claim if succeeds {
    any io.read(from, _) returned library_file {
      from == library_path
        and decode(library_file) returns library
        and if library.roster is some(entries) {
          any entry in entries {
            output.pages_in(result) == [essence_of(entry)]
              and if page_named_by(page_path) is some(name) { entry.name == name }
          }
        }
    }
  }

  file = disk.read(page_path)
  library = read_library(library_path, bytes => decode(bytes))
  picture = restore(library, page_path, file, page_named_by(page_path))
  geometry = page.entry_for(library, file)?.geometry() else Geometry {}
  output.file_of(picture, geometry) catch e { fail Failure.at(page_path, "{e}") }
}
