// Restores all of an archive's scans into a folder.
import cores
import io
import ../failure { Failure }
import ../library { Library, decode_whole }
import ../page
import ../roster { Entry, TiffScan }
import ../tiff/output { CodedPage, Writer }
import ./disk { save_unless_there }
import ./listing
import ./paths { library_in, page_in, scan_in }
import ./restoring { essence_of, read_library, restore }
import ./schedule

// How many pages a core may have on their way to the disk. Restored ones are far larger than coded
// ones, so they take longer to sync.
const pages_per_core = 6

// Restores every scan that it can, under its own name. Returns what went wrong with the others.
pub fn unpack(archive: Path, folder: Path) -> List<Failure> {
  // A page is only saved by `unpack_page` or `unpack_tiff`, with a library that was read from a
  // file.
  claim never uses io.save_new except [unpack_page, unpack_tiff]
  claim before decode_whole(bytes) {
    any io.read(_, _) returned file { file == bytes }
  }

  claim before unpack_page(library, _, _, _) {
    any decode_whole(_) returned whole { identical(whole, library) }
  }

  // A TIFF is only restored with all of the pages that this library lists for it.
  claim before unpack_tiff(library, _, _, scan, to) {
    any decode_whole(_) returned whole { identical(whole, library) }
      and to == folder
      and library.roster is some(entries)
      and scan.pages == entries.filter(entry => entry.tiff?.scan == scan.name)
  }

  // If nothing is reported, each page in the roster has a file.
  claim if succeeds and result.is_empty() {
    any decode_whole(_) returned library {
      any listing.list_pages(from) returned names {
        from == archive
          and if library.roster is some(entries) {
            every entry in entries { names.has(entry.name) }
          }
      }
    }
  }

  library = read_library(library_in(archive), file => decode_whole(file))
  names = listing.list_pages(archive)
  disk.make_folders(folder)
  tiffs = if library.roster is some(entries) { roster.tiff_scans(entries) } else { [] }
  in_tiffs = Set.of(tiffs.flat_map(scan => scan.pages.map(entry => entry.name)))
  others = names.filter(name => not in_tiffs.has(name))
  outcomes = schedule.map_numbers(others.size, pages_per_core, number => {
    // Each file is either restored or reported.
    claim result is not none or unpack_page(name: others[number]) returned _

    unpack_page(library, archive, others[number], folder) catch failure { return some(failure) }
    none
  })

  outcomes.filter_map(outcome => outcome)
    + unpack_tiffs(library, archive, names, tiffs, folder)
    + report_missing(library, archive, names)
}

// `names` are those that the archive has files for. A library with no roster can only count them.
fn report_missing(library: Library, archive: Path, names: [Text]) -> List<Failure> {
  claim if library.roster is some(entries) {
    result.is_empty() == every entry in entries { names.has(entry.name) }
  }

  some(entries) = library.roster else {
    if names.size >= library.page_count { return [] }
    return [Failure.at(archive, "it has only {names.size} of its {library.page_count} pages")]
  }

  present = Set.of(names)
  entries
    .filter(entry => not present.has(entry.name))
    .map(entry => Failure.at(page_in(archive, entry.name), "it's missing"))
}

fn unpack_page(library: Library, archive: Path, name: Str, folder: Path) {
  // What's saved is just what the page's file decodes to, and what the library lists under its
  // name.
  claim never uses io.save_new except [save_unless_there]
  claim before save_unless_there(to, restored) {
    to == scan_in(folder, name) and any io.read(from, _) returned file {
      from == page_in(archive, name)
        and page.decode(library, file) returns picture
        and picture.file == restored
        and library.allows(name, picture)
    }
  }

  claim if succeeds { save_unless_there returned _ }

  path = page_in(archive, name)
  save_unless_there(
    scan_in(folder, name),
    restore(library, path, disk.read(path), name).into_file(),
  )
}

// `names` are those that the archive has files for.
fn unpack_tiffs(
  library: Library,
  archive: Path,
  names: [Text],
  scans: [TiffScan],
  folder: Path,
) -> List<Failure> {
  present = Set.of(names)
  outcomes = schedule.map_scans(
    scans.size,
    pages_per_core,
    find: number => number,
    page_count: number => scans[number].pages.size,
    work: number => unpack_tiff(library, archive, present, scans[number], folder),
  )

  outcomes.flat_map(((_, failures)) => failures)
}

// Saves the scan if all of its pages are good. Returns what's wrong with those that have files, or
// else with saving it.
fn unpack_tiff(
  library: Library,
  archive: Path,
  present: Set<Text>,
  scan: TiffScan,
  folder: Path,
) -> List<Failure> {
  // What's saved reads back as just the scan's pages, in order, each as the library lists it.
  claim never uses io.save_new except [save_unless_there]
  claim before save_unless_there(to, file) {
    to == scan_in(folder, scan.name)
      and output.pages_in(file) is some(held)
      and held.size == scan.pages.size
      and every i, entry in scan.pages {
        held[i].digest == entry.digest and held[i].geometry == entry.geometry()
      }
  }

  // If all of its pages have files, it's either restored or reported.
  claim if result.is_empty() and every entry in scan.pages { present.has(entry.name) } {
    save_unless_there returned _
  }

  path = scan_in(folder, scan.name)
  found = scan.pages.filter(entry => present.has(entry.name))
  Assembly { writer, failures } = assemble(library, archive, found) catch e {
    return [Failure.at(path, "{e}")]
  }

  if not failures.is_empty() or found.size < scan.pages.size { return failures }
  file = writer.finish(scan.pages.map(entry => essence_of(entry))) catch e {
    return [Failure.at(path, "{e}")]
  }

  save_unless_there(path, file) catch failure { return [failure] }
  []
}

// The good pages so far, and what's wrong with the others.
data Assembly { writer: Writer = Writer(), failures: List<Failure> = [] }

type Recoded = coded(CodedPage) | refused(Failure)

// A page's dots are only held until they're in Group 4. This uses all of the cores, unless it's
// called from a map.
fn assemble(library: Library, archive: Path, pages: [Entry]) -> Assembly {
  cores.fold(
    pages,
    :in_order,
    Assembly {},
    entry => recode(library, archive, entry),
    (edit so_far, take recoded) => match take recoded {
      :coded(page) => so_far.writer.add(page)
      :refused(failure) => so_far.failures.push(failure)
    },
  )
}

fn recode(library: Library, archive: Path, entry: Entry) -> Recoded {
  path = page_in(archive, entry.name)
  picture = restore(library, path, disk.read(path), entry.name) catch failure {
    return :refused(failure)
  }

  :coded(output.code(picture, entry.geometry()))
}
