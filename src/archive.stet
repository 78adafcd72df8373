// An archive is a folder with a library, and a file for each page that's named after its scan.
import cores
import io
import ./archive/disk { look_up, make_durable, may_be_file, other_contents, save_unless_there }
import ./archive/listing
import ./archive/passes { Prepared }
import ./archive/paths { library_in, page_in, scan_in }
import ./archive/reading { with_page }
import ./archive/schedule
import ./failure { Failure }
import ./library { Library }
import ./packing { Plan }
import ./page
import ./pbm
import ./roster { Entry }

// How many pages a core may have on their way to the disk.
const pages_per_core = 2

pub data Summary {
  page_count: Int,
  mark_count: Int,
  lone_count: Int,
  shape_count: Int,
  library_bytes: Int,
  page_bytes: Int,
}

// Packs the scans that have these names. The same scans always give the same files, so running it
// again finishes a run that was cut short.
pub fn pack(scans: Path, names: [Text], archive: Path) -> Summary {
  // A page is only saved by `pack_page`, and after the library that it's checked with.
  claim never uses io.save_new except [save_library, pack_page]
  claim before pack_page(prepared, _, _) {
    any save_library(to, saved) returned _ { to == archive and saved == prepared.kit.file }
  }

  // Each page is coded with the plan that the library was made from, and named after its scan.
  claim before pack_page(prepared, _, _) {
    any Plan.kit(plan, _, _) returned kit {
      identical(plan, prepared.plan) and identical(kit, prepared.kit)
    }
  }

  claim before pack_page(prepared, number, to) {
    any reading.list_originals(folder, listed) returned all {
      folder == scans
        and listed == names
        and prepared.scans == scans
        and prepared.originals == all
        and all.get(number) is some(source)
        and prepared.kit.library.roster is some(entries)
        and entries.size == all.size
        and entries[number].name == source.name
        and entries[number].tiff == source.part()
        and to == page_in(archive, source.name)
    }
  }

  // If it's refused for a bad scan or a file that's in the way, it has written nothing.
  claim if fails :bad_scan(_, _) { io.make_folders never called }
  claim if fails :bad_scan(_, _) or check_folder failed _ { io.save_new never called }
  claim before save_library(to, file) {
    any check_folder(prepared, checked) returned _ { checked == to and prepared.kit.file == file }
  }

  stats = names.map(name => look_up(scan_in(scans, name)))
  prepared = passes.prepare(scans, reading.list_originals(scans, names))

  // Every scan was good in the passes so far, so one that's bad now has changed.
  page_bytes = store(prepared, archive) catch :bad_scan(place, _) { fail Failure.changed(place) }
  refuse_replaced_scans(scans, names, stats, prepared.kit.library)
  Summary {
    page_count: prepared.originals.size,
    mark_count: prepared.plan.mark_count,
    lone_count: prepared.plan.lone_count(),
    shape_count: prepared.plan.shapes.size,
    library_bytes: prepared.kit.file.size,
    page_bytes,
  }
}

// Saves those of the archive's files that the folder lacks. Returns the size of all of its pages.
fn store(prepared: Prepared, archive: Path) -> Int {
  disk.make_folders(archive)
  _lock = disk.wait_for_turn(archive)
  present = check_folder(prepared, archive)
  save_library(archive, prepared.kit.file)
  sizes = schedule.map_numbers(prepared.originals.size, pages_per_core, number => {
    path = page_in(archive, prepared.originals[number].name)
    :same(size) = present[number] else return pack_page(prepared, number, path)
    make_durable(path)
    size
  })

  sizes.sum()
}

// A scan can be replaced or added to after its last page was read. `stats` are from before the
// first, so any that's been written to since then is read again, to see that its pages were packed.
fn refuse_replaced_scans(scans: Path, names: [Text], stats: [io.Stat?], library: Library) {
  var touched = List<Text>()
  for i, name in names {
    now = disk.stat(scan_in(scans, name)) else continue
    if now.kind == :file and now != stats[i] { touched.push(name) }
  }

  if touched.is_empty() { return }
  some(entries) = library.roster else panic("a new library has a roster")
  packed = Set.of(entries)
  for name in touched {
    is_packed = entries_of(scans, name).all(entry => packed.has(entry)) catch :bad_scan(_, _) {
      false
    }

    if not is_packed { fail Failure.changed(scan_in(scans, name)) }
  }
}

// Returns what a library would list for a scan.
fn entries_of(scans: Path, name: Str) -> List<Entry> {
  cores.map(reading.originals_in(scans, name), source => {
    digest = with_page(scans, source, (take file) => roster.digest_of(pbm.parse(file)))
    Entry { name: source.name, digest, tiff: source.part() }
  })
}

// What a folder already has under the name of one of a new archive's files.
type Presence = absent | same(size: Size) | other(Failure)

// Fails if any file is in the archive's way, and otherwise returns what's there for each page.
// Other archives can have the same names and fingerprint, so only a page's very bytes will do.
fn check_folder(prepared: Prepared, archive: Path) -> List<Presence> {
  originals = prepared.originals
  own = Set.of(originals.map(source => source.name))
  var failures = listing.list_pages(archive).filter(name => not own.has(name)).map(name => {
    Failure.at(page_in(archive, name), "it already exists, and isn't a page of these scans")
  })

  if presence_of(library_in(archive), () => copy prepared.kit.file) is :other(failure) {
    failures.push(failure)
  }

  pages = cores.map(List.filled_by(originals.size, number => number), number => {
    // A file only counts as the page if it has the bytes that would have been saved.
    claim if succeeds and result is :same(_) {
      any io.read(from, _) returned file {
        from == page_in(archive, originals[number].name)
          and any Prepared.code_page(_, coded) returned made { coded == number and made == file }
      }
    }

    presence_of(page_in(archive, originals[number].name), () => prepared.code_page(number))
  })

  for presence in pages {
    if presence is :other(failure) { failures.push(failure) }
  }

  if not failures.is_empty() { fail Failure.several(failures) }
  pages
}

// `make` gives the bytes that belong at the path. It's only called if there's a file to compare.
fn presence_of<E>(path: Path, make: fn() -> List<u8> fails E) -> Presence {
  if not disk.is_taken(path) { return :absent }
  if not may_be_file(path) {
    return :other(Failure.at(path, "it already exists, and isn't a file"))
  }

  found = disk.read(path) catch failure { return :other(failure) }
  if found == make() { :same(found.size) } else { :other(other_contents(path)) }
}

fn save_library(archive: Path, file: [u8]) {
  claim before save_unless_there(_, bytes) { bytes == file }
  claim if succeeds { save_unless_there returned _ }

  save_unless_there(library_in(archive), file)
}

// Returns the size of the page's file.
fn pack_page(prepared: Prepared, number: Int, page_path: Path) -> Size {
  // What's saved has the page's placements, and gives back the dots of the file that was read.
  claim never uses io.save_new except [save_unless_there]
  claim before save_unless_there(to, file) {
    to == page_path
      and prepared.plan.is_stored_in(prepared.kit, number, file)
      and any reading.read_page(from, read) returned pbm_file {
        from == prepared.scans
          and prepared.originals.get(number) == read
          and packing.restores(prepared.kit.file, file, pbm_file)
      }
  }

  claim before save_unless_there(_, file) {
    if prepared.kit.library.roster is some(entries) {
      page.entry_for(prepared.kit.library, file) == entries.get(number)
    }
  }

  claim if succeeds { save_unless_there returned _ }

  file = prepared.code_page(number)
  save_unless_there(page_path, file)
  file.size
}
