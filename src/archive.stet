// An archive is a folder with a library, and a file for each page that's named after its scan.
import cores
import io
import ./archive/disk { look_up, make_durable, may_be_file, other_contents, save_unless_there }
import ./archive/listing
import ./archive/paths { library_in, page_in, page_named_by, page_suffix, scan_in }
import ./archive/reading { with_page }
import ./archive/schedule
import ./damage { Damage }
import ./failure { Failure }
import ./library { Library, decode_whole }
import ./model { Tally }
import ./original { Original }
import ./packing { Kit, Plan, Survey }
import ./page
import ./pbm
import ./pbm_format { is_exact_copy }
import ./picture { Picture }
import ./roster { Entry, TiffScan }
import ./tiff/output { CodedPage, Essence, Writer }
import ./tiff/tags { Geometry }

// How many pages a core may have on their way to the disk. Restored ones are far larger, so they
// take longer to sync.
const coded_pages_per_core = 2
const restored_pages_per_core = 6

pub data Summary {
  page_count: Int,
  mark_count: Int,
  lone_count: Int,
  shape_count: Int,
  library_bytes: Int,
  page_bytes: Int,
}

// Packs the scans that have these names. The same scans always give the same files, so running it
// again finishes a run that was cut short.
pub fn pack(scans: Path, names: [Text], archive: Path) -> Summary {
  // A page is only saved by `pack_page`, and after the library that it's checked with.
  claim never uses io.save_new except [save_library, pack_page]
  claim before pack_page(_, kit, _, _, _, _) {
    any save_library(to, saved) returned _ { to == archive and saved == kit.file }
  }

  // Each page is coded with the plan that the library was made from, and named after its scan.
  claim before pack_page(used, kit, _, _, _, _) {
    any Plan.kit(source, _, _) returned made { identical(source, used) and identical(made, kit) }
  }

  claim before pack_page(_, kit, number, from, source, to) {
    any reading.list_originals(folder, listed) returned all {
      folder == scans
        and listed == names
        and all.get(number) == source
        and kit.library.roster is some(entries)
        and entries.size == all.size
        and entries[number].name == source.name
        and entries[number].tiff == source.part()
        and from == scans
        and to == page_in(archive, source.name)
    }
  }

  // If it's refused for a bad scan or a file that's in the way, it has written nothing.
  claim if fails :bad_scan(_, _) { io.make_folders never called }
  claim if fails :bad_scan(_, _) or check_folder failed _ { io.save_new never called }
  claim before save_library(to, file) {
    any check_folder(_, kit, _, _, checked) returned _ { checked == to and kit.file == file }
  }

  stats = names.map(name => look_up(scan_in(scans, name)))
  originals = reading.list_originals(scans, names)
  var survey = Survey()
  while survey.next_batch(originals.size) is some(batch) {
    survey = cores.fold(
      originals[batch.first..batch.end],
      :in_order,
      take survey,
      source => with_page(scans, source, (take file) => packing.examine(batch.open_groups, file)),
      (edit so_far, take found) => so_far.add(found),
    )
  }

  draft = survey.finish()
  misfits = cores.map(List.filled_by(originals.size, number => number), number => {
    with_page(scans, originals[number], (take file) => draft.find_misfits(number, file))
  })

  plan = draft.finish(misfits)
  sample = plan.sample()
  tally = cores.fold(
    sample.chunks(sample.size.ceil_div(cores.count())).map(numbers => copy numbers),
    :in_order,
    Tally(),
    numbers => tally_pages(plan, scans, originals, numbers),
    (edit total, take counted) => total.add(counted),
  )

  kit = plan.kit(originals, tally)
  disk.make_folders(archive)
  _lock = disk.wait_for_turn(archive)
  present = check_folder(plan, kit, scans, originals, archive)
  save_library(archive, kit.file)
  sizes = schedule.map_numbers(originals.size, coded_pages_per_core, number => {
    source = originals[number]
    path = page_in(archive, source.name)
    :same(size) = present[number] else return pack_page(plan, kit, number, scans, source, path)
    make_durable(path)
    size
  })

  refuse_replaced_scans(scans, names, stats, kit.library)
  Summary {
    page_count: originals.size,
    mark_count: plan.mark_count,
    lone_count: plan.lone_count(),
    shape_count: plan.shapes.size,
    library_bytes: kit.file.size,
    page_bytes: sizes.sum(),
  }
}

// A scan can be replaced or added to after its last page was read. `stats` are from before the
// first, so any that's been written to since then is read again, to see that its pages were packed.
fn refuse_replaced_scans(scans: Path, names: [Text], stats: [io.Stat?], library: Library) {
  var touched = List<Text>()
  for i, name in names {
    now = disk.stat(scan_in(scans, name)) else continue
    if now.kind == :file and now != stats[i] { touched.push(name) }
  }

  if touched.is_empty() { return }
  some(entries) = library.roster else panic("a new library has a roster")
  packed = Set.of(entries)
  for name in touched {
    is_packed = entries_of(scans, name).all(entry => packed.has(entry)) catch :bad_scan(_, _) {
      false
    }

    if not is_packed { fail Failure.changed(scan_in(scans, name)) }
  }
}

// Returns what a library would list for a scan.
fn entries_of(scans: Path, name: Str) -> List<Entry> {
  cores.map(reading.originals_in(scans, name), source => {
    digest = with_page(scans, source, (take file) => roster.digest_of(pbm.parse(file)))
    Entry { name: source.name, digest, tiff: source.part() }
  })
}

// What a folder already has under the name of one of a new archive's files.
type Presence = absent | same(size: Size) | other(Failure)

// Fails if any file is in the archive's way, and otherwise returns what's there for each page.
// Other archives can have the same names and fingerprint, so only a page's very bytes will do.
fn check_folder(
  plan: Plan,
  kit: Kit,
  scans: Path,
  originals: [Original],
  archive: Path,
) -> List<Presence> {
  own = Set.of(originals.map(source => source.name))
  var failures = listing.list_pages(archive).filter(name => not own.has(name)).map(name => {
    Failure.at(page_in(archive, name), "it already exists, and isn't a page of these scans")
  })

  if presence_of(library_in(archive), () => copy kit.file) is :other(failure) {
    failures.push(failure)
  }

  pages = cores.map(List.filled_by(originals.size, number => number), number => {
    // A file only counts as the page if it has the bytes that would have been saved.
    claim if succeeds and result is :same(_) {
      any io.read(from, _) returned file {
        from == page_in(archive, originals[number].name)
          and any code_page(_, _, coded, _, _) returned made { coded == number and made == file }
      }
    }

    source = originals[number]
    presence_of(page_in(archive, source.name), () => code_page(plan, kit, number, scans, source))
  })

  for presence in pages {
    if presence is :other(failure) { failures.push(failure) }
  }

  if not failures.is_empty() { fail Failure.several(failures) }

  pages
}

// `make` gives the bytes that belong at the path. It's only called if there's a file to compare.
fn presence_of<E>(path: Path, make: fn() -> List<u8> fails E) -> Presence {
  if not disk.is_taken(path) { return :absent }
  if not may_be_file(path) {
    return :other(Failure.at(path, "it already exists, and isn't a file"))
  }

  found = disk.read(path) catch failure { return :other(failure) }
  if found == make() { :same(found.size) } else { :other(other_contents(path)) }
}

fn save_library(archive: Path, file: [u8]) {
  claim before save_unless_there(_, bytes) { bytes == file }
  claim if succeeds { save_unless_there returned _ }

  save_unless_there(library_in(archive), file)
}

// Returns the size of the page's file.
fn pack_page(
  plan: Plan,
  kit: Kit,
  number: Int,
  scans: Path,
  source: Original,
  page_path: Path,
) -> Size {
  // What's saved has the page's placements, and gives back the dots of the file that was read.
  claim never uses io.save_new except [save_unless_there]
  claim before save_unless_there(to, file) {
    to == page_path
      and plan.is_stored_in(kit, number, file)
      and any reading.read_page(from, read) returned pbm_file {
        from == scans and read == source and packing.restores(kit.file, file, pbm_file)
      }
  }

  claim before save_unless_there(_, file) {
    if kit.library.roster is some(entries) {
      page.entry_for(kit.library, file) == entries.get(number)
    }
  }

  claim if succeeds { save_unless_there returned _ }

  file = code_page(plan, kit, number, scans, source)
  save_unless_there(page_path, file)
  file.size
}

// The scan was good when the plan was made, so if it's bad now, it has changed.
fn code_page(plan: Plan, kit: Kit, number: Int, scans: Path, source: Original) -> List<u8> {
  with_page(scans, source, (take file) => plan.page_file(kit, number, file)) catch :bad_scan(_, _) {
    fail Failure.changed(reading.place_of(scans, source))
  }
}

fn tally_pages(plan: Plan, scans: Path, originals: [Original], numbers: [Int]) -> Tally {
  var tally = Tally()
  for number in numbers {
    with_page(scans, originals[number], (take file) => plan.tally(number, file, edit tally))
  }

  tally
}

// Restores every scan that it can, under its own name. Returns what went wrong with the others.
pub fn unpack(archive: Path, folder: Path) -> List<Failure> {
  // A page is only saved by `unpack_page` or `unpack_tiff`, with a library that was read from a
  // file.
  claim never uses io.save_new except [unpack_page, unpack_tiff]
  claim before decode_whole(bytes) {
    any io.read(_, _) returned file { file == bytes }
  }

  claim before unpack_page(library, _, _, _) {
    any decode_whole(_) returned whole { identical(whole, library) }
  }

  // A TIFF is only restored with all of the pages that this library lists for it.
  claim before unpack_tiff(library, _, _, scan, to) {
    any decode_whole(_) returned whole { identical(whole, library) }
      and to == folder
      and library.roster is some(entries)
      and scan.pages == entries.filter(entry => entry.tiff?.scan == scan.name)
  }

  // If nothing is reported, each page in the roster has a file.
  claim if succeeds and result.is_empty() {
    any decode_whole(_) returned library {
      any listing.list_pages(from) returned names {
        from == archive
          and if library.roster is some(entries) {
            every entry in entries { names.has(entry.name) }
          }
      }
    }
  }

  library = with_file(library_in(archive), (take file) => decode_whole(file))
  names = listing.list_pages(archive)
  disk.make_folders(folder)
  tiffs = if library.roster is some(entries) { roster.tiff_scans(entries) } else { [] }
  in_tiffs = Set.of(tiffs.flat_map(scan => scan.pages.map(entry => entry.name)))
  others = names.filter(name => not in_tiffs.has(name))
  outcomes = schedule.map_numbers(others.size, restored_pages_per_core, number => {
    // Each file is either restored or reported.
    claim result is not none or unpack_page(name: others[number]) returned _

    unpack_page(library, archive, others[number], folder) catch failure { return some(failure) }
    none
  })

  outcomes.filter_map(outcome => outcome)
    + unpack_tiffs(library, archive, names, tiffs, folder)
    + report_missing(library, archive, names)
}

// `names` are those that the archive has files for. A library with no roster can only count them.
fn report_missing(library: Library, archive: Path, names: [Text]) -> List<Failure> {
  claim if library.roster is some(entries) {
    result.is_empty() == every entry in entries { names.has(entry.name) }
  }

  some(entries) = library.roster else {
    if names.size >= library.page_count { return [] }
    return [Failure.at(archive, "it has only {names.size} of its {library.page_count} pages")]
  }

  present = Set.of(names)
  entries
    .filter(entry => not present.has(entry.name))
    .map(entry => Failure.at(page_in(archive, entry.name), "it's missing"))
}

fn unpack_page(library: Library, archive: Path, name: Str, folder: Path) {
  // What's saved is just what the page's file decodes to, and what the library lists under its
  // name.
  claim never uses io.save_new except [save_unless_there]
  claim before save_unless_there(to, restored) {
    to == scan_in(folder, name) and any io.read(from, _) returned file {
      from == page_in(archive, name)
        and page.decode(library, file) returns picture
        and picture.file == restored
        and library.allows(name, picture)
    }
  }

  claim if succeeds { save_unless_there returned _ }

  path = page_in(archive, name)
  save_unless_there(
    scan_in(folder, name),
    restore(library, path, disk.read(path), name).into_file(),
  )
}

// `names` are those that the archive has files for.
fn unpack_tiffs(
  library: Library,
  archive: Path,
  names: [Text],
  scans: [TiffScan],
  folder: Path,
) -> List<Failure> {
  present = Set.of(names)
  outcomes = schedule.map_scans(
    scans.size,
    restored_pages_per_core,
    find: number => number,
    page_count: number => scans[number].pages.size,
    work: number => unpack_tiff(library, archive, present, scans[number], folder),
  )

  outcomes.flat_map(((_, failures)) => failures)
}

// Saves the scan if all of its pages are good. Returns what's wrong with those that have files, or
// else with saving it.
fn unpack_tiff(
  library: Library,
  archive: Path,
  present: Set<Text>,
  scan: TiffScan,
  folder: Path,
) -> List<Failure> {
  // What's saved reads back as just the scan's pages, in order, each as the library lists it.
  claim never uses io.save_new except [save_unless_there]
  claim before save_unless_there(to, file) {
    to == scan_in(folder, scan.name)
      and output.pages_in(file) is some(held)
      and held.size == scan.pages.size
      and every i, entry in scan.pages {
        held[i].digest == entry.digest and held[i].geometry == entry.geometry()
      }
  }

  // If all of its pages have files, it's either restored or reported.
  claim if result.is_empty() and every entry in scan.pages { present.has(entry.name) } {
    save_unless_there returned _
  }

  path = scan_in(folder, scan.name)
  found = scan.pages.filter(entry => present.has(entry.name))
  Assembly { writer, failures } = assemble(library, archive, found) catch e {
    return [Failure.at(path, "{e}")]
  }

  if not failures.is_empty() or found.size < scan.pages.size { return failures }
  file = writer.finish(scan.pages.map(entry => essence_of(entry))) catch e {
    return [Failure.at(path, "{e}")]
  }

  save_unless_there(path, file) catch failure { return [failure] }
  []
}

fn essence_of(entry: Entry) -> Essence {
  Essence { digest: entry.digest, geometry: entry.geometry() }
}

// The good pages so far, and what's wrong with the others.
data Assembly { writer: Writer = Writer(), failures: List<Failure> = [] }

type Recoded = coded(CodedPage) | refused(Failure)

// A page's dots are only held until they're in Group 4. This uses all of the cores, unless it's
// called from a map.
fn assemble(library: Library, archive: Path, pages: [Entry]) -> Assembly {
  cores.fold(
    pages,
    :in_order,
    Assembly {},
    entry => recode(library, archive, entry),
    (edit so_far, take recoded) => match take recoded {
      :coded(page) => so_far.writer.add(page)
      :refused(failure) => so_far.failures.push(failure)
    },
  )
}

fn recode(library: Library, archive: Path, entry: Entry) -> Recoded {
  path = page_in(archive, entry.name)
  picture = restore(library, path, disk.read(path), entry.name) catch failure {
    return :refused(failure)
  }

  :coded(output.code(picture, entry.geometry()))
}

// Returns one page as a PBM file.
pub fn extract(library_path: Path, page_path: Path) -> List<u8> {
  // It reads just two files, and if pack made those of some page, it returns that page's dots.
  claim never uses files except [io.read]
  claim before io.read(from, _) { from == library_path or from == page_path }
  claim if succeeds {
    any io.read(first, _) returned library_file {
      any io.read(second, _) returned page_file {
        first == library_path and second == page_path and every pbm_file: List<u8> {
          if packing.restores(library_file, page_file, pbm_file) { is_exact_copy(result, pbm_file) }
        }
      }
    }
  }

  // From a file that's named as a page, it only returns what's listed under that name.
  claim if succeeds and page_named_by(page_path) is some(name) {
    any io.read(from, _) returned library_file {
      from == library_path
        and library.decode(library_file) returns library
        and any dots: Picture { dots.file == result and library.allows(name, dots) }
    }
  }

  file = disk.read(page_path)
  library = with_file(library_path, (take bytes) => library.decode(bytes))
  restore(library, page_path, file, page_named_by(page_path)).into_file()
}

// Returns one page as a TIFF file.
pub fn extract_tiff(library_path: Path, page_path: Path) -> List<u8> {
  claim never uses files except [io.read]
  claim before io.read(from, _) { from == library_path or from == page_path }

  // It reads back as the page that the library lists under the file's name, if it has a page's.
  claim if succeeds {
    any io.read(from, _) returned library_file {
      from == library_path
        and library.decode(library_file) returns library
        and if library.roster is some(entries) {
          any entry in entries {
            output.pages_in(result) == [essence_of(entry)]
              and if page_named_by(page_path) is some(name) { entry.name == name }
          }
        }
    }
  }

  file = disk.read(page_path)
  library = with_file(library_path, (take bytes) => library.decode(bytes))
  picture = restore(library, page_path, file, page_named_by(page_path))
  geometry = page.entry_for(library, file)?.geometry() else Geometry {}
  output.file_of(picture, geometry) catch e { fail Failure.at(page_path, "{e}") }
}

// With no `name`, any of the archive's pages will do.
fn restore(library: Library, path: Path, file: [u8], name: Str?) -> Picture {
  picture = page.decode(library, file) catch e { fail Failure.at(path, "{e}") }
  if name is some(wanted) and page.entry_for(library, file) is some(held) and held.name != wanted {
    fail Failure.at(path, "it holds another page, which was packed as {held.name}{page_suffix}")
  }

  picture
}

// Passes a file's bytes to `use`, and names the file if there's something wrong with them.
fn with_file<T: Owned>(path: Path, use: fn(take List<u8>) -> T fails Damage) -> T {
  bytes = disk.read(path)
  use(bytes) catch e { fail Failure.at(path, "{e}") }
}
