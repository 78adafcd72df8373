// An archive is a folder with a library, and a file for each page that's named after its scan. This
// is the only module that touches files.
import cores
import io
import tasks
import ./damage
import ./library { Library }
import ./model { Tally }
import ./packing { Plan, Survey }
import ./page
import ./pbm

const library_name = "library"
const page_suffix = ".page"

// How many pages a core may have on their way to the disk. Restored ones are far larger, so they
// take longer to sync.
const coded_pages_per_core = 2
const restored_pages_per_core = 6

// Why a command couldn't do its work, in words for the user.
pub data Failure { message: Text }

fn failure_in(path: Path, reason: Str) -> Failure { Failure { message: "{path}: {reason}" } }

pub data Summary {
  page_count: Int,
  mark_count: Int,
  lone_count: Int,
  shape_count: Int,
  library_bytes: Int,
  page_bytes: Int,
}

// Packs the scans that have these names. The same scans always give the same files, so running it
// again finishes a run that was cut short.
pub fn pack(scans: Path, names: [Text], archive: Path) -> Summary {
  var survey = Survey()
  while survey.next_batch(names.size) is some(batch) {
    survey = cores.fold(
      names[batch.first..batch.end],
      :in_order,
      take survey,
      name => with_file("{scans}/{name}", (take scan) => packing.examine(batch.open_groups, scan)),
      (edit so_far, take found) => so_far.add(found),
    )
  }

  plan = survey.finish()
  sample = plan.sample()
  tally = cores.fold(
    sample.chunks(sample.size.ceil_div(cores.count())).map(numbers => copy numbers),
    :in_order,
    Tally(),
    numbers => tally_scans(plan, scans, names, numbers),
    (edit total, take counted) => total.add(counted),
  )

  // The library goes first, so that a folder with another archive is refused before it gets any
  // page.
  kit = plan.kit(tally)
  io.make_folders(archive)
  save_unless_there("{archive}/{library_name}", kit.file)
  sizes = map_saving(names.size, coded_pages_per_core, number => {
    file = with_file("{scans}/{names[number]}", (take scan) => plan.page_file(kit, number, scan))
    save_unless_there("{archive}/{names[number]}{page_suffix}", file)
    file.size
  })

  Summary {
    page_count: names.size,
    mark_count: plan.sizes.sum(),
    lone_count: plan.sizes.count(size => size == 1),
    shape_count: plan.shapes.size,
    library_bytes: kit.file.size,
    page_bytes: sizes.sum(),
  }
}

fn tally_scans(plan: Plan, scans: Path, names: [Text], numbers: [Int]) -> Tally {
  var tally = Tally()
  for number in numbers {
    with_file("{scans}/{names[number]}", (take scan) => plan.tally(number, scan, edit tally))
  }

  tally
}

// Returns the names of a folder's scans, and the names of everything else in it.
pub fn list_scans(folder: Path) -> (List<Text>, List<Text>) {
  names = io.list_names(folder)
  (names.filter(name => is_scan(name)), names.filter(name => not is_scan(name)))
}

fn is_scan(name: Str) -> Bool { name.ends_with_no_case_ascii(".pbm") }

// Restores every page that it can, under its scan's name. Returns what went wrong with the others.
pub fn unpack(archive: Path, folder: Path) -> List<Failure> {
  shelf = with_file("{archive}/{library_name}", (take file) => library.decode_whole(file))
  names = io.list_names(archive).filter_map(name => copy name.strip_suffix(page_suffix))
  io.make_folders(folder)
  outcomes = map_saving(names.size, restored_pages_per_core, number => {
    name = names[number]
    path: Path = "{archive}/{name}{page_suffix}"
    save_unless_there("{folder}/{name}", restore(shelf, path, io.read(path))) catch e {
      return match e {
        Failure(failure) => some(failure)
        io.Error(error) => some(Failure { message: error.unquoted() })
      }
    }

    none
  })

  var failures = outcomes.filter_map(outcome => outcome)
  if names.size < shelf.page_count {
    failures.push(failure_in(archive, "it has only {names.size} of its {shelf.page_count} pages"))
  }

  failures
}

// Returns one page as a PBM file.
pub fn extract(library_path: Path, page_path: Path) -> List<u8> {
  file = io.read(page_path)
  shelf = with_file(library_path, (take bytes) => library.decode(bytes))
  restore(shelf, page_path, file)
}

fn restore(shelf: Library, path: Path, file: [u8]) -> List<u8> {
  page.decode(shelf, file).into_file() catch e { fail failure_in(path, "{e}") }
}

// Maps the numbers below `count` on all cores. Each core has up to `per_core` of them under way, so
// that it works on one page while the disk syncs others.
fn map_saving<R: Copy + Owned, E: Copy>(
  count: Size,
  per_core: Int,
  f: concurrent fn(Int) -> R fails E,
) -> List<R> fails E {
  size = (count / (16 * cores.count())).clamp(1, 16)
  firsts = List.filled_by(count.ceil_div(size), i => i * size)
  cores
    .map(firsts, first => {
      tasks.map_index(min(size, count - first), max_tasks: per_core, i => f(first + i))
    })
    .flatten()
}

// Passes a file's bytes to `use`, and names the file if there's something wrong with them.
fn with_file<T: Owned>(
  path: Path,
  use: fn(take List<u8>) -> T fails pbm.Problem | damage.Damage | packing.Trouble,
) -> T {
  bytes = io.read(path)
  use(bytes) catch e { fail failure_in(path, "{e}") }
}

// Saves a new file. One that already has just these bytes will do, but no other is replaced.
fn save_unless_there(path: Path, bytes: [u8]) {
  io.save_new(path, bytes) catch io.Error { reason: :exists, .. } {
    if io.read(path) != bytes {
      fail failure_in(path, "it already exists, with other contents")
    }

    // The run that wrote it may have been killed before it was durable.
    io.sync(path)
    io.sync_parent(path)
  }
}
