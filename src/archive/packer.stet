// Packs some scans into an archive, and saves its files in an order that's safe to cut short.
import io
import ../failure { Failure }
import ../packing { Plan }
import ../page
import ./disk { make_durable, save_unless_there }
import ./obstacles { check_folder }
import ./passes { Prepared }
import ./paths { library_in, page_in }
import ./reading
import ./replacements
import ./schedule

// How many pages a core may have on their way to the disk.
const pages_per_core = 2

pub data Summary {
  page_count: Int,
  mark_count: Int,
  lone_count: Int,
  shape_count: Int,
  library_bytes: Int,
  page_bytes: Int,
}

// Packs the scans that have these names. The same scans always give the same files, so running it
// again finishes a run that was cut short.
pub fn pack(scans: Path, names: [Text], archive: Path) -> Summary {
  // A page is only saved by `pack_page`, and after the library that it's checked with.
  claim never uses io.save_new except [save_library, pack_page]
  claim before pack_page(prepared, _, _) {
    any save_library(to, saved) returned _ { to == archive and saved == prepared.kit.file }
  }

  // Each page is coded with the plan that the library was made from, and named after its scan.
  claim before pack_page(prepared, _, _) {
    any Plan.kit(plan, _, _) returned kit {
      identical(plan, prepared.plan) and identical(kit, prepared.kit)
    }
  }

  claim before pack_page(prepared, number, to) {
    any reading.list_originals(folder, listed) returned all {
      folder == scans
        and listed == names
        and prepared.scans == scans
        and prepared.originals == all
        and all.get(number) is some(source)
        and prepared.kit.library.roster is some(entries)
        and entries.size == all.size
        and entries[number].name == source.name
        and entries[number].tiff == source.part()
        and to == page_in(archive, source.name)
    }
  }

  // If it's refused for a bad scan or a file that's in the way, it has written nothing.
  claim if fails :bad_scan(_, _) { io.make_folders never called }
  claim if fails :bad_scan(_, _) or check_folder failed _ { io.save_new never called }
  claim before save_library(to, file) {
    any check_folder(prepared, checked) returned _ { checked == to and prepared.kit.file == file }
  }

  stats = replacements.look_up_scans(scans, names)
  prepared = passes.prepare(scans, reading.list_originals(scans, names))

  // Every scan was good in the passes so far, so one that's bad now has changed.
  page_bytes = store(prepared, archive) catch :bad_scan(place, _) { fail Failure.changed(place) }
  replacements.refuse_replaced_scans(scans, names, stats, prepared.kit.library)
  Summary {
    page_count: prepared.originals.size,
    mark_count: prepared.plan.mark_count,
    lone_count: prepared.plan.lone_count(),
    shape_count: prepared.plan.shapes.size,
    library_bytes: prepared.kit.file.size,
    page_bytes,
  }
}

// Saves those of the archive's files that the folder lacks. Returns the size of all of its pages.
fn store(prepared: Prepared, archive: Path) -> Int {
  disk.make_folders(archive)
  _lock = disk.wait_for_turn(archive)
  present = check_folder(prepared, archive)
  save_library(archive, prepared.kit.file)
  sizes = schedule.map_numbers(prepared.originals.size, pages_per_core, number => {
    path = page_in(archive, prepared.originals[number].name)
    :same(size) = present[number] else return pack_page(prepared, number, path)
    make_durable(path)
    size
  })

  sizes.sum()
}

fn save_library(archive: Path, file: [u8]) {
  claim before save_unless_there(_, bytes) { bytes == file }
  claim if succeeds { save_unless_there returned _ }

  save_unless_there(library_in(archive), file)
}

// Returns the size of the page's file.
fn pack_page(prepared: Prepared, number: Int, page_path: Path) -> Size {
  // What's saved has the page's placements, and gives back the dots of the file that was read.
  claim never uses io.save_new except [save_unless_there]
  claim before save_unless_there(to, file) {
    to == page_path
      and prepared.plan.is_stored_in(prepared.kit, number, file)
      and any reading.read_page(from, read) returned pbm_file {
        from == prepared.scans
          and prepared.originals.get(number) == read
          and packing.restores(prepared.kit.file, file, pbm_file)
      }
  }

  claim before save_unless_there(_, file) {
    if prepared.kit.library.roster is some(entries) {
      page.entry_for(prepared.kit.library, file) == entries.get(number)
    }
  }

  claim if succeeds { save_unless_there returned _ }

  file = prepared.code_page(number)
  save_unless_there(page_path, file)
  file.size
}
