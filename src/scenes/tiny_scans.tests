// Archives of up to three tiny scans, for the scenes whose inputs are generated.
import server/scenarios { run_command, write_file }

// The first two have no marks, so archives of them have the same shapes.
pub table TinyScan | raw: Str {
  narrow           | "P4\n8 1\n\u{0}"
  wide             | "P4\n16 1\n\u{0}\u{0}"
  lettered         | "P4\n8 1\nA"
}

pub table Slot | scan: Str {
  a            | "a.pbm"
  b            | "b.pbm"
  c            | "c.pbm"
  stray        | "a.pbm.page"  // No scan has this name.
}

pub fn Slot.file_in(self, folder: Str) -> Text { "{folder}/{@scan}.page" }

pub type TinyScans = List<TinyScan> where 1 <= it.size <= 3

pub fn pack_tiny_scans(chosen: TinyScans, folder: Str) {
  for i, scan in chosen { write_file("{folder}-scans/{Slot.all[i].scan}", scan.raw) }
  expect run_command("pack {folder}-scans {folder}").exit_code == 0
}
