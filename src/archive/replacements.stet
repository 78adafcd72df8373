// Notices a scan that's replaced or added to after its last page was read, which no pass can.
import cores
import io
import ../failure { Failure }
import ../library { Library }
import ../pbm
import ../roster { Entry }
import ./disk { look_up }
import ./paths { scan_in }
import ./reading { with_page }

internal fn look_up_scans(scans: Path, names: [Text]) -> List<io.Stat?> {
  names.map(name => look_up(scan_in(scans, name)))
}

// `stats` are from before the first page was read. Any scan that's been written to since then is
// read again, to see that its pages were packed.
internal fn refuse_replaced_scans(scans: Path, names: [Text], stats: [io.Stat?], library: Library) {
  var touched = List<Text>()
  for i, name in names {
    now = disk.stat(scan_in(scans, name)) else continue
    if now.kind == :file and now != stats[i] { touched.push(name) }
  }

  if touched.is_empty() { return }
  some(entries) = library.roster else panic("a new library has a roster")
  packed = Set.of(entries)
  for name in touched {
    is_packed = entries_of(scans, name).all(entry => packed.has(entry)) catch :bad_scan(_, _) {
      false
    }

    if not is_packed { fail Failure.changed(scan_in(scans, name)) }
  }
}

// Returns what a library would list for a scan.
fn entries_of(scans: Path, name: Str) -> List<Entry> {
  cores.map(reading.originals_in(scans, name), source => {
    digest = with_page(scans, source, (take file) => roster.digest_of(pbm.parse(file)))
    Entry { name: source.name, digest, tiff: source.part() }
  })
}
