// Tells bad scans from good ones, for `pack --skip-bad`.
import cores
import ../failure { Failure }
import ../original { Original }
import ../pbm
import ./reading { with_page }
import ./schedule

// Returns why each of these scans is bad, or none for a good one. Every page is read as `pack` will
// read it, since a scan's marks can't be taken out of the shapes again if a later page is bad.
pub fn check_scans(scans: Path, names: [Text]) -> List<Text?> {
  claim if succeeds { result.size == names.size }

  checked = schedule.map_scans(
    names.size,
    per_core: 1,
    find: number => try_listing(scans, names[number]),
    page_count: listed => listed.pages.size,
    work: listed => listed.refusal else check_pages(scans, listed.pages),
  )

  var verdicts: List<Text?> = List.filled(names.size, none)
  for (number, verdict) in checked { verdicts[number] = verdict }
  verdicts
}

// A scan's pages, or why they can't be listed.
data Listed { pages: List<Original> = [], refusal: Text? = none }

fn try_listing(scans: Path, name: Str) -> Listed {
  pages = reading.originals_in(scans, name) catch failure {
    return Listed { refusal: blame_scan(failure) }
  }

  Listed { pages }
}

// Stops at the first bad page. This uses all of the cores, unless it's called from a map.
fn check_pages(scans: Path, pages: [Original]) -> Text? {
  _ = cores.map(
    pages,
    source => with_page(scans, source, (take file) => pbm.parse(file).area()),
  ) catch failure {
    return blame_scan(failure)
  }

  none
}

// If a scan were left out for the machine's trouble, a second run couldn't finish the archive.
fn blame_scan(failure: Failure) -> Text { failure.against_scan() else fail failure }
