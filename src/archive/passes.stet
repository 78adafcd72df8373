// Runs the four passes of packing.stet over the pages of some scans, on all of the cores. Each pass
// reads the pages again, and none writes anything.
import cores
import ../model { Tally }
import ../original { Original }
import ../packing { Draft, Kit, Plan, Survey }
import ./reading { with_page }

// An archive after the first three passes. It has its library, and can code any of its pages.
internal type Prepared {
  pub readonly scans: Path,
  pub readonly originals: List<Original>,
  pub readonly plan: Plan,
  pub readonly kit: Kit,
}

internal fn prepare(scans: Path, take originals: List<Original>) -> Prepared {
  claim if succeeds { result.scans == scans and result.originals == old originals }

  // The library was made from this plan, and lists these pages.
  claim if succeeds {
    any Plan.kit(plan, _, _) returned kit {
      identical(plan, result.plan) and identical(kit, result.kit)
    }
  }

  claim if succeeds {
    result.kit.library.roster is some(entries)
      and entries.size == result.originals.size
      and every number, source in result.originals {
        entries[number].name == source.name and entries[number].tiff == source.part()
      }
  }

  plan = settle(survey(scans, originals), scans, originals)
  kit = plan.kit(originals, tally_sample(plan, scans, originals))
  Prepared { scans, originals, plan, kit }
}

fn survey(scans: Path, originals: [Original]) -> Draft {
  var so_far = Survey()
  while so_far.next_batch(originals.size) is some(batch) {
    so_far = cores.fold(
      originals[batch.first..batch.end],
      :in_order,
      take so_far,
      source => with_page(scans, source, (take file) => packing.examine(batch.open_groups, file)),
      (edit total, take found) => total.add(found),
    )
  }

  so_far.finish()
}

fn settle(take draft: Draft, scans: Path, originals: [Original]) -> Plan {
  misfits = cores.map(List.filled_by(originals.size, number => number), number => {
    with_page(scans, originals[number], (take file) => draft.find_misfits(number, file))
  })

  draft.finish(misfits)
}

// Each core has one share of the sample, and one tally.
fn tally_sample(plan: Plan, scans: Path, originals: [Original]) -> Tally {
  sample = plan.sample()
  cores.fold(
    sample.chunks(sample.size.ceil_div(cores.count())).map(numbers => copy numbers),
    :in_order,
    Tally(),
    numbers => tally_pages(plan, scans, originals, numbers),
    (edit total, take counted) => total.add(counted),
  )
}

fn tally_pages(plan: Plan, scans: Path, originals: [Original], numbers: [Int]) -> Tally {
  var tally = Tally()
  for number in numbers {
    with_page(scans, originals[number], (take file) => plan.tally(number, file, edit tally))
  }

  tally
}

// The fourth pass, for one page. Returns its file.
internal fn Prepared.code_page(self, number: Int) -> List<u8> {
  with_page(@scans, @originals[number], (take file) => @plan.page_file(@kit, number, file))
}
