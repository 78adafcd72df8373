// Shares out an archive's pages and scans among the cores.
import cores
import tasks

// A core takes a run of pages at a time, and is idle while the last of them are synced. Runs of
// this length make that wait a small part of the whole.
const max_run_length = 16

// Runs are shorter if it takes that for each core to get this many, so that all end together.
const min_runs_per_core = 16

// A TIFF with more pages than this would keep one core busy long after the others had finished.
const max_pages_for_one_core = 32

// Maps the numbers below `count` on all cores. Each core has up to `per_core` of them under way, so
// that it works on one page while the disk syncs others.
internal fn map_numbers<R: Copy + Owned, E: Copy>(
  count: Size,
  per_core: Int,
  f: concurrent fn(Int) -> R fails E,
) -> List<R> fails E {
  if per_core == 1 { return cores.map(List.filled_by(count, number => number), f) }
  length = (count / (min_runs_per_core * cores.count())).clamp(1, max_run_length)
  firsts = List.filled_by(count.ceil_div(length), i => i * length)
  cores
    .map(firsts, first => {
      tasks.map_index(min(length, count - first), max_tasks: per_core, i => f(first + i))
    })
    .flatten()
}

type Turn<S, R> = done(R) | later(S)

// Finds each of `count` scans, and does the work on it. Short scans go side by side, as in
// `map_numbers`. Then the long ones go in turn, so that the work can spread each over all of the
// cores. Returns the results in that order, each with its scan's number.
internal fn map_scans<S: Copy + Owned, R: Copy + Owned, E: Copy>(
  count: Size,
  per_core: Int,
  find: concurrent fn(Int) -> S fails E,
  page_count: concurrent fn(S) -> Size,
  work: concurrent fn(S) -> R fails E,
) -> List<(Int, R)> fails E {
  turns: List<Turn<S, R>> = map_numbers(count, per_core, number => {
    scan = find(number)
    if page_count(scan) > max_pages_for_one_core { :later(scan) } else { :done(work(scan)) }
  })

  var short = List<(Int, R)>(), long = List<(Int, R)>()
  for number, turn in take turns {
    match take turn {
      :done(outcome) => short.push((number, outcome))
      :later(scan) => long.push((number, work(scan)))
    }
  }

  short + long
}
