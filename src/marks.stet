// Finds the connected blobs of ink on a page. Dots that touch at a side or a corner are connected.
//
// It works on runs of black dots. Each run is joined to those that it touches in the row above, in
// a union-find forest whose roots are the blobs' first runs.
import ./bitmap { Bitmap }

// This holds a typed letter at 1,200 dots to the inch.
pub const max_mark_side = 256

// One blob, with the position of its top left corner. `dots` is just large enough to hold the blob,
// and has none of a neighbor's ink.
pub data Mark { x: Int, y: Int, dots: Bitmap }

// Blobs that are too large to be letters, such as frames, rules and signatures, stay together in
// the `backdrop`, which is as large as the page. Their boxes overlap so much that a bitmap for each
// could take hundreds of times the page's memory.
pub data Ink { marks: List<Mark>, backdrop: Bitmap }

// `right` is the first white dot after the run.
data Run { left: u32, right: u32, y: u32 }

// `right` and `bottom` are just outside the blob.
data Bounds { left: u32, top: u32, right: u32, bottom: u32 }

// The marks are in the order of their first dots, from the top of the page.
pub fn find(page: Bitmap) -> Ink {
  var runs = List<Run>(), parents = List<Int>(), above = 0
  for y in 0..page.height {
    first = runs.size
    add_runs(page.row(y), u32(y), edit runs)
    for run in first..runs.size { parents.push(run) }
    join_rows(runs, above, first, edit parents)
    above = first
  }

  (blob_of_run, blobs) = number_blobs(runs, parents)
  cut_out(runs, blob_of_run, blobs, Bitmap.blank(page.width, page.height))
}

fn add_runs(row: [u64], y: u32, edit runs: List<Run>) {
  var left = u32(0), is_in_run = false
  for column, word in row {
    // This has a one wherever a dot differs from the one on its left.
    var changes = word ^ ((word >> 1) | (u64(Int(is_in_run)) << 63))
    while changes != 0 {
      offset = changes.leading_zeros()
      changes ^= u64(1) << (63 - offset)
      x = u32(64 * column + offset)
      if is_in_run { runs.push(Run { left, right: x, y }) } else { left = x }
      is_in_run = not is_in_run
    }
  }

  if is_in_run { runs.push(Run { left, right: u32(64 * row.size), y }) }
}

// Joins the last row's runs, which start at `first`, to those of the row that starts at `above`.
fn join_rows(runs: [Run], above: Int, first: Int, edit parents: [Int]) {
  var upper = above, lower = first
  while upper < first and lower < runs.size {
    (high, low) = (runs[upper], runs[lower])
    if high.left <= low.right and low.left <= high.right {
      (a, b) = (root(edit parents, upper), root(edit parents, lower))
      parents[max(a, b)] = min(a, b)
    }

    if high.right < low.right { upper += 1 } else { lower += 1 }
  }
}

inline fn root(edit parents: [Int], run: Int) -> Int {
  var at = run
  while parents[at] != at {
    parents[at] = parents[parents[at]]
    at = parents[at]
  }

  at
}

// Returns each run's blob, and each blob's bounds. A parent always comes before its child, so one
// pass can overwrite the parents with blob numbers.
fn number_blobs(runs: [Run], take parents: List<Int>) -> (List<Int>, List<Bounds>) {
  var blobs = List<Bounds>()
  for i, run in runs {
    if parents[i] == i {
      parents[i] = blobs.size
      blobs.push(Bounds { left: run.left, top: run.y, right: run.right, bottom: run.y + 1 })
    } else {
      parents[i] = parents[parents[i]]
      edit bounds = blobs[parents[i]]
      bounds.left = min(bounds.left, run.left)
      bounds.right = max(bounds.right, run.right)
      bounds.bottom = run.y + 1
    }
  }

  (parents, blobs)
}

fn cut_out(runs: [Run], blob_of_run: [Int], blobs: [Bounds], take backdrop: Bitmap) -> Ink {
  var marks = List<Mark>(), mark_of_blob = List<Int?>()
  for bounds in blobs {
    (width, height) = (Int(bounds.right - bounds.left), Int(bounds.bottom - bounds.top))
    if max(width, height) > max_mark_side {
      mark_of_blob.push(none)
    } else {
      mark_of_blob.push(marks.size)
      marks.push(Mark { x: bounds.left, y: bounds.top, dots: Bitmap.blank(width, height) })
    }
  }

  for i, run in runs {
    if mark_of_blob[blob_of_run[i]] is some(number) {
      edit mark = marks[number]
      mark.dots.paint_run(Int(run.left) - mark.x, Int(run.right) - mark.x, Int(run.y) - mark.y)
    } else {
      backdrop.paint_run(run.left, run.right, run.y)
    }
  }

  Ink { marks, backdrop }
}
