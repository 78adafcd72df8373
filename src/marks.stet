// Finds the connected blobs of ink on a page. Dots that touch at a side or a corner are connected.
//
// Rows are taken in pairs, as bands. Any stretch of a band's columns that all have ink is
// connected, and is called a run. Each run is joined to those that it touches in the band above, in
// a union-find forest whose roots are the blobs' first runs.
import ./bitmap { Bitmap, first_dots }
import ./picture { Picture }

// This holds a typed letter at 1,200 dots to the inch.
pub const max_mark_side = 256

// One blob, with the position of its top left corner. `dots` is just large enough to hold the blob,
// and has none of a neighbor's ink.
pub data Mark { x: Int, y: Int, dots: Bitmap }

// `edges` has each run's first column, and then the first column after it. `band_starts` has each
// band's first run, and ends with the number of runs. `links` has each run's parent, and later its
// blob.
type Runs { edges: List<u32> = [], links: List<u32> = [], band_starts: List<Int> = [0] }

// `right` is just outside the blob. `length` is the sum of its runs', and may wrap in a large one.
data Bounds { left: u32, right: u32, first_band: u32, last_band: u32, length: u32 }

// Blobs that are too large to be letters, such as frames, rules and signatures, are left out.
pub fn find(page: Picture) -> List<Mark> {
  var runs = find_runs(page), marks = List<Mark>()
  blobs = runs.number_blobs()
  marks.reserve(blobs.size)
  for blob, bounds in blobs {
    if bounds.right - bounds.left > max_mark_side { continue }
    if 2 * (bounds.last_band - bounds.first_band) > max_mark_side { continue }
    mark = copy_box(page, bounds) else runs.cut_out(page, u32(blob), bounds)
    if mark.dots.height <= max_mark_side { marks.push(mark) }
  }

  marks
}

const block_size = 8  // in words

// In these lists of words, the leftmost dot is the lowest bit. Each has a blank word, and then
// whole blocks of words, of which at least the last word is blank.
type Band {
  top: List<u64>,
  bottom: List<u64>,
  starts: List<u64>,    // the first column of each run
  last_run: List<Int>,  // the number of the last run that starts before each word
}

fn Band.new(size: Size) -> Band {
  words = List.filled(size, u64(0))
  Band { top: words, bottom: words, starts: words, last_run: List.filled(size, 0) }
}

simd fn find_runs(page: Picture) -> Runs {
  size = 1 + (page.width.ceil_div(64) + 1).round_up(block_size)
  var runs = Runs {}, upper = Band(size), lower = Band(size), scratch = List.filled(size, u64(0))
  var run_count = 0

  // This is plenty for typing, and room that isn't used costs nothing.
  runs.edges.reserve(page.area().size() / 4)
  runs.links.reserve(page.area().size() / 8)
  for y in 0..page.height by 2 {
    load_row(page, y, edit lower.top)
    load_row(page, y + 1, edit lower.bottom)
    if runs.edges.size < 2 * run_count + 64 * size {
      runs.edges.grow_by(64 * size + 4096, 0)
      runs.links.grow_to(runs.edges.size / 2, 0)
    }

    first = run_count
    run_count = list_runs(edit lower, edit scratch, edit runs.edges, first)
    for run in first..run_count { runs.links[run] = u32(run) }
    if run_count > first { join_bands(upper, lower, edit scratch, edit runs.links) }
    runs.band_starts.push(run_count)
    swap(edit upper, edit lower)
  }

  runs
}

inline fn load_row(page: Picture, y: Int, edit words: [u64]) {
  if y == page.height { return words.fill(0) }
  row_size = page.area().row_size()
  bytes = page.rows()[y * row_size..]
  whole = row_size / 8

  // It's quicker to read on into the next row, and then clear what came from there.
  if bytes.size >= 8 * words.size {
    for first in 0..words.size - block_size by block_size {
      var block = [u64(0); block_size]
      for k in 0..block_size { block[k] = bytes.load_be64(8 * (first + k)).reverse_bits() }
      for k in 0..block_size {
        words[1 + first + k] = if first + k <= whole { block[k] } else { 0 }
      }
    }
  } else {
    for i in 0..=whole {
      words[1 + i] = bytes[8 * i..].load_le64_padded().swap_bytes().reverse_bits()
    }
  }

  words[1 + whole] &= (u64(1) << (row_size % 8 * 8)) - 1
}

// Each dot, moved one to the right.
inline fn shifted(word: u64, before: u64) -> u64 { (word <<% 1) | (before >> 63) }

// Adds the band's runs after the first `run_count`, and returns how many there are then.
inline fn list_runs(
  edit band: Band,
  edit changes: [u64],
  edit edges: [u32],
  run_count: Size,
) -> Size {
  size = changes.size
  (top, bottom) = (band.top[..size], band.bottom[..size])
  edit starts = band.starts[..size]
  edit last_run = band.last_run[..size]
  for first in 1..=size - block_size by block_size {
    var ink = [u64(0); block_size], changed = [u64(0); block_size]
    for k in 0..block_size {
      i = first + k
      ink[k] = top[i] | bottom[i]
      changed[k] = ink[k] ^ shifted(ink[k], top[i - 1] | bottom[i - 1])
    }

    for k in 0..block_size { changes[first + k] = changed[k] }
    for k in 0..block_size { starts[first + k] = changed[k] & ink[k] }
  }

  var count: Size = 2 * run_count
  for i in 1..size {
    last_run[i] = (count - 1) >> 1
    var rest = changes[i]
    if rest == 0 { continue }

    // Writing a fixed number of edges is quicker than a branch that can't be predicted.
    (x, found) = (u32(64 * (i - 1)), rest.count_ones())
    edit out = edges[count..count + 64]
    for k in 0..8 {
      out[k] = x | u32(rest.trailing_zeros())
      rest &= rest -% 1
    }

    for k in 8..found {
      out[k] = x | u32(rest.trailing_zeros())
      rest &= rest -% 1
    }

    count += found
  }

  count / 2
}

inline fn join_bands(upper: Band, lower: Band, edit contacts: [u64], edit parents: [u32]) {
  size = contacts.size
  (above, upper_starts, upper_last) =
    (upper.bottom[..size], upper.starts[..size], upper.last_run[..size])
  (below, lower_starts, lower_last) =
    (lower.top[..size], lower.starts[..size], lower.last_run[..size])

  // Two rows touch in each column where both have a dot in it or just left of it. Of several such
  // columns side by side, only the first is kept, unless a run starts there.
  for first in 1..=size - block_size by block_size {
    var found = [u64(0); block_size]
    for k in 0..block_size {
      i = first + k
      touching =
        (above[i] | shifted(above[i], above[i - 1])) & (below[i] | shifted(below[i], below[i - 1]))
      found[k] = touching & (~(touching <<% 1) | upper_starts[i] | lower_starts[i])
    }

    for k in 0..block_size { contacts[first + k] = found[k] }
  }

  for i in 1..size {
    var rest = contacts[i]
    while rest != 0 {
      so_far = rest ^ (rest - 1)
      rest &= rest - 1
      parent = parents[upper_last[i] + (upper_starts[i] & so_far).count_ones()]
      run = lower_last[i] + (lower_starts[i] & so_far).count_ones()
      earlier = parents[run]
      parents[run] = parent
      if (earlier != run) & (earlier != parent) {
        (a, b) = (root(edit parents, earlier), root(edit parents, parent))
        parents[max(a, b)] = min(a, b)
        parents[run] = min(a, b)
      }
    }
  }
}

inline fn root(edit parents: [u32], run: u32) -> u32 {
  var at = run
  while parents[at] != at {
    parents[at] = parents[parents[at]]
    at = parents[at]
  }

  at
}

// Returns each blob's bounds. A parent always comes before its child, so one pass can overwrite the
// parents with blob numbers.
simd fn Runs.number_blobs(edit self) -> List<Bounds> {
  var blobs = List<Bounds>()
  edit links = @links[..]
  edges = @edges[..2 * links.size]
  for band in 0..@band_starts.size - 1 {
    for run in @band_starts[band]..@band_starts[band + 1] {
      (parent, left, right) = (links[run], edges[2 * run], edges[2 * run + 1])
      if parent == run {
        links[run] = u32(blobs.size)
        blobs.push(Bounds {
          left,
          right,
          first_band: u32(band),
          last_band: u32(band),
          length: right - left,
        })
      } else {
        blob = links[parent]
        links[run] = blob
        edit bounds = blobs[blob]
        bounds.left = min(bounds.left, left)
        bounds.right = max(bounds.right, right)
        bounds.last_band = u32(band)
        bounds.length = bounds.length +% (right - left)
      }
    }
  }

  blobs
}

// Most letters have their boxes to themselves, and can be copied a row at a time. Returns none for
// any other blob.
simd fn copy_box(page: Picture, bounds: Bounds) -> Mark? {
  (x, width) = (Int(bounds.left), Int(bounds.right - bounds.left))
  (top, bottom) = (2 * Int(bounds.first_band), 2 * Int(bounds.last_band) + 2)
  if width > 56 or bottom > page.height { return none }
  (row_size, inside) = (page.area().row_size(), first_dots(width))
  bytes = page.rows()[top * row_size + (x >> 3)..]
  if (bottom - top - 1) * row_size + 8 > bytes.size { return none }

  // Half of the first band, or of the last, may be blank.
  skipped = Int((bytes.load_be64(0) <<% (x & 7)) & inside == 0)
  var words = List.filled(bottom - top, u64(0)), length = 0, at = 0
  for band in 0..words.size / 2 {
    upper = (bytes.load_be64(at) <<% (x & 7)) & inside
    lower = (bytes.load_be64(at + row_size) <<% (x & 7)) & inside
    words[max(2 * band - skipped, 0)] = upper
    words[2 * band + 1 - skipped] = lower
    length += (upper | lower).count_ones()
    at += 2 * row_size
  }

  if length != bounds.length { return none }
  words.truncate(words.size - skipped - Int(words[words.size - 1 - skipped] == 0))
  Mark { x, y: top + skipped, dots: Bitmap.from_rows(width, words) }
}

fn Runs.cut_out(self, page: Picture, blob: u32, bounds: Bounds) -> Mark {
  (x, top) = (Int(bounds.left), 2 * Int(bounds.first_band))
  height = min(2 * Int(bounds.last_band) + 2, page.height) - top
  var dots = Bitmap.blank(Int(bounds.right) - x, height)
  for band in Int(bounds.first_band)..=Int(bounds.last_band) {
    (first, end) = (@band_starts[band], @band_starts[band + 1])

    // The runs that start before the box have both of their edges before it, or just their first.
    var run = first + (@edges[2 * first..2 * end].partition_point(edge => edge < x) + 1) / 2
    while run < end and @edges[2 * run] < bounds.right {
      if @links[run] == blob {
        right = Int(@edges[2 * run + 1])
        for y in 2 * band..min(2 * band + 2, page.height) {
          for left in Int(@edges[2 * run])..right by 56 {
            dots.paint(left - x, y - top, page.window(left, y) & first_dots(min(right - left, 56)))
          }
        }
      }

      run += 1
    }
  }

  first_row = Int(dots.row(0).all(word => word == 0))
  end_row = height - Int(dots.row(height - 1).all(word => word == 0))
  Mark { x, y: top + first_row, dots: dots.only_rows(first_row, end_row) }
}
