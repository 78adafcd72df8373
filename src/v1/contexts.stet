// Everything in a file is coded as a series of bits, and each bit has a context: a number for what
// the bit means and what's around it. This module shares those numbers out. It's part of the file
// format, so any change here makes existing archives unreadable.

// The kinds of number in a file. Each has contexts of its own.
pub type Field =
  | line_count  // how many lines a page has
  | line_size   // how many marks a line has, less one
  | indent      // a line's first mark, across from the previous line's
  | line_feed   // a line's first mark, down from the previous line's
  | advance     // a mark's center, across from the previous mark's
  | drop        // a mark's bottom, down from the baseline
  | shape       // 0 for a mark that's coded on its own, or else its shape's number plus one
  | width       // the width of a shape or of a mark on its own, less one
  | height      // its height, less one
  | left_edge   // each edge of a mark, from the same edge of its shape
  | top_edge
  | right_edge
  | bottom_edge
  | prior_gap    // how many contexts are skipped before the next that has a prior
  | prior_level  // that prior

const field_count = 15
pub const field_size = 64 + 1024

pub const matched_dots = 0  // a dot of a mark that has a shape, by 14 neighbors
pub const lone_dots = matched_dots + (1 << 14)  // any other dot, by 12 neighbors
pub const repeated_rows = lone_dots + (1 << 12)  // whether a row of the backdrop repeats the last
const fields = repeated_rows + 3
pub const count = fields + field_count * field_size

pub type Context = Int where 0 <= it < count
pub type Bit = Int where 0 <= it <= 1

pub fn Field.first_context(self) -> Int { fields + Int(self) * field_size }

expect Field.all.size == field_count
