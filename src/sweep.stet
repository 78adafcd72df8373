// Walks down part of a page a row at a time, and finds which of the row's dots are worth coding,
// and what's known about them. Dots are taken four at a time, as a nibble.
//
// The guide is a picture of the page's shapes, each in its mark's place. A nibble's context has
// the guide's dots if any that are near it are black, and otherwise more of the page's own:
//
//   near a shape: the page     and the guide       elsewhere: the page
//                                                    # # # # # #
//          # # # # # #                             # # # # # # # #
//            ? ? ? ?           + # # # # #             ? ? ? ?
//                                # # # #
//
// `+` only counts toward being near a shape. A nibble is quiet if it isn't near one, and the six
// dots above it are white. Most are, and they cost nothing unless one turns out to have ink. Then
// the whole span of nibbles that it's in is a surprise, and all of those are coded.
//
// A context comes only from earlier rows, so a whole row's are worked out together, with vectors. A
// wide page is taken in strips, and everything outside the strip counts as white.
import masks
import ./area { Area }

pub const strip_size = 512  // in bytes
pub const span_size = 16    // in nibbles

const spare_context = 1
const span_ones = (1 << span_size) - 1
const span_starts: u64 = u64.max_value() / span_ones

const block_size = 64  // in nibbles
const block_bytes = block_size / 2
const max_blocks = 2 * strip_size / block_size
pub const max_nibbles = max_blocks * block_size

// A nibble's position in its strip. The last is a spare, which is always white.
pub type Slot = u16 where it <= max_nibbles

// A row's nibbles start after a block of zeros, and another follows them.
type Row = [u8; max_nibbles + 2 * block_size]
type StripSize = Int where 1 <= it <= strip_size
type BlockCount = Int where 1 <= it <= max_blocks

// A row's busy nibbles are shared among this many coders, which a processor can run side by side.
pub const lane_count = 4

pub type LaneSize = Int where 0 <= it <= max_nibbles / lane_count

// Each array is a whole number of cache lines.
pub type Sweep {
  nibbles: Row = blank_row,          // the high four bits of each may be anything
  guide: [Row; 2] = [blank_row; 2],  // an even row and an odd one
  above: Row = blank_row,            // by slot, the eight dots above each nibble
  contexts: [u16; max_nibbles + block_size] = [spare_context; max_nibbles + block_size],
  slots: [Slot; max_nibbles + 2 * block_size] = [0; max_nibbles + 2 * block_size],
  inside: [u8; strip_size],  // the bits of the blocks' bytes that are dots of this strip
  busy: [u64; max_blocks] = [0; max_blocks],  // a bit for each nibble that isn't quiet
  area: Area,
  first: Size,  // the strip's first byte in each of the page's rows
  size: StripSize,
  blocks: BlockCount,
}

const blank_row = [u8(0); max_nibbles + 2 * block_size]

type Position = u16 where it < 8

// For each byte, the positions of its ones.
const ones_of: List<[Position; 8]> = List.filled_by(256, byte => {
  var positions = [Position(0); 8], count = 0
  for bit in 0..8 {
    positions[count] = u16(bit)
    count += (byte >> bit) & 1
  }

  positions
})

// Starts at the top of the strip whose first byte is `first`.
pub fn Sweep.new(area: Area, guide: [u8], first: Size) -> Sweep {
  size = StripSize(min(area.row_size() - first, strip_size))
  var inside = [u8(0); strip_size]
  inside[..size].fill(255)
  if first + size == area.row_size() { inside[size - 1] = area.last_byte_dots() }
  var sweep = Sweep { inside, area, first, size, blocks: (2 * size).ceil_div(block_size) }
  sweep.load_guide(guide, 0)
  sweep
}

// How many spans each of the strip's rows has.
pub inline fn Sweep.span_count(self) -> Int { (2 * @size).ceil_div(span_size) }

// Moves down to row y, and works out its contexts. It reads only row y + 1 of the guide, so a
// decoder can write each row of the page over the guide's.
pub inline fn Sweep.start_row(edit self, guide: [u8], y: Size) {
  @load_guide(guide, y + 1)
  for block in 0..@blocks {
    var high = [u8(0); block_size], low = [u8(0); block_size], above = [u8(0); block_size]
    for k in 0..block_size {
      (slot, at) = (block * block_size + k, (block + 1) * block_size + k)
      (shape, under) = (@guide[y & 1][at], @guide[~y & 1][at])
      (before, after) = (@guide[y & 1][at - 1] & 1, @guide[y & 1][at + 1] >> 3)
      above[k] =
        (@nibbles[at - 1] <<% 6) | ((@nibbles[at] & 15) <<% 2) | ((@nibbles[at + 1] >> 2) & 3)
      is_near = shape | under | before | after != 0
      is_inked = above[k] & 0x7e != 0
      high[k] = if is_near { (shape <<% 4) | under } else if is_inked { above[k] } else { 0 }
      low[k] = if is_near {
        0x80 | (above[k] & 0x7e) | after
      } else if is_inked {
        @above[slot] & 0x7e
      } else {
        0
      }
    }

    for k in 0..block_size { @above[block * block_size + k] = above[k] }
    for k in 0..block_size {
      @contexts[block * block_size + k] = (u16(high[k]) << 8) | u16(low[k])
    }

    @busy[block] = masks.bitmask_x64(k => high[k] | low[k] != 0)
  }
}

// Takes the row's nibbles from the page, and passes each surprise's span to `visit`.
pub inline fn Sweep.read_row(edit self, page: [u8], y: Size, visit: fn(Int)) {
  split(page[@start_of(y)..], @inside, @blocks, edit @nibbles)
  for block in 0..@blocks {
    inked = masks.bitmask_x64(k => @nibbles[(block + 1) * block_size + k] != 0)
    unforeseen = inked & ~@busy[block]
    if unforeseen == 0 { continue }

    // Adding to the low bits of a span carries into its highest, unless they're all zero.
    lows = ~(span_starts << (span_size - 1))
    var surprises = ((((unforeseen & lows) + lows) | unforeseen) >> (span_size - 1)) & span_starts
    @busy[block] |= surprises * span_ones
    while surprises != 0 {
      visit((block * block_size + surprises.trailing_zeros()) / span_size)
      surprises &= surprises - 1
    }
  }
}

pub inline fn Sweep.add_surprise(edit self, span: Int) {
  require 0 <= span < max_nibbles / span_size

  @busy[span * span_size / block_size] |= u64(span_ones) <<% (span * span_size % block_size)
}

// Lists the busy nibbles from the left, and cuts the list into lanes of the size that it returns.
// The spare slot fills out the last ones.
pub inline fn Sweep.make_lanes(edit self) -> LaneSize {
  var count = 0
  for block in 0..@blocks {
    busy = @busy[block]
    if busy == 0 { continue }
    edit out = @slots[count..count + block_size + 8]
    var found = 0
    for part in 0..8 {
      byte = u8.wrap(busy >> (8 * part))
      var slots = [Slot(0); 8]
      for k in 0..8 {
        slots[k] = ones_of[byte][k] + u16(8 * part) + u16(block * block_size)
      }

      for k in 0..8 { out[found + k] = slots[k] }
      found += byte.count_ones()
    }

    count += found
  }

  for k in 0..lane_count { @slots[count + k] = max_nibbles }
  (count + lane_count - 1) / lane_count
}

// The slot of one of the nibbles in that list.
pub inline fn Sweep.slot(self, number: Int) -> Slot { @slots[number] }

pub inline fn Sweep.context(self, slot: Slot) -> u16 { @contexts[slot] }

// A lane starts without knowing the dot on its left, so it takes the one above that.
pub inline fn Sweep.dot_above_left(self, slot: Slot) -> u8 { (@above[slot] >> 6) & 1 }

pub inline fn Sweep.nibble(self, slot: Slot) -> u8 { @nibbles[block_size + Int(slot)] }

pub inline fn Sweep.set_nibble(edit self, slot: Slot, nibble: u8) {
  @nibbles[block_size + Int(slot)] = nibble
}

pub inline fn Sweep.clear_nibbles(edit self) {
  for block in 0..@blocks {
    for k in 0..block_size { @nibbles[(block + 1) * block_size + k] = 0 }
  }
}

// Puts the row's nibbles on the page, over the guide.
pub inline fn Sweep.write_row(self, edit page: [u8], y: Size) {
  edit bytes = page[@start_of(y)..]
  if bytes.size < @blocks * block_bytes {
    for i in 0..@size {
      (high, low) = (@nibbles[block_size + 2 * i], @nibbles[block_size + 2 * i + 1])
      bytes[i] = ((high <<% 4) | (low & 15)) & @inside[i]
    }

    return
  }

  for block in 0..@blocks {
    if @busy[block] == 0 { continue }  // The guide is white here, and so is the page.
    var pairs = [u16(0); block_bytes], joined = [u8(0); block_bytes]
    for k in 0..block_bytes {
      pairs[k] = @nibbles.load_le16((block + 1) * block_size + 2 * k)
    }

    edit out = bytes.chunk(block, block_bytes)
    for k in 0..block_bytes {
      (dots, inside) =
        (u8.wrap((pairs[k] <<% 4) | ((pairs[k] >> 8) & 15)), @inside[block * block_bytes + k])
      joined[k] = (dots & inside) | (out[k] & ~inside)
    }

    for k in 0..block_bytes { out[k] = joined[k] }
  }
}

inline fn Sweep.start_of(self, y: Size) -> Int { y * @area.row_size() + @first }

inline fn Sweep.load_guide(edit self, guide: [u8], y: Size) {
  if y < @area.height {
    split(guide[@start_of(y)..], @inside, @blocks, edit @guide[y & 1])
  } else {
    @guide[y & 1] = blank_row
  }
}

// Gives each nibble a byte of its own. Whole blocks are read, except at the end of the rows.
inline fn split(bytes: [u8], inside: [u8; strip_size], blocks: BlockCount, edit nibbles: Row) {
  if bytes.size < blocks * block_bytes {
    for i in 0..blocks * block_bytes {
      nibbles.store_le16(block_size + 2 * i, pair_of((bytes.get(i) else 0) & inside[i]))
    }

    return
  }

  for block in 0..blocks {
    var pairs = [u16(0); block_bytes]
    for k in 0..block_bytes {
      pairs[k] = pair_of(bytes[block * block_bytes + k] & inside[block * block_bytes + k])
    }

    for k in 0..block_bytes {
      nibbles.store_le16((block + 1) * block_size + 2 * k, pairs[k])
    }
  }
}

inline fn pair_of(byte: u8) -> u16 { (u16(byte) >> 4) | ((u16(byte) & 15) << 8) }
