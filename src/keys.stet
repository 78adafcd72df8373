// A list of short keys for shapes, which is searched eight at a time.
//
// A key is a sketch's folded dots, folded again into four words. So the number of bits in which two
// keys differ is never more than the distance between their marks. For two strikes of one letter
// it's most of that distance, and for different letters it's about a hundred.
import ./likeness { Sketch }

const block_size = 8

pub type Key = [u64; 4]

// Each quarter is turned, so that an upright stroke doesn't land on itself.
pub inline fn key_of(sketch: Sketch) -> Key {
  var key = [u64(0); 4]
  for quarter in 0..4 {
    for i in 0..4 {
      key[i] ^= sketch.folded[4 * quarter + i].rotate_left(9 * quarter)
    }
  }

  key
}

// A block has the first word of each of its keys, then the second, and so on.
type Block = [[u64; block_size]; 4]

pub type Keys { blocks: List<Block> = [], pub readonly size: Size = 0 }

pub fn Keys.new() -> Keys { Keys {} }

// Replaces a key, or adds one at the end.
pub fn Keys.set(edit self, number: Size, key: Key) {
  require number <= @size

  if number == @size {
    if number % block_size == 0 { @blocks.push([[0; block_size]; 4]) }
    @size += 1
  }

  for i in 0..4 {
    @blocks[number / block_size][i][number % block_size] = key[i]
  }
}

// Returns a bit for each of the 64 keys from `first` on that's nearer than `limit`.
pub inline fn Keys.nearer_than(self, key: Key, limit: Int, first: Size) -> u64 {
  require first % 64 == 0, first < @size

  var found = u64(0)
  blocks = @blocks[first / block_size..].first_items(64 / block_size)
  for number, block in blocks {
    distances = distances_to(key, block)
    var bits = u8(0)
    for k in 0..block_size {
      bits |= if distances[k] < limit { u8(1) << k } else { 0 }
    }

    found |= u64(bits) <<% ((block_size * number) & 63)
  }

  found & (u64.max_value() >> (64 - min(@size - first, 64)))
}

// Returns the position of the nearest key, or of the first if several are as near.
pub inline fn Keys.nearest(self, key: Key) -> Size {
  require 0 < @size < 1 << 32

  // Each lane has its least distance so far, above that key's position.
  var least = [Int.max_value(); block_size], positions = [0, 1, 2, 3, 4, 5, 6, 7]
  for block in @blocks {
    distances = distances_to(key, block)
    for k in 0..block_size {
      ranked = if positions[k] < @size {
        (distances[k] << 32) | positions[k]
      } else {
        Int.max_value()
      }

      least[k] = min(least[k], ranked)
      positions[k] += block_size
    }
  }

  var best = Int.max_value()
  for k in 0..block_size { best = min(best, least[k]) }
  best & 0xffff_ffff
}

inline fn distances_to(key: Key, block: Block) -> [Int; block_size] {
  var distances = [0; block_size]
  for k in 0..block_size {
    distances[k] = (key[0] ^ block[0][k]).count_ones()
      + (key[1] ^ block[1][k]).count_ones()
      + (key[2] ^ block[2][k]).count_ones()
      + (key[3] ^ block[3][k]).count_ones()
  }

  distances
}
