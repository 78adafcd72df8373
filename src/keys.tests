import random
import ./drawing { Speckle, with_ink }

fn plain_distance(a: Key, b: Key) -> Int { [0, 1, 2, 3].sum(i => (a[i] ^ b[i]).count_ones()) }

test "searches agree with comparing each key in turn" (count: u8, limit: u8, seed: u16) {
  var rng = random.new(seed), keys = Keys()
  all = List
    .filled_by(Int(count) + 2, _ => [0, 1, 2, 3].map(_ => u64(rng.below(1 << 62))))
    .map(words => [words[0], words[1], words[2], words[3]])
  (wanted, stored) = (all[0], all[1..])
  for number in 0..stored.size { keys.set(number, wanted) }
  for number, key in stored { keys.set(number, key) }

  expect keys.nearest(wanted) == stored.find_min_by(key => plain_distance(wanted, key))
  for first in 0..stored.size by 64 {
    found = keys.nearer_than(wanted, limit, first)
    for i in 0..64 {
      is_nearer = stored.get(first + i) is some(key) and plain_distance(wanted, key) < limit
      expect ((found >> i) & 1 == 1) == is_nearer
    }
  }
}

test "keys never overstate a distance" (speckles: [Speckle; 2]) {
  marks = speckles.map(speckle => with_ink(speckle.bitmap()))
  (a, b) = (likeness.sketch(marks[0]), likeness.sketch(marks[1]))
  expect plain_distance(key_of(a), key_of(b)) <= likeness.distance(marks[0], a, marks[1], b)
}
