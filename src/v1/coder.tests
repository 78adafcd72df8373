import random

fn encoded(bits: [(Context, Bit)]) -> List<u8> {
  var encoder = Encoder(even_model())
  for (context, bit) in bits { encoder.put(context, bit) }
  encoder.finish()
}

fn decodes_to(bytes: [u8], bits: [(Context, Bit)]) -> Bool {
  var decoder = Decoder(even_model(), bytes)
  for (context, bit) in bits {
    if decoder.get(context) != bit { return false }
  }

  decoder.finish()
  true
}

// Context 0 is nearly always zero, and context 4 nearly always one.
fn biased_bits(count: Int, seed: Int) -> List<(Context, Bit)> {
  var rng = random.new(seed)
  List.filled_by(count, _ => {
    context = rng.below(5)
    (Context(context), Bit(Int(rng.below(1000) < [1, 100, 500, 900, 999][context])))
  })
}

test "any bits come back" (bits: List<(Context, Bit)>) { expect decodes_to(encoded(bits), bits) }

// This is long enough that some carries have to pass through a byte of 255.
test "a long series comes back, in little more than its entropy" {
  bits = biased_bits(400_000, 1)
  bytes = encoded(bits)
  expect decodes_to(bytes, bits)
  expect bytes.size < 20_300  // The entropy is 19,600 bytes.
}

test "a carry passes through bytes of 255" {
  var bytes: List<u8> = [7, 255, 255]
  shift_out(full_range + (9 << 48), 1, edit bytes)
  expect bytes == [8, 0, 0, 9]
}

test "even the dullest bits take some room" {
  bit = Bit(each(0, 1))
  bits = List.filled(400_000, (Context(0), bit))
  bytes = encoded(bits)
  expect decodes_to(bytes, bits)
  expect bits.size / max_bits_per_byte < bytes.size < 100
}

test "bytes that end too early or too late are refused" {
  bits = biased_bits(500, 2)
  bytes = encoded(bits)
  for size in 0..bytes.size { expect decodes_to(bytes[..size], bits) fails :corrupt }
  expect decodes_to(bytes + [0], bits) fails :corrupt
}
