import ./drawing { Speckle, bitmap_by }
import ./model { Model, Tally }
import ./tallying

fn odds_for(shape: Bitmap) -> Model { tallying.tally_of(list(shape)).model() }

test "any shape comes back, whatever follows it" (
  speckle: Speckle,
  other: Speckle,
  rest: List<u8>,
) {
  shape = speckle.bitmap()
  for odds in [odds_for(shape), odds_for(other.bitmap())] {
    expect decode(Decoder(odds), encode(Encoder(odds), shape) + rest) == shape
  }
}

test "the largest frame comes back, from a few bytes" {
  frame = bitmap_by(256, 256, (x, y) => min(x, y) < 3 or max(x, y) > 250)
  odds = odds_for(frame)
  bytes = encode(Encoder(odds), frame)
  expect decode(Decoder(odds), bytes) == frame and bytes.size < 8192 / 20
}

test "any bytes are read or refused" (bytes: List<u8>) {
  _ = decode(Decoder(Tally().model()), bytes) catch e { expect e == :corrupt }
}
