import ./drawing { Speckle, bitmap_by }

test "any shape comes back, whatever follows it" (speckle: Speckle, rest: List<u8>) {
  expect decode(encode(speckle.bitmap()) + rest) == speckle.bitmap()
}

test "the largest frame has five corners" {
  frame = bitmap_by(256, 256, (x, y) => min(x, y) < 3 or max(x, y) > 250)
  expect decode(encode(frame)) == frame and encode(frame).size < 16
}

test "any bytes are read or refused" (bytes: List<u8>) {
  _ = decode(bytes) catch e { expect e == :corrupt }
}
