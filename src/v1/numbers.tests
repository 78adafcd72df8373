import ./coder { Encoder, even_model }

test "numbers come back, whatever their fields" (values: List<(Field, i32)>) {
  var encoder = Encoder(even_model())
  for (field, value) in values { put_signed(edit encoder, field, value) }
  bytes = encoder.finish()

  var decoder = Decoder(even_model(), bytes)
  for (field, value) in values { expect get_signed(edit decoder, field) == value }
  decoder.finish()
}

test "the numbers at each change of length come back" {
  values = List.filled_by(40, i => (2 << i) - 2) + List.filled_by(40, i => (2 << i) - 1)
  var encoder = Encoder(even_model())
  for value in values { put(edit encoder, :prior_level, value) }
  bytes = encoder.finish()

  var decoder = Decoder(even_model(), bytes)
  for value in values { expect get(edit decoder, :prior_level) == value }
}

test "a number that never ends is refused" {
  zeros = List.filled(100, u8(0))
  var decoder = Decoder(even_model(), zeros)
  expect get(edit decoder, :shape) fails :corrupt
}
