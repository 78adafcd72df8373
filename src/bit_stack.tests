test "bits and numbers come back, with the last first" (items: List<(u64, Count, u32)>) {
  var writer = Writer()
  for (bits, count, number) in items {
    writer.push(low_bits(bits, count), count)
    writer.push_number(number)
  }

  bytes = writer.finish()
  var reader = Reader(bytes)
  for (bits, count, number) in reverse items {
    expect reader.pop_number() == number
    expect reader.pop(count) == low_bits(bits, count)
  }

  reader.finish()
}

test "a stack, worked by hand" {
  var writer = Writer()
  writer.push(0xab, 8)
  writer.push_number(4)
  expect writer.finish() == [0b01_100_100, 0xab]
}

test "a stack that's too short or too long is refused" {
  bytes: List<u8> = [0x80, 7]
  var reader = Reader(bytes)
  expect reader.finish() fails :corrupt
  expect reader.pop(16) == 7
  expect reader.finish() fails :corrupt
  expect reader.pop_number() fails :corrupt
  expect Reader(bytes[..0]) fails :corrupt
}
