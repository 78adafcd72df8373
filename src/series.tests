import random

fn encoded(numbers: [Int]) -> List<u8> {
  var writer = Writer()
  put(edit writer, numbers)
  writer.finish()
}

fn decoded(bytes: [u8]) -> List<Int> {
  var reader = Reader(bytes)
  numbers = get(edit reader)
  reader.finish()
  numbers
}

test "any numbers come back" (small: List<u8>, large: List<i32>) {
  numbers = small.map(number => Int(number)) + large.map(number => from_signed(number))
  expect decoded(encoded(numbers)) == numbers
  for number in large { expect to_signed(from_signed(number)) == number }
}

test "every symbol comes back, in one list" {
  edges = List.filled_by(56, i => 1 << i) + List.filled_by(56, i => (2 << i) - 1)
  numbers = List.filled_by(300, i => i) + edges + List.filled(each(0, 50_000), 7)
  expect decoded(encoded(numbers)) == numbers
}

test "a long list takes little more than its entropy" {
  var rng = random.new(1)
  numbers = List.filled_by(40_000, _ => if rng.chance(0.9) { 30 } else { rng.below(4) })
  expect encoded(numbers).size < 3_450  // The entropy is 3,345 bytes.
}

test "even the dullest numbers take some room" {
  numbers = List.filled(100_000, each(0, 1, 9))
  expect decoded(encoded(numbers)) == numbers
  expect 100_000 / 8192 < encoded(numbers).size < 50
}

test "a count that the bytes couldn't hold is refused before any memory is taken" {
  var writer = Writer()
  writer.push_number(1 << 50)
  expect decoded(writer.finish()) fails :corrupt
}

test "any bytes are read or refused" (bytes: List<u8>) {
  _ = decoded(bytes) catch e { expect e == :corrupt }
}

test "rising numbers come back, unless one reaches the limit" (drawn: List<u16>, limit: u16) {
  numbers = Set.of(drawn.map(number => Int(number))).keys().sorted()
  var writer = Writer()
  put_rising(edit writer, numbers)
  bytes = writer.finish()
  var reader = Reader(bytes)
  if numbers.all(number => number < limit) {
    expect get_rising(edit reader, limit) == numbers
  } else {
    expect get_rising(edit reader, limit) fails :corrupt
  }
}
