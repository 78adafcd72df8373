import ./limits

fn decoded(coded: [u8], row_size: Int, height: Int) -> List<u8> {
  var rows = List.filled(row_size * height, u8(0))
  left = decode(coded, Area { width: 8 * row_size, height }, edit rows)
  expect left <= limits.max_spare_bytes
  rows
}

test "the sample in TIFF 6.0 is read" {
  coded: List<u8> = [
    0xfe, 0xaa, 0x02, 0x80, 0x00, 0x2a, 0xfd, 0xaa, 0x03, 0x80, 0x00, 0x2a, 0x22, 0xf7, 0xaa,
  ]

  start: List<u8> = [
    0xaa, 0xaa, 0xaa, 0x80, 0x00, 0x2a, 0xaa, 0xaa, 0xaa, 0xaa, 0x80, 0x00, 0x2a, 0x22,
  ]

  expect decoded(coded, 24, 1) == start + List.filled(10, u8(0xaa))
  for size in 0..coded.size { expect decoded(coded[..size], 24, 1) fails :too_few_rows }
}

test "runs of every length are read, between bytes that do nothing and before spare ones" {
  size = each(2..=128)
  bytes = List.filled_by(size, i => u8(i))
  coded = concat([[128, u8(size - 1)], bytes, [128, 128, u8(257 - size), 7], "xyz"])
  expect decoded(coded, size, 2) == bytes + List.filled(size, u8(7))
}

test "a run can't go beyond the last row" {
  expect decoded([0, 1, 1, 2, 3], 1, 2) fails :bad_rows
  expect decoded([0xfe, 1], 2, 1) fails :bad_rows
}

test "a run can only go on into the next row if nothing is left over" {
  expect decoded([0xfd, 1], 2, 2) == [1, 1, 1, 1]
  expect decoded([0xfd, 1, 0xff, 2], 2, 2) fails :bad_rows
}
