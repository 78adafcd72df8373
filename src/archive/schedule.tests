// The numbers are shared out in runs of up to 16, whose length depends on the count and the cores.
test "every page is worked on once, in its place" {
  count = each(0, 1, 2, 31, 32, 33, 127, 128, 129, 255, 1023, 1025, 1039)
  expect map_numbers(count, each(1, 6), number => number) == List.filled_by(count, number => number)
}

test "every scan is worked on once, with the long ones after the short" {
  sizes = [33, 1, 0, 500, 32]
  results = map_scans(sizes.size, each(1, 6), number => sizes[number], size => size, size => -size)
  expect results == [(1, -1), (2, 0), (4, -32), (0, -33), (3, -500)]
}
