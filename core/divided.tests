import ./tally_helpers { tally_of }

fn divided(counts: [Int]) -> Bool { is_divided(tally_of(counts)) }

test "two opposed camps are divided, and other votes with the same average aren't" {
  expect divided([40, 8, 4, 8, 40])
  expect not divided([0, 0, 100, 0, 0])
  expect not divided([20, 20, 20, 20, 20])
  expect not divided([5, 25, 40, 25, 5])
}

test "an item that's exactly at each threshold is divided" {
  expect divided([5, 0, 0, 0, 5]) and not divided([4, 0, 0, 0, 6])
  expect divided([30, 0, 0, 0, 70]) and not divided([29, 0, 0, 0, 71])
  expect divided([40, 0, 15, 0, 45]) and not divided([40, 0, 16, 0, 44])
}

test "a camp reaches a quarter of the way along any scale" {
  expect divided([50, 50]) and not divided([10, 90])
  expect divided([0, 50, 0, 50, 0]) and not divided([0, 50, 50, 0])
  expect divided([0, 0, 9, 0, 0, 0, 0, 0, 9, 0, 0])
  expect not divided([0, 0, 0, 9, 0, 0, 0, 0, 9, 0, 0])
}

test "mirroring an item's votes doesn't change whether it's divided" (drawn: [u8; 6]) {
  counts = drawn.map(count => Int(count))
  expect divided(counts) == divided(counts.reversed())
}
