import ./helpers { rice_shop }

fn of(kilograms: [Int]) -> Variation { measure(rice_shop("A", "2026-03-01", kilograms).returns) }

test "the spread is the range as a share of the median" {
  expect of([110, 90, 100]).spread() == 200_000
  expect of([7]).spread() == 0
  expect of([4, 1, 3, 2]).median == 2000
}

test "from ten days on, the highest and the lowest are left out" {
  expect of([1, 900] + List.filled(7, 100)).spread() == 8_990_000
  expect of([1, 900] + List.filled(8, 100)).spread() == 0
}
