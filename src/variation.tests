import ./helpers { entry, rice_shop }

fn of(kilograms: [Int]) -> Variation { measure(rice_shop("A", "2026-03-01", kilograms).returns) }

test "the spread is the range as a share of the median" {
  expect of([110, 90, 100]).spread() == 200_000
  expect of([7]).spread() == 0
  expect of([4, 1, 3, 2]).median == 2000
}

test "from ten days on, the highest and the lowest are left out" {
  expect of([1, 900] + List.filled(7, 100)).spread() == 8_990_000
  expect of([1, 900] + List.filled(8, 100)).spread() == 0
}

test "spreads are compared exactly, whatever their size" {
  most = Int.max_value()
  widest = measure([entry("2026-03-01", 1), entry("2026-03-02", most), entry("2026-03-03", most)])
  steady = measure([entry("2026-03-01", most - 1), entry("2026-03-02", most)])
  expect steady.is_far_below(widest) and not widest.is_far_below(widest)
  expect of([7]).is_far_below(steady) and not of([7]).is_far_below(of([7]))
}
