import ./helpers { entry, march }

// The book on March 4 is 1,150.199 kg, and 5 g a kilogram allows 7.500995 kg.
fn counted(grams: Int) -> Register {
  Register {
    shop: "A",
    grain: "rice",
    counts: [entry("2026-03-02", 1_000_199), entry("2026-03-04", grams)],
    deliveries: [entry("2026-03-01", 9), entry("2026-03-02", 500_000), entry("2026-03-04", 9)],
    returns: [entry("2026-03-02", 175_000), entry("2026-03-03", 175_000), entry("2026-03-04", 7)],
  }
}

fn verdicts(register: Register, rate: Rate = 5) -> List<Verdict> {
  comparisons(register, march, rate).map(comparison => comparison.verdict)
}

test "the allowance is rounded down, and a gram beyond it is a finding" {
  expect verdicts(counted(1_150_199)) == [:exact]
  expect verdicts(counted(1_150_199 + each(-7500, -1, 1, 7500))) == [:within_allowance]
  expect verdicts(counted(1_150_199 - 7501)) == [:missing]
  expect verdicts(counted(1_150_199 + 7501)) == [:surplus]
}

test "the allowance may be nothing, or all that the shop had" {
  expect verdicts(counted(1_150_198), 0) == [:missing]
  expect verdicts(counted(0), 1000) == [:within_allowance]
}

test "a count is judged in the month that holds the day before it" {
  days = ["0000-01-01", "2026-03-01", "2026-03-02", "2026-04-01", "2026-04-02", "2027-03-05"]
  register = Register { shop: "A", grain: "rice", counts: days.map(day => entry(day, 0)) }
  expect comparisons(register, march, 5).map(it => "{it.previous.date} {it.count.date}")
    == ["2026-03-01 2026-03-02", "2026-03-02 2026-04-01"]
}

test "the earliest count isn't judged" {
  expect verdicts(Register { ..counted(0), counts: [entry("2026-03-04", 0)] }).is_empty()
  expect verdicts(Register { ..counted(0), counts: [] }).is_empty()
}

test "the largest weights give an exact book and allowance" {
  most = entry("2026-03-02", Int.max_value())
  register = Register { shop: "A", grain: "rice", deliveries: [most, most] }
  comparison = compare(register, most, entry("2026-03-03", 0), 1000)
  expect comparison.book == i128(Int.max_value()) * 3
  expect comparison.allowance == comparison.book
}
