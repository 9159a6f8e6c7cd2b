import ./calendar { Calendar }
import ./helpers { march_standard, rice_shop }

// Judges a run in which every one of the shop's returns has a match.
fn judge_all(register: Register, least_odds: F64 = 1.0) -> Verdict? {
  run = register.returns.map(day => Pair { own: day, source: day })
  judge(register, register.returns, run, march_standard(least_odds))
}

fn march_shop(kilograms: [Int]) -> Register { rice_shop("A", "2026-03-02", kilograms) }

test "five different figures are enough, and four aren't" {
  expect judge_all(march_shop([11, 12, 13, 14, 15]))?.counted.size == 5
  expect judge_all(march_shop([11, 12, 13, 14, 11, 12, 13, 14])) is none
}

test "round figures and empty days neither count nor add to the odds" {
  expect judge_all(march_shop([11, 12, 13, 14, each(0, 175, 350)])) is none
  expect judge_all(march_shop([11, 350, 12, 0, 13, 700, 14, 15]))?.odds == 3125.0
}

test "a figure from a closed day doesn't count" {
  register = Register {
    ..march_shop([11, 12, 13, 14, 15]),
    calendar: Calendar { weekdays: [1, 2, 3, 4] },
  }

  expect judge_all(register) is none
}

test "whole rations that aren't round can show copying" {
  expect judge_all(march_shop([420, 245, 665, 805, 385])) is not none
}

test "a figure that the shop often reports weighs less" {
  expect judge_all(march_shop([11, 12, 13, 14, 15, 16]), 46_656.0) is not none
  expect judge_all(march_shop([11, 12, 13, 14, 15, 16]), 46_657.0) is none
  expect judge_all(march_shop([15, 11, 12, 13, 14, 15]))?.odds == 11_664.0
}

test "a stretch of one figure weighs as one day, though each of its days counts" {
  verdict = judge_all(march_shop(each([15, 15, 11, 12, 13, 14], [15, 350, 0, 15, 11, 12, 13, 14])))
  expect verdict?.odds == 3888.0 and verdict?.counted.size == 6
}

test "a run has to reach the month under review" {
  expect judge_all(rice_shop("A", "2026-02-24", [11, 12, 13, 14, 15])) is none
  expect judge_all(rice_shop("A", "2026-02-25", [11, 12, 13, 14, 15])) is not none
}

test "a shop's copy of its own figures doesn't make them look common" {
  register = march_shop([11, 12, 13, 14, 15, 11, 12, 13, 14, 15])
  run = List.filled_by(5, at => Pair {
    own: register.returns[at + 5],
    source: register.returns[at],
  })

  expect judge(register, register.returns, run, march_standard(1.0))?.odds == 100_000.0
}
