// What the report says of a shop whose figures are too steady.
import server/scenarios
import ./helpers { Records, every_day, return_rows, says, shop_rows }

// A's figures are steady, and those of the other shops aren't.
fn steady_shop_among(others: Size) -> Records {
  var names: List<Text> = ["A"]
  var returns =
    return_rows("A", "2026-03-01", List.filled_by(12, at => 400 + at % 2 * 2), every_day)
  for number in 1..=others {
    names.push("P{number}")
    figures = List.filled_by(12, at => 400 + at % 2 * number * 40)
    returns.add(return_rows("P{number}", "2026-03-01", figures, every_day))
  }

  Records { shops: shop_rows(names, every_day), returns }
}

test "uniform figures are shown beside those of similar shops" with scenarios {
  records = steady_shop_among(7)
  result = records.review()
  expect result.exit_code == 1
  expect says(
    result,
    "12 days (returns.csv rows 2-13) have a spread of 0.5%, where 40.0% is typical of 7",
  )
  expect says(result, "A 12 400 400 402 0.5% P2 12 400 400 480 20.0%")
  expect says(result, "P6 12 400 400 640 60.0% Innocent explanations")
  expect says(result, "Rank Shop Reasons 1 A uniform figures 1. A rice: uniform figures")
  expect says(records.review("--min-peers 8"), "too few similar shops: rice: A, P1")
  expect records.review(each("--min-days 13", "--min-peers 8")).exit_code == 0

  expect says(result, "The most typical of those shops are shown.")
  expect says(steady_shop_among(5).review(), "a share of the median. Shop Days")
}
