// What the report says of a shop whose figures are too steady.
import server/scenarios { CommandResult }
import ./helpers { Records, every_day, return_rows, says, shop_rows }

// A's figures are steady, and those of the other shops aren't.
fn steady_shop_among(others: Size) -> Records {
  var names: List<Text> = ["A"]
  var returns =
    return_rows("A", "2026-03-01", List.filled_by(12, at => 400 + at % 2 * 2), every_day)
  for number in 1..=others {
    names.push("P{number}")
    figures = List.filled_by(12, at => 400 + at % 2 * number * 40)
    returns.add(return_rows("P{number}", "2026-03-01", figures, every_day))
  }

  Records { shops: shop_rows(names, every_day), returns }
}

test "uniform figures are shown beside those of similar shops" with scenarios {
  records = steady_shop_among(7)
  result = records.review()
  expect result.exit_code == 1
  expect says(
    result,
    "12 days (returns.csv rows 2-13) have a spread of 0.5%, where 40.0% is typical of 7",
  )
  expect says(result, "A 12 400 400 402 0.5% P2 12 400 400 480 20.0%")
  expect says(result, "P6 12 400 400 640 60.0% Innocent explanations")
  expect says(result, "Rank Shop Reasons 1 A uniform figures 1. A rice: uniform figures")
  expect says(records.review("--min-peers 8"), "too few similar shops: rice: A, P1")
  expect records.review(each("--min-days 13", "--min-peers 8")).exit_code == 0

  expect says(result, "The most typical of those shops are shown.")
  expect says(steady_shop_among(5).review(), "a share of the median. Shop Days")
}

test "a shop is compared only with those of its own group" with scenarios {
  records = Records {
    shops: shop_rows(["Amba", "Belur", "Chandor", "Devli"], group: "rural")
      + shop_rows(["Erandol"], group: "town"),
    returns: return_rows("Amba", "2026-03-02", [401.0, 376.0, 425.5])
      + return_rows("Belur", "2026-03-02", [410, 492, 328])
      + return_rows("Chandor", "2026-03-02", [550, 330, 440])
      + return_rows("Devli", "2026-03-02", [266, 380, 494])
      + return_rows("Erandol", "2026-03-02", [411, 411, 411]),
  }

  expected = """
    Ration returns for 2026-03
    15 returns from 5 shops, up to 2026-03-04
    Settings: --round-batch 5 --min-run 5 --min-days 3 --min-peers 3 --allowance 5

    Reasons for a second look at 1 shop, strongest first. None is proof of wrongdoing.

      Rank  Shop  Reasons
         1  Amba  uniform figures

    1. Amba

      rice: uniform figures
        The figures of 3 days (returns.csv rows 2-4) have a spread of 12.3%, where 50.0% is typical
        of 3 similar shops. The spread runs from low to high, leaving out the lowest and highest
        tenth of the days, and is a share of the median.

          Shop     Days  Low, kg  Median, kg  High, kg  Spread
          Amba        3      376         401     425.5   12.3%
          Belur       3      328         410       492   40.0%
          Chandor     3      330         440       550   50.0%
          Devli       3      266         380       494   60.0%

        Innocent explanations to check:
        - The shop may give out a fixed number of tokens, or open a fixed number of sacks, each day.
        - A true weekly or monthly total may have been spread evenly over the days.
        - A standard ration may be missing from entitlements.csv.

    Limits of this review, which don't count against any shop

      Stock not checked, as there's no count in stock.csv:
        rice: Amba, Belur, Chandor, Devli, Erandol

      Copying may be missed, as the month has too few different figures that count:
        rice: Amba, Belur, Chandor, Devli, Erandol

      Uniformity not checked, as there are too few similar shops:
        rice: Erandol

    """
  expect records.review("--min-days 3 --min-peers 3")
    == CommandResult { exit_code: 1, stdout: expected }
}
