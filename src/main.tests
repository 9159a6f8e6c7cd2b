// These tests run the real main on a simulated machine.
import server/scenarios { CommandResult, run_command, start_command }
import ./helpers { Records, every_day, one_shop, return_rows, says, shop_rows }

test "a month with nothing wrong exits with 0" with scenarios {
  report = """
    Ration returns for 2026-03
    2 returns from 1 shop, up to 2026-03-03
    Settings: --round-batch 5 --min-run 5 --min-days 12 --min-peers 5 --allowance 5

    The checks found no reason for a second look.

    Limits of this review, which don't count against any shop

      Copying may be missed, as the month has too few different figures that count:
        rice: A

      Uniformity not checked, as grain was issued on too few open days:
        rice: A

    """
  expect one_shop().review() == CommandResult { stdout: report }
}

test "gaps in the records are listed, and count against nobody" with scenarios {
  records = Records {
    shops: shop_rows(["A"]) + shop_rows(["B"], every_day) + shop_rows(["C", "D"], "Mon"),
    closures: "A,2026-03-05,2026-03-10\n",
    counts: "A,rice,2026-03-02,20\nC,rice,2026-03-01,0\n",
    returns: return_rows("A", "2026-03-01", [99, 20], every_day)
      + return_rows("B", "2026-03-01", List.filled(12, 420), every_day),
  }

  result = records.review()
  expect result.exit_code == 0
  expect says(result, "No returns for the month: rice: C any grain: D Open")
  expect says(result, "taken as nothing issued: rice: A (4 days) Issues")
  expect says(result, "counted toward stock only: rice: A (returns.csv row 2) Stock")
  expect says(result, "there's no count in stock.csv: rice: B Stock")
  expect says(result, "before the count in stock.csv: rice: A (2026-03-02) Copying")
  expect says(result, "once standard figures are set aside: rice: B")
}

test "stock that's carried over days with no return isn't passed as checked" with scenarios {
  // Whatever A issued in February is still in its stock on paper.
  records = Records {
    ..one_shop(),
    counts: "A,rice,2026-02-01,0\n",
    deliveries: "A,rice,2026-02-02,3000\n",
    closures: "A,2026-02-09,2026-02-15\n",
  }

  result = records.review()
  expect result.exit_code == 0
  expect says(
    result,
    "Stock may be overstated, as open days between the count and the month have no return: "
      + "rice: A (18 days from 2026-02-02)",
  )
}

test "a shortfall is shown with its arithmetic and its rows" with scenarios {
  records = Records { ..one_shop(), counts: "A,rice,2026-03-01,149.999\n" }
  result = records.review()
  expect result.exit_code == 1
  expect says(result, "rice: issues exceed stock Issues exceed stock on 1 day, by up to 0.001 kg.")
  expect says(result, "The count on 2026-03-01 was 149.999 kg (stock.csv row 2).")
  expect says(result, "0 kg came in and 70 kg went out (returns.csv row 2), leaving 79.999 kg.")
  expect says(result, "2026-03-03 0 80 -0.001 returns.csv row 3")
  expect says(result, "None is on record after 2026-03-03.")
}

test "a delivery that may have been entered late is named" with scenarios {
  var records = Records {
    ..one_shop(),
    counts: "A,rice,2026-03-01,0\n",
    deliveries: "A,rice,2026-03-05,1000\n",
  }

  expect says(records.review(), "rice: issues ahead of a delivery")
  expect says(records.review(), "7 days sooner: 1,000 kg dated 2026-03-05 (deliveries.csv row 2).")

  records.deliveries = "A,rice,2026-03-25,1000\n"
  expect says(records.review(), "rice: issues exceed stock")
  expect says(
    records.review(),
    "next on record is 1,000 kg dated 2026-03-25 (deliveries.csv row 2).",
  )
}

test "a late delivery is said to cover just the days in its table" with scenarios {
  // February 2 would still be short.
  records = Records {
    shops: shop_rows(["A"]),
    counts: "A,rice,2026-02-01,0\n",
    returns: "A,rice,2026-02-02,70\nA,rice,2026-03-02,80\n",
    deliveries: "A,rice,2026-03-05,1000\n",
  }

  expect says(records.review(), "No day in this table would be short if this grain had arrived")
}

test "short days that rest on different counts make separate findings" with scenarios {
  var records = Records { ..one_shop(), counts: "A,rice,2026-03-03,20\nA,rice,2026-03-01,60\n" }
  first = "on 1 day, by up to 10 kg. The count on 2026-03-01 was 60 kg (stock.csv row 3)."
  second = "on 1 day, by up to 60 kg. The count on 2026-03-03 was 20 kg (stock.csv row 2)."
  expect says(records.review(), "1. A rice: issues exceed stock Issues exceed stock {first}")
  expect says(records.review(), "mistyped. rice: issues exceed stock Issues exceed stock {second}")

  // This is dated after the second count, and is enough for just the first shortfall.
  records.deliveries = "A,rice,2026-03-05,10\n"
  expect says(records.review(), "issues ahead of a delivery Issues exceed stock {first}")
  expect says(records.review(), "issues exceed stock Issues exceed stock {second}")
}

test "each limit on stock goes by its own count" with scenarios {
  var records = Records { ..one_shop(), counts: "A,rice,2026-03-04,120\nA,rice,2026-03-03,200\n" }
  expect says(records.review(), "before the count in stock.csv: rice: A (2026-03-03) Copying")

  counts = "A,rice,2026-02-02,200\nA,rice,2026-02-26,200\nA,rice,2026-03-03,130\n"
  records.counts = counts
  expect says(records.review(), "any shop Stock may be overstated")
  expect says(records.review(), "have no return: rice: A (3 days from 2026-02-26) Copying")

  records.counts = counts + "A,rice,2026-03-01,200\n"
  expect says(records.review(), "any shop Copying")
}

test "a count names a shop only beyond the allowance that's given" with scenarios {
  records = Records { ..one_shop(), counts: "A,rice,2026-03-01,200\nA,rice,2026-03-04,48\n" }
  expect records.review("--allowance 9").exit_code == 1
  result = records.review("--allowance 10")
  expect result.exit_code == 0
  expect says(result, "no more than the allowance: rice: A (2 kg under on 2026-03-04)")
}

test "a copied run is shown beside its source, with the days that don't count" with scenarios {
  figures = [412, 388, 350, 251, 603, 477, 329, 561, 294, 518, 385, 245]
  records = Records {
    shops: shop_rows(["A"]) + shop_rows(["B"], every_day),
    returns: return_rows("A", "2026-03-02", figures, every_day)
      + return_rows("B", "2026-02-02", figures, every_day),
  }

  result = records.review()
  expect result.exit_code == 1
  expect says(result, "12 figures from 2026-03-02 to 2026-03-13 match those of B from 2026-02-02")
  expect says(result, "10 of them count.")
  expect says(result, "2026-03-04 4 350 2026-02-04 16 round, so not counted")
  expect says(result, "2026-03-08 8 329 2026-02-08 20 closed, so not counted")
  expect says(result, "typed in under both names")

  // Ten figures count, and two of those are whole rations.
  expect records.review("--min-run 10").exit_code == 1
  expect records.review("--min-run 11").exit_code == 0
  expect records.review("--min-run 9 --round-batch 1").exit_code == 0
  expect records.review(each("--min-run 2", "--round-batch 0")).exit_code == 2
}

test "hundreds of kilograms aren't held against a shop whose ration is 25 kg" with scenarios {
  figures = [100, 300, 200, 600, 400, 800, 700, 900]
  records = Records {
    shops: shop_rows(["A"]),
    entitlements: "rice,25\n",
    returns: return_rows("A", "2026-02-02", figures, every_day)
      + return_rows("A", "2026-03-02", figures, every_day),
  }

  expect records.review().exit_code == 0
}

test "a copy's explanations depend on whose figures it matches, and when" with scenarios {
  figures = [412, 388, 251, 603, 477, 329, 561, 294]
  march = return_rows("A", "2026-03-02", figures, every_day)
  var records = Records {
    shops: shop_rows(["A", "B"], every_day),
    returns: march + return_rows("A", "2026-01-05", figures, every_day),
  }

  expect says(records.review(), "match the shop's own from 2026-01-05 to 2026-01-12")
  expect says(records.review(), "- An old sheet may have been sent or typed in again.")

  records.returns = march + return_rows("B", "2026-03-10", figures, every_day)
  expect says(records.review(), "1 A copied run 2 B copied run")
  expect says(records.review(), "- This shop's figures may be the originals.")

  records.returns = march + return_rows("B", "2026-02-10", figures, every_day)
  expect says(records.review(), "1 A copied run 1. A")
  expect not says(records.review(), "may be the originals")
}

test "the report says that two months may tail off alike by chance" with scenarios {
  // Two of 300 simulated shops, whose households mostly come early in the month, both had these.
  figures = [385, 280, 280, 105, 210, 70, 35, 70, 35, 35, 35]
  records = Records {
    shops: shop_rows(["A", "B"], every_day),
    returns: return_rows("A", "2026-03-11", figures, every_day)
      + return_rows("B", "2026-01-07", figures, every_day),
  }

  expect says(records.review(), "1 A copied run")
  expect says(records.review(), "- The match may be chance")
}

// A's figures are steady, and those of the other shops aren't.
fn steady_shop_among(others: Size) -> Records {
  var names: List<Text> = ["A"]
  var returns =
    return_rows("A", "2026-03-01", List.filled_by(12, at => 400 + at % 2 * 2), every_day)
  for number in 1..=others {
    names.push("P{number}")
    figures = List.filled_by(12, at => 400 + at % 2 * number * 40)
    returns.add(return_rows("P{number}", "2026-03-01", figures, every_day))
  }

  Records { shops: shop_rows(names, every_day), returns }
}

test "uniform figures are shown beside those of similar shops" with scenarios {
  records = steady_shop_among(7)
  result = records.review()
  expect result.exit_code == 1
  expect says(
    result,
    "12 days (returns.csv rows 2-13) have a spread of 0.5%, where 40.0% is typical of 7",
  )
  expect says(result, "A 12 400 400 402 0.5% P2 12 400 400 480 20.0%")
  expect says(result, "P6 12 400 400 640 60.0% Innocent explanations")
  expect says(result, "Rank Shop Reasons 1 A uniform figures 1. A rice: uniform figures")
  expect says(records.review("--min-peers 8"), "too few similar shops: rice: A, P1")
  expect records.review(each("--min-days 13", "--min-peers 8")).exit_code == 0

  expect says(result, "The most typical of those shops are shown.")
  expect says(steady_shop_among(5).review(), "a share of the median. Shop Days")
}

test "one round figure isn't said to be most of them" with scenarios {
  figures = List.filled_by(11, at => 401 + at) + [350]
  records = Records {
    ..one_shop(),
    shops: shop_rows(["A"], every_day),
    returns: return_rows("A", "2026-03-01", figures, every_day),
  }

  expect not says(records.review(), "most figures")
}

test "the reason that uniformity isn't checked is true of the shop" with scenarios {
  // The shop is open on all 28 days, and issues nothing on those that are left over.
  (ordinary, standard) = (each(0, 11, 12), each(0, 1, 12))
  figures = List.filled_by(ordinary, at => 401 + at) + List.filled(standard, each(350, 420))
  reason = if ordinary + standard < 12 {
    "grain was issued on too few open days"
  } else if ordinary < 12 {
    "too few days are left once standard figures are set aside"
  } else {
    "there are too few similar shops"
  }

  days = figures + List.filled(28 - figures.size, 0)
  records = Records {
    ..one_shop(),
    shops: shop_rows(["A"], every_day),
    returns: return_rows("A", "2026-03-01", days, every_day),
  }

  expect says(records.review(), "Uniformity not checked, as {reason}: rice: A")
}

fn refusal(message: Str) -> CommandResult {
  CommandResult { exit_code: 2, stderr: "ration-check: {message}\n" }
}

test "bad input exits with 2, and gives no report" with scenarios {
  one_shop().in_folder(() => {
    expect run_command("x --month 2026-03") == refusal("x/shops.csv: no such file or folder")
    expect run_command("d").exit_code == 2
  })

  expect one_shop().review(month: "2026-04") == refusal("returns.csv has no returns for 2026-04")
  expect one_shop().review(month: "March").exit_code == 2

  records = Records { ..one_shop(), deliveries: "B,rice,2026-03-05,1000\n" }
  expect records.review()
    == refusal(`deliveries.csv row 2: shop should be listed in shops.csv, but is "B"`)
}

test "a month in which no shop has filed is bad input, even with a count to judge" with scenarios {
  records = Records { ..one_shop(), counts: "A,rice,2026-03-01,200\nA,rice,2026-04-10,0\n" }
  expect records.review(month: "2026-04") == refusal("returns.csv has no returns for 2026-04")
}

test "the allowance is a whole number from 0 to 1000, and ends the settings" with scenarios {
  for rate in [0, 1000] {
    expect one_shop().review("--allowance {rate}").stdout.contains("5 --allowance {rate}\n")
  }

  for rate in ["1001", "-1", "2.5", "1e2", "five"] {
    result = one_shop().review("--allowance {rate}")
    expect result.exit_code == 2 and result.stdout == "" and result.stderr.contains("allowance")
  }
}

test "--top ranks every shop, and gives sections to just the first few" with scenarios {
  (top, not_shown) = each(
    (1, "Not shown in full: 2 more shops. Run without --top to see them all.\n\n"),
    (2, "Not shown in full: 1 more shop. Run without --top to see them all.\n\n"),
    (3, ""),
    (Int.max_value(), ""),
  )
  counts = """
    Amba,rice,2026-03-02,200
    Belur,rice,2026-03-02,100
    Chandor,rice,2026-03-02,1000
    Chandor,rice,2026-03-04,600
    """
  returns = """
    Amba,rice,2026-03-02,175
    Amba,rice,2026-03-03,175
    Belur,rice,2026-03-02,175
    Belur,rice,2026-03-03,175
    Chandor,rice,2026-03-02,175
    Chandor,rice,2026-03-03,175
    """
  opening = """
    Ration returns for 2026-03
    6 returns from 3 shops, up to 2026-03-03
    Settings: --round-batch 5 --min-run 5 --min-days 12 --min-peers 5 --allowance 5 --top {top}

    Reasons for a second look at 3 shops, strongest first. None is proof of wrongdoing.

      Rank  Shop     Reasons
         1  Chandor  grain missing at a count
         2  Belur    issues exceed stock
         3  Amba     issues ahead of a delivery

    """
  chandor = """
    1. Chandor

      rice: grain missing at a count
        The count on 2026-03-04 is 50 kg under the book. The allowance is 5 kg.

          Item                 Weight, kg  Rows
          Count on 2026-03-02       1,000  stock.csv row 4
          Delivered                     0
          Issued                      350  returns.csv rows 6-7
          Book                        650
          Count on 2026-03-04         600  stock.csv row 5

        Innocent explanations to check:
        - Grain may have spoiled, or been lent to another shop, with no record.
        - A delivery may have been entered twice, or under the wrong date or shop.
        - A count may be wrong, or may have been taken after the day's issues began.

    """
  belur = """
    2. Belur

      rice: issues exceed stock
        Issues exceed stock on 2 days, by up to 250 kg. The count on 2026-03-02 was 100 kg
        (stock.csv row 3). From then until 2026-03-02 began, 0 kg came in and 0 kg went out, leaving
        100 kg.

          Date        In, kg  Out, kg  Stock, kg  Rows
          2026-03-02       0      175        -75  returns.csv row 4
          2026-03-03       0      175       -250  returns.csv row 5

        Innocent explanations to check:
        - A delivery may have been entered late, under another shop or not at all. None is on record
          after 2026-03-03.
        - Grain lent by another shop may not have been recorded as a delivery.
        - The count may be too low, or a return may have been mistyped.

    """
  amba = """
    3. Amba

      rice: issues ahead of a delivery
        Issues exceed stock on 1 day, by up to 150 kg. The count on 2026-03-02 was 200 kg (stock.csv
        row 2). From then until 2026-03-03 began, 0 kg came in and 175 kg went out (returns.csv row
        2), leaving 25 kg.

          Date        In, kg  Out, kg  Stock, kg  Rows
          2026-03-03       0      175       -150  returns.csv row 3

        Innocent explanations to check:
        - A delivery may have been entered late. No day in this table would be short if this grain
          had arrived up to 7 days sooner: 500 kg dated 2026-03-05 (deliveries.csv row 2).
        - Grain lent by another shop may not have been recorded as a delivery.
        - The count may be too low, or a return may have been mistyped.

    """
  limits = """
    Limits of this review, which don't count against any shop

      Copying may be missed, as the month has too few different figures that count:
        rice: Amba, Belur, Chandor

      Uniformity not checked, as grain was issued on too few open days:
        rice: Amba, Belur, Chandor

    """
  sections = [chandor, belur, amba].first_items(top).join("\n")
  records = Records {
    shops: shop_rows(["Amba", "Belur", "Chandor"]),
    counts,
    deliveries: "Amba,rice,2026-03-05,500\n",
    returns,
  }

  expect records.review("--top {top}")
    == CommandResult { exit_code: 1, stdout: "{opening}\n{sections}\n{not_shown}{limits}" }
}

test "--top counts shops and not findings, and a tie at the cut goes by the table" with scenarios {
  registers = ["Amba,rice", "Belur,rice", "Belur,wheat", "Chandor,rice", "Chandor,wheat"]
  report = """
    Ration returns for 2026-03
    5 returns from 3 shops, up to 2026-03-02
    Settings: --round-batch 5 --min-run 5 --min-days 12 --min-peers 5 --allowance 5 --top 1

    Reasons for a second look at 3 shops, strongest first. None is proof of wrongdoing.

      Rank  Shop     Reasons
         1  Belur    issues exceed stock
         2  Chandor  issues exceed stock
         3  Amba     issues exceed stock

    1. Belur

      rice: issues exceed stock
        Issues exceed stock on 1 day, by up to 75 kg. The count on 2026-03-02 was 100 kg (stock.csv
        row 3). From then until 2026-03-02 began, 0 kg came in and 0 kg went out, leaving 100 kg.

          Date        In, kg  Out, kg  Stock, kg  Rows
          2026-03-02       0      175        -75  returns.csv row 3

        Innocent explanations to check:
        - A delivery may have been entered late, under another shop or not at all. None is on record
          after 2026-03-02.
        - Grain lent by another shop may not have been recorded as a delivery.
        - The count may be too low, or a return may have been mistyped.

      wheat: issues exceed stock
        Issues exceed stock on 1 day, by up to 75 kg. The count on 2026-03-02 was 100 kg (stock.csv
        row 4). From then until 2026-03-02 began, 0 kg came in and 0 kg went out, leaving 100 kg.

          Date        In, kg  Out, kg  Stock, kg  Rows
          2026-03-02       0      175        -75  returns.csv row 4

        Innocent explanations to check:
        - A delivery may have been entered late, under another shop or not at all. None is on record
          after 2026-03-02.
        - Grain lent by another shop may not have been recorded as a delivery.
        - The count may be too low, or a return may have been mistyped.

    Not shown in full: 2 more shops. Run without --top to see them all.

    Limits of this review, which don't count against any shop

      Copying may be missed, as the month has too few different figures that count:
        rice: Amba, Belur, Chandor
        wheat: Belur, Chandor

      Uniformity not checked, as grain was issued on too few open days:
        rice: Amba, Belur, Chandor
        wheat: Belur, Chandor

    """
  records = Records {
    shops: shop_rows(["Amba", "Belur", "Chandor"]),
    entitlements: "rice,35\nwheat,35\n",
    counts: registers.map(key => "{key},2026-03-02,100\n").join(""),
    returns: registers.map(key => "{key},2026-03-02,175\n").join(""),
  }

  expect records.review("--top 1") == CommandResult { exit_code: 1, stdout: report }
}

test "with no shop named, --top only ends the settings" with scenarios {
  report = one_shop().review().stdout.replace("--allowance 5\n", "--allowance 5 --top 5\n")
  expect one_shop().review("--top 5") == CommandResult { stdout: report }
}

test "--top is a whole number, at least 1, and is in the help" with scenarios {
  for top in ["0", "-1", "2.5", "1e2", "five", ""] {
    result = one_shop().review("--top {top}")
    expect result.exit_code == 2 and result.stdout == "" and result.stderr.contains("--top")
  }

  one_shop().in_folder(() => {
    expect says(run_command("--help"), "--top N print the evidence for just the first N shops")
  })
}

test "a second count for one date is bad input, even with the same weight" with scenarios {
  counts = "A,rice,2026-03-02,1000\nA,rice,2026-03-03,825\nA,rice,2026-03-02,1000\n"
  records = Records { ..one_shop(), counts }
  expect records.review()
    == refusal("stock.csv row 4: row 2 already has a count for this shop, grain and date")
}

test "a report that can't be written exits with 3" with scenarios {
  one_shop().in_folder(() => {
    process = start_command("d --month 2026-03")
    process.close_output()
    expect process.wait_for_exit(1m) == 3
  })
}
