// The command's options, refusals and exit codes. A finding's words are tested beside its module.
import server/scenarios { CommandResult, run_command, start_command }
import ./helpers { Records, one_shop, says, shop_rows }

test "a month with nothing wrong exits with 0" with scenarios {
  report = """
    Ration returns for 2026-03
    2 returns from 1 shop, up to 2026-03-03
    Settings: --round-batch 5 --min-run 5 --min-days 12 --min-peers 5 --allowance 5

    The checks found no reason for a second look.

    Limits of this review, which don't count against any shop

      Copying may be missed, as the month has too few different figures that count:
        rice: A

      Uniformity not checked, as grain was issued on too few open days:
        rice: A

    """
  expect one_shop().review() == CommandResult { stdout: report }
}

test "a count names a shop only beyond the allowance that's given" with scenarios {
  records = Records { ..one_shop(), counts: "A,rice,2026-03-01,200\nA,rice,2026-03-04,48\n" }
  expect records.review("--allowance 9").exit_code == 1
  result = records.review("--allowance 10")
  expect result.exit_code == 0
  expect says(result, "no more than the allowance: rice: A (2 kg under on 2026-03-04)")
}

fn refusal(message: Str) -> CommandResult {
  CommandResult { exit_code: 2, stderr: "ration-check: {message}\n" }
}

test "bad input exits with 2, and gives no report" with scenarios {
  one_shop().in_folder(() => {
    expect run_command("x --month 2026-03") == refusal("x/shops.csv: no such file or folder")
    expect run_command("d").exit_code == 2
  })

  expect one_shop().review(month: "2026-04") == refusal("returns.csv has no returns for 2026-04")
  expect one_shop().review(month: "March").exit_code == 2

  records = Records { ..one_shop(), deliveries: "B,rice,2026-03-05,1000\n" }
  expect records.review()
    == refusal(`deliveries.csv row 2: shop should be listed in shops.csv, but is "B"`)
}

test "a weight that a spreadsheet has shortened is bad input" with scenarios {
  records = Records { ..one_shop(), deliveries: "A,rice,2026-03-03,1E+3\n" }
  problem = `kg should be a weight such as 412.5, in whole grams, but is "1E+3"`
  expect records.review() == refusal("deliveries.csv row 2: {problem}")
}

test "a month in which no shop has filed is bad input, even with a count to judge" with scenarios {
  records = Records { ..one_shop(), counts: "A,rice,2026-03-01,200\nA,rice,2026-04-10,0\n" }
  expect records.review(month: "2026-04") == refusal("returns.csv has no returns for 2026-04")
}

test "the allowance is a whole number from 0 to 1000, and ends the settings" with scenarios {
  for rate in [0, 1000] {
    expect one_shop().review("--allowance {rate}").stdout.contains("5 --allowance {rate}\n")
  }

  for rate in ["1001", "-1", "2.5", "1e2", "five"] {
    result = one_shop().review("--allowance {rate}")
    expect result.exit_code == 2 and result.stdout == "" and result.stderr.contains("allowance")
  }
}

test "--top ranks every shop, and gives sections to just the first few" with scenarios {
  (top, not_shown) = each(
    (1, "Not shown in full: 2 more shops. Run without --top to see them all.\n\n"),
    (2, "Not shown in full: 1 more shop. Run without --top to see them all.\n\n"),
    (3, ""),
    (Int.max_value(), ""),
  )
  counts = """
    Amba,rice,2026-03-02,200
    Belur,rice,2026-03-02,100
    Chandor,rice,2026-03-02,1000
    Chandor,rice,2026-03-04,600
    """
  returns = """
    Amba,rice,2026-03-02,175
    Amba,rice,2026-03-03,175
    Belur,rice,2026-03-02,175
    Belur,rice,2026-03-03,175
    Chandor,rice,2026-03-02,175
    Chandor,rice,2026-03-03,175
    """
  opening = """
    Ration returns for 2026-03
    6 returns from 3 shops, up to 2026-03-03
    Settings: --round-batch 5 --min-run 5 --min-days 12 --min-peers 5 --allowance 5 --top {top}

    Reasons for a second look at 3 shops, strongest first. None is proof of wrongdoing.

      Rank  Shop     Reasons
         1  Chandor  grain missing at a count
         2  Belur    issues exceed stock
         3  Amba     issues ahead of a delivery

    """
  chandor = """
    1. Chandor

      rice: grain missing at a count
        The count on 2026-03-04 is 50 kg under the book. The allowance is 5 kg.

          Item                 Weight, kg  Rows
          Count on 2026-03-02       1,000  stock.csv row 4
          Delivered                     0
          Issued                      350  returns.csv rows 6-7
          Book                        650
          Count on 2026-03-04         600  stock.csv row 5

        Innocent explanations to check:
        - Grain may have spoiled, or been lent to another shop, with no record.
        - A delivery may have been entered twice, or under the wrong date or shop.
        - A count may be wrong, or may have been taken after the day's issues began.

    """
  belur = """
    2. Belur

      rice: issues exceed stock
        Issues exceed stock on 2 days, by up to 250 kg. The count on 2026-03-02 was 100 kg
        (stock.csv row 3). From then until 2026-03-02 began, 0 kg came in and 0 kg went out, leaving
        100 kg.

          Date        In, kg  Out, kg  Stock, kg  Rows
          2026-03-02       0      175        -75  returns.csv row 4
          2026-03-03       0      175       -250  returns.csv row 5

        Innocent explanations to check:
        - A delivery may have been entered late, under another shop or not at all. None is on record
          after 2026-03-03.
        - Grain lent by another shop may not have been recorded as a delivery.
        - The count may be too low, or a return may have been mistyped.

    """
  amba = """
    3. Amba

      rice: issues ahead of a delivery
        Issues exceed stock on 1 day, by up to 150 kg. The count on 2026-03-02 was 200 kg (stock.csv
        row 2). From then until 2026-03-03 began, 0 kg came in and 175 kg went out (returns.csv row
        2), leaving 25 kg.

          Date        In, kg  Out, kg  Stock, kg  Rows
          2026-03-03       0      175       -150  returns.csv row 3

        Innocent explanations to check:
        - A delivery may have been entered late. No day in this table would be short if this grain
          had arrived up to 7 days sooner: 500 kg dated 2026-03-05 (deliveries.csv row 2).
        - Grain lent by another shop may not have been recorded as a delivery.
        - The count may be too low, or a return may have been mistyped.

    """
  limits = """
    Limits of this review, which don't count against any shop

      Copying may be missed, as the month has too few different figures that count:
        rice: Amba, Belur, Chandor

      Uniformity not checked, as grain was issued on too few open days:
        rice: Amba, Belur, Chandor

    """
  sections = [chandor, belur, amba].first_items(top).join("\n")
  records = Records {
    shops: shop_rows(["Amba", "Belur", "Chandor"]),
    counts,
    deliveries: "Amba,rice,2026-03-05,500\n",
    returns,
  }

  expect records.review("--top {top}")
    == CommandResult { exit_code: 1, stdout: "{opening}\n{sections}\n{not_shown}{limits}" }
}

test "--top counts shops and not findings, and a tie at the cut goes by the table" with scenarios {
  registers = ["Amba,rice", "Belur,rice", "Belur,wheat", "Chandor,rice", "Chandor,wheat"]
  report = """
    Ration returns for 2026-03
    5 returns from 3 shops, up to 2026-03-02
    Settings: --round-batch 5 --min-run 5 --min-days 12 --min-peers 5 --allowance 5 --top 1

    Reasons for a second look at 3 shops, strongest first. None is proof of wrongdoing.

      Rank  Shop     Reasons
         1  Belur    issues exceed stock
         2  Chandor  issues exceed stock
         3  Amba     issues exceed stock

    1. Belur

      rice: issues exceed stock
        Issues exceed stock on 1 day, by up to 75 kg. The count on 2026-03-02 was 100 kg (stock.csv
        row 3). From then until 2026-03-02 began, 0 kg came in and 0 kg went out, leaving 100 kg.

          Date        In, kg  Out, kg  Stock, kg  Rows
          2026-03-02       0      175        -75  returns.csv row 3

        Innocent explanations to check:
        - A delivery may have been entered late, under another shop or not at all. None is on record
          after 2026-03-02.
        - Grain lent by another shop may not have been recorded as a delivery.
        - The count may be too low, or a return may have been mistyped.

      wheat: issues exceed stock
        Issues exceed stock on 1 day, by up to 75 kg. The count on 2026-03-02 was 100 kg (stock.csv
        row 4). From then until 2026-03-02 began, 0 kg came in and 0 kg went out, leaving 100 kg.

          Date        In, kg  Out, kg  Stock, kg  Rows
          2026-03-02       0      175        -75  returns.csv row 4

        Innocent explanations to check:
        - A delivery may have been entered late, under another shop or not at all. None is on record
          after 2026-03-02.
        - Grain lent by another shop may not have been recorded as a delivery.
        - The count may be too low, or a return may have been mistyped.

    Not shown in full: 2 more shops. Run without --top to see them all.

    Limits of this review, which don't count against any shop

      Copying may be missed, as the month has too few different figures that count:
        rice: Amba, Belur, Chandor
        wheat: Belur, Chandor

      Uniformity not checked, as grain was issued on too few open days:
        rice: Amba, Belur, Chandor
        wheat: Belur, Chandor

    """
  records = Records {
    shops: shop_rows(["Amba", "Belur", "Chandor"]),
    entitlements: "rice,35\nwheat,35\n",
    counts: registers.map(key => "{key},2026-03-02,100\n").join(""),
    returns: registers.map(key => "{key},2026-03-02,175\n").join(""),
  }

  expect records.review("--top 1") == CommandResult { exit_code: 1, stdout: report }
}

test "with no shop named, --top only ends the settings" with scenarios {
  report = one_shop().review().stdout.replace("--allowance 5\n", "--allowance 5 --top 5\n")
  expect one_shop().review("--top 5") == CommandResult { stdout: report }
}

test "--top is a whole number, at least 1, and is in the help" with scenarios {
  for top in ["0", "-1", "2.5", "1e2", "five", ""] {
    result = one_shop().review("--top {top}")
    expect result.exit_code == 2 and result.stdout == "" and result.stderr.contains("--top")
  }

  one_shop().in_folder(() => {
    expect says(run_command("--help"), "--top N print the evidence for just the first N shops")
  })
}

test "a second count for one date is bad input, even with the same weight" with scenarios {
  counts = "A,rice,2026-03-02,1000\nA,rice,2026-03-03,825\nA,rice,2026-03-02,1000\n"
  records = Records { ..one_shop(), counts }
  expect records.review()
    == refusal("stock.csv row 4: row 2 already has a count for this shop, grain and date")
}

test "a report that can't be written exits with 3" with scenarios {
  one_shop().in_folder(() => {
    process = start_command("d --month 2026-03")
    process.close_output()
    expect process.wait_for_exit(1m) == 3
  })
}
