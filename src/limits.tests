// What the report says of all that the checks couldn't cover.
import server/scenarios { CommandResult }
import ./helpers { Records, every_day, one_shop, return_rows, says, shop_rows }

test "what the records leave unchecked is listed, and counts against nobody" with scenarios {
  records = Records {
    shops: shop_rows(["A"]) + shop_rows(["B"], every_day) + shop_rows(["C", "D"], "Mon"),
    closures: "A,2026-03-05,2026-03-10\n",
    counts: "A,rice,2026-03-02,20\nC,rice,2026-03-01,0\n",
    returns: return_rows("A", "2026-03-01", [99, 20], every_day)
      + return_rows("B", "2026-03-01", List.filled(12, 420), every_day),
  }

  result = records.review()
  expect result.exit_code == 0
  expect says(result, "No returns for the month: rice: C any grain: D Open")
  expect says(result, "taken as nothing issued: rice: A (4 days) Issues")
  expect says(result, "counted toward stock only: rice: A (returns.csv row 2) Stock")
  expect says(result, "there's no count in stock.csv: rice: B Stock")
  expect says(result, "before the count in stock.csv: rice: A (2026-03-02) Copying")
  expect says(result, "once standard figures are set aside: rice: B")
}

test "stock that's carried over days with no return isn't passed as checked" with scenarios {
  // Whatever A issued in February is still in its stock on paper.
  records = Records {
    ..one_shop(),
    counts: "A,rice,2026-02-01,0\n",
    deliveries: "A,rice,2026-02-02,3000\n",
    closures: "A,2026-02-09,2026-02-15\n",
  }

  result = records.review()
  expect result.exit_code == 0
  expect says(
    result,
    "Stock may be overstated, as open days between the count and the month have no return: "
      + "rice: A (18 days from 2026-02-02)",
  )
}

test "each limit on stock goes by its own count" with scenarios {
  var records = Records { ..one_shop(), counts: "A,rice,2026-03-04,120\nA,rice,2026-03-03,200\n" }
  expect says(records.review(), "before the count in stock.csv: rice: A (2026-03-03) Copying")

  counts = "A,rice,2026-02-02,200\nA,rice,2026-02-26,200\nA,rice,2026-03-03,130\n"
  records.counts = counts
  expect says(records.review(), "any shop Stock may be overstated")
  expect says(records.review(), "have no return: rice: A (3 days from 2026-02-26) Copying")

  records.counts = counts + "A,rice,2026-03-01,200\n"
  expect says(records.review(), "any shop Copying")
}

test "one round figure isn't said to be most of them" with scenarios {
  figures = List.filled_by(11, at => 401 + at) + [350]
  records = Records {
    ..one_shop(),
    shops: shop_rows(["A"], every_day),
    returns: return_rows("A", "2026-03-01", figures, every_day),
  }

  expect not says(records.review(), "most figures")
}

test "the reason that uniformity isn't checked is true of the shop" with scenarios {
  // The shop is open on all 28 days, and issues nothing on those that are left over.
  (ordinary, standard) = (each(0, 11, 12), each(0, 1, 12))
  figures = List.filled_by(ordinary, at => 401 + at) + List.filled(standard, each(350, 420))
  reason = if ordinary + standard < 12 {
    "grain was issued on too few open days"
  } else if ordinary < 12 {
    "too few days are left once standard figures are set aside"
  } else {
    "there are too few similar shops"
  }

  days = figures + List.filled(28 - figures.size, 0)
  records = Records {
    ..one_shop(),
    shops: shop_rows(["A"], every_day),
    returns: return_rows("A", "2026-03-01", days, every_day),
  }

  expect says(records.review(), "Uniformity not checked, as {reason}: rice: A")
}

test "a shop with no earlier figures is listed, unless it already is for having too few"
    with scenarios {
  amba = [626.870, 453.218, 624.409, 473.836, 457.074, 631.747, 552.466, 483.109, 320.332, 441.637]
  belur = [
    426.561, 301.094, 268.814, 321.286, 509.461, 363.763, 385.256, 602.343, 478.674, 578.544,
    407.824,
  ]
  chandor = [
    0.0, 470.803, 515.941, 452.305, 550.953, 433.978, 530.023, 556.747, 463.687, 556.316, 371.837,
  ]
  returns = return_rows("Amba", "2026-03-02", amba)
    + return_rows("Belur", "2026-02-28", belur)
    + return_rows("Chandor", "2026-02-28", chandor)
    + return_rows("Devli", "2026-03-02", List.filled(10, 350))
  expected = """
    Ration returns for 2026-03
    40 returns from 4 shops, up to 2026-03-12
    Settings: --round-batch 5 --min-run 5 --min-days 12 --min-peers 5 --allowance 5

    The checks found no reason for a second look.

    Limits of this review, which don't count against any shop

      Stock not checked, as there's no count in stock.csv:
        rice: Amba, Belur, Chandor, Devli

      Copying may be missed, as the month has too few different figures that count:
        rice: Devli

      Copying may be missed, as the shop has no returns from an earlier month:
        rice: Amba, Chandor

      Uniformity not checked, as grain was issued on too few open days:
        rice: Amba, Belur, Chandor, Devli

    """
  shops = shop_rows(["Amba", "Belur", "Chandor", "Devli"])
  expect Records { shops, returns }.review().stdout == expected
}

test "a month with a stretch is listed unless its first 28 days would do" with scenarios {
  amba = List.filled(4, 840) + [412, 388, 251, 603, 477, 329, 561, 294]
  belur = List.filled(6, 805) + [413, 389, 252, 604, 478, 330]
  chandor = List.filled(5, 0) + [414, 390, 253, 605, 479, 331, 563]
  records = Records {
    shops: shop_rows(["Amba", "Belur", "Chandor"], every_day),
    returns: return_rows("Amba", "2026-03-20", amba, every_day)
      + return_rows("Belur", "2026-03-20", belur, every_day)
      + return_rows("Chandor", "2026-03-20", chandor, every_day),
  }

  expected = """
    Ration returns for 2026-03
    36 returns from 3 shops, up to 2026-03-31
    Settings: --round-batch 5 --min-run 5 --min-days 12 --min-peers 5 --allowance 5

    The checks found no reason for a second look.

    Limits of this review, which don't count against any shop

      Open days with no return, taken as nothing issued:
        rice: Amba (19 days), Belur (19 days), Chandor (19 days)

      Stock not checked, as there's no count in stock.csv:
        rice: Amba, Belur, Chandor

      Copying may be missed, as the month has too few different figures that count:
        rice: Belur

      Copying may be missed, as the shop has no returns from an earlier month:
        rice: Amba, Chandor

      Uniformity not checked, as grain was issued on too few open days:
        rice: Chandor

      Uniformity not checked, as too few days are left once standard figures are set aside:
        rice: Amba, Belur

    """
  expect records.review() == CommandResult { stdout: expected }
}

test "a late count, an old count and no records each have their heading" with scenarios {
  records = Records {
    shops: shop_rows(["Amba", "Belur", "Chandor"]),
    counts: "Amba,rice,2026-03-03,175\nBelur,rice,2026-02-26,350\n",
    returns: " AMBA ,Rice,2026-03-02,175\n AMBA ,Rice,2026-03-03,175\n"
      + return_rows("Belur", "2026-03-02", [175, 175]),
  }

  expected = """
    Ration returns for 2026-03
    4 returns from 2 shops, up to 2026-03-03
    Settings: --round-batch 5 --min-run 5 --min-days 12 --min-peers 5 --allowance 5

    The checks found no reason for a second look.

    Limits of this review, which don't count against any shop

      No returns for the month:
        any grain: Chandor

      Stock not checked before the count in stock.csv:
        rice: Amba (2026-03-03)

      Stock may be overstated, as open days between the count and the month have no return:
        rice: Belur (3 days from 2026-02-26)

      Copying may be missed, as the month has too few different figures that count:
        rice: Amba, Belur

      Uniformity not checked, as grain was issued on too few open days:
        rice: Amba, Belur

    """
  expect records.review() == CommandResult { stdout: expected }
}
