// What the report says of shops whose figures match.
import server/scenarios { CommandResult }
import ./helpers { Records, every_day, return_rows, says, shop_rows }

fn at_35_kg(households: Str) -> List<Int> {
  households.words().map(word => 35 * (word.to_int() else panic("not a number")))
}

test "honest shops that serve at most 24 households a day aren't named" with scenarios {
  // Each shop has a line for February and one for March. The first two match for 14 days by chance.
  households = """
    24 24 24 24 24 24 24 24 24 18 24 8 13 7 7 7 3 1 2 0 2 2 0 1
    24 24 24 24 24 24 24 24 24 21 14 18 10 12 7 2 5 2 3 2 2 2 1 0 0 0
    24 24 24 24 24 24 24 24 24 22 20 16 8 6 9 3 8 7 1 1 4 1 0 0
    24 24 24 24 24 24 24 24 24 21 14 18 10 8 7 6 4 4 5 5 0 4 0 0 2 0
    24 24 24 24 24 24 24 24 24 24 24 24 14 14 9 13 8 7 6 4 3 5 1 0
    24 24 24 24 24 24 24 24 24 24 24 20 24 11 13 7 6 6 4 9 4 4 2 1 3 0
    24 24 24 24 24 24 24 24 24 24 24 24 21 23 14 12 7 12 7 3 2 1 1 1
    24 24 24 24 24 24 24 24 24 24 24 22 23 23 6 13 16 7 3 4 1 2 4 1 1 1
    24 24 24 24 24 24 24 24 24 24 22 18 12 17 4 17 6 8 7 4 6 2 0 0
    24 24 24 24 24 24 24 24 24 24 16 17 24 18 13 10 10 2 8 0 3 2 1 0 1 3
    24 24 24 24 24 24 24 24 21 19 17 14 9 12 4 4 2 1 2 3 4 3 0 1
    24 24 24 24 24 24 24 24 24 16 19 16 11 8 9 4 5 1 3 0 0 0 0 2 1 0
    24 24 24 24 24 24 24 24 24 21 21 17 5 6 7 7 4 3 4 5 5 0 2 0
    24 24 24 24 24 24 24 24 24 24 18 16 8 9 7 6 6 1 1 4 2 1 1 1 2 0
    24 24 24 24 24 24 24 24 24 22 24 20 15 15 5 9 6 5 6 1 2 4 1 2
    24 24 24 24 24 24 24 24 24 24 21 19 23 8 12 8 6 2 3 5 2 2 2 2 1 2
    24 24 24 24 24 24 24 24 24 24 24 23 24 18 12 6 13 8 5 2 2 5 0 2
    24 24 24 24 24 24 24 24 24 24 24 24 24 24 17 11 3 6 4 1 8 3 1 0 0 3
    24 24 24 24 24 24 24 24 24 24 24 24 24 15 15 10 11 7 7 6 5 2 0 1
    24 24 24 24 24 24 24 24 24 24 24 24 22 17 14 13 7 3 7 9 2 6 3 2 0 0
    24 24 24 24 24 24 24 24 24 23 11 22 4 11 6 4 8 4 4 3 0 2 1 0
    24 24 24 24 24 24 24 24 24 21 17 16 7 6 4 9 7 7 1 3 2 2 0 1 2 0
    24 24 24 24 24 24 24 24 24 24 24 23 18 17 13 13 8 2 6 5 1 2 1 0
    24 24 24 24 24 24 24 24 24 24 23 19 17 14 8 8 11 10 7 3 5 1 5 3 0 1
    24 24 24 24 24 24 24 24 24 24 24 24 22 15 15 13 7 7 3 6 6 3 5 1
    24 24 24 24 24 24 24 24 24 24 24 21 18 18 17 15 10 6 6 3 2 3 4 1 3 1
    24 24 24 24 24 24 24 24 24 24 24 24 24 24 22 16 15 11 6 3 10 9 3 6
    24 24 24 24 24 24 24 24 24 24 24 24 24 24 13 21 14 8 4 11 12 9 7 2 3 3
    24 24 24 24 24 24 24 24 24 24 24 24 24 24 21 19 10 7 12 6 4 4 4 5
    24 24 24 24 24 24 24 24 24 24 24 24 24 18 17 19 15 8 12 13 1 12 0 3 3 2
    24 24 24 24 24 24 24 24 24 24 24 24 24 20 21 16 15 10 11 7 5 4 2 1
    24 24 24 24 24 24 24 24 24 24 24 24 24 24 24 11 9 15 2 9 6 3 6 4 7 1
    24 24 24 24 24 24 24 24 24 23 19 22 15 11 7 6 9 7 7 3 1 5 1 2
    24 24 24 24 24 24 24 24 24 23 24 12 16 13 11 7 6 9 2 1 4 2 5 1 4 0
    24 24 24 24 24 24 24 24 24 24 24 24 24 24 16 11 14 10 2 7 8 6 3 2
    24 24 24 24 24 24 24 24 24 24 24 24 24 22 17 18 10 6 8 9 6 5 0 7 2 3
    24 24 24 24 24 24 24 24 21 15 14 8 7 14 12 5 7 3 2 3 3 0 1 0
    24 24 24 24 24 24 24 24 15 24 9 7 12 9 4 8 4 4 6 3 3 4 1 0 1 0
    24 24 24 24 24 24 24 24 24 24 24 24 24 24 24 20 16 6 9 9 8 5 6 2
    24 24 24 24 24 24 24 24 24 24 24 24 24 19 24 13 16 10 9 6 9 7 10 3 2 1
    24 24 24 24 24 24 24 24 23 24 18 21 11 13 3 3 9 7 6 2 1 2 0 1
    24 24 24 24 24 24 24 24 23 17 23 13 13 7 9 13 7 4 4 3 3 1 0 2 0 1
    24 24 24 24 24 24 24 24 24 24 19 21 20 16 7 9 9 4 2 4 2 1 4 2
    24 24 24 24 24 24 24 24 24 24 24 24 12 14 8 11 4 7 5 3 3 1 3 2 1 0
    24 24 24 24 24 24 24 24 24 22 12 14 12 6 5 2 3 6 2 3 1 2 1 1
    24 24 24 24 24 24 24 24 19 10 18 11 19 9 5 4 8 3 3 3 3 2 1 0 0 1
    24 24 24 24 24 24 24 24 24 13 21 10 13 9 7 8 3 5 0 5 3 0 1 0
    24 24 24 24 24 24 24 24 24 19 17 10 11 8 4 5 5 6 4 4 3 2 1 1 0 0
    """
  shops = ["Amba", "Belur"] + List.filled_by(22, at => "S{(at + 3).zero_pad(2)}")
  var returns = ""
  for at, shop in shops {
    returns.add(return_rows(shop, "2026-02-02", at_35_kg(households.lines()[2 * at])))
    returns.add(return_rows(shop, "2026-03-02", at_35_kg(households.lines()[2 * at + 1])))
  }

  expected = """
    Ration returns for 2026-03
    624 returns from 24 shops, up to 2026-03-31
    Settings: --round-batch 5 --min-run 5 --min-days 12 --min-peers 5 --allowance 5

    The checks found no reason for a second look.

    Limits of this review, which don't count against any shop

      Stock not checked, as there's no count in stock.csv:
        rice: Amba, Belur, S03, S04, S05, S06, S07, S08, S09, S10, S11, S12, S13, S14, S15, S16,
        S17, S18, S19, S20, S21, S22, S23, S24

      Uniformity not checked, as too few days are left once standard figures are set aside:
        rice: Amba, Belur, S03, S04, S05, S06, S07, S08, S09, S10, S11, S12, S13, S14, S15, S16,
        S17, S18, S19, S20, S21, S22, S23, S24

    """
  expect Records { shops: shop_rows(shops), returns }.review().stdout == expected
}

test "a shop with a daily quota that copies a whole month is named, and every day counts"
    with scenarios {
  page = at_35_kg("24 24 24 24 24 24 24 24 24 19 18 24 17 14 12 7 4 9 7 7 3 2 1 2")
  returns = return_rows("Amba", "2026-02-02", page) + return_rows("Amba", "2026-03-02", page)
  expected = """
    Ration returns for 2026-03
    24 returns from 1 shop, up to 2026-03-28
    Settings: --round-batch 5 --min-run 5 --min-days 12 --min-peers 5 --allowance 5

    Reasons for a second look at 1 shop, strongest first. None is proof of wrongdoing.

      Rank  Shop  Reasons
         1  Amba  copied run

    1. Amba

      rice: copied run
        24 figures from 2026-03-02 to 2026-03-28 match the shop's own from 2026-02-02 to 2026-02-28,
        to the gram, passing over days with no issue. 24 of them count. The rows are in returns.csv.

          Date        Row  Issued, kg  Same as     Row
          2026-03-02   26         840  2026-02-02    2
          2026-03-03   27         840  2026-02-03    3
          2026-03-04   28         840  2026-02-04    4
          2026-03-05   29         840  2026-02-05    5
          2026-03-06   30         840  2026-02-06    6
          2026-03-07   31         840  2026-02-07    7
          2026-03-09   32         840  2026-02-09    8
          2026-03-10   33         840  2026-02-10    9
          2026-03-11   34         840  2026-02-11   10
          2026-03-12   35         665  2026-02-12   11
          2026-03-13   36         630  2026-02-13   12
          2026-03-14   37         840  2026-02-14   13
          2026-03-16   38         595  2026-02-16   14
          2026-03-17   39         490  2026-02-17   15
          2026-03-18   40         420  2026-02-18   16
          2026-03-19   41         245  2026-02-19   17
          2026-03-20   42         140  2026-02-20   18
          2026-03-21   43         315  2026-02-21   19
          2026-03-23   44         245  2026-02-23   20
          2026-03-24   45         245  2026-02-24   21
          2026-03-25   46         105  2026-02-25   22
          2026-03-26   47          70  2026-02-26   23
          2026-03-27   48          35  2026-02-27   24
          2026-03-28   49          70  2026-02-28   25

        Innocent explanations to check:
        - An old sheet may have been sent or typed in again. Compare the shop's paper register.
        - The same households may collect on a fixed rota.
        - The match may be chance, which is likelier if most households come early in the month.

    Limits of this review, which don't count against any shop

      Stock not checked, as there's no count in stock.csv:
        rice: Amba

      Uniformity not checked, as too few days are left once standard figures are set aside:
        rice: Amba

    """
  expect Records { shops: shop_rows(["Amba"]), returns }.review().stdout == expected
}

// New opens on March 5, and fills March 9 to 13 with Old's figures from March 2 to 6.
fn new_and_old(closures: Str) -> Records {
  earlier = [647.531, 559.906, 272.433]
  copied = [328.966, 371.593, 582.849, 329.493, 524.297]
  february = [
    374.761, 560.714, 535.332, 318.379, 443.963, 566.628, 498.540, 578.057, 554.533, 284.355,
    567.508, 256.903, 496.012, 385.976, 538.769, 372.856, 350.529, 625.992, 496.553, 533.626,
    538.165, 499.746, 458.212, 585.055,
  ]
  later = [454.439, 638.629, 257.941, 602.012, 283.570, 333.571]
  Records {
    shops: shop_rows(["New", "Old"]),
    closures: "New,2026-03-01,2026-03-04\n{closures}",
    returns: return_rows("New", "2026-03-05", earlier[..] + copied)
      + return_rows("Old", "2026-02-02", february[..] + copied + later),
  }
}

test "a match within the month that's enough to name one shop names both" with scenarios {
  expected = """
    Ration returns for 2026-03
    19 returns from 2 shops, up to 2026-03-13
    Settings: --round-batch 5 --min-run 5 --min-days 12 --min-peers 5 --allowance 5

    Reasons for a second look at 2 shops, strongest first. None is proof of wrongdoing.

      Rank  Shop  Reasons
         1  New   copied run
         2  Old   copied run

    1. New

      rice: copied run
        5 figures from 2026-03-09 to 2026-03-13 match those of Old from 2026-03-02 to 2026-03-06, to
        the gram, passing over days with no issue. 5 of them count. The rows are in returns.csv.

          Date        Row  Issued, kg  Same as     Row
          2026-03-09    5     328.966  2026-03-02   34
          2026-03-10    6     371.593  2026-03-03   35
          2026-03-11    7     582.849  2026-03-04   36
          2026-03-12    8     329.493  2026-03-05   37
          2026-03-13    9     524.297  2026-03-06   38

        Innocent explanations to check:
        - One shop's sheet may have been typed in under both names. Compare their paper registers.
        - One dealer may run both shops, and split a joint total between them.
        - This shop's figures may be the originals. The dates don't show who copied whom.
        - The match may be chance, which is likelier if most households come early in the month.

    2. Old

      rice: copied run
        5 figures from 2026-03-02 to 2026-03-06 match those of New from 2026-03-09 to 2026-03-13, to
        the gram, passing over days with no issue. 5 of them count. The rows are in returns.csv.

          Date        Row  Issued, kg  Same as     Row
          2026-03-02   34     328.966  2026-03-09    5
          2026-03-03   35     371.593  2026-03-10    6
          2026-03-04   36     582.849  2026-03-11    7
          2026-03-05   37     329.493  2026-03-12    8
          2026-03-06   38     524.297  2026-03-13    9

        Innocent explanations to check:
        - One shop's sheet may have been typed in under both names. Compare their paper registers.
        - One dealer may run both shops, and split a joint total between them.
        - This shop's figures may be the originals. The dates don't show who copied whom.
        - The match may be chance, which is likelier if most households come early in the month.

    Limits of this review, which don't count against any shop

      Stock not checked, as there's no count in stock.csv:
        rice: New, Old

      Copying may be missed, as the shop has no returns from an earlier month:
        rice: New

      Uniformity not checked, as grain was issued on too few open days:
        rice: New, Old

    """
  expect new_and_old("").review().stdout == expected
}

test "a shop isn't named for another's match if too few of its figures count" with scenarios {
  expected = """
    Ration returns for 2026-03
    19 returns from 2 shops, up to 2026-03-13
    Settings: --round-batch 5 --min-run 5 --min-days 12 --min-peers 5 --allowance 5

    Reasons for a second look at 1 shop, strongest first. None is proof of wrongdoing.

      Rank  Shop  Reasons
         1  Old   copied run

    1. Old

      rice: copied run
        5 figures from 2026-03-02 to 2026-03-06 match those of New from 2026-03-09 to 2026-03-13, to
        the gram, passing over days with no issue. 5 of them count. The rows are in returns.csv.

          Date        Row  Issued, kg  Same as     Row
          2026-03-02   34     328.966  2026-03-09    5
          2026-03-03   35     371.593  2026-03-10    6
          2026-03-04   36     582.849  2026-03-11    7
          2026-03-05   37     329.493  2026-03-12    8
          2026-03-06   38     524.297  2026-03-13    9

        Innocent explanations to check:
        - One shop's sheet may have been typed in under both names. Compare their paper registers.
        - One dealer may run both shops, and split a joint total between them.
        - This shop's figures may be the originals. The dates don't show who copied whom.
        - The match may be chance, which is likelier if most households come early in the month.

    Limits of this review, which don't count against any shop

      Issues on closed days, counted toward stock only:
        rice: New (returns.csv row 5)

      Stock not checked, as there's no count in stock.csv:
        rice: New, Old

      Copying may be missed, as the shop has no returns from an earlier month:
        rice: New

      Uniformity not checked, as grain was issued on too few open days:
        rice: New, Old

    """
  expect new_and_old("New,2026-03-09,2026-03-09\n").review().stdout == expected
}

test "a copied run is shown beside its source, with the days that don't count" with scenarios {
  figures = [412, 388, 350, 251, 603, 477, 329, 561, 294, 518, 385, 245]
  records = Records {
    shops: shop_rows(["A"]) + shop_rows(["B"], every_day),
    returns: return_rows("A", "2026-03-02", figures, every_day)
      + return_rows("B", "2026-02-02", figures, every_day),
  }

  result = records.review()
  expect result.exit_code == 1
  expect says(result, "12 figures from 2026-03-02 to 2026-03-13 match those of B from 2026-02-02")
  expect says(result, "10 of them count.")
  expect says(result, "2026-03-04 4 350 2026-02-04 16 round, so not counted")
  expect says(result, "2026-03-08 8 329 2026-02-08 20 closed, so not counted")
  expect says(result, "typed in under both names")

  // Ten figures count, and two of those are whole rations.
  expect records.review("--min-run 10").exit_code == 1
  expect records.review("--min-run 11").exit_code == 0
  expect records.review("--min-run 9 --round-batch 1").exit_code == 0
  expect records.review(each("--min-run 2", "--round-batch 0")).exit_code == 2
}

test "hundreds of kilograms aren't held against a shop whose ration is 25 kg" with scenarios {
  figures = [100, 300, 200, 600, 400, 800, 700, 900]
  records = Records {
    shops: shop_rows(["A"]),
    entitlements: "rice,25\n",
    returns: return_rows("A", "2026-02-02", figures, every_day)
      + return_rows("A", "2026-03-02", figures, every_day),
  }

  expect records.review().exit_code == 0
}

test "a copy's explanations depend on whose figures it matches, and when" with scenarios {
  figures = [412, 388, 251, 603, 477, 329, 561, 294]
  march = return_rows("A", "2026-03-02", figures, every_day)
  var records = Records {
    shops: shop_rows(["A", "B"], every_day),
    returns: march + return_rows("A", "2026-01-05", figures, every_day),
  }

  expect says(records.review(), "match the shop's own from 2026-01-05 to 2026-01-12")
  expect says(records.review(), "- An old sheet may have been sent or typed in again.")

  records.returns = march + return_rows("B", "2026-03-10", figures, every_day)
  expect says(records.review(), "1 A copied run 2 B copied run")
  expect says(records.review(), "- This shop's figures may be the originals.")

  records.returns = march + return_rows("B", "2026-02-10", figures, every_day)
  expect says(records.review(), "1 A copied run 1. A")
  expect not says(records.review(), "may be the originals")
}

test "the report says that two months may tail off alike by chance" with scenarios {
  // Two of 300 simulated shops, whose households mostly come early in the month, both had these.
  figures = [385, 280, 280, 105, 210, 70, 35, 70, 35, 35, 35]
  records = Records {
    shops: shop_rows(["A", "B"], every_day),
    returns: return_rows("A", "2026-03-11", figures, every_day)
      + return_rows("B", "2026-01-07", figures, every_day),
  }

  expect says(records.review(), "1 A copied run")
  expect says(records.review(), "- The match may be chance")
}

test "a copy that goes date by date notes its round and closed days" with scenarios {
  january = [412, 388, 251, 603, 350, 329, 561, 294, 518, 366, 433, 272]
  march = [388, 251, 204, 603, 350, 329, 294, 518, 211, 366, 433, 272]
  records = Records {
    shops: shop_rows(["Amba", "Belur"]),
    closures: "Belur,2026-03-09,2026-03-09\n",
    returns: return_rows("Amba", "2026-01-01", january) + return_rows("Belur", "2026-03-02", march),
  }

  expected = """
    Ration returns for 2026-03
    12 returns from 1 shop, up to 2026-03-14
    Settings: --round-batch 5 --min-run 5 --min-days 12 --min-peers 5 --allowance 5

    Reasons for a second look at 1 shop, strongest first. None is proof of wrongdoing.

      Rank  Shop   Reasons
         1  Belur  copied run

    1. Belur

      rice: copied run
        10 figures from 2026-03-02 to 2026-03-14 match those of Amba from 2026-01-02 to 2026-01-14,
        to the gram, passing over days with no issue. 8 of them count. The rows are in returns.csv.

          Date        Row  Issued, kg  Same as     Row
          2026-03-02   14         388  2026-01-02    3
          2026-03-03   15         251  2026-01-03    4
          2026-03-05   17         603  2026-01-05    5
          2026-03-06   18         350  2026-01-06    6  round, so not counted
          2026-03-07   19         329  2026-01-07    7
          2026-03-09   20         294  2026-01-09    9  closed, so not counted
          2026-03-10   21         518  2026-01-10   10
          2026-03-12   23         366  2026-01-12   11
          2026-03-13   24         433  2026-01-13   12
          2026-03-14   25         272  2026-01-14   13

        Innocent explanations to check:
        - One shop's sheet may have been typed in under both names. Compare their paper registers.
        - One dealer may run both shops, and split a joint total between them.
        - The match may be chance, which is likelier if most households come early in the month.

    Limits of this review, which don't count against any shop

      No returns for the month:
        rice: Amba

      Issues on closed days, counted toward stock only:
        rice: Belur (returns.csv row 20)

      Stock not checked, as there's no count in stock.csv:
        rice: Belur

      Copying may be missed, as the shop has no returns from an earlier month:
        rice: Belur

      Uniformity not checked, as grain was issued on too few open days:
        rice: Belur

    """
  expect records.review() == CommandResult { exit_code: 1, stdout: expected }
}

// Belur's six figures begin on February 28, and Amba has the same six from this day.
fn match_from_february(first_day: Str) -> Records {
  figures: List<Int> = [412, 388, 251, 603, 477, 329]
  Records {
    shops: shop_rows(["Amba", "Belur", "Chandor"], every_day),
    returns: return_rows("Amba", first_day, figures + [301, 302], every_day)
      + return_rows("Belur", "2026-02-28", figures, every_day)
      + return_rows("Chandor", "2026-03-01", List.filled_by(12, at => 401 + at * at), every_day),
  }
}

test "a day that both shops have in February helps to name both" with scenarios {
  records = match_from_february("2026-02-28")
  expected = """
    Ration returns for 2026-03
    24 returns from 3 shops, up to 2026-03-12
    Settings: --round-batch 5 --min-run 5 --min-days 12 --min-peers 5 --allowance 5

    Reasons for a second look at 2 shops, strongest first. None is proof of wrongdoing.

      Rank  Shop   Reasons
         1  Amba   copied run
         2  Belur  copied run

    1. Amba

      rice: copied run
        6 figures from 2026-02-28 to 2026-03-05 match those of Belur from 2026-02-28 to 2026-03-05,
        to the gram, passing over days with no issue. 6 of them count. The rows are in returns.csv.

          Date        Row  Issued, kg  Same as     Row
          2026-02-28    2         412  2026-02-28   10
          2026-03-01    3         388  2026-03-01   11
          2026-03-02    4         251  2026-03-02   12
          2026-03-03    5         603  2026-03-03   13
          2026-03-04    6         477  2026-03-04   14
          2026-03-05    7         329  2026-03-05   15

        Innocent explanations to check:
        - One shop's sheet may have been typed in under both names. Compare their paper registers.
        - One dealer may run both shops, and split a joint total between them.
        - This shop's figures may be the originals. The dates don't show who copied whom.
        - The match may be chance, which is likelier if most households come early in the month.

    2. Belur

      rice: copied run
        5 figures from 2026-03-01 to 2026-03-05 match those of Amba from 2026-03-01 to 2026-03-05,
        to the gram, passing over days with no issue. 5 of them count. The rows are in returns.csv.

          Date        Row  Issued, kg  Same as     Row
          2026-03-01   11         388  2026-03-01    3
          2026-03-02   12         251  2026-03-02    4
          2026-03-03   13         603  2026-03-03    5
          2026-03-04   14         477  2026-03-04    6
          2026-03-05   15         329  2026-03-05    7

        Innocent explanations to check:
        - One shop's sheet may have been typed in under both names. Compare their paper registers.
        - One dealer may run both shops, and split a joint total between them.
        - This shop's figures may be the originals. The dates don't show who copied whom.
        - The match may be chance, which is likelier if most households come early in the month.

    Limits of this review, which don't count against any shop

      Open days with no return, taken as nothing issued:
        rice: Amba (5 days), Belur (7 days)

      Stock not checked, as there's no count in stock.csv:
        rice: Amba, Belur, Chandor

      Copying may be missed, as the month has too few different figures that count:
        rice: Belur

      Copying may be missed, as the shop has no returns from an earlier month:
        rice: Chandor

      Uniformity not checked, as grain was issued on too few open days:
        rice: Amba, Belur

      Uniformity not checked, as there are too few similar shops:
        rice: Chandor

    """
  expect records.review() == CommandResult { exit_code: 1, stdout: expected }
}

test "a day that repeats the other's February helps to name just one" with scenarios {
  records = match_from_february("2026-03-01")
  expected = """
    Ration returns for 2026-03
    25 returns from 3 shops, up to 2026-03-12
    Settings: --round-batch 5 --min-run 5 --min-days 12 --min-peers 5 --allowance 5

    Reasons for a second look at 1 shop, strongest first. None is proof of wrongdoing.

      Rank  Shop  Reasons
         1  Amba  copied run

    1. Amba

      rice: copied run
        6 figures from 2026-03-01 to 2026-03-06 match those of Belur from 2026-02-28 to 2026-03-05,
        to the gram, passing over days with no issue. 6 of them count. The rows are in returns.csv.

          Date        Row  Issued, kg  Same as     Row
          2026-03-01    2         412  2026-02-28   10
          2026-03-02    3         388  2026-03-01   11
          2026-03-03    4         251  2026-03-02   12
          2026-03-04    5         603  2026-03-03   13
          2026-03-05    6         477  2026-03-04   14
          2026-03-06    7         329  2026-03-05   15

        Innocent explanations to check:
        - One shop's sheet may have been typed in under both names. Compare their paper registers.
        - One dealer may run both shops, and split a joint total between them.
        - This shop's figures may be the originals. The dates don't show who copied whom.
        - The match may be chance, which is likelier if most households come early in the month.

    Limits of this review, which don't count against any shop

      Open days with no return, taken as nothing issued:
        rice: Amba (4 days), Belur (7 days)

      Stock not checked, as there's no count in stock.csv:
        rice: Amba, Belur, Chandor

      Copying may be missed, as the month has too few different figures that count:
        rice: Belur

      Copying may be missed, as the shop has no returns from an earlier month:
        rice: Amba, Chandor

      Uniformity not checked, as grain was issued on too few open days:
        rice: Amba, Belur

      Uniformity not checked, as there are too few similar shops:
        rice: Chandor

    """
  expect records.review() == CommandResult { exit_code: 1, stdout: expected }
}

test "a shop that's listed for too few figures can still be named" with scenarios {
  february = List.filled_by(24, at => 301 + 3 * at)
  records = Records {
    shops: shop_rows(["Amba"]),
    returns: return_rows("Amba", "2026-02-02", february + february[..3]),
  }

  expected = """
    Ration returns for 2026-03
    3 returns from 1 shop, up to 2026-03-04
    Settings: --round-batch 5 --min-run 3 --min-days 12 --min-peers 5 --allowance 5

    Reasons for a second look at 1 shop, strongest first. None is proof of wrongdoing.

      Rank  Shop  Reasons
         1  Amba  copied run

    1. Amba

      rice: copied run
        3 figures from 2026-03-02 to 2026-03-04 match the shop's own from 2026-02-02 to 2026-02-04,
        to the gram, passing over days with no issue. 3 of them count. The rows are in returns.csv.

          Date        Row  Issued, kg  Same as     Row
          2026-03-02   26         301  2026-02-02    2
          2026-03-03   27         304  2026-02-03    3
          2026-03-04   28         307  2026-02-04    4

        Innocent explanations to check:
        - An old sheet may have been sent or typed in again. Compare the shop's paper register.
        - The same households may collect on a fixed rota.
        - The match may be chance, which is likelier if most households come early in the month.

    Limits of this review, which don't count against any shop

      Stock not checked, as there's no count in stock.csv:
        rice: Amba

      Copying may be missed, as the month has too few different figures that count:
        rice: Amba

      Uniformity not checked, as grain was issued on too few open days:
        rice: Amba

    """
  expect records.review("--min-run 3") == CommandResult { exit_code: 1, stdout: expected }
}
