// Whole reports on districts whose shops were counted more than once.
import server/scenarios
import ./helpers { Records, return_rows, shop_rows }

test "a count is a finding, a limit or nothing, by how far it is from the book" with scenarios {
  counts = """
    Amba,rice,2026-03-04,1142.699
    Belur,rice,2026-03-04,1142.698
    Chandor,rice,2026-03-04,1157.7
    Devli,rice,2026-03-04,1150.199
    Amba,rice,2026-03-02,1000.199
    Belur,rice,2026-03-02,1000.199
    Chandor,rice,2026-03-02,1000.199
    Devli,rice,2026-03-02,1000.199
    """
  deliveries = """
    Amba,rice,2026-03-02,500
    Amba,rice,2026-03-04,900
    Belur,rice,2026-03-02,500
    Belur,rice,2026-03-04,900
    Chandor,rice,2026-03-02,500
    Chandor,rice,2026-03-04,900
    Devli,rice,2026-03-02,500
    Devli,rice,2026-03-04,900
    """
  returns = """
    Amba,rice,2026-03-02,175
    Amba,rice,2026-03-03,175
    Amba,rice,2026-03-04,350
    Belur,rice,2026-03-02,175
    Belur,rice,2026-03-03,175
    Belur,rice,2026-03-04,350
    Chandor,rice,2026-03-02,175
    Chandor,rice,2026-03-03,175
    Chandor,rice,2026-03-04,350
    Devli,rice,2026-03-02,175
    Devli,rice,2026-03-03,175
    Devli,rice,2026-03-04,350
    """
  records = Records {
    shops: shop_rows(["Amba", "Belur", "Chandor", "Devli"]),
    counts,
    deliveries,
    returns,
  }

  expected = """
    Ration returns for 2026-03
    12 returns from 4 shops, up to 2026-03-04
    Settings: --round-batch 5 --min-run 5 --min-days 12 --min-peers 5 --allowance 5

    Reasons for a second look at 2 shops, strongest first. None is proof of wrongdoing.

      Rank  Shop     Reasons
         1  Belur    grain missing at a count
         2  Chandor  more grain than the book

    1. Belur

      rice: grain missing at a count
        The count on 2026-03-04 is 7.501 kg under the book. The allowance is 7.5 kg.

          Item                 Weight, kg  Rows
          Count on 2026-03-02   1,000.199  stock.csv row 7
          Delivered                   500  deliveries.csv row 4
          Issued                      350  returns.csv rows 5-6
          Book                  1,150.199
          Count on 2026-03-04   1,142.698  stock.csv row 3

        Innocent explanations to check:
        - Grain may have spoiled, or been lent to another shop, with no record.
        - A delivery may have been entered twice, or under the wrong date or shop.
        - A count may be wrong, or may have been taken after the day's issues began.

    2. Chandor

      rice: more grain than the book
        The count on 2026-03-04 is 7.501 kg over the book. The allowance is 7.5 kg.

          Item                 Weight, kg  Rows
          Count on 2026-03-02   1,000.199  stock.csv row 8
          Delivered                   500  deliveries.csv row 6
          Issued                      350  returns.csv rows 8-9
          Book                  1,150.199
          Count on 2026-03-04     1,157.7  stock.csv row 4

        Innocent explanations to check:
        - A delivery may have been entered late, under another shop or not at all.
        - Grain may have been entered as issued before it was collected.
        - A count may be wrong, or may have been taken after the day's delivery.

    Limits of this review, which don't count against any shop

      Counts that differ from the book by no more than the allowance:
        rice: Amba (7.5 kg under on 2026-03-04)

      Copying may be missed, as the month has too few different figures that count:
        rice: Amba, Belur, Chandor, Devli

      Uniformity not checked, as grain was issued on too few open days:
        rice: Amba, Belur, Chandor, Devli

    """
  expect records.review().stdout == expected
}

test "a book may be below zero, and its surplus comes after each count's short days"
    with scenarios {
  counts = """
    Amba,rice,2026-03-02,100
    Amba,rice,2026-03-04,0
    """
  deliveries = "Amba,rice,2026-03-05,300"
  returns = """
    Amba,rice,2026-03-02,175
    Amba,rice,2026-03-03,175
    Amba,rice,2026-03-04,0
    Amba,rice,2026-03-05,175
    Amba,rice,2026-03-06,175
    """
  records = Records { shops: shop_rows(["Amba"]), counts, deliveries, returns }
  expected = """
    Ration returns for 2026-03
    5 returns from 1 shop, up to 2026-03-06
    Settings: --round-batch 5 --min-run 5 --min-days 12 --min-peers 5 --allowance 5

    Reasons for a second look at 1 shop, strongest first. None is proof of wrongdoing.

      Rank  Shop  Reasons
         1  Amba  issues exceed stock, issues ahead of a delivery, more grain than the book

    1. Amba

      rice: issues exceed stock
        Issues exceed stock on 1 day, by up to 50 kg. The count on 2026-03-04 was 0 kg (stock.csv
        row 3). From then until 2026-03-06 began, 300 kg came in (deliveries.csv row 2) and 175 kg
        went out (returns.csv rows 4-5), leaving 125 kg.

          Date        In, kg  Out, kg  Stock, kg  Rows
          2026-03-06       0      175        -50  returns.csv row 6

        Innocent explanations to check:
        - A delivery may have been entered late, under another shop or not at all. None is on record
          after 2026-03-06.
        - Grain lent by another shop may not have been recorded as a delivery.
        - The count may be too low, or a return may have been mistyped.

      rice: issues ahead of a delivery
        Issues exceed stock on 2 days, by up to 250 kg. The count on 2026-03-02 was 100 kg
        (stock.csv row 2). From then until 2026-03-02 began, 0 kg came in and 0 kg went out, leaving
        100 kg.

          Date        In, kg  Out, kg  Stock, kg  Rows
          2026-03-02       0      175        -75  returns.csv row 2
          2026-03-03       0      175       -250  returns.csv row 3

        Innocent explanations to check:
        - A delivery may have been entered late. No day in this table would be short if this grain
          had arrived up to 7 days sooner: 300 kg dated 2026-03-05 (deliveries.csv row 2).
        - Grain lent by another shop may not have been recorded as a delivery.
        - The count may be too low, or a return may have been mistyped.

      rice: more grain than the book
        The count on 2026-03-04 is 250 kg over the book. The allowance is 0.5 kg.

          Item                 Weight, kg  Rows
          Count on 2026-03-02         100  stock.csv row 2
          Delivered                     0
          Issued                      350  returns.csv rows 2-3
          Book                       -250
          Count on 2026-03-04           0  stock.csv row 3

        Innocent explanations to check:
        - A delivery may have been entered late, under another shop or not at all.
        - Grain may have been entered as issued before it was collected.
        - A count may be wrong, or may have been taken after the day's delivery.

    Limits of this review, which don't count against any shop

      Copying may be missed, as the month has too few different figures that count:
        rice: Amba

      Uniformity not checked, as grain was issued on too few open days:
        rice: Amba

    """
  expect records.review().stdout == expected
}

test "unfiled days may explain a loss, but never a surplus" with scenarios {
  closures = ",2026-03-05,2026-03-05"
  counts = """
    Amba,rice,2026-03-02,2000
    Belur,rice,2026-03-02,2000
    Chandor,rice,2026-03-02,2000
    Amba,rice,2026-03-09,765
    Belur,rice,2026-03-09,764.999
    Chandor,rice,2026-03-09,1500
    """
  returns = """
    Amba,rice,2026-03-02,350
    Amba,rice,2026-03-03,175
    Amba,rice,2026-03-04,0
    Amba,rice,2026-03-09,700
    Belur,rice,2026-03-02,350
    Belur,rice,2026-03-03,175
    Belur,rice,2026-03-04,0
    Belur,rice,2026-03-09,700
    Chandor,rice,2026-03-02,350
    Chandor,rice,2026-03-03,175
    Chandor,rice,2026-03-04,0
    Chandor,rice,2026-03-09,700
    """
  records = Records { shops: shop_rows(["Amba", "Belur", "Chandor"]), closures, counts, returns }
  expected = """
    Ration returns for 2026-03
    12 returns from 3 shops, up to 2026-03-09
    Settings: --round-batch 5 --min-run 5 --min-days 12 --min-peers 5 --allowance 5

    Reasons for a second look at 2 shops, strongest first. None is proof of wrongdoing.

      Rank  Shop     Reasons
         1  Belur    grain missing at a count
         2  Chandor  more grain than the book

    1. Belur

      rice: grain missing at a count
        The count on 2026-03-09 is 710.001 kg under the book. The allowance is 10 kg.

          Item                 Weight, kg  Rows
          Count on 2026-03-02       2,000  stock.csv row 3
          Delivered                     0
          Issued                      525  returns.csv rows 6-8
          Book                      1,475
          Count on 2026-03-09     764.999  stock.csv row 6

        Innocent explanations to check:
        - Grain may have been issued on 2 open days with no return.
        - Grain may have spoiled, or been lent to another shop, with no record.
        - A delivery may have been entered twice, or under the wrong date or shop.
        - A count may be wrong, or may have been taken after the day's issues began.

    2. Chandor

      rice: more grain than the book
        The count on 2026-03-09 is 25 kg over the book. The allowance is 10 kg.

          Item                 Weight, kg  Rows
          Count on 2026-03-02       2,000  stock.csv row 4
          Delivered                     0
          Issued                      525  returns.csv rows 10-12
          Book                      1,475
          Count on 2026-03-09       1,500  stock.csv row 7

        Innocent explanations to check:
        - A delivery may have been entered late, under another shop or not at all.
        - Grain may have been entered as issued before it was collected.
        - A count may be wrong, or may have been taken after the day's delivery.

    Limits of this review, which don't count against any shop

      Open days with no return, taken as nothing issued:
        rice: Amba (2 days), Belur (2 days), Chandor (2 days)

      Counts under the book, which open days with no return may explain:
        rice: Amba (710 kg under on 2026-03-09)

      Copying may be missed, as the month has too few different figures that count:
        rice: Amba, Belur, Chandor

      Uniformity not checked, as grain was issued on too few open days:
        rice: Amba, Belur, Chandor

    """
  expect records.review().stdout == expected
}

test "one day with no return is given in the singular" with scenarios {
  counts = "Amba,rice,2026-03-02,1000\nAmba,rice,2026-03-04,0"
  records = Records { shops: shop_rows(["Amba"]), counts, returns: "Amba,rice,2026-03-02,175" }
  expect records.review().stdout
    .contains("- Grain may have been issued on 1 open day with no return.")
}

// Amba is counted around both ends of March, and Belur files nothing.
fn counted_across_months() -> Records {
  closures = "Amba,2026-03-01,2026-03-29"
  counts = """
    Amba,rice,2026-02-02,9000
    Amba,rice,2026-03-01,1000
    Amba,rice,2026-04-01,600
    Amba,rice,2026-04-02,400
    Belur,rice,2026-03-01,2000
    Belur,rice,2026-03-20,1500
    """
  returns = """
    Amba,rice,2026-03-30,175
    Amba,rice,2026-03-31,175
    Amba,rice,2026-04-01,175
    """
  Records { shops: shop_rows(["Amba", "Belur"]), closures, counts, returns }
}

test "April 1's count closes March, and a shop that filed nothing is judged too" with scenarios {
  records = counted_across_months()
  expected = """
    Ration returns for 2026-03
    2 returns from 1 shop, up to 2026-03-31
    Settings: --round-batch 5 --min-run 5 --min-days 12 --min-peers 5 --allowance 5

    Reasons for a second look at 2 shops, strongest first. None is proof of wrongdoing.

      Rank  Shop   Reasons
         1  Belur  grain missing at a count
         2  Amba   grain missing at a count

    1. Belur

      rice: grain missing at a count
        The count on 2026-03-20 is 500 kg under the book. The allowance is 10 kg.

          Item                 Weight, kg  Rows
          Count on 2026-03-01       2,000  stock.csv row 6
          Delivered                     0
          Issued                        0
          Book                      2,000
          Count on 2026-03-20       1,500  stock.csv row 7

        Innocent explanations to check:
        - Grain may have been issued on 16 open days with no return.
        - Grain may have spoiled, or been lent to another shop, with no record.
        - A delivery may have been entered twice, or under the wrong date or shop.
        - A count may be wrong, or may have been taken after the day's issues began.

    2. Amba

      rice: grain missing at a count
        The count on 2026-04-01 is 50 kg under the book. The allowance is 5 kg.

          Item                 Weight, kg  Rows
          Count on 2026-03-01       1,000  stock.csv row 3
          Delivered                     0
          Issued                      350  returns.csv rows 2-3
          Book                        650
          Count on 2026-04-01         600  stock.csv row 4

        Innocent explanations to check:
        - Grain may have spoiled, or been lent to another shop, with no record.
        - A delivery may have been entered twice, or under the wrong date or shop.
        - A count may be wrong, or may have been taken after the day's issues began.

    Limits of this review, which don't count against any shop

      No returns for the month:
        rice: Belur

      Copying may be missed, as the month has too few different figures that count:
        rice: Amba

      Uniformity not checked, as grain was issued on too few open days:
        rice: Amba

    """
  expect records.review().stdout == expected
}

test "April judges just the count of April 2" with scenarios {
  records = counted_across_months()
  expected = """
    Ration returns for 2026-04
    1 return from 1 shop, up to 2026-04-01
    Settings: --round-batch 5 --min-run 5 --min-days 12 --min-peers 5 --allowance 5

    Reasons for a second look at 1 shop, strongest first. None is proof of wrongdoing.

      Rank  Shop  Reasons
         1  Amba  grain missing at a count

    1. Amba

      rice: grain missing at a count
        The count on 2026-04-02 is 25 kg under the book. The allowance is 3 kg.

          Item                 Weight, kg  Rows
          Count on 2026-04-01         600  stock.csv row 4
          Delivered                     0
          Issued                      175  returns.csv row 4
          Book                        425
          Count on 2026-04-02         400  stock.csv row 5

        Innocent explanations to check:
        - Grain may have spoiled, or been lent to another shop, with no record.
        - A delivery may have been entered twice, or under the wrong date or shop.
        - A count may be wrong, or may have been taken after the day's issues began.

    Limits of this review, which don't count against any shop

      No returns for the month:
        rice: Belur

      Copying may be missed, as the month has too few different figures that count:
        rice: Amba

      Uniformity not checked, as grain was issued on too few open days:
        rice: Amba

    """
  expect records.review(month: "2026-04").stdout == expected
}

test "a shop's losses add up for its rank, and its findings and limits go by date" with scenarios {
  counts = """
    Amba,rice,2026-03-02,1000
    Belur,rice,2026-03-02,1000
    Chandor,rice,2026-03-02,1000
    Devli,rice,2026-03-02,100
    Amba,rice,2026-03-04,550
    Belur,rice,2026-03-04,530
    Belur,rice,2026-03-03,765
    Chandor,rice,2026-03-04,665
    Chandor,rice,2026-03-03,845
    """
  returns = """
    Amba,rice,2026-03-02,175
    Amba,rice,2026-03-03,175
    Belur,rice,2026-03-02,175
    Belur,rice,2026-03-03,175
    Chandor,rice,2026-03-02,175
    Chandor,rice,2026-03-03,175
    Devli,rice,2026-03-02,175
    Devli,rice,2026-03-03,175
    """
  records = Records { shops: shop_rows(["Amba", "Belur", "Chandor", "Devli"]), counts, returns }
  expected = """
    Ration returns for 2026-03
    8 returns from 4 shops, up to 2026-03-03
    Settings: --round-batch 5 --min-run 5 --min-days 12 --min-peers 5 --allowance 20

    Reasons for a second look at 3 shops, strongest first. None is proof of wrongdoing.

      Rank  Shop   Reasons
         1  Belur  grain missing at a count
         2  Amba   grain missing at a count
         3  Devli  issues exceed stock

    1. Belur

      rice: grain missing at a count
        The count on 2026-03-03 is 60 kg under the book. The allowance is 20 kg.

          Item                 Weight, kg  Rows
          Count on 2026-03-02       1,000  stock.csv row 3
          Delivered                     0
          Issued                      175  returns.csv row 4
          Book                        825
          Count on 2026-03-03         765  stock.csv row 8

        Innocent explanations to check:
        - Grain may have spoiled, or been lent to another shop, with no record.
        - A delivery may have been entered twice, or under the wrong date or shop.
        - A count may be wrong, or may have been taken after the day's issues began.

      rice: grain missing at a count
        The count on 2026-03-04 is 60 kg under the book. The allowance is 15.3 kg.

          Item                 Weight, kg  Rows
          Count on 2026-03-03         765  stock.csv row 8
          Delivered                     0
          Issued                      175  returns.csv row 5
          Book                        590
          Count on 2026-03-04         530  stock.csv row 7

        Innocent explanations to check:
        - Grain may have spoiled, or been lent to another shop, with no record.
        - A delivery may have been entered twice, or under the wrong date or shop.
        - A count may be wrong, or may have been taken after the day's issues began.

    2. Amba

      rice: grain missing at a count
        The count on 2026-03-04 is 100 kg under the book. The allowance is 20 kg.

          Item                 Weight, kg  Rows
          Count on 2026-03-02       1,000  stock.csv row 2
          Delivered                     0
          Issued                      350  returns.csv rows 2-3
          Book                        650
          Count on 2026-03-04         550  stock.csv row 6

        Innocent explanations to check:
        - Grain may have spoiled, or been lent to another shop, with no record.
        - A delivery may have been entered twice, or under the wrong date or shop.
        - A count may be wrong, or may have been taken after the day's issues began.

    3. Devli

      rice: issues exceed stock
        Issues exceed stock on 2 days, by up to 250 kg. The count on 2026-03-02 was 100 kg
        (stock.csv row 5). From then until 2026-03-02 began, 0 kg came in and 0 kg went out, leaving
        100 kg.

          Date        In, kg  Out, kg  Stock, kg  Rows
          2026-03-02       0      175        -75  returns.csv row 8
          2026-03-03       0      175       -250  returns.csv row 9

        Innocent explanations to check:
        - A delivery may have been entered late, under another shop or not at all. None is on record
          after 2026-03-03.
        - Grain lent by another shop may not have been recorded as a delivery.
        - The count may be too low, or a return may have been mistyped.

    Limits of this review, which don't count against any shop

      Counts that differ from the book by no more than the allowance:
        rice: Chandor (20 kg over on 2026-03-03), Chandor (5 kg under on 2026-03-04)

      Copying may be missed, as the month has too few different figures that count:
        rice: Amba, Belur, Chandor, Devli

      Uniformity not checked, as grain was issued on too few open days:
        rice: Amba, Belur, Chandor, Devli

    """
  expect records.review("--allowance 20").stdout == expected
}

test "with --top, every difference from the book is still in the report once" with scenarios {
  shops: List<Text> = ["Amba", "Belur", "Chandor", "Devli"]
  counts = """
    Amba,rice,2026-03-03,700
    Belur,rice,2026-03-03,765
    Belur,rice,2026-03-04,549.999
    Chandor,rice,2026-03-03,855
    Devli,rice,2026-03-03,823

    """
  records = Records {
    shops: shop_rows(shops),
    counts: counts + shops.map(shop => "{shop},rice,2026-03-02,1000\n").join(""),
    returns: shops.map(shop => "{shop},rice,2026-03-02,175\n{shop},rice,2026-03-03,175\n").join(""),
  }

  differences = ["125 kg under", "60 kg under", "40.001 kg under", "30 kg over", "2 kg under"]
  for top in 1..=4 {
    report = records.review("--top {top}").stdout
    for difference in differences { expect report.count(difference) == 1 }
  }

  expected = """
    Not shown in full: 2 more shops. Run without --top to see them all.

      - Belur, rice: The count on 2026-03-03 is 60 kg under the book. The allowance is 5 kg.
      - Belur, rice: The count on 2026-03-04 is 40.001 kg under the book. The allowance is 3.825 kg.
      - Chandor, rice: The count on 2026-03-03 is 30 kg over the book. The allowance is 5 kg.

    Limits of this review, which don't count against any shop

      Counts that differ from the book by no more than the allowance:
        rice: Devli (2 kg under on 2026-03-03)
    """
  expect records.review("--top 1").stdout.contains(expected)
}

test "a typo last June doesn't excuse a loss in March" with scenarios {
  counts = "Amba,rice,2026-03-01,10000\nAmba,rice,2026-04-01,0\n"
  returns = "Amba,rice,2025-06-02,17500\n"
    + return_rows("Amba", "2026-03-02", List.filled(7, 175))
    + return_rows("Amba", "2026-03-11", List.filled(18, 175))
  expected = """
    Ration returns for 2026-03
    25 returns from 1 shop, up to 2026-03-31
    Settings: --round-batch 5 --min-run 5 --min-days 12 --min-peers 5 --allowance 5

    Reasons for a second look at 1 shop, strongest first. None is proof of wrongdoing.

      Rank  Shop  Reasons
         1  Amba  grain missing at a count

    1. Amba

      rice: grain missing at a count
        The count on 2026-04-01 is 5,625 kg under the book. The allowance is 50 kg.

          Item                 Weight, kg  Rows
          Count on 2026-03-01      10,000  stock.csv row 2
          Delivered                     0
          Issued                    4,375  returns.csv rows 3-27
          Book                      5,625
          Count on 2026-04-01           0  stock.csv row 3

        Innocent explanations to check:
        - Grain may have been issued on 1 open day with no return.
        - Grain may have spoiled, or been lent to another shop, with no record.
        - A delivery may have been entered twice, or under the wrong date or shop.
        - A count may be wrong, or may have been taken after the day's issues began.

    Limits of this review, which don't count against any shop

      Open days with no return, taken as nothing issued:
        rice: Amba (1 day)

      Copying may be missed, as the month has too few different figures that count:
        rice: Amba

      Uniformity not checked, as too few days are left once standard figures are set aside:
        rice: Amba

    """
  expect Records { shops: shop_rows(["Amba"]), counts, returns }.review().stdout == expected
}

test "a count on March 9 allows for a return of January 8, but not of January 7" with scenarios {
  counts = """
    Amba,rice,2026-03-02,2000
    Amba,rice,2026-03-09,625
    Belur,rice,2026-03-02,2000
    Belur,rice,2026-03-09,625
    Chandor,rice,2026-03-02,2000
    Chandor,rice,2026-03-09,1500
    """
  returns = "Amba,rice,2026-01-08,700\n"
    + return_rows("Amba", "2026-03-03", List.filled(5, 175))
    + "Belur,rice,2026-01-07,700\n"
    + return_rows("Belur", "2026-03-03", List.filled(5, 175))
    + "Chandor,rice,2026-01-07,700\n"
  expected = """
    Ration returns for 2026-03
    10 returns from 2 shops, up to 2026-03-07
    Settings: --round-batch 5 --min-run 5 --min-days 12 --min-peers 5 --allowance 5

    Reasons for a second look at 2 shops, strongest first. None is proof of wrongdoing.

      Rank  Shop     Reasons
         1  Belur    grain missing at a count
         2  Chandor  grain missing at a count

    1. Belur

      rice: grain missing at a count
        The count on 2026-03-09 is 500 kg under the book. The allowance is 10 kg.

          Item                 Weight, kg  Rows
          Count on 2026-03-02       2,000  stock.csv row 4
          Delivered                     0
          Issued                      875  returns.csv rows 9-13
          Book                      1,125
          Count on 2026-03-09         625  stock.csv row 5

        Innocent explanations to check:
        - Grain may have been issued on 1 open day with no return.
        - Grain may have spoiled, or been lent to another shop, with no record.
        - A delivery may have been entered twice, or under the wrong date or shop.
        - A count may be wrong, or may have been taken after the day's issues began.

    2. Chandor

      rice: grain missing at a count
        The count on 2026-03-09 is 500 kg under the book. The allowance is 10 kg.

          Item                 Weight, kg  Rows
          Count on 2026-03-02       2,000  stock.csv row 6
          Delivered                     0
          Issued                        0
          Book                      2,000
          Count on 2026-03-09       1,500  stock.csv row 7

        Innocent explanations to check:
        - Grain may have been issued on 6 open days with no return.
        - Grain may have spoiled, or been lent to another shop, with no record.
        - A delivery may have been entered twice, or under the wrong date or shop.
        - A count may be wrong, or may have been taken after the day's issues began.

    Limits of this review, which don't count against any shop

      No returns for the month:
        rice: Chandor

      Open days with no return, taken as nothing issued:
        rice: Amba (1 day), Belur (1 day)

      Counts under the book, which open days with no return may explain:
        rice: Amba (500 kg under on 2026-03-09)

      Copying may be missed, as the month has too few different figures that count:
        rice: Amba, Belur

      Uniformity not checked, as grain was issued on too few open days:
        rice: Amba, Belur

    """
  expect Records { shops: shop_rows(["Amba", "Belur", "Chandor"]), counts, returns }.review().stdout
    == expected
}
