# Ration Register Plausibility Checker

Reads ration shops' daily returns, and tells a district office which shops deserve a second look,
strongest reasons first. Each finding cites its rows and gives innocent explanations to check. The
report ends with what couldn't be checked, and why.

    stet build
    tmp/main example --month 2026-03

```
  Rank  Shop     Reasons
     1  Belur    copied run
     2  Chandor  issues exceed stock
     3  Devli    uniform figures
     4  Erandol  issues ahead of a delivery
```

It exits with 0 if it found nothing, 1 if a shop needs a second look, 2 for bad input and 3 if the
report couldn't be written. It writes no files.

## The folder

It holds six CSV files in UTF-8, as example/ does. Each has a header, and may have other columns
too. Dates are written as 2026-03-31, and weights in kilograms with up to three decimals.

| File | Columns | |
|-|-|-|
| shops.csv | shop, open_days, group | Days are like `Mon-Wed Fri`. The group, such as rural, is optional. |
| closures.csv | shop, from, to | A blank shop means every shop, and a blank `to` means one day. |
| entitlements.csv | grain, kg, per | Every standard ration. `per` is `household`, the default, or `person`. |
| stock.csv | shop, grain, date, kg | One count for each shop and grain, as of the start of that day. |
| deliveries.csv | shop, grain, date, kg | Every delivery since the count. |
| returns.csv | shop, grain, date, kg | One total a day. Keep earlier months in, to find copies of them. |

## The checks

- **Issues exceed stock.** Stock is the count, plus deliveries, less issues. A day that issues grain
  and ends below zero is reported. If deliveries dated in the next 7 days would cover every such day,
  it's the milder *issues ahead of a delivery*.
- **Copied run.** Figures match the shop's own earlier ones or another shop's, in the same order or
  date by date. It takes 5 different figures (`--min-run`), and more if the shop has few possible
  totals or the district is large, where short runs match by chance.
- **Uniform figures.** The middle 80% of a shop's days, as a share of its median, spans less than a
  quarter of what most similar shops' do. Those have the same grain and group, and a median from half
  to double. It takes 12 days (`--min-days`) and 5 such shops (`--min-peers`) with as many days.

Closed days and *round figures* are never evidence of copying or uniformity. A figure is round if
rations in batches of 5 (`--round-batch`) make it up, as 350 kg is ten rations of 35. Nor is any
whole number of household rations evidence of uniformity, so that check says nothing about a grain
that's issued only by the household. NOTES.md has the open questions, and the finer rules.

## What's proved, and what's tested

Proved, of the records once they've been read:

- Stock is exactly the count plus deliveries less issues, and no gram is lost from one day to another.
- A day of the month, from the count on, is short if and only if it issues grain and the issues so far
  exceed what was received. Entering a missing delivery never makes a new day short.
- Any mix of a grain's rations in whole batches is recognized as round.
- Every figure that's counted in a copied run equals its source, and is neither round nor from a closed
  or empty day. At least `--min-run` of them are different.
- A uniformity warning rests on at least `--min-days` of the shop's returns for the month, none of them
  closed, empty, round or whole household rations. It has at least `--min-peers` similar shops, and
  most of them have over four times its spread.

Only tested: reading the files, that copies and uniform shops are found at all, the odds of a chance
match, measuring the spread, gathering the similar shops' figures, the 7-day rule, the ranking, and the
report's words and row numbers.

One test makes up a year of 2,000 shops, with 1.25 million returns, and expects just its six planted
shops to be named. The program takes about 7 seconds and 270 MB on that. Time grows with the square of
the number of shops, and 2,000 shops that all filed the same page all year took 4 minutes. It hasn't
been tried on real returns. A copy that's scaled, or altered every few days, isn't found.
