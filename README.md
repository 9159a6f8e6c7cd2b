# Ration Register Plausibility Checker

Reads ration shops' daily returns, and tells a district office which shops deserve a second look,
strongest reasons first. Each finding cites its rows and gives innocent explanations to check. The
report ends with what couldn't be checked, and why.

    stet build
    tmp/main example --month 2026-03

```
  Rank  Shop     Reasons
     1  Belur    copied run
     2  Chandor  issues exceed stock
     3  Devli    uniform figures
     4  Erandol  issues ahead of a delivery
```

It exits with 0 if it found nothing, 1 if a shop needs a second look, 2 for bad input and 3 if the
report couldn't be written. It writes no files.

## The folder

It holds six CSV files in UTF-8, as example/ does. Each has a header, and may have other columns
too. Dates are written as 2026-03-31, and weights in kilograms with up to three decimals.

| File | Columns | |
|-|-|-|
| shops.csv | shop, open_days, group | Days are like `Mon-Wed Fri`. The group, such as rural, is optional. |
| closures.csv | shop, from, to | A blank shop means every shop, and a blank `to` means one day. |
| entitlements.csv | grain, kg, per | Every standard ration. `per` is `household`, the default, or `person`. |
| stock.csv | shop, grain, date, kg | One count for each shop and grain, as of the start of that day. |
| deliveries.csv | shop, grain, date, kg | Every delivery since the count. |
| returns.csv | shop, grain, date, kg | One total a day, for every day since the count. Keep still earlier months in, to find copies of them. |

## The checks

- **Issues exceed stock.** Stock is the count, plus deliveries, less issues. A day that issues grain
  and ends below zero is reported. If deliveries dated in the next 7 days would cover every such day,
  it's the milder *issues ahead of a delivery*.
- **Copied run.** Figures match the shop's own earlier ones or another shop's, in the same order or
  date by date. It takes 5 different figures (`--min-run`), and more if the shop has few possible
  totals or the district is large, where short runs match by chance.
- **Uniform figures.** The middle 80% of a shop's days, as a share of its median, spans less than a
  quarter of what most similar shops' do. Those have the same grain and group, and a median from half
  to double. It takes 12 days (`--min-days`) and 5 such shops (`--min-peers`) with as many days.

Closed days and *round figures* are never evidence of copying or uniformity. A figure is round if
rations in batches of 5 (`--round-batch`) make it up, as 350 kg is ten rations of 35, or if it's whole
rations and whole hundreds of kilograms, as 100 kg is four of 25. Nor is any whole number of household
rations evidence of uniformity, so that check says nothing about a grain that's issued only by the
household. NOTES.md has the open questions, and the finer rules.

## What's proved, and what's tested

The proofs run from a row's cells to the ranked list of findings. They cover the runs that finish:
that the program never panics is only tested.

**Reading**

- Proved: each count, delivery and return that's accepted is in the register of its own shop and grain
  once, with its date, grams and row number, and a register holds nothing else. No shop has two
  registers for a grain. Deliveries and returns are in order of date, with at most one return a day.
- Proved: such a row is refused only for a bad cell, or for being a second count or a second return.
- Only tested: that every row of each file is handed over for reading, that a bad one stops the run,
  how cells are trimmed and names matched, and each register's opening days, group and rations.

**Stock**

- Proved: stock is exactly the count plus deliveries less issues, and no gram is lost from one day to
  another. A day of the month, from the count on, is short if and only if it issues grain and the
  issues so far exceed what was received. Entering a missing delivery never makes a new day short.
- Proved: a shortfall is the milder kind if and only if deliveries dated in the next 7 days would cover
  each short day. No day of the month would then be short, had the deliveries that are picked out come
  a week sooner.
- Proved: stock is passed as fully checked if and only if there's a count, none of the month's returns
  is before it, and every open day from the count until the month has a return.

**Closed days and round figures**

- Proved: a shop is open on just its weekdays that are in no closure. Any mix of a grain's rations is
  round if it's in whole batches or comes to whole hundreds of kilograms. A round figure is always a
  whole number of the rations' common unit, and one of those two kinds.

**Copied runs**

- Proved: every figure in a reported run is one of the shop's returns, and equals a real return of the
  source that's named. That one is of the same grain and from no later month, and is earlier if it's
  the shop's own.
- Proved: no figure that counts is round or from a closed or empty day. At least `--min-run` of them
  are different, and one is in the month. A run that's judged is let off only for too few such figures,
  for none in the month or for low odds.
- Only tested: the odds, which months are searched, which registers have too few figures to search,
  that no return is in two runs, and that the search finds and reports every run that would convince.
  A test compares it with a search that tries every pair of starts.

**Uniform figures**

- Proved: a shop is named if and only if it has `--min-days` different days in the month that aren't
  closed, empty, round or whole household rations, there are `--min-peers` different similar shops, and
  its spread is under a quarter of most of theirs, both with and without its exempt figures. So its
  exempt days never bring a warning on.
- Proved: the similar shops' figures are their own open days of the month. Low, median and high are
  the figures at the right ranks, and spreads are compared with nothing rounded.

**The review**

- Proved: the findings are just what those three checks give, each under its own shop and grain and
  with innocent explanations, which for a copied run include chance. If a check says that it can't
  cover a register, the review has a gap under that shop and grain. So it has for a shop with no records.
- Proved: a register that has returns in the month has a gap if it lacks one for an open day, up to
  the last day of the month on which any shop has filed.
- Proved: ranking lists each shop that has findings once, with all of its own, in order of points, days
  and name.
- Only tested: the report's words and tables, the rows that they cite, that it prints every finding and
  gap, that the review adds no other gaps, and the exit codes.

One test makes up a year of 2,000 shops, with 1.25 million returns, and expects just its six planted
shops to be named. The program takes about 4 seconds and 270 MB on that. Time grows with the square of
the number of shops, and 2,000 shops that all filed the same page all year took 3 minutes. It hasn't
been tried on real returns. A copy that's scaled, or altered every few days, isn't found.
