# Ration Register Plausibility Checker

Reads ration shops' daily returns, and tells a district office which shops deserve a second look,
strongest reasons first. Each finding cites its rows and gives innocent explanations to check. The
report ends with what couldn't be checked, and why.

    stet build
    tmp/main example --month 2026-03

```
  Rank  Shop     Reasons
     1  Jalna    grain missing at a count
     2  Belur    copied run
     3  Chandor  issues exceed stock
     4  Devli    uniform figures
     5  Erandol  issues ahead of a delivery
```

It exits with 0 if it found nothing, 1 if a shop needs a second look, 2 for bad input and 3 if the
report couldn't be written. It writes no files.

## Printing just the shops that you'll visit

    tmp/main example --month 2026-03 --top 2

With `--top N`, the table still ranks every shop that has a reason, but only its first N shops get their
numbered sections, which read just as they do in the whole report. N is a whole number, at least 1. It
counts shops, not findings, and a tie at the cut goes by the table's order. If any shops are left, the
last section is followed by:

    Not shown in full: 3 more shops. Run without --top to see them all.

If those shops have findings about counts, a line for each then gives its date and weight, so that no
difference from the book is left out. Their rows and innocent explanations are in the whole report, so
read that before you act on one. The limits follow for all shops, and the exit code is the same.

## The folder

It holds six CSV files in UTF-8, as example/ does. Each has a header, and may have other columns
too. Dates are written as 2026-03-31, and weights in kilograms with up to three decimals.

| File | Columns | |
|-|-|-|
| shops.csv | shop, open_days, group | Days are like `Mon-Wed Fri`. The group, such as rural, is optional. |
| closures.csv | shop, from, to | A blank shop means every shop, and a blank `to` means one day. |
| entitlements.csv | grain, kg, per | Every standard ration. `per` is `household`, the default, or `person`. |
| stock.csv | shop, grain, date, kg | Every count, in any order, as of the start of its day. At most one a day for a shop and grain. |
| deliveries.csv | shop, grain, date, kg | Every delivery since the earliest count. |
| returns.csv | shop, grain, date, kg | One total a day, for every day since the earliest count. Keep still earlier months in, to find copies of them. |

## The checks

- **Grain missing at a count,** or **more grain than the book.** A count differs from what the records
  say it should be by more than is allowed. See "Counts and the book" below.
- **Issues exceed stock.** A day's stock is the latest count on or before it, plus deliveries, less
  issues. A day that issues grain and ends below zero is reported, in one finding for each count that
  such days rest on. If deliveries dated in the next 7 days, even after the next count, would cover
  each of a finding's days, it's the milder *issues ahead of a delivery*.
- **Copied run.** Figures match the shop's own earlier ones or another shop's, in the same order or
  date by date. It takes 5 different figures (`--min-run`), and more if the shop has few possible
  totals or the district is large, where short runs match by chance. A stretch of days with the same
  figure, as at a daily quota, weighs as just one day in that. If two shops' match within the month is
  enough to name either, both are named, each with its own rows, since either may hold the originals.
  But a shop isn't named if under `--min-run` different figures of that match count for it.
- **Uniform figures.** The middle 80% of a shop's days, as a share of its median, spans less than a
  quarter of what most similar shops' do. Those have the same grain and group, and a median from half
  to double. It takes 12 days (`--min-days`) and 5 such shops (`--min-peers`) with as many days.

A shop's grain is listed under "Copying may be missed" if its month has too few different figures to
tell, or else if it has no return above 0 from an earlier month. That changes no rank or exit code.

Closed days and *round figures* are never evidence of copying or uniformity. A figure is round if
rations in batches of 5 (`--round-batch`) make it up, as 350 kg is ten rations of 35, or if it's whole
rations and whole hundreds of kilograms, as 100 kg is four of 25. Nor is any whole number of household
rations evidence of uniformity, so that check says nothing about a grain that's issued only by the
household. NOTES.md has the open questions, and the finer rules.

Shops are ranked by points, and each kind of finding scores once: 4 for missing grain, 3 for issues that
exceed stock, 3 for a copied run, 2 for uniform figures, 1 for issues ahead of a delivery and 1 for a
surplus. Ties go to the shop with more grain missing in all, then by days in question, then by name.

## Counts and the book

After each visit, add the weight to stock.csv, and leave the earlier counts in. Every count but the
earliest is judged in the month that holds the day before it, so 1 April's closes March. It's judged
even if that shop filed nothing that month, though a month in which no shop filed is bad input.

The *book* is the previous count, plus deliveries, less issues, from that count's date through the day
before this one. It may be below zero. The *allowance* for spillage and scales is 5 grams for each
kilogram of the previous count and those deliveries, rounded down to a gram. `--allowance N` sets it to
any whole number from 0 to 1000.

| The count is | The report has |
|-|-|
| equal to the book | nothing |
| under or over by no more than the allowance | a limit, with the weight and date |
| over by more | *more grain than the book* |
| under by more, but missing returns may explain it | a limit, under its own heading |
| under by more than that too | *grain missing at a count*, with the whole loss |

Missing returns may hide honest issues. So for each open day in the book's span that has no return, a
loss is also allowed the shop's largest return of that grain from the 60 days before the later count.
For a count on 9 March 2026, that's 8 January through 8 March. With no return in those days, nothing
more is allowed.

In example/, a visit on 19 March found 6,120 kg at Jalna. Its book is 1,390 + 23,250 - 17,895 = 6,745 kg,
so 625 kg is missing, where 123.2 kg is allowed. Amba's count is 12.5 kg under, and is only listed.

## What the checks can miss, or get wrong

- Not every whole number of rations is round. With a 35 kg ration, 70 or 140 kg can count toward a
  copied run. `--round-batch 1` exempts them all, but then finds no copy made of whole rations.
- Round figures and issues on closed days still count toward stock and the book.
- A typo in the 60 days before a count, such as 17500 for 175, can still excuse a loss if an open day has
  no return. The loss is then only listed, and the typo's row isn't cited.
- The thresholds and file formats haven't been tried on a real district's returns.
- A shortfall in a month's last week gets the milder finding if next month's usual delivery covers it,
  though the grain may really be missing.
- Where every shop's month tails off steeply, honest shops can match by chance. When each day had a
  fifth fewer households than the last, about one simulated review in ten named a shop.
- No rule can always tell shops with a daily quota from copies. Among 600 simulated shops that serve at
  most 24 households a day, fewer than one review in ten named an honest one. Of those that copied a
  whole month, about four in five were named. The rest were listed under "Copying may be missed", as were
  a third of the honest ones. A copy of just the days at the quota and a few more may be neither named
  nor listed. Shops that stay at their quota for longer, or are so small that they often repeat a
  figure, are more often only listed.
- Only exact copies are found. One that's doubled, raised by a ration or altered every few days is
  neither found nor listed.
- One changed figure splits a copied month into two runs, and both may be too short to be named or listed.
- A page that's copied weekday by weekday can be missed in a large district if different days are closed,
  and so can a single week.
- A copy from another grain, such as March's wheat from February's rice, isn't looked for.
- Last month's copy can be named again, at full points, if one more figure matches by chance this month.
- Honest shops whose households keep closely to a weekly rota can be named for copying.
- Where half of the similar shops have a fixed quota, a uniform shop is neither named nor listed.
- The same number of households every day, such as 420 kg with a 35 kg ration, is only listed as not
  checked for uniformity. With household rations of both 35 and 12 kg, so is any whole number of
  kilograms.
- A file that was cut short isn't noticed if its last row still reads, as when 175 becomes 17.
- A delivery that's entered twice on one day counts twice with no warning, and can hide a shortfall.
- A count with a mistyped year drops out of its month's review in silence, with any loss that it showed.
- Ditto marks (`"`) in a hand-edited file make one cell of all that's between them, so a row can be lost
  with no warning.

## What's proved, and what's tested

The proofs run from a row's cells to the ranked list of findings, and the order of the report's parts.
They cover the runs that finish. That the program never panics, and that the options you give reach the
checks, are only tested.

Below, a *register* is one shop's records of one grain, and a *limit* is an entry under "Limits of this
review", at the end of the report.

**Reading**

- Proved: each count, delivery and return that's accepted is in the register of its own shop and grain
  once, with its date, grams and row number, and a register holds nothing else. No shop has two
  registers for a grain. All are in order of date, with at most one count and one return a day.
- Proved: such a row is refused only for a bad cell, or for being a day's second count or second return.
- Only tested: that every row of each file is read, that a bad one stops the run, that a weight with
  fewer than three decimals is accepted, how cells are trimmed and names matched, and that each
  register gets the right opening days, closures, group and rations.

**Stock**

- Proved: a day's stock is exactly the latest count on or before it, plus deliveries less issues, and
  no gram is lost in carrying it forward. A day of the month, from the earliest count on, is short if
  and only if it issues grain and its stock ends below zero. Short days whose stock is carried from the
  same count make one finding, which has no other days.
- Proved: entering a missing delivery never makes a new day short, and entering a count never changes
  which earlier days are short.
- Proved: a finding is the milder *issues ahead of a delivery* if and only if each of its days would be
  covered by deliveries dated in the next 7 days. Had those come a week sooner, no day of the month
  that's carried from the same count would be short.
- Proved: a register with returns in the month gets a limit about its daily stock in just three cases.
  It has no count, or one of the month's returns is before its earliest count, or its stock is carried
  into the month over an open day with no return.

**Counts and the book**

- Proved: a month judges just those counts, other than the earliest, whose day before is in it. Each is
  judged once, against the count before it, whether or not the shop filed that month.
- Proved: the book is exact, and the allowance is rounded down to a gram. A count gives a finding if
  and only if it's over by more than the allowance, or under by more than the allowance and what
  missing returns may hide. A finding of missing grain is ranked by its whole loss.
- Proved: what missing returns may hide goes by the largest return of the 60 days before the count, and
  no older return ever excuses a loss.
- Proved: a judged count that differs from its book gives exactly one finding or one limit, and an exact
  match gives neither.
- Only tested: the weights and dates as they're printed, which heading a limit is under, and the order
  of a shop's findings and limits.

**Closed days and round figures**

- Proved: a shop is open on just its weekdays that are in no closure.
- Proved: any mix of a grain's rations is round if each size of ration is in whole batches, or if the
  mix comes to whole hundreds of kilograms.
- Proved: with one size of ration, nothing else is round. With several, the rule goes by the largest
  weight that divides them all. So with rations of 20 and 35 kg every multiple of 25 kg is round, even
  25 kg itself, which no mix of them gives.

**Copied runs**

- Proved: every figure in a reported run is one of the shop's returns, and equals a real return of the
  source that's named. That one is of the same grain and from no later month, and is earlier if it's
  the shop's own.
- Proved: no figure that counts against a shop is round, zero or from one of its closed days. A reported
  run has at least `--min-run` different figures that count, and one of them is in the month.
- Proved: a match that's put to the rule is judged too weak only if it lacks those figures, or if chance
  is estimated to give it too often. That the search passes over no match that could convince is only
  tested.
- Proved: a register with returns in the month, but none above 0 before it, always gets a limit that says
  copying may be missed. It gets the one about an earlier month just when it isn't listed for too few
  figures.
- Only tested: that copies are found and reported at all, which months are searched, which registers
  have too few figures to search, and that no return is in two runs. A test compares the search with one
  that tries every pair of starting days. That a match within the month names both shops is tested in
  the same way.
- Not proved: that the estimate of chance is right. It's tested on simulated districts, including ones
  whose shops reach a daily quota early in the month and then tail off.

**Uniform figures**

- Proved: a shop is named if and only if three things hold. It has `--min-days` days in the month that
  aren't closed, zero, round or whole household rations. There are `--min-peers` different similar shops.
  And its spread is under a quarter of most of theirs, both with and without its round figures and whole
  household rations. So those figures of its own, and its closed days, never cause a warning.
- Proved: a similar shop is measured on its own open days of the month that issue grain. Each spread
  leaves out the lowest and highest tenth of the days, and spreads are compared with nothing rounded.

**The review**

- Proved: the findings are just what those four checks give, each under its own shop and grain and
  with innocent explanations, which for a copied run include chance. If a check says that it can't
  cover a register, that shop and grain get a limit. So does a shop with no records.
- Proved: a register that has returns in the month gets a limit if an open day has no return, up to
  the last day of the month on which any shop has filed.
- Proved: ranking lists each shop that has findings once, with all of its own, in order of points,
  missing grain, days and name.
- Only tested: the report's words and tables, the rows that they cite, that it prints every finding and
  limit, that the review adds no other limits, and the exit codes.

**`--top`**

- Proved: the report's heading is followed by the same table of ranks as without `--top`, and then by the
  same sections for the first N shops. It ends with the same limits.
- Only tested: that the other sections are left out, the "Not shown in full" line and the counts after
  it, the Settings line, which values of N are refused, and that the exit code is the same.

One test makes up a year of 2,000 shops, with 1.25 million returns, and expects just its six planted
shops to be named, and two more once it adds weekly counts. The program takes about a second and 230 MB
on that, and took 2 seconds and 510 MB with a wrong count for every open day. Another test has two years
of 2,000 very small shops, which take about a second with `--min-run 3`. Time grows with the square of
the number of shops, and 2,000 shops that all filed the same page all year took 80 seconds.
