# Ration Register Plausibility Checker

A district office receives daily totals from the shops that hand out subsidized grain, and can visit only
a few of them each month. This program reads those returns, along with the deliveries and stock counts,
and says which shops deserve a second look. It looks for counts that differ from the records, issues that
exceed stock, figures that were copied, and figures that vary too little. Nothing that it finds is proof
of wrongdoing.

Its report has three parts:

1. A table ranks the shops that deserve a second look, with the strongest reasons first.
2. Each of those shops has a section with its *findings*. A finding is one reason for a second look. It
   cites the rows that show it, and gives innocent explanations to check.
3. The report ends with its *limits*. A limit is something that the program couldn't check, or a
   difference that it let pass. Limits never count against a shop, and change no rank or exit code.

## An example

The folder example/ holds the records of a made-up district of nine shops. These commands build the
program and review March 2026. `--top 1` asks for just the first shop's section.

    stet build
    tmp/main example --month 2026-03 --top 1

This is all that the second command prints:

```text
Ration returns for 2026-03
234 returns from 9 shops, up to 2026-03-31
Settings: --round-batch 5 --min-run 5 --min-days 12 --min-peers 5 --allowance 5 --top 1

Reasons for a second look at 5 shops, strongest first. None is proof of wrongdoing.

  Rank  Shop     Reasons
     1  Jalna    grain missing at a count
     2  Belur    copied run
     3  Chandor  issues exceed stock
     4  Devli    uniform figures
     5  Erandol  issues ahead of a delivery

1. Jalna

  rice: grain missing at a count
    The count on 2026-03-19 is 625 kg under the book. The allowance is 123.2 kg.

      Item                 Weight, kg  Rows
      Count on 2026-02-01       1,390  stock.csv row 10
      Delivered                23,250  deliveries.csv rows 10, 19
      Issued                   17,895  returns.csv rows 194-217, 426-440
      Book                      6,745
      Count on 2026-03-19       6,120  stock.csv row 12

    Innocent explanations to check:
    - Grain may have spoiled, or been lent to another shop, with no record.
    - A delivery may have been entered twice, or under the wrong date or shop.
    - A count may be wrong, or may have been taken after the day's issues began.

Not shown in full: 4 more shops. Run without --top to see them all.

Limits of this review, which don't count against any shop

  Counts that differ from the book by no more than the allowance:
    rice: Amba (12.5 kg under on 2026-03-17)

  Copying may be missed, as the month has too few different figures that count:
    rice: Devli, Gokul

  Uniformity not checked, as too few days are left once standard figures are set aside:
    rice: Gokul
```

A visit on 19 March found 6,120 kg at Jalna. Its records say that it should have had
1,390 + 23,250 - 17,895 = 6,745 kg, so 625 kg is missing, where 123.2 kg is allowed for spillage. That's
a finding. Amba's count is only 12.5 kg under, so it's listed as a limit. Leave out `--top 1` to see the
other four shops' findings.

## Running a month's review

### 1. Put the records in a folder

The folder holds six CSV files in UTF-8, as example/ does. Each has a header, and may have other columns
too. Write dates as 2026-03-31, and weights in kilograms with up to three decimals.

| File | Columns | What it holds |
|-|-|-|
| shops.csv | shop, open_days, group | It lists every shop. Write its days like `Mon-Wed Fri`. The group, such as rural, is optional. |
| closures.csv | shop, from, to | It lists holidays and other closures. A blank shop means every shop, and a blank `to` means one day. |
| entitlements.csv | grain, kg, per | It lists every standard ration. `per` is `household`, which is the default, or `person`. |
| stock.csv | shop, grain, date, kg | It lists every count, in any order, as of the start of its day. A shop has at most one a day for each grain. |
| deliveries.csv | shop, grain, date, kg | It lists every delivery since the earliest count. A day may have several. |
| returns.csv | shop, grain, date, kg | It gives the total that was issued on each day since the earliest count. A shop has at most one a day for each grain. |

Each month, add the new rows and leave the old ones in, so that copies of earlier months can be found.
After a visit, add the weight that you counted to stock.csv.

### 2. Run the program

    tmp/main FOLDER --month 2026-03

It prints the report, and writes no files. `--help` lists its options, which are explained below with
their checks. If any row is bad, it says which, and gives no report until you've corrected it.

| Exit code | Meaning |
|-|-|
| 0 | The checks found nothing. |
| 1 | A shop needs a second look. |
| 2 | The input is bad. That includes a month in which no shop has filed a return, even if it has counts. |
| 3 | The report couldn't be written. |

### 3. Choose the shops to visit

Shops are ranked by points, and each kind of finding scores once.

| Finding | Points |
|-|-|
| grain missing at a count | 4 |
| issues exceed stock | 3 |
| copied run | 3 |
| uniform figures | 2 |
| issues ahead of a delivery | 1 |
| more grain than the book | 1 |

A tie goes to the shop whose findings have more grain missing in all, then to the one with more days in
question, and then by name.

To print just the shops that you'll visit, add `--top N`, where N is a whole number, at least 1. The table
still ranks every shop that has a finding, and the limits are still those of all shops. But only the
table's first N shops get their sections, even if there's a tie at the cut, and a line says how many are
left. If those have findings about counts, a line for each gives its date and weight, so that no difference
is left out. Read the whole report before you act on one of them, for its rows and innocent explanations.

## The checks

The checks work on *registers*. A register is one shop's records of one grain. A shop is *named* if it
gets a finding, and *listed* if it gets a limit. An *unfiled day* is an open day that has no return.

### Counts

A count is set against its *book*, which is what the records say that it should be. That's the previous
count, plus deliveries, less issues, from that count's date through the day before this one. A book may
be below zero.

Every count but the earliest is judged in the month that holds the day before it, so 1 April's closes
March. It's judged even if that shop filed nothing that month.

The *allowance* for spillage and scales is 5 grams for each kilogram of the previous count and those
deliveries, rounded down to a gram. `--allowance N` sets it to any whole number from 0 to 1000.

| The count is | The report has |
|-|-|
| equal to the book | nothing |
| under or over by no more than the allowance | a limit, with the weight and date |
| over by more | *more grain than the book* |
| under by more, but unfiled days may explain it | a limit, under its own heading |
| under by more than that too | *grain missing at a count*, with the whole loss |

Unfiled days may hide honest issues. So for each of them in the book's span, a loss is also allowed the
shop's largest return of that grain from the 60 days before the later count. For a count on 9 March 2026,
that's 8 January through 8 March. With no return in those days, nothing more is allowed.

### Daily stock

A day's stock is the latest count on or before it, plus deliveries, less issues. A day is *short* if it
issues grain and ends below zero. The short days that rest on one count make one finding, *issues exceed
stock*, which cites that count. If deliveries dated in the next 7 days would cover each of a finding's
days, it's the milder *issues ahead of a delivery*. Those deliveries may be in the next month, or after
the next count.

### Closed days and round figures

Closed days and round figures are never evidence of copying or uniformity, and a return of 0 is treated as
a closed day. A figure is *round* if rations in batches of 5 (`--round-batch`) make it up, as 350 kg is
ten rations of 35. It's also round if it's whole rations and whole hundreds of kilograms, as 100 kg is
four of 25.

If a grain has several rations, the rule goes by the largest weight that divides them all, which errs on
the shop's side. So with rations of 20 and 35 kg every multiple of 25 kg is round, even 25 kg itself,
which no mix of them gives.

### Copied runs

A *copied run* is a series of figures that match the shop's own earlier ones or another shop's, in the same
order or date by date. It takes 5 different figures (`--min-run`). It takes more if the shop has few
possible totals or the district is large, since short runs then match by chance. A *stretch* of days with
the same figure, as at a daily quota, weighs as just one day in that.

If two shops' match within the month is enough to name either, both are named, each with its own rows,
since either may hold the originals. But a shop isn't named if fewer than `--min-run` different figures
of that match count for it.

A register is listed under "Copying may be missed" if its month has too few different figures to tell, or
else if it has no return above 0 from an earlier month.

### Uniform figures

A shop's *spread* is the range of the middle 80% of its days, as a share of its median. The shop has
*uniform figures* if its spread is less than a quarter of that of most similar shops. Those have the same
grain and group, and a median from half to double its own. The check takes 12 days (`--min-days`), and 5
similar shops (`--min-peers`) with as many days.

No whole number of household rations is evidence of uniformity, so this check says nothing about a grain
that's issued only by the household.

NOTES.md has the finer rules of each check.

## What the checks can miss, or get wrong

The thresholds and file formats haven't been tried on a real district's returns.

### Reading the files

- A file that was cut short isn't noticed if its last row still reads, as when 175 becomes 17.
- Ditto marks (`"`) in a hand-edited file make one cell of all that's between them, so a row can be lost
  with no warning.

### Counts

- A typo in the 60 days before a count, such as 17500 for 175, can still excuse a loss if an open day has
  no return. The loss is then only listed, and the typo's row isn't cited.
- A count with a mistyped year drops out of its month's review in silence, with any loss that it showed.
- Round figures and issues on closed days still count toward the book.

### Daily stock

- A shortfall in a month's last week gets the milder finding if next month's usual delivery covers it,
  though the grain may really be missing.
- A delivery that's entered twice on one day counts twice with no warning, and can hide a shortfall.
- Round figures and issues on closed days still count toward stock.

### Copied runs

The check can name an honest shop:

- Not every whole number of rations is round. With a 35 kg ration, 70 or 140 kg can count toward a
  copied run. `--round-batch 1` exempts them all, but then finds no copy made of whole rations.
- Where every shop's month tails off steeply, honest shops can match by chance. When each day had a
  fifth fewer households than the last, about one simulated review in ten named a shop.
- Honest shops whose households keep closely to a weekly rota can be named for copying.
- No rule can always tell shops with a daily quota from copies. Among 600 simulated shops that serve at
  most 24 households a day, fewer than one review in ten named an honest one, and a third of the honest
  ones were listed under "Copying may be missed".

It can miss a copy, or report one twice:

- Only exact copies are found. One that's doubled, raised by a ration or altered every few days is
  neither found nor listed.
- One changed figure splits a copied month into two runs, and both may be too short to be named or listed.
- A page that's copied weekday by weekday can be missed in a large district if different days are closed,
  and so can a single week.
- A copy from another grain, such as March's wheat from February's rice, isn't looked for.
- Of the simulated shops with a daily quota that copied a whole month, about four in five were named, and
  the rest were only listed. A copy of just the days at the quota and a few more may be neither named nor
  listed. Shops that stay at their quota for longer, or are so small that they often repeat a figure, are
  more often only listed.
- Last month's copy can be named again, at full points, if one more figure matches by chance this month.

### Uniform figures

- Where half of the similar shops have a fixed quota, a uniform shop is neither named nor listed.
- The same number of households every day, such as 420 kg with a 35 kg ration, is only listed as not
  checked for uniformity. With household rations of both 35 and 12 kg, so is any whole number of
  kilograms.

## What's proved, and what's only tested

A rule that's *proved* has been shown by Stet's prover to hold for every input. One that's *only tested*
has held on the examples and generated inputs that the tests try.

The proofs run from a row's cells to the ranked list of findings, and the order of the report's parts.
They cover the reviews that finish. It's only tested that the program never crashes, and that the options
you give reach the checks.

### Reading the files

These rules are proved:

- Each count, delivery and return that's accepted is in the register of its own shop and grain once, with
  its date, grams and row number, and a register holds nothing else. No shop has two registers for a
  grain. All are in order of date, with at most one count and one return a day.
- Such a row is refused only for a bad cell, or for being a day's second count or second return.

It's only tested that every row of each file is read, that a bad one stops the run, and that a weight with
fewer than three decimals is accepted. The same goes for how cells are trimmed and names matched, and for
each register's opening days, closures, group and rations.

### Counts

These rules are proved:

- A month judges just those counts, other than the earliest, whose day before is in it. Each is judged
  once, against the count before it, whether or not the shop filed that month.
- The book is exact, and the allowance is rounded down to a gram. A count gives a finding if and only if
  it's over by more than the allowance, or under by more than the allowance and what unfiled days may
  hide. A finding of missing grain is ranked by its whole loss.
- What unfiled days may hide goes by the largest return of the 60 days before the count, and no older
  return ever excuses a loss.
- A judged count that differs from its book gives exactly one finding or one limit, and an exact match
  gives neither.

The weights and dates as they're printed are only tested. So are the heading that a limit is under, and
the order of a shop's findings and limits.

### Daily stock

These rules are proved:

- A day's stock is exactly the latest count on or before it, plus deliveries less issues, and no gram is
  lost in carrying it forward. A day of the month, from the earliest count on, is short if and only if it
  issues grain and its stock ends below zero. Short days whose stock is carried from the same count make
  one finding, which has no other days.
- Entering a delivery that went unrecorded never makes a new day short, and entering a count never changes
  which earlier days are short.
- A finding is the milder *issues ahead of a delivery* if and only if each of its days would be covered by
  deliveries dated in the next 7 days. Had those come a week sooner, no day of the month that's carried
  from the same count would be short.
- A register with returns in the month gets a limit about its daily stock in just three cases. It has no
  count, or one of the month's returns is before its earliest count, or its stock is carried into the month
  over an unfiled day.

### Closed days and round figures

These rules are proved:

- A shop is open on just its weekdays that are in no closure.
- Any mix of a grain's rations is round if each size of ration is in whole batches, or if the mix comes to
  whole hundreds of kilograms.
- With one size of ration, nothing else is round. With several, the same holds of the largest weight that
  divides them all.

### Copied runs

These rules are proved:

- Every figure in a reported run is one of the shop's returns, and equals a real return of the source
  that's named. That one is of the same grain and from no later month, and is earlier if it's the shop's
  own.
- No figure that counts against a shop is round, zero or from one of its closed days. A reported run has
  at least `--min-run` different figures that count, and one of them is in the month.
- A match that the search has found is judged too weak only if it lacks those figures, or if chance is
  estimated to give it too often.
- A register with returns in the month, but none above 0 before it, always gets a limit that says copying
  may be missed. It gets the one about an earlier month just when it isn't listed for too few figures.

It's only tested that copies are found and reported at all, that the search passes over no match that could
convince, and that a match within the month names both shops. Those tests compare the search with one that
tries every pair of starting days. It's also only tested which months are searched, which registers have
too few figures, and that no return is in two runs.

The estimate of chance isn't proved to be right. It's tested on simulated districts, including ones whose
shops reach a daily quota early in the month and then tail off.

### Uniform figures

These rules are proved:

- A shop is named if and only if three things hold. It has `--min-days` days in the month that aren't
  closed, zero, round or whole household rations. There are `--min-peers` different similar shops. And its
  spread is under a quarter of most of theirs, both with and without its round figures and whole household
  rations. So those figures of its own, and its closed days, never cause a finding.
- A similar shop is measured on all its open days of the month that issue grain, round figures included.
  Each spread leaves out the lowest and highest tenth of the days, and spreads are compared with nothing
  rounded.

### The report

These rules are proved:

- The findings are just what the four checks give, each under its own shop and grain and with innocent
  explanations, which for a copied run include chance. If a check says that it can't cover a register,
  that shop and grain get a limit. So does a shop with no records.
- A register that has returns in the month gets a limit if it has an unfiled day in the month, up to the
  last day on which any shop has filed.
- The ranking has each shop that has findings once, with all of its own, in order of points, missing
  grain, days and name.
- With `--top N`, the report's heading is followed by the same table of ranks as without it, and then by
  the same sections for the first N shops. It ends with the same limits.

The report's words and tables, the rows that they cite and the exit codes are only tested. It's also only
tested that every finding and limit is printed, and that the review adds no other limits. For `--top`, tests
alone cover that the other sections are left out, the "Not shown in full" line and the counts after it, the
Settings line, which values of N are refused, and that the exit code is the same.

## How long it takes

A year of 2,000 shops, with 1.25 million returns, takes under 2 seconds and about 235 MB. With a wrong
count for every open day, it takes about 3 seconds and 560 MB. Two years of 2,000 very small shops take
about a second with `--min-run 3`. Time grows with the square of the number of shops, and 2,000 shops that
all filed the same page all year took 80 seconds.

## Changing the program

Run `stet test --fix` after each edit. Before a change lands, `stet prove --thorough` and
`stet test --thorough --scripts` have to pass. NOTES.md has the rules that every change must keep.

In src/, `main` has `district` read the files into registers. `review` runs `checks` on each register and
joins their findings and limits, and then `ranking` and `report` lay them out. Each check keeps its rule
apart from its words:

| Check | Its rule | Its words |
|-|-|-|
| Counts | `book` | `count_finding` |
| Daily stock | `stock` | `stock_finding` |
| Copied runs | `copy_search` proposes runs with the help of `copy_index`. `copy_rule` judges them by `copy_odds`, and `copies` picks those to report. | `copy_finding` |
| Uniform figures | `uniformity` | `uniformity_finding` |

A module's tests are beside it, and src/helpers.tests builds their registers and districts. The scripts in
test/ run the built program, and test/district.py writes their large districts. One of them makes up a year
of 2,000 shops, and expects just its six planted shops to be named, and two more once it adds weekly counts.
