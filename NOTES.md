# Notes

## Open questions about the spec

1. **When does a match that begins in the month before name both shops?** The ticket speaks only of a match
   "within the month reviewed". But a copy of March's first days often matches on February's last by
   chance, and that day can tip just one shop. So days that both shops have in February are weighed too,
   though the other shop still needs `--min-run` different figures that count in March. Days on which one
   shop's March repeats the other's February aren't weighed, since those show who copied.

## Rules that must always hold

1. Stock is carried forward exactly, in whole grams. No gram is rounded, lost or forgiven.
2. A shop is said to have issued more than its stock on just those days when the records show it.
3. Round numbers that standard entitlements explain never count against a shop.
4. Closed days never count against a shop.
5. No shop is called too uniform without enough days of its own and enough comparable shops.
6. Every finding cites rows that really show it, and gives innocent explanations to check. With
   `--top`, those of the shops past the cut wait for a run without it.
7. Nothing is passed over in silence: a bad row stops the run, and a check that couldn't be made
   is listed.
8. Every gram of difference between a judged count and its book appears in the report exactly once,
   as a finding or a limit. That holds with `--top` too.
9. A shop is named for a count if and only if the difference exceeds all that's allowed: the allowance,
   and for a loss, what missing returns may hide.
10. Entering a count never changes which earlier days are short.
11. `--top` never changes which shops are in the table, their ranks and reasons, or the exit code.
12. With `--top N`, each of the first N shops' sections reads just as it does without it.
13. A shop with no earlier figures to compare with is always listed as one where copying may be missed,
    if it filed in the month.
14. A return from over 60 days before a count never adds to what missing returns may excuse.
15. When a match within the month names one shop, it names the other too, unless too few of that shop's
    figures count. Round figures and closed days still never count against either.

## Other rules that a user would notice

- Rows are numbered as in a spreadsheet, where the header is row 1. More than 31 scattered rows are
  cited by their number and their ends.
- Names of shops, grains and groups match whatever their case, or the spaces around them.
- An unknown shop or grain, a second count or return for a day, and a weight that's negative,
  finer than a gram or written as 1E+3 are all bad rows. Several deliveries on one day are fine.
- A month in which no shop has filed is bad input, and not a clean month, even if it has counts to judge.
- A day's deliveries come before its issues.
- A shortfall is never reset. It's reported again in later months, on any day that it leaves short,
  until the records are corrected or stock is carried from a newer count.
- Short days that rest on different counts make separate findings, and each cites its own count.
- An open day with no return is taken as nothing issued, and is listed, up to the last day of the
  month on which any shop has a return. Those before the month, since the latest count on or before its
  first day, are listed apart, as they leave the stock overstated.
- "Stock not checked before the count" goes by the earliest count.
- A book may be below zero. A count that matches its book exactly isn't mentioned.
- A book's open days with no return include those after the last day on which any shop has filed. The
  largest return, which each is allowed, may be from before the previous count or from a closed day.
- A loss that missing returns don't cover is reported whole, and its first innocent explanation gives
  the number of those days.
- A return of 0 is treated as a closed day. Grain issued on a closed day counts toward stock, and is
  listed.
- Round figures count toward stock too. They're exempt only as signs of copying or uniformity.
- A figure is round if rations in batches of five make it up, or if it's whole rations and whole hundreds
  of kilograms. So by default 70 kg with a 35 kg ration can count toward a copied run.
- With several rations, "made up of rations" means a multiple of their greatest common divisor, which
  errs on the shop's side.
- Only exact copies are looked for. Disguised ones aren't found, and the report lists no limit for them.
- A copied run may begin in the month before, but has to have a counted figure in the month reviewed.
  One that matches only date by date is judged on the month reviewed alone.
  Its source is the same grain, and is never from a later month. Of equal sources, the earliest is cited,
  unless only a later one of the shop's own makes the run unlikely enough.
- A register is listed as having "too few different figures" if a copy of its whole month wouldn't be
  enough to name it. If the month has a stretch of one figure, that goes by its first 28 days, which are
  all that a copy of February fills. A listed register is still searched.
- Any return above 0 gives a register an earlier month, however old, and even if it's round or from a
  closed day.
- A shop that's named only by the other's odds is shown the part of the match that's within the month.
  Days that are already in one of its runs are left out, and the rest needs `--min-run` different figures.
  It's named even if the other shop's finding cites an earlier source for those days.
- A run has to be so unlikely that, by a rough estimate, chance would give the district one in a
  hundred reviews. The same odds hold where every shop's month tails off alike.
- A stretch of one figure goes on across round figures and closed days. Each of its days is shown, and
  is among those that "count" and the days in question, though only the first adds to the odds.
- The same number of households every day is only listed as not checked, since a quota would give that.
- A shop isn't called uniform unless its figures are steady both with and without the exempt ones.
- A similar shop's spread is measured on all of its open days, round figures included.
- The 7-day rule looks only at a finding's own short days, which are in the month reviewed. The delivery
  may be dated in the next month, or after the next count. So its explanation speaks only for that
  finding: "No day in this table would be short".
- The thresholds and file formats are those in README.md.
- Shops are ranked by points, with each kind of finding counted once: 4 for grain missing at a count,
  3 for issues that exceed stock, 3 for a copied run, 2 for uniform figures, 1 for issues ahead of a
  delivery and 1 for more grain than the book. Ties go by the total weight in findings of missing grain,
  then by the number of days in question, to which counts add none, and then by name.
- A shop's reasons and findings are in that order of kinds. Findings of one kind and grain go by date,
  as do a shop's entries under one limit.
- `--top N` gives sections to just the first N shops in the table's order, even if there's a tie at the
  cut. If any are left, a line after the last section says how many. The limits are those of all shops.
- N is a whole number, at least 1, and anything else is bad input. When it's given, it ends the Settings
  line, even if no shop is left out. As with the other options, one too large for 64 bits is refused.
