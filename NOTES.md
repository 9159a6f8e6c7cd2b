# Notes

## Rules that must always hold

1. Stock is carried forward exactly, in whole grams. No gram is rounded, lost or forgiven.
2. A shop is said to have issued more than its stock on just those days when the records show it.
   Entering a count never changes which earlier days those are.
3. A shop is named for a count if and only if the difference exceeds all that's allowed: the allowance,
   and for a loss, what unfiled days may hide. A return from over 60 days before the count never adds to
   that.
4. Every gram of difference between a judged count and its book appears in the report exactly once,
   as a finding or a limit. That holds with `--top` too.
5. Closed days, and round numbers that standard entitlements explain, never count against a shop.
6. When a match within the month names one shop, it names the other too, unless too few of that shop's
   figures count.
7. No shop is called too uniform without enough days of its own and enough comparable shops.
8. Every finding cites rows that really show it, and gives innocent explanations to check. With
   `--top`, those of the shops past the cut wait for a run without it.
9. Nothing is passed over in silence: a bad row stops the run, and a check that couldn't be made is
   listed. So a shop that filed in the month, and has no earlier figures to compare with, is always listed
   as one where copying may be missed.
10. `--top N` never changes which shops are in the table, their ranks and reasons, how the first N shops'
    sections read, or the exit code.

## Other rules that a user would notice

These are the ones that neither SPEC.md nor README.md gives.

### Input

- Names of shops, grains and groups match whatever their case, or the spaces around them.
- A row is bad if its shop or grain is unknown, or its weight is negative or written as 1E+3.
- An option's value is bad input if it's out of its range, or too large for 64 bits.

### Stock

- A day's deliveries come before its issues. Grain that's issued on a closed day is listed as a limit.
- A shortfall is never reset. It's reported again in later months, on any day that it leaves short,
  until the records are corrected or stock is carried from a newer count.
- The 7-day rule looks only at a finding's own short days, which are in the month reviewed. So its
  explanation speaks only for that finding: "No day in this table would be short".
- An unfiled day is taken as nothing issued. Those before the month, since the latest count on or before
  its first day, are listed apart from the month's own, as they leave the stock overstated.

### Counts

- A book's unfiled days include those after the last day on which any shop has filed. The largest
  return, which each is allowed, may be from before the previous count or from a closed day.
- If unfiled days don't cover a loss, its first innocent explanation gives their number.

### Copied runs

- A run has to be so unlikely that, by a rough estimate, chance would give the district one in a
  hundred reviews.
- A run may begin in the month before, but one that matches only date by date is judged on the month
  reviewed alone.
- Of equal sources, the earliest is cited, unless only a later one of the shop's own makes the run
  unlikely enough.
- A stretch of one figure goes on across round figures and closed days. Each of its days is shown, and
  is among those that "count" and the days in question, though only the first adds to the odds.
- Whether a match names both shops goes by the days that both have in the month reviewed, and those that
  both have in the month before. Days on which one shop repeats the other's earlier month aren't weighed,
  since those show who copied.
- A shop that's named only by the other's odds is shown the part of the match that's in the month reviewed.
  Days that are already in one of its runs are left out, and the rest needs `--min-run` different figures
  that count. It's named even if the other shop's finding cites an earlier source for those days.
- A register has "too few different figures" if a copy of its whole month wouldn't be enough to name it.
  If the month has a stretch of one figure, that goes by its first 28 days, which are all that a copy of
  February fills. It's still searched, so long as a copy of that month and the one before would be enough.
- Any return above 0 gives a register an earlier month, however old, and even if it's round or from a
  closed day.

### The report

- Rows are numbered as in a spreadsheet, where the header is row 1. More than 31 scattered rows are
  cited by their number and their ends.
- A finding about a count adds no days in question to a shop's rank.
- A shop's reasons and findings are in the order of README.md's table of points. Findings of one kind and
  grain go by date, as do a shop's limits under one heading.
- When `--top` is given, it ends the Settings line, even if no shop is left out.
