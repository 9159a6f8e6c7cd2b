# Notes

## Open questions about the spec

1. **Which numbers are "round numbers explained by standard entitlements"?** Where everyone draws a
   standard ration, every honest total is a whole number of rations. If all of those were exempt, no
   copy could be found there. So a *round figure* is one that rations in batches of five make up,
   such as 175 or 350 kg with a 35 kg ration, or whole rations that come to whole hundreds of
   kilograms. So 70 kg with a 35 kg ration, or 150 kg with a 25 kg one, can still count toward a copied
   run. The check for uniform figures also exempts every whole number of household rations, which a
   daily quota of households would give. `--round-batch 1` exempts every whole number of rations from
   both checks. Should that be the default?
2. **Do round figures and closed days count toward stock?** Here they do, since grain that a shop
   says it issued has left the shop. They're exempt only as signs of copying or uniformity.
3. **The spec gives no thresholds and no file formats.** Those in README.md are my choice, and
   haven't been tried on a real district's returns.
4. **Should next month's delivery soften a shortfall?** Here it does. A shop that's 35 kg short on the
   31st gets the milder finding if its usual delivery is dated the 1st, though the grain may really be
   missing.
5. **Should a copied run need more evidence where every shop's month tails off alike?** In simulated
   honest districts of 100 to 2,000 shops, where each day has a fifth fewer households than the day
   before, about one review in ten named a shop. None did with a tenth fewer, or with no trend. The
   report says that a match may be chance. Asking for higher odds would miss more short copies.
6. **Should disguised copies be looked for?** Only exact matches are. A page that's doubled, raised by
   one ration a day or changed on every fifth day isn't found, and isn't listed as a limit. A looser
   match would find those, and name more honest shops.
7. **Should a shop be named for the same number of households every day?** Here 420 kg all month, with
   a 35 kg ration, is only listed as not checked, since a daily quota would give that. With household
   rations of both 35 and 12 kg, so is any whole number of kilograms. The alternative is to exempt just
   round figures, which would name shops that do have a quota.

## Rules that must always hold

1. Stock is carried forward exactly, in whole grams. No gram is rounded, lost or forgiven.
2. A shop is said to have issued more than its stock on just those days when the records show it.
3. Round numbers that standard entitlements explain never count against a shop.
4. Closed days never count against a shop.
5. No shop is called too uniform without enough days of its own and enough comparable shops.
6. Every finding cites rows that really show it, and gives innocent explanations to check.
7. Nothing is passed over in silence: a bad row stops the run, and a check that couldn't be made
   is listed.

## Other rules that a user would notice

- Rows are numbered as in a spreadsheet, where the header is row 1. More than 31 scattered rows are
  cited by their number and their ends.
- Names of shops, grains and groups match whatever their case, or the spaces around them.
- An unknown shop or grain, a second count, a second return for a day, and a weight that's negative,
  finer than a gram or written as 1E+3 are all bad rows. Several deliveries on one day are fine.
- A month with no returns at all is bad input, and not a clean month.
- A day's deliveries come before its issues.
- A shortfall is never reset. It's reported again in later months, on any day that it leaves short,
  until the records are corrected or a newer count replaces the old one.
- An open day with no return is taken as nothing issued, and is listed, up to the last day of the
  month on which any shop has a return. Those between the count and the month are listed apart, since
  they leave the stock overstated.
- A return of 0 is treated as a closed day. Grain issued on a closed day counts toward stock, and is
  listed.
- With several rations, "made up of rations" means a multiple of their greatest common divisor, which
  errs on the shop's side.
- A copied run may begin in the month before, but has to have a counted figure in the month reviewed.
  One that matches only date by date is judged on the month reviewed alone.
  Its source is the same grain, and is never from a later month. Of equal sources, the earliest is cited,
  unless only a later one of the shop's own makes the run unlikely enough.
- A register is listed under "Copying may be missed" if a copy of its whole month wouldn't be enough to
  name it. It's still searched for a run that began in the month before.
- Two shops that match within one month are both named, since either may hold the originals.
- A run has to be so unlikely that, by a rough estimate, chance would give the district one in a
  hundred reviews. That takes no account of trends within a month (question 5).
- A shop isn't called uniform unless its figures are steady both with and without the exempt ones.
- A similar shop's spread is measured on all of its open days, round figures included.
- The 7-day rule looks only at the short days of the month reviewed.
- Shops are ranked by points, with each kind of finding counted once: 3 for issues that exceed stock,
  3 for a copied run, 2 for uniform figures and 1 for issues ahead of a delivery. Ties go by the number
  of days in question, and then by name.
