# Notes

## Open questions about the spec

1. **Which numbers are "round numbers explained by standard entitlements"?** Where everyone draws a
   standard ration, every honest total is a whole number of rations. If all of those were exempt, no
   copy could be found there. So a *round figure* is one that rations in batches of five make up,
   such as 175 or 350 kg with a 35 kg ration. The check for uniform figures also exempts every whole
   number of household rations, which a daily quota of households would give. `--round-batch 1`
   exempts every whole number of rations from both checks. Should that be the default?
2. **Do round figures and closed days count toward stock?** Here they do, since grain that a shop
   says it issued has left the shop. They're exempt only as signs of copying or uniformity.
3. **The spec gives no thresholds and no file formats.** Those in README.md are my choice, and
   haven't been tried on a real district's returns.

## Rules that must always hold

1. Stock is carried forward exactly, in whole grams. No gram is rounded, lost or forgiven.
2. A shop is said to have issued more than its stock on just those days when the records show it.
3. Round numbers that standard entitlements explain never count against a shop.
4. Closed days never count against a shop.
5. No shop is called too uniform without enough days of its own and enough comparable shops.
6. Every finding cites rows that really show it, and gives innocent explanations to check.
7. Nothing is passed over in silence: a bad row stops the run, and a check that couldn't be made
   is listed.
