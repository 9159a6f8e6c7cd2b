// Estimates how many tries it would take to match a run by chance. The search passes over whatever
// the bounds below rule out, so a change to `of` has to keep them true, or copies will be lost.
import ./copy_figures { Pair, most_recent_days }
import ./grams { Grams }
import ./register { Entry }

// The odds of the pairs that count in a run, going by the shop's `fair` recent figures.
//
// A figure that the shop reports on one day in four would match one time in four. So a small shop,
// which has few possible totals, needs a longer run than a large one. The source isn't tallied, or
// copying a figure would itself make that figure look common.
pub fn of(counted: [Pair], fair: [Entry]) -> F64 {
  var odds = 1.0
  for at, pair in counted {
    // A shop that's at its daily quota stays there, so a stretch of one figure weighs as one day.
    if at > 0 and counted[at - 1].own.grams == pair.own.grams { continue }

    repeats =
      fair.count(day => day.grams == pair.own.grams and day != pair.own and day != pair.source)
    odds *= factor(fair, repeats)
  }

  odds
}

// What a day multiplies the odds by, if the shop has its figure on this many other days.
fn factor(fair: [Entry], repeats: Size) -> F64 { F64(fair.size) / F64(1 + repeats) }

// The most that a day can multiply the odds by, which is when its source is one of its repeats.
pub fn best_factor(fair: [Entry], day: Entry) -> F64 {
  if not fair.has(day) { return 1.0 }

  others = fair.count(other => other.grams == day.grams and other != day)
  factor(fair, max(others - 1, 0))
}

// No run with fewer figures than this has these odds, at any shop. A figure adds the most if it's
// unlike all the shop's other recent ones.
pub fn shortest_run(least_odds: F64) -> Size {
  var size: Size = 1, odds = F64(most_recent_days)
  while odds < least_odds {
    size += 1
    odds *= F64(most_recent_days)
  }

  size
}

// How far a run that begins with these figures has to go on before it could have `min_run`
// different ones, and these odds.
pub fn size_to_convince(
  grams: [Grams],
  best_factors: [F64],
  min_run: Int,
  least_odds: F64,
) -> Size? {
  var seen = Set<Grams>(), odds = 1.0
  for at, figure in grams {
    _ = seen.add(figure)
    odds *= best_factors[at]
    if seen.size >= min_run and odds >= least_odds { return at + 1 }
  }

  none
}
