// Decides whether figures that match are evidence of copying. The search in `copies` only proposes.
import time { YearMonth }
import ./evidence { is_fair_evidence }
import ./rations
import ./register { Entry, Register }
import ./thresholds { Thresholds }

// One of a shop's returns, and the return that it may have been copied from.
pub data Pair { own: Entry, source: Entry }

pub data Verdict {
  counted: List<Pair>,  // The pairs that count against the shop.
  odds: F64,            // About how many tries it would take to match them all by chance.
}

// What a run is judged against.
pub data Standard { month: YearMonth, thresholds: Thresholds, least_odds: F64 }

// The returns that may count against a shop as copies.
pub fn fair_figures(register: Register, days: [Entry], thresholds: Thresholds) -> List<Entry> {
  claim every day in result {
    days.has(day) and is_fair_evidence(register, day, thresholds.round_batch)
  }

  claim result == days.filter(day => is_fair_evidence(register, day, thresholds.round_batch))

  days.filter(day => evidence.standing(register, day, thresholds.round_batch).may_show_copying)
}

// Judges a run of a shop's `recent` returns. It's none unless the run is a sign of copying.
pub fn judge(register: Register, recent: [Entry], run: [Pair], standard: Standard) -> Verdict? {
  claim if result is some(verdict) {
    every pair in verdict.counted {
      run.has(pair)
        and pair.own.grams == pair.source.grams
        and is_fair_evidence(register, pair.own, standard.thresholds.round_batch)
    }
  }

  claim if result is some(verdict) { verdict.counted.size >= standard.thresholds.min_run }
  claim if result is some(verdict) {
    Set.of(verdict.counted.map(pair => pair.own.grams)).size >= standard.thresholds.min_run
  }

  // Every fair match counts, and a run is let off only for one of three reasons.
  spec matches = run.filter(pair => {
    pair.own.grams == pair.source.grams
      and recent.has(pair.own)
      and is_fair_evidence(register, pair.own, standard.thresholds.round_batch)
  })

  claim if result is some(verdict) { verdict.counted == matches }
  claim (result is none)
    == (Set.of(matches.map(pair => pair.own.grams)).size < standard.thresholds.min_run
      or not matches.any(pair => pair.own.date.year_month() == standard.month)
      or odds_of(matches, fair_figures(register, recent, standard.thresholds))
        < standard.least_odds)

  fair = fair_figures(register, recent, standard.thresholds)
  counted = run.filter(pair => pair.own.grams == pair.source.grams and fair.has(pair.own))
  prove counted == matches
  if Set.of(counted.map(pair => pair.own.grams)).size < standard.thresholds.min_run { return none }
  if not counted.any(pair => pair.own.date.year_month() == standard.month) { return none }

  odds = odds_of(counted, fair)
  if odds < standard.least_odds { return none }
  Verdict { counted, odds }
}

// A figure that the shop reports on one day in four would match one time in four. So a small shop,
// which has few possible totals, needs a longer run than a large one. The source isn't tallied, or
// copying a figure would itself make that figure look common.
fn odds_of(counted: [Pair], fair: [Entry]) -> F64 {
  var odds = 1.0
  for at, pair in counted {
    // A shop that's at its daily quota stays there, so a stretch of one figure weighs as one day.
    if at > 0 and counted[at - 1].own.grams == pair.own.grams { continue }

    repeats =
      fair.count(day => day.grams == pair.own.grams and day != pair.own and day != pair.source)
    odds *= F64(fair.size) / F64(1 + repeats)
  }

  odds
}

// The most that a day multiplies `odds_of` by, which is when its source is one of its repeats. The
// search passes over what couldn't convince even so.
pub fn best_weight(fair: [Entry], day: Entry) -> F64 {
  if not fair.has(day) { return 1.0 }

  others = fair.count(other => other.grams == day.grams and other != day)
  F64(fair.size) / F64(max(others, 1))
}

// Whatever they match, closed days and round figures never make a run.
pub proof fn exempt_days_are_never_a_copy(
  register: Register,
  recent: [Entry],
  run: [Pair],
  standard: Standard,
) {
  require every pair in run {
    pair.own.grams == 0
      or not register.calendar.is_open(pair.own.date)
      or rations.explain(register.rations, standard.thresholds.round_batch, pair.own.grams)
  }

  claim judge(register, recent, run, standard) is none
}
