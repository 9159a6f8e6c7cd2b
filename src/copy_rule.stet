// Decides whether figures that match are evidence of copying. The search in `copies` only proposes.
import time { YearMonth }
import ./copy_figures { Pair }
import ./copy_odds
import ./evidence { is_fair_evidence }
import ./rations
import ./register { Entry, Register }
import ./thresholds { Thresholds }

pub data Verdict {
  counted: List<Pair>,  // The pairs that count against the shop.
  odds: F64,            // About how many tries it would take to match them all by chance.
}

// What a run is judged against.
pub data Standard { month: YearMonth, thresholds: Thresholds, least_odds: F64 }

// The returns that may count against a shop as copies.
pub fn fair_figures(register: Register, days: [Entry], thresholds: Thresholds) -> List<Entry> {
  claim every day in result {
    days.has(day) and is_fair_evidence(register, day, thresholds.round_batch)
  }

  claim result == days.filter(day => is_fair_evidence(register, day, thresholds.round_batch))

  days.filter(day => evidence.standing(register, day, thresholds.round_batch).may_show_copying)
}

// Judges a run of a shop's `recent` returns. It's none unless the run is a sign of copying.
pub fn judge(register: Register, recent: [Entry], run: [Pair], standard: Standard) -> Verdict? {
  claim if result is some(verdict) {
    every pair in verdict.counted {
      run.has(pair)
        and pair.own.grams == pair.source.grams
        and is_fair_evidence(register, pair.own, standard.thresholds.round_batch)
    }
  }

  claim if result is some(verdict) { verdict.counted.size >= standard.thresholds.min_run }
  claim if result is some(verdict) {
    Set.of(verdict.counted.map(pair => pair.own.grams)).size >= standard.thresholds.min_run
  }

  // Every fair match counts, and a run is let off only for one of three reasons.
  spec matches = run.filter(pair => {
    pair.own.grams == pair.source.grams
      and recent.has(pair.own)
      and is_fair_evidence(register, pair.own, standard.thresholds.round_batch)
  })

  claim if result is some(verdict) { verdict.counted == matches }
  claim (result is none)
    == (Set.of(matches.map(pair => pair.own.grams)).size < standard.thresholds.min_run
      or not matches.any(pair => pair.own.date.year_month() == standard.month)
      or copy_odds.of(matches, fair_figures(register, recent, standard.thresholds))
        < standard.least_odds)

  fair = fair_figures(register, recent, standard.thresholds)
  counted = run.filter(pair => pair.own.grams == pair.source.grams and fair.has(pair.own))
  prove counted == matches
  if Set.of(counted.map(pair => pair.own.grams)).size < standard.thresholds.min_run { return none }
  if not counted.any(pair => pair.own.date.year_month() == standard.month) { return none }

  odds = copy_odds.of(counted, fair)
  if odds < standard.least_odds { return none }
  Verdict { counted, odds }
}

// Whatever they match, closed days and round figures never make a run.
pub proof fn exempt_days_are_never_a_copy(
  register: Register,
  recent: [Entry],
  run: [Pair],
  standard: Standard,
) {
  require every pair in run {
    pair.own.grams == 0
      or not register.calendar.is_open(pair.own.date)
      or rations.explain(register.rations, standard.thresholds.round_batch, pair.own.grams)
  }

  claim judge(register, recent, run, standard) is none
}
