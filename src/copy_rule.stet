// Decides whether figures that match are evidence of copying, and whether a month has enough
// figures to tell.
import time { YearMonth }
import ./copy_figures { Pair }
import ./copy_odds
import ./evidence { is_fair_evidence }
import ./rations
import ./register { Entry, Register }
import ./thresholds { Thresholds }

// A run has to be so unlikely that chance would give a district one in this many reviews.
const reviews_per_coincidence = 100.0
const days_in_february = 28

pub data Verdict {
  counted: List<Pair>,  // The pairs that count against the shop.
  odds: F64,            // About how many tries it would take to match them all by chance.
}

// What a run is judged against.
pub data Standard { month: YearMonth, thresholds: Thresholds, least_odds: F64 }

pub fn Standard.new(registers: [Register], month: YearMonth, thresholds: Thresholds) -> Standard {
  claim result.month == month, result.thresholds == thresholds

  // Each of the month's figures is tried against every other, so a large district sees more
  // coincidences than a small one.
  in_month = registers.sum(register => register.returns_in(month).count(day => day.grams > 0))
  tries =
    F64(in_month) * F64(registers.sum(register => copy_figures.up_to(register.returns, month).size))
  Standard { month, thresholds, least_odds: tries * reviews_per_coincidence }
}

// The returns that may count against a shop as copies.
pub fn fair_figures(register: Register, days: [Entry], thresholds: Thresholds) -> List<Entry> {
  claim result == days.filter(day => is_fair_evidence(register, day, thresholds.round_batch))

  days.filter(day => evidence.standing(register, day, thresholds.round_batch).may_show_copying)
}

// The pairs that match to the gram, on recent days that are neither closed nor round.
spec fn fair_matches(
  register: Register,
  recent: [Entry],
  run: [Pair],
  standard: Standard,
) -> [Pair] {
  run.filter(pair => {
    pair.own.grams == pair.source.grams
      and recent.has(pair.own)
      and is_fair_evidence(register, pair.own, standard.thresholds.round_batch)
  })
}

// Judges a run of a shop's `recent` returns. It's none unless the run is a sign of copying.
pub fn judge(register: Register, recent: [Entry], run: [Pair], standard: Standard) -> Verdict? {
  claim if result is some(verdict) {
    every pair in verdict.counted {
      run.has(pair)
        and pair.own.grams == pair.source.grams
        and is_fair_evidence(register, pair.own, standard.thresholds.round_batch)
    }
  }

  claim if result is some(verdict) {
    Set.of(verdict.counted.map(pair => pair.own.grams)).size >= standard.thresholds.min_run
  }

  // Every fair match counts, and a run is let off only for one of three reasons.
  spec matches = fair_matches(register, recent, run, standard)
  claim if result is some(verdict) { verdict.counted == matches }
  claim (result is none)
    == (Set.of(matches.map(pair => pair.own.grams)).size < standard.thresholds.min_run
      or not matches.any(pair => pair.own.date.year_month() == standard.month)
      or copy_odds.of(matches, fair_figures(register, recent, standard.thresholds))
        < standard.least_odds)

  verdict = try judge_figures(register, recent, run, standard)
  if verdict.odds < standard.least_odds { none } else { verdict }
}

// Judges a run by its figures alone. It's none unless enough of them count, whatever their odds.
pub fn judge_figures(
  register: Register,
  recent: [Entry],
  run: [Pair],
  standard: Standard,
) -> Verdict? {
  spec matches = fair_matches(register, recent, run, standard)
  claim if result is some(verdict) {
    verdict.counted == matches
      and identical(
        verdict.odds,
        copy_odds.of(matches, fair_figures(register, recent, standard.thresholds)),
      )
  }

  claim (result is none)
    == (Set.of(matches.map(pair => pair.own.grams)).size < standard.thresholds.min_run
      or not matches.any(pair => pair.own.date.year_month() == standard.month))

  fair = fair_figures(register, recent, standard.thresholds)
  counted = run.filter(pair => pair.own.grams == pair.source.grams and fair.has(pair.own))
  prove counted == matches
  if Set.of(counted.map(pair => pair.own.grams)).size < standard.thresholds.min_run { return none }
  if not counted.any(pair => pair.own.date.year_month() == standard.month) { return none }
  Verdict { counted, odds: copy_odds.of(counted, fair) }
}

// Whether a copy of all these `days`, from among the shop's `recent` ones, would be enough to name
// it.
pub fn would_convince(
  register: Register,
  recent: [Entry],
  days: [Entry],
  standard: Standard,
) -> Bool {
  // There's no real source, so each day stands in for its own. That matches it to the gram, and
  // leaves all the shop's other days in the tally of repeats, just as a source at another shop
  // would.
  run = days.map(day => Pair { own: day, source: day })
  judge(register, recent, run, standard) is not none
}

// Whether the month has enough to go on: the shop would be named if it had copied the whole page.
// If not, a run that began in the month before may still be found.
pub fn can_check(register: Register, standard: Standard) -> Bool {
  recent = copy_figures.up_to(copy_figures.recent(register.returns, standard.month), standard.month)
  page = recent.filter(day => day.date.year_month() == standard.month)
  fair = fair_figures(register, page, standard.thresholds)
  has_stretch = fair.chunks_by(day => day.grams).any(same => same.size > 1)

  // A stretch at a daily quota weighs little, so much rests on the month's last days, which a copy
  // of February doesn't reach.
  days = fair.filter(day => not has_stretch or day.date.day <= days_in_february)
  would_convince(register, recent, days, standard)
}

// Whatever they match, closed days and round figures never make a run.
pub proof fn exempt_days_are_never_a_copy(
  register: Register,
  recent: [Entry],
  run: [Pair],
  standard: Standard,
) {
  require every pair in run {
    pair.own.grams == 0
      or not register.calendar.is_open(pair.own.date)
      or rations.explain(register.rations, standard.thresholds.round_batch, pair.own.grams)
  }

  claim judge(register, recent, run, standard) is none
}
