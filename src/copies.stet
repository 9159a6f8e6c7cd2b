// Searches a district's returns for runs of figures that appear twice.
import time { Date, YearMonth }
import ./copy_rule { Pair, Standard, Verdict }
import ./grams { Grams }
import ./register { Entry, Register }
import ./thresholds { Thresholds }

// A run has to be so unlikely that chance would give a district one in this many reviews.
const reviews_per_coincidence = 100.0

pub data Copied { source_shop: Text, run: List<Pair>, verdict: Verdict }

type Place { register: Size, at: Size }
type Proposal { source: Size, run: List<Pair> }

pub type Search {
  registers: [Register],
  standard: Standard,
  // For each register, the returns that issue something, up to the end of the month. Leaving out
  // the empty days lets a run be followed across different closing days.
  figures: List<List<Entry>>,
  triples: Map<(Grams, Grams, Grams), List<Place>>,  // Where each three figures in a row begin.
  by_day_of_month: Map<(time.Day, Grams), List<Place>>,
}

pub fn Search.new(registers: [Register], month: YearMonth, thresholds: Thresholds) -> Search {
  figures = registers.map(register => {
    register.returns.filter(day => day.grams > 0 and day.date <= month.last_day())
  })

  var triples = Map<(Grams, Grams, Grams), List<Place>>()
  var by_day_of_month = Map<(time.Day, Grams), List<Place>>()
  for register, days in figures {
    for at, day in days {
      by_day_of_month.get_or_insert((day.date.day, day.grams), []).push(Place { register, at })
    }

    for at in 0..days.size - 2 {
      triples.get_or_insert(triple(days, at), []).push(Place { register, at })
    }
  }

  // Each of the month's figures is tried against every other, so a large district sees more
  // coincidences than a small one.
  in_month = figures.sum(days => days.count(day => day.date >= month.first_day()))
  tries = F64(in_month) * F64(figures.sum(days => days.size))
  standard = Standard { month, thresholds, least_odds: tries * reviews_per_coincidence }
  Search { registers, standard, figures, triples, by_day_of_month }
}

fn triple(days: [Entry], at: Size) -> (Grams, Grams, Grams) {
  (days[at].grams, days[at + 1].grams, days[at + 2].grams)
}

// Whether a register has enough to go on: it would be named if every one of its figures matched.
pub fn Search.can_check(self, subject: Size) -> Bool {
  run = @recent(subject).map(day => Pair { own: day, source: day })
  @confirm(subject, Proposal { source: subject, run }) is not none
}

// The runs in one register that look copied, in order of date. No return is in two of them.
pub fn Search.copies_in(self, subject: Size) -> List<Copied> {
  // A shop that issues the same every day matches thousands of places, and none could count.
  if not @can_check(subject) { return [] }

  var proposals = Proposals {}
  @propose_in_order(subject, edit proposals)
  @propose_by_date(subject, edit proposals)
  var convincing = proposals.by_rows.values().filter_map(proposal => @confirm(subject, proposal))
  convincing.sort_by(((_, verdict)) => -verdict.odds)

  // The strongest run keeps its days. A weaker one has to convince without them.
  var copies = List<Copied>()
  for (proposal, _) in convincing {
    run = proposal.run.filter(pair => {
      not copies.any(earlier => earlier.run.any(taken => taken.own == pair.own))
    })

    (_, verdict) = @confirm(subject, Proposal { ..proposal, run }) else continue
    copies.push(Copied { source_shop: @registers[proposal.source].shop, run, verdict })
  }

  copies.sorted_by(found => found.run[0].own.date)
}

fn Search.confirm(self, subject: Size, proposal: Proposal) -> (Proposal, Verdict)? {
  (proposal, try copy_rule.judge(@registers[subject], @recent(subject), proposal.run, @standard))
}

// The figures of this month and the one before, so that a run can cross from one to the other.
fn Search.recent(self, subject: Size) -> [Entry] {
  days = @figures[subject]
  days[days.partition_point(day => day.date.year_month().months_until(@standard.month) > 1)..]
}

// Proposes each stretch of the shop's figures that appears elsewhere in the same order.
fn Search.propose_in_order(self, subject: Size, edit proposals: Proposals) {
  own = @recent(subject)
  for start in 0..own.size - 2 {
    places = @triples.get(triple(own, start)) else panic("every triple is indexed")
    for place in places {
      if @registers[place.register].grain != @registers[subject].grain { continue }
      source = @figures[place.register]
      is_continuation =
        start > 0 and place.at > 0 and own[start - 1].grams == source[place.at - 1].grams
      if is_continuation { continue }

      var run = List<Pair>()
      for offset, day in own[start..] {
        other = source.get(place.at + offset) else break
        if other.grams != day.grams { break }
        if could_be_copied(day.date, other.date, is_same_shop: place.register == subject) {
          run.push(Pair { own: day, source: other })
        }
      }

      proposals.add(Proposal { source: place.register, run })
    }
  }
}

// Proposes each stretch of the month that repeats another month's page date by date. That isn't in
// the same order if the two pages have different closed days, which are passed over here.
fn Search.propose_by_date(self, subject: Size, edit proposals: Proposals) {
  own = @page(subject, @standard.month)
  var matches = Map<(Size, YearMonth), Int>()
  for day in own {
    places = @by_day_of_month.get((day.date.day, day.grams)) else panic("every figure is indexed")
    for place in places {
      other = @figures[place.register][place.at]
      if @registers[place.register].grain == @registers[subject].grain
          and could_be_copied(day.date, other.date, is_same_shop: place.register == subject) {
        matches.increment((place.register, other.date.year_month()))
      }
    }
  }

  for (source, month), count in matches {
    if count < @standard.thresholds.min_run { continue }
    page = @page(source, month)
    pairs = own.filter_map(day => {
      Pair { own: day, source: try page.first_where(other => other.date.day == day.date.day) }
    })

    for run in pairs.split_where(pair => pair.own.grams != pair.source.grams) {
      proposals.add(Proposal { source, run })
    }
  }
}

// A register's figures for one month.
fn Search.page(self, register: Size, month: YearMonth) -> [Entry] {
  days = @figures[register]
  start = days.partition_point(day => day.date < month.first_day())
  days[start..days.partition_point(day => day.date <= month.last_day())]
}

// Returns may be written up at the end of a month, so within a month the dates don't show which of
// two shops copied the other.
fn could_be_copied(day: Date, source: Date, is_same_shop: Bool) -> Bool {
  if is_same_shop { source < day } else { source <= day.year_month().last_day() }
}

// Keeps one proposal for each set of the shop's rows: that with the earliest source, which is the
// likeliest to be the original.
type Proposals { by_rows: Map<List<Size>, Proposal> = Map() }

fn Proposals.add(edit self, take proposal: Proposal) {
  first = proposal.run.first() else return
  rows = proposal.run.map(pair => pair.own.row)
  if @by_rows.get(rows) is some(kept) and kept.run[0].source.date <= first.source.date { return }
  @by_rows[rows] = proposal
}
