// Searches a district's returns for runs of figures that appear twice. It only proposes them, for
// one register at a time, which is called the subject. `copies` decides which are reported.
import time { Date, YearMonth }
import ./copy_figures { Pair }
import ./copy_index { DateIndex, OrderIndex, Page }
import ./copy_odds
import ./copy_rule { Standard }
import ./register { Entry, Register, is_in_order }

// A run of the subject's figures, and the register that it may have been copied from.
pub data Proposal { source: Size, run: List<Pair> }

pub type Search {
  pub readonly registers: [Register],
  pub readonly standard: Standard,
  figures: List<List<Entry>>,  // For each register.
  in_order: OrderIndex,
  by_date: DateIndex,
}
  claim @registers.all_distinct(register => (register.shop, register.grain))
  claim @figures.size == @registers.size and every at, days in @figures {
    is_in_order(days) and every day in days { @registers[at].returns.has(day) and day.grams > 0 }
  }

// Two different returns of one grain and weight, of which the source isn't from a later month.
pub spec fn is_real_match(own: Register, source: Register, pair: Pair) -> Bool {
  own.returns.has(pair.own)
    and source.returns.has(pair.source)
    and source.grain == own.grain
    and pair.source.grams == pair.own.grams
    and pair.source.date.year_month() <= pair.own.date.year_month()
    and (source.shop != own.shop or pair.source.date < pair.own.date)
}

pub spec fn is_real(registers: [Register], subject: Int, proposal: Proposal) -> Bool {
  0 <= subject < registers.size
    and proposal.source < registers.size
    and every pair in proposal.run {
      is_real_match(registers[subject], registers[proposal.source], pair)
    }
}

pub spec fn are_real(registers: [Register], subject: Int, proposals: Proposals) -> Bool {
  proposals.from_itself.all(proposal => is_real(registers, subject, proposal))
    and proposals.same_month.all(
      proposal => is_real(registers, subject, proposal) and proposal.source != subject
    )
    and every _, proposal in proposals.earliest.by_rows { is_real(registers, subject, proposal) }
}

pub fn Search.new(registers: [Register], standard: Standard) -> Search {
  proved require registers.all_distinct(register => (register.shop, register.grain))
  claim result.registers == registers, identical(result.standard, standard)

  prove every each in registers { is_in_order(each.returns) }

  figures = registers.map(register => copy_figures.up_to(register.returns, standard.month))
  window = copy_odds.shortest_run(standard.least_odds)
  in_order = OrderIndex(figures, window, standard.month)
  by_date = DateIndex(figures)
  Search { registers, standard, figures, in_order, by_date }
}

pub fn Search.recent(self, subject: Size) -> [Entry] {
  claim every day in result { @figures[subject].has(day) }

  copy_figures.recent(@figures[subject], @standard.month)
}

// The most that each of these days could multiply the odds of a run by.
fn Search.best_factors(self, subject: Size, days: [Entry]) -> List<F64> {
  fair = copy_rule.fair_figures(@registers[subject], @recent(subject), @standard.thresholds)
  days.map(day => copy_odds.best_factor(fair, day))
}

// The runs of one register that may be copies.
pub fn Search.propose(self, subject: Size) -> Proposals {
  proved require subject < @registers.size
  claim are_real(@registers, subject, result)

  var proposals = Proposals {}

  // A shop that issues the same every day matches thousands of places, and none could count.
  recent = @recent(subject)
  if copy_rule.would_convince(@registers[subject], recent, recent, @standard) {
    @propose_in_order(subject, edit proposals)
    @propose_by_date(subject, edit proposals)
  }

  proposals
}

// Proposes each run of the shop's figures that appears elsewhere in the same order.
fn Search.propose_in_order(self, subject: Size, edit proposals: Proposals) {
  proved require subject < @registers.size, are_real(@registers, subject, proposals)
  claim are_real(@registers, subject, proposals)

  own = @recent(subject)
  grams = own.map(day => day.grams)
  factors = @best_factors(subject, own)
  (min_run, least_odds) = (@standard.thresholds.min_run, @standard.least_odds)
  for start in 0..own.size {
    invariant are_real(@registers, subject, proposals)

    size =
      copy_odds.size_to_convince(grams[start..], factors[start..], min_run, least_odds) else break
    for place in @in_order.places_of(grams[start..start + size], @figures) {
      if @registers[place.register].grain != @registers[subject].grain { continue }
      source = @figures[place.register]
      is_continuation =
        start > 0 and place.at > 0 and own[start - 1].grams == source[place.at - 1].grams
      if is_continuation { continue }

      var run = List<Pair>()
      for offset, day in own[start..] {
        invariant every pair in run {
          is_real_match(@registers[subject], @registers[place.register], pair)
        }

        other = source.get(place.at + offset) else break
        if other.grams != day.grams { break }
        if could_be_copied(day.date, other.date, is_same_shop: place.register == subject) {
          run.push(Pair { own: day, source: other })
        }
      }

      proposals.add(subject, Proposal { source: place.register, run })
    }
  }
}

// Proposes each run of the month that repeats another month's page date by date. That isn't in
// the same order if the two pages have different closed days, which are passed over here.
fn Search.propose_by_date(self, subject: Size, edit proposals: Proposals) {
  proved require subject < @registers.size, are_real(@registers, subject, proposals)
  claim are_real(@registers, subject, proposals)

  own = copy_figures.page(@figures[subject], @standard.month)
  for Page { register: source, month } in @pages_to_try(subject, own) {
    invariant are_real(@registers, subject, proposals)

    page = copy_figures.page(@figures[source], month)
    pairs = own.filter_map(day => {
      Pair { own: day, source: try page.first_where(other => other.date.day == day.date.day) }
    })

    for run in pairs.split_where(pair => pair.own.grams != pair.source.grams) {
      if run.size >= @standard.thresholds.min_run {
        proposals.add(subject, Proposal { source, run })
      }
    }
  }
}

// The possible sources that share enough with `own`, on the same dates, that a run could convince.
fn Search.pages_to_try(self, subject: Size, own: [Entry]) -> List<Page> {
  proved require subject < @registers.size
  claim every page in result { @could_be_source(subject, page.register, page.month) }

  first_day = @standard.month.first_day()
  @by_date.pages_like(own, @best_factors(subject, own), @standard.least_odds).filter(page => {
    @registers[page.register].grain == @registers[subject].grain
      and could_be_copied(first_day, page.month.first_day(), is_same_shop: page.register == subject)
  })
}

// Whether the month under review could have been copied from this page.
spec fn Search.could_be_source(self, subject: Int, source: Int, month: YearMonth) -> Bool {
  0 <= subject < @registers.size
    and 0 <= source < @registers.size
    and @registers[source].grain == @registers[subject].grain
    and if source == subject { month < @standard.month } else { month <= @standard.month }
}

// Returns may be written up at the end of a month, so within a month the dates don't show which of
// two shops copied the other.
fn could_be_copied(day: Date, source: Date, is_same_shop: Bool) -> Bool {
  claim result == (source.year_month() <= day.year_month() and (source < day or not is_same_shop))

  if is_same_shop { source < day } else { source <= day.year_month().last_day() }
}

pub data Proposals {
  earliest: Earliest = Earliest {},
  // All those whose source is the shop itself. A recent source of its own gives higher odds, so one
  // of these may convince where the earliest source doesn't.
  from_itself: List<Proposal> = [],
  // All those that end in the same month at another shop, which they may name too.
  same_month: List<Proposal> = [],
}

fn Proposals.add(edit self, subject: Size, take proposal: Proposal) {
  claim every rows, kept in @earliest.by_rows {
    kept == old proposal or (old @earliest.by_rows).get(rows) == kept
  }

  claim every kept in @from_itself { kept == old proposal or (old @from_itself).has(kept) }
  claim every kept in @same_month {
    (kept == old proposal and kept.source != subject) or (old @same_month).has(kept)
  }

  last = proposal.run.last() else return
  if proposal.source == subject {
    @from_itself.push(proposal)
  } else if last.source.date.year_month() == last.own.date.year_month() {
    @same_month.push(proposal)
  }

  @earliest.offer(proposal)
}

// One proposal for each set of a shop's rows: that with the earliest source, which is the likeliest
// to be the original.
pub data Earliest { by_rows: Map<List<Size>, Proposal> = Map() }

pub fn Earliest.offer(edit self, take proposal: Proposal) {
  claim every rows, kept in @by_rows { kept == old proposal or (old @by_rows).get(rows) == kept }

  first = proposal.run.first() else return
  rows = proposal.run.map(pair => pair.own.row)
  if @by_rows.get(rows) is some(kept) and kept.run[0].source.date <= first.source.date { return }
  @by_rows[rows] = proposal
}
