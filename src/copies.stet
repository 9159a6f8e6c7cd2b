// Searches a district's returns for runs of figures that appear twice.
import time { Date, YearMonth }
import ./copy_figures { Pair }
import ./copy_index { DateIndex, OrderIndex, Page }
import ./copy_odds
import ./copy_rule { Standard, Verdict }
import ./evidence { is_fair_evidence }
import ./register { Entry, Register, is_in_order }

pub data Copied { source_shop: Text, run: List<Pair>, verdict: Verdict }

type Proposal {
  source: Size,
  run: List<Pair>,
  names_source: Bool = false,  // It's a match within the month that's enough to name the source.
}

pub type Search {
  pub readonly registers: [Register],
  pub readonly standard: Standard,
  figures: List<List<Entry>>,  // For each register.
  in_order: OrderIndex,
  by_date: DateIndex,
  leads: List<List<Proposal>> = [],  // For each register, the runs that convince, best first.
}
  claim are_real_leads(@registers, @leads)
  claim @registers.all_distinct(register => (register.shop, register.grain))
  claim @figures.size == @registers.size and every at, days in @figures {
    is_in_order(days) and every day in days { @registers[at].returns.has(day) and day.grams > 0 }
  }

// Two different returns of one grain and weight, of which the source isn't from a later month.
pub spec fn is_real_match(own: Register, source: Register, pair: Pair) -> Bool {
  own.returns.has(pair.own)
    and source.returns.has(pair.source)
    and source.grain == own.grain
    and pair.source.grams == pair.own.grams
    and pair.source.date.year_month() <= pair.own.date.year_month()
    and (source.shop != own.shop or pair.source.date < pair.own.date)
}

// The run has enough different figures that aren't round or from closed days, and one in the month.
pub spec fn has_enough_figures(own: Register, copied: Copied, standard: Standard) -> Bool {
  counted = copied.verdict.counted
  Set.of(counted.map(pair => pair.own.grams)).size >= standard.thresholds.min_run
    and counted.any(pair => pair.own.date.year_month() == standard.month)
    and every pair in counted {
      copied.run.has(pair) and is_fair_evidence(own, pair.own, standard.thresholds.round_batch)
    }
}

spec fn is_real(registers: [Register], subject: Int, proposal: Proposal) -> Bool {
  0 <= subject < registers.size
    and proposal.source < registers.size
    and every pair in proposal.run {
      is_real_match(registers[subject], registers[proposal.source], pair)
    }
}

spec fn are_real(registers: [Register], subject: Int, proposals: Proposals) -> Bool {
  proposals.from_itself.all(proposal => is_real(registers, subject, proposal))
    and proposals.same_month.all(
      proposal => is_real(registers, subject, proposal) and proposal.source != subject
    )
    and every _, proposal in proposals.by_rows { is_real(registers, subject, proposal) }
}

spec fn are_real_leads(registers: [Register], leads: [List<Proposal>]) -> Bool {
  every subject, proposals in leads {
    every proposal in proposals { is_real(registers, subject, proposal) }
  }
}

pub fn Search.new(registers: [Register], standard: Standard) -> Search {
  proved require registers.all_distinct(register => (register.shop, register.grain))
  claim result.registers == registers, identical(result.standard, standard)

  prove every each in registers { is_in_order(each.returns) }

  figures = registers.map(register => copy_figures.up_to(register, standard.month))
  window = copy_odds.shortest_run(standard.least_odds)
  in_order = OrderIndex(figures, window, standard.month)
  by_date = DateIndex(figures)
  var search = Search { registers, standard, figures, in_order, by_date }
  search.leads = search.find_leads()
  search
}

// Each register's own convincing runs, and then its side of the matches that name another shop.
fn Search.find_leads(self) -> List<List<Proposal>> {
  claim are_real_leads(@registers, result)

  var leads = List<List<Proposal>>(), shared = List.filled(@registers.size, Proposals {})
  for subject in 0..@registers.size {
    invariant leads.size == subject, are_real_leads(@registers, leads)
    invariant every at, kept in shared { are_real(@registers, at, kept) }

    proposals = @propose(subject)
    leads.push(
      @strongest_first(subject, proposals.by_rows.values())
        + @strongest_first(subject, proposals.from_itself)
    )

    for proposal in proposals.same_month {
      if @other_side(subject, proposal) is some(theirs) { shared[proposal.source].keep(theirs) }
    }
  }

  for subject, proposals in shared {
    leads[subject].append(@strongest_first(subject, proposals.by_rows.values()))
  }

  leads
}

// If a match names the subject, the part of it that's within the month, as the source has it.
fn Search.other_side(self, subject: Size, proposal: Proposal) -> Proposal? {
  proved require is_real(@registers, subject, proposal), proposal.source != subject
  claim if result is some(theirs) { is_real(@registers, proposal.source, theirs) }

  // Where a figure repeats an earlier month's, the dates show who copied, so that isn't weighed.
  run = proposal.run.filter(pair => pair.own.date.year_month() == pair.source.date.year_month())
  if @confirm(subject, Proposal { ..proposal, run }) is none { return none }

  reversed = run
    .filter(pair => pair.own.date.year_month() == @standard.month)
    .map(pair => Pair { own: pair.source, source: pair.own })
  Proposal { source: subject, run: reversed, names_source: true }
}

// The runs in one register that look copied, in order of date. No return is in two of them.
pub fn Search.copies_in(self, subject: Size) -> List<Copied> {
  require subject < @registers.size
  claim every copied in result {
    any source in @registers {
      source.shop == copied.source_shop
        and every pair in copied.run { is_real_match(@registers[subject], source, pair) }
    }
  }

  claim every copied in result { has_enough_figures(@registers[subject], copied, @standard) }

  // The strongest run keeps its days. A weaker one has to convince without them.
  var copies = List<Copied>()
  for proposal in @leads[subject] {
    invariant every copied in copies {
      any source in @registers {
        source.shop == copied.source_shop
          and every pair in copied.run { is_real_match(@registers[subject], source, pair) }
      }
    }

    invariant every copied in copies { has_enough_figures(@registers[subject], copied, @standard) }

    run = proposal.run.filter(pair => {
      not copies.any(earlier => earlier.run.any(taken => taken.own == pair.own))
    })

    (_, verdict) = @confirm(subject, Proposal { ..proposal, run }) else continue
    copies.push(Copied { source_shop: @registers[proposal.source].shop, run, verdict })
  }

  copies.sorted_by(found => found.run[0].own.date)
}

// Those of the proposals that convince.
fn Search.strongest_first(self, subject: Size, proposals: [Proposal]) -> List<Proposal> {
  claim every proposal in result { proposals.has(proposal) }

  var convincing = proposals.filter_map(proposal => @confirm(subject, proposal))
  convincing.sort_by(((_, verdict)) => -verdict.odds)
  convincing.map(((proposal, _)) => proposal)
}

fn Search.confirm(self, subject: Size, proposal: Proposal) -> (Proposal, Verdict)? {
  // Either shop may have copied, so odds that name the source do for this one too.
  standard = if proposal.names_source {
    Standard { ..@standard, least_odds: 0.0 }
  } else {
    @standard
  }

  (proposal, try copy_rule.judge(@registers[subject], @recent(subject), proposal.run, standard))
}

fn Search.recent(self, subject: Size) -> [Entry] {
  claim every day in result { @figures[subject].has(day) }

  copy_figures.recent(@figures[subject], @standard.month)
}

// The most that each of these days could multiply the odds of a run by.
fn Search.best_factors(self, subject: Size, days: [Entry]) -> List<F64> {
  fair = copy_rule.fair_figures(@registers[subject], @recent(subject), @standard.thresholds)
  days.map(day => copy_odds.best_factor(fair, day))
}

fn Search.propose(self, subject: Size) -> Proposals {
  proved require subject < @registers.size
  claim are_real(@registers, subject, result)

  var proposals = Proposals {}

  // A shop that issues the same every day matches thousands of places, and none could count.
  recent = @recent(subject)
  if copy_rule.would_convince(@registers[subject], recent, recent, @standard) {
    @propose_in_order(subject, edit proposals)
    @propose_by_date(subject, edit proposals)
  }

  proposals
}

// Proposes each run of the shop's figures that appears elsewhere in the same order.
fn Search.propose_in_order(self, subject: Size, edit proposals: Proposals) {
  proved require subject < @registers.size, are_real(@registers, subject, proposals)
  claim are_real(@registers, subject, proposals)

  own = @recent(subject)
  grams = own.map(day => day.grams)
  factors = @best_factors(subject, own)
  (min_run, least_odds) = (@standard.thresholds.min_run, @standard.least_odds)
  for start in 0..own.size {
    invariant are_real(@registers, subject, proposals)

    size =
      copy_odds.size_to_convince(grams[start..], factors[start..], min_run, least_odds) else break
    for place in @in_order.places_of(grams[start..start + size], @figures) {
      if @registers[place.register].grain != @registers[subject].grain { continue }
      source = @figures[place.register]
      is_continuation =
        start > 0 and place.at > 0 and own[start - 1].grams == source[place.at - 1].grams
      if is_continuation { continue }

      var run = List<Pair>()
      for offset, day in own[start..] {
        invariant every pair in run {
          is_real_match(@registers[subject], @registers[place.register], pair)
        }

        other = source.get(place.at + offset) else break
        if other.grams != day.grams { break }
        if could_be_copied(day.date, other.date, is_same_shop: place.register == subject) {
          run.push(Pair { own: day, source: other })
        }
      }

      proposals.add(subject, Proposal { source: place.register, run })
    }
  }
}

// Proposes each run of the month that repeats another month's page date by date. That isn't in
// the same order if the two pages have different closed days, which are passed over here.
fn Search.propose_by_date(self, subject: Size, edit proposals: Proposals) {
  proved require subject < @registers.size, are_real(@registers, subject, proposals)
  claim are_real(@registers, subject, proposals)

  own = copy_figures.page(@figures[subject], @standard.month)
  for Page { register: source, month } in @pages_to_try(subject, own) {
    invariant are_real(@registers, subject, proposals)

    page = copy_figures.page(@figures[source], month)
    pairs = own.filter_map(day => {
      Pair { own: day, source: try page.first_where(other => other.date.day == day.date.day) }
    })

    for run in pairs.split_where(pair => pair.own.grams != pair.source.grams) {
      if run.size >= @standard.thresholds.min_run {
        proposals.add(subject, Proposal { source, run })
      }
    }
  }
}

// The possible sources that share enough with `own`, on the same dates, that a run could convince.
fn Search.pages_to_try(self, subject: Size, own: [Entry]) -> List<Page> {
  proved require subject < @registers.size
  claim every page in result { @could_be_source(subject, page.register, page.month) }

  first_day = @standard.month.first_day()
  @by_date.pages_like(own, @best_factors(subject, own), @standard.least_odds).filter(page => {
    @registers[page.register].grain == @registers[subject].grain
      and could_be_copied(first_day, page.month.first_day(), is_same_shop: page.register == subject)
  })
}

// Whether the month under review could have been copied from this page.
spec fn Search.could_be_source(self, subject: Int, source: Int, month: YearMonth) -> Bool {
  0 <= subject < @registers.size
    and 0 <= source < @registers.size
    and @registers[source].grain == @registers[subject].grain
    and if source == subject { month < @standard.month } else { month <= @standard.month }
}

// Returns may be written up at the end of a month, so within a month the dates don't show which of
// two shops copied the other.
fn could_be_copied(day: Date, source: Date, is_same_shop: Bool) -> Bool {
  claim result == (source.year_month() <= day.year_month() and (source < day or not is_same_shop))

  if is_same_shop { source < day } else { source <= day.year_month().last_day() }
}

type Proposals {
  // One for each set of the shop's rows: that with the earliest source, which is the likeliest to
  // be the original.
  by_rows: Map<List<Size>, Proposal> = Map(),
  // All those whose source is the shop itself. A recent source of its own gives higher odds, so one
  // of these may convince where the earliest source doesn't.
  from_itself: List<Proposal> = [],
  // All those that end in the same month at another shop, which they may name too.
  same_month: List<Proposal> = [],
}

fn Proposals.add(edit self, subject: Size, take proposal: Proposal) {
  claim every rows, kept in @by_rows { kept == old proposal or (old @by_rows).get(rows) == kept }
  claim every kept in @from_itself { kept == old proposal or (old @from_itself).has(kept) }
  claim every kept in @same_month {
    (kept == old proposal and kept.source != subject) or (old @same_month).has(kept)
  }

  last = proposal.run.last() else return
  if proposal.source == subject {
    @from_itself.push(proposal)
  } else if last.source.date.year_month() == last.own.date.year_month() {
    @same_month.push(proposal)
  }

  @keep(proposal)
}

fn Proposals.keep(edit self, take proposal: Proposal) {
  claim every rows, kept in @by_rows { kept == old proposal or (old @by_rows).get(rows) == kept }

  first = proposal.run.first() else return
  rows = proposal.run.map(pair => pair.own.row)
  if @by_rows.get(rows) is some(kept) and kept.run[0].source.date <= first.source.date { return }
  @by_rows[rows] = proposal
}
