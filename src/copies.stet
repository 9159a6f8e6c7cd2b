// Decides which copied runs are reported for each register, out of those that the search proposes.
import ./copy_figures { Pair }
import ./copy_rule { Standard, Verdict }
import ./copy_search { Earliest, Proposal, Search, is_real, is_real_match }
import ./evidence { is_fair_evidence }
import ./register { Register }

pub data Copied { source_shop: Text, run: List<Pair>, verdict: Verdict }

// Why a run may name a shop.
type Grounds =
  | own_odds     // It's too unlikely, going by the shop's own figures.
  | source_odds  // It's within the month and names the source. Either of them may have copied.

// A run that's enough to name a shop, unless a stronger one takes its days.
type Lead { proposal: Proposal, grounds: Grounds }

// The run has enough different figures that aren't round or from closed days, and one in the month.
pub spec fn has_enough_figures(own: Register, copied: Copied, standard: Standard) -> Bool {
  counted = copied.verdict.counted
  Set.of(counted.map(pair => pair.own.grams)).size >= standard.thresholds.min_run
    and counted.any(pair => pair.own.date.year_month() == standard.month)
    and every pair in counted {
      copied.run.has(pair) and is_fair_evidence(own, pair.own, standard.thresholds.round_batch)
    }
}

// Every figure of the run is a real match with the shop that's named as its source.
pub spec fn has_real_source(registers: [Register], own: Register, copied: Copied) -> Bool {
  any source in registers {
    source.shop == copied.source_shop
      and every pair in copied.run { is_real_match(own, source, pair) }
  }
}

spec fn are_real_leads(registers: [Register], leads: [List<Lead>]) -> Bool {
  every subject, own in leads {
    every lead in own { is_real(registers, subject, lead.proposal) }
  }
}

// For each register, the runs that look copied, in order of date. No return is in two of them.
pub fn find(registers: [Register], standard: Standard) -> List<List<Copied>> {
  proved require registers.all_distinct(register => (register.shop, register.grain))
  claim result.size == registers.size
  claim every at, own in registers {
    every copied in result[at] {
      has_real_source(registers, own, copied) and has_enough_figures(own, copied, standard)
    }
  }

  search = Search(registers, standard)
  leads = find_leads(search)
  List.filled_by(registers.size, subject => pick_runs(search, subject, leads[subject]))
}

// Each register's own convincing runs, and then its side of the matches that name another shop.
fn find_leads(search: Search) -> List<List<Lead>> {
  claim result.size == search.registers.size, are_real_leads(search.registers, result)

  var leads = List<List<Lead>>(), other_sides = List.filled(search.registers.size, Earliest {})
  for subject in 0..search.registers.size {
    invariant leads.size == subject, are_real_leads(search.registers, leads)
    invariant every at, kept in other_sides {
      every _, proposal in kept.by_rows { is_real(search.registers, at, proposal) }
    }

    proposals = search.propose(subject)
    leads.push(
      strongest_first(search, subject, proposals.earliest.by_rows.values(), :own_odds)
        + strongest_first(search, subject, proposals.from_itself, :own_odds)
    )

    for proposal in proposals.same_month {
      if other_side(search, subject, proposal) is some(theirs) {
        other_sides[proposal.source].offer(theirs)
      }
    }
  }

  for subject, kept in other_sides {
    leads[subject].append(strongest_first(search, subject, kept.by_rows.values(), :source_odds))
  }

  leads
}

// If a match names the subject, the part of it that's within the month, as the source has it.
fn other_side(search: Search, subject: Size, proposal: Proposal) -> Proposal? {
  proved require is_real(search.registers, subject, proposal), proposal.source != subject
  claim if result is some(theirs) { is_real(search.registers, proposal.source, theirs) }

  // Where a figure repeats an earlier month's, the dates show who copied, so that isn't weighed.
  run = proposal.run.filter(pair => pair.own.date.year_month() == pair.source.date.year_month())
  if judge(search, subject, run, :own_odds) is none { return none }

  reversed = run
    .filter(pair => pair.own.date.year_month() == search.standard.month)
    .map(pair => Pair { own: pair.source, source: pair.own })
  Proposal { source: subject, run: reversed }
}

// Those of the proposals that convince on these grounds.
fn strongest_first(
  search: Search,
  subject: Size,
  proposals: [Proposal],
  grounds: Grounds,
) -> List<Lead> {
  claim every lead in result { proposals.has(lead.proposal) }

  var convincing = proposals.filter_map(proposal => {
    verdict = try judge(search, subject, proposal.run, grounds)
    (proposal, verdict.odds)
  })

  convincing.sort_by(((_, odds)) => -odds)
  convincing.map(((proposal, _)) => Lead { proposal, grounds })
}

// The first lead keeps its days. A later one has to convince without them.
fn pick_runs(search: Search, subject: Size, leads: [Lead]) -> List<Copied> {
  proved require subject < search.registers.size
  proved require every lead in leads { is_real(search.registers, subject, lead.proposal) }
  spec own = search.registers[subject]
  claim every copied in result { has_real_source(search.registers, own, copied) }
  claim every copied in result { has_enough_figures(own, copied, search.standard) }

  var copies = List<Copied>()
  for Lead { proposal, grounds } in leads {
    invariant every copied in copies { has_enough_figures(own, copied, search.standard) }

    run = proposal.run.filter(pair => {
      not copies.any(earlier => earlier.run.any(taken => taken.own == pair.own))
    })

    verdict = judge(search, subject, run, grounds) else continue
    copies.push(Copied { source_shop: search.registers[proposal.source].shop, run, verdict })
  }

  copies.sorted_by(found => found.run[0].own.date)
}

fn judge(search: Search, subject: Size, run: [Pair], grounds: Grounds) -> Verdict? {
  register = search.registers[subject]
  recent = search.recent(subject)
  match grounds {
    :own_odds => copy_rule.judge(register, recent, run, search.standard)
    :source_odds => copy_rule.judge_figures(register, recent, run, search.standard)
  }
}
