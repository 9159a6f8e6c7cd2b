// The checks on one register. Each turns what its rule says into findings and limits, and no limit
// is decided anywhere else.
import time { Date, YearMonth }
import ./book { Comparison }
import ./copies { Copied }
import ./copy_finding
import ./copy_rule { Standard }
import ./count_finding
import ./finding { Finding, cite }
import ./limits { Limit }
import ./register { Register }
import ./stock
import ./stock_finding
import ./thresholds { Thresholds }
import ./uniformity { Peer }
import ./uniformity_finding

// What the checks found in one register, and what they couldn't cover.
pub data Checked { findings: List<Finding> = [], limits: List<Limit> = [] }

pub fn Checked.add(edit self, take other: Checked) {
  claim @findings == old @findings + (old other).findings,
    @limits == old @limits + (old other).limits

  @findings.append(other.findings)
  @limits.append(other.limits)
}

pub spec fn is_about(finding: Finding, register: Register) -> Bool {
  finding.shop == register.shop and finding.grain == register.grain
}

// Each finding names this register and has innocent explanations. With no returns, only a count can
// give one.
pub spec fn are_fair(findings: [Finding], register: Register, month: YearMonth) -> Bool {
  every finding in findings {
    is_about(finding, register)
      and finding.explanations.size > 0
      and (finding.kind.is_about_count or has_returns(register, month))
  }
}

pub spec fn has_returns(register: Register, month: YearMonth) -> Bool {
  any day in register.returns { day.date.year_month() == month }
}

pub spec fn has_earlier_figures(register: Register, month: YearMonth) -> Bool {
  any day in register.returns { day.date.year_month() < month and day.grams > 0 }
}

// The limit for a shop that has no register at all.
pub fn of_unrecorded_shop(shop: Str) -> Limit {
  Limit { reason: :no_returns, shop, grain: "any grain" }
}

// Sets a register's returns against its calendar, up to `last_day` of the month. This gives only
// limits.
pub fn of_returns(register: Register, month: YearMonth, last_day: Date) -> Checked {
  claim result.findings.is_empty()
  claim if has_returns(register, month) {
    result.limits == calendar_limits(register, month, last_day)
  } else {
    result.limits == [limits.of(register, :no_returns)]
  }

  if register.returns_in(month).is_empty() {
    return Checked { limits: [limits.of(register, :no_returns)] }
  }

  Checked { limits: calendar_limits(register, month, last_day) }
}

// Where a register's returns and its calendar disagree.
fn calendar_limits(register: Register, month: YearMonth, last_day: Date) -> List<Limit> {
  claim every limit in result { limits.is_about(limit, register) }
  claim result.any(limit => limit.reason == :unfiled_days)
    == any date in month.first_day().through(last_day) {
      register.calendar.is_open(date) and not register.returns.any(day => day.date == date)
    }

  claim result.any(limit => limit.reason == :issued_while_closed)
    == any day in register.returns_in(month) {
      day.grams > 0 and not register.calendar.is_open(day.date)
    }

  unfiled = register.unfiled_days(month.first_day(), last_day)

  // Without this step, the claim about unfiled days needs a long search.
  prove if not unfiled.is_empty() {
    unfiled.has(unfiled[0]) and month.first_day().through(last_day).has(unfiled[0])
  }

  while_closed = register.returns_in(month)
    .filter(day => day.grams > 0 and not register.calendar.is_open(day.date))

  var listed = List<Limit>()
  if not unfiled.is_empty() {
    listed.push(limits.of(register, :unfiled_days, unfiled.size.with_noun("day", "days")))
  }

  if not while_closed.is_empty() {
    listed.push(limits.of(register, :issued_while_closed, cite(:returns, while_closed)))
  }

  listed
}

pub fn of_counts(register: Register, month: YearMonth, rate: book.Rate) -> Checked {
  spec judged = book.comparisons(register, month, rate).map(it => of_count(register, it))
  claim are_fair(result.findings, register, month)
  claim result.findings == judged.flat_map(part => part.findings)
  claim result.limits == judged.flat_map(part => part.limits)

  parts = book.comparisons(register, month, rate).map(it => of_count(register, it))
  Checked {
    findings: parts.flat_map(part => part.findings),
    limits: parts.flat_map(part => part.limits),
  }
}

fn of_count(register: Register, comparison: Comparison) -> Checked {
  // A difference is reported just once, and an exact match isn't mentioned.
  claim result.findings.size + result.limits.size
    == if comparison.verdict == :exact { 0 } else { 1 }
  claim (result.findings.size == 1) == (comparison.verdict is :missing | :surplus)
  claim every finding in result.findings { finding == count_finding.describe(register, comparison) }
  claim every limit in result.limits {
    limits.is_about(limit, register) and limit.detail == count_finding.detail(comparison)
  }

  detail = count_finding.detail(comparison)
  match comparison.verdict {
    :exact => Checked {}
    :within_allowance => Checked { limits: [limits.of(register, :within_allowance, detail)] }
    :may_be_unfiled => Checked { limits: [limits.of(register, :may_be_unfiled, detail)] }
    :missing | :surplus => Checked { findings: [count_finding.describe(register, comparison)] }
  }
}

pub fn of_stock(register: Register, month: YearMonth) -> Checked {
  claim are_fair(result.findings, register, month)
  claim result.findings == shortfalls(register, month),
    result.limits == stock_limits(register, month)

  Checked { findings: shortfalls(register, month), limits: stock_limits(register, month) }
}

// A finding for each count that has short days resting on it, in order of date.
fn shortfalls(register: Register, month: YearMonth) -> List<Finding> {
  spec all_short = stock.short_days(register, month)
  spec cited =
    register.counts.filter(count => stock.resting_on(register, count, all_short).size > 0)
  claim are_fair(result, register, month)
  claim result.size == cited.size
  claim every at, count in cited {
    result[at]
      == stock_finding.describe(register, count, stock.resting_on(register, count, all_short))
  }

  short = stock.short_days(register, month)
  var findings = List<Finding>()
  for count in register.counts {
    own = stock.resting_on(register, count, short)
    if own.is_empty() { continue }

    prove own.has(own[0]) and has_returns(register, month)
    prove every day in own { short.has(day) and register.count_for(day.date) == count }
    findings.push(stock_finding.describe(register, count, own))
  }

  findings
}

fn stock_limits(register: Register, month: YearMonth) -> List<Limit> {
  // Every return of the month is checked, or a limit says why not.
  claim every day in register.returns {
    if day.date.year_month() == month and register.count_for(day.date) is none {
      any limit in result {
        limit.reason is :no_count | :late_count and limits.is_about(limit, register)
      }
    }
  }

  claim every limit in result { limits.is_about(limit, register) }

  // Stock is passed as fully checked just when it rests on a count and a return for every open day
  // from then until the month.
  claim result.is_empty()
    == (register.counts.first() is some(earliest)
      and not register.returns.any(
        day => day.date.year_month() == month and day.date < earliest.date
      )
      and (register.count_for(month.first_day()) is not some(opening) or every date: Date {
        if opening.date <= date < month.first_day() and register.calendar.is_open(date) {
          register.returns.any(day => day.date == date)
        }
      }))

  earliest = register.counts.first() else return [limits.of(register, :no_count)]
  var listed = List<Limit>()
  if register.returns_in(month).any(day => day.date < earliest.date) {
    listed.push(limits.of(register, :late_count, "{earliest.date}"))
  }

  // Whatever was issued on these days is still in stock on paper, and can hide a shortfall.
  opening = register.count_for(month.first_day()) else return listed
  unfiled =
    register.unfiled_days(opening.date, month.first_day()).filter(date => date < month.first_day())
  if unfiled.first() is some(first) {
    detail = "{unfiled.size.with_noun("day", "days")} from {first}"
    listed.push(limits.of(register, :unfiled_since_count, detail))
  }

  listed
}

// Reports the `runs` that the search of the whole district found in this register.
pub fn of_copies(register: Register, runs: [Copied], standard: Standard) -> Checked {
  proved require has_returns(register, standard.month)
  claim are_fair(result.findings, register, standard.month)
  claim result.findings.size == runs.size, result.limits == copy_limits(register, standard)
  claim every index, copied in runs {
    result.findings[index]
      == copy_finding.describe(register, copied, standard.thresholds.round_batch)
  }

  Checked {
    findings: runs.map(
      copied => copy_finding.describe(register, copied, standard.thresholds.round_batch)
    ),
    limits: copy_limits(register, standard),
  }
}

// Why copying may be missed, if it may. Only the first reason is given.
fn copy_limits(register: Register, standard: Standard) -> List<Limit> {
  claim if not copy_rule.can_check(register, standard) {
    result == [limits.of(register, :too_few_figures)]
  } else if has_earlier_figures(register, standard.month) {
    result.is_empty()
  } else {
    result == [limits.of(register, :no_earlier_month)]
  }

  first_day = standard.month.first_day()
  if not copy_rule.can_check(register, standard) {
    [limits.of(register, :too_few_figures)]
  } else if not register.returns.any(day => day.date < first_day and day.grams > 0) {
    [limits.of(register, :no_earlier_month)]
  } else {
    []
  }
}

pub fn of_uniformity(
  register: Register,
  peers: [Peer],
  month: YearMonth,
  thresholds: Thresholds,
) -> Checked {
  proved require peers.all_distinct(peer => (peer.shop, peer.grain))
  spec outcome = uniformity.assess(register, peers, month, thresholds)
  claim are_fair(result.findings, register, month)
  claim if outcome is :uniform(warning) {
    result.findings == [uniformity_finding.describe(register, warning)]
  } else {
    result.findings.is_empty()
  }

  claim match outcome {
    :usual | :uniform(_) => result.limits.is_empty()
    :too_few_days => result.limits == [limits.of(register, :too_few_days)]
    :too_few_ordinary => result.limits == [limits.of(register, :too_few_ordinary)]
    :too_few_peers => result.limits == [limits.of(register, :too_few_peers)]
  }

  match uniformity.assess(register, peers, month, thresholds) {
    :usual => Checked {}
    :uniform(warning) => Checked { findings: [uniformity_finding.describe(register, warning)] }
    :too_few_days => Checked { limits: [limits.of(register, :too_few_days)] }
    :too_few_ordinary => Checked { limits: [limits.of(register, :too_few_ordinary)] }
    :too_few_peers => Checked { limits: [limits.of(register, :too_few_peers)] }
  }
}
