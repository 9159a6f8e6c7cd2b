// Runs every check on one month of a district's returns.
import time { Date, YearMonth }
import ./book { Comparison }
import ./copies { Copied }
import ./copy_finding
import ./copy_rule { Standard }
import ./count_finding
import ./district { District }
import ./finding { Finding }
import ./limits { Limit }
import ./register { Register }
import ./stock
import ./stock_finding
import ./thresholds { Thresholds }
import ./uniformity { Peer }
import ./uniformity_finding

pub data Review {
  month: YearMonth,
  thresholds: Thresholds,
  return_count: Size,
  shop_count: Size,  // Of those that have returns in the month.
  last_day: Date,    // Of the month's returns, which may not all be in yet.
  findings: List<Finding> = [],
  limits: List<Limit> = [],
}

// What the checks found in one register, and what they couldn't cover.
data Checked { findings: List<Finding> = [], limits: List<Limit> = [] }

spec fn is_about(finding: Finding, register: Register) -> Bool {
  finding.shop == register.shop and finding.grain == register.grain
}

// Each finding names this register and has innocent explanations. With no returns, only a count can
// give one.
spec fn are_fair(findings: [Finding], register: Register, month: YearMonth) -> Bool {
  every finding in findings {
    is_about(finding, register)
      and finding.explanations.size > 0
      and (finding.kind is :missing | :surplus or has_returns(register, month))
  }
}

spec fn has_returns(register: Register, month: YearMonth) -> Bool {
  any day in register.returns { day.date.year_month() == month }
}

spec fn has_earlier_figures(register: Register, month: YearMonth) -> Bool {
  any day in register.returns { day.date.year_month() < month and day.grams > 0 }
}

spec fn has_return_on(registers: [Register], date: Date) -> Bool {
  any register in registers { register.returns.any(day => day.date == date) }
}

// It's none if the month has no returns at all, since a mistyped month mustn't look like a clean
// one.
pub fn run(district: District, month: YearMonth, thresholds: Thresholds) -> Review? {
  claim (result is not none) == any register in district.registers { has_returns(register, month) }

  // Each register has just the findings that its checks give, and all of their limits.
  claim if result is some(review) {
    every at, register in district.registers {
      spec in_district = Standard(district.registers, month, thresholds)
      spec checked = check(
        register,
        copies.find(district.registers, in_district)[at],
        uniformity.possible_peers(district.registers, month, thresholds),
        in_district,
        review.last_day,
      )
      review.findings.filter(finding => is_about(finding, register)) == checked.findings
        and every limit in checked.limits { review.limits.has(limit) }
    }
  }

  claim if result is some(review) {
    every finding in review.findings {
      any register in district.registers { is_about(finding, register) }
    }
  }

  // No return of the month is later than the day up to which unfiled days are looked for.
  claim if result is some(review) {
    review.last_day.year_month() == month and every register in district.registers {
      every day in register.returns {
        if day.date.year_month() == month { day.date <= review.last_day }
      }
    }
  }

  // Some shop has filed on that day, so days that are still to come aren't called unfiled.
  claim if result is some(review) { has_return_on(district.registers, review.last_day) }

  // A shop with no records at all is listed too.
  claim if result is some(review) {
    every shop in district.shops_without_records {
      any limit in review.limits { limit.reason == :no_returns and limit.shop == shop }
    }
  }

  dates = dates_of_returns(district.registers, month)
  last_day = try dates.max_by(date => date)
  active = district.registers.filter_map(register => {
    if register.returns_in(month).is_empty() { none } else { register.shop }
  })

  standard = Standard(district.registers, month, thresholds)
  runs = copies.find(district.registers, standard)
  peers = uniformity.possible_peers(district.registers, month, thresholds)
  parts = List.filled_by(
    district.registers.size,
    at => check(district.registers[at], runs[at], peers, standard, last_day),
  )
  proof joining_keeps_each_part(district.registers, parts)
  unrecorded = district.shops_without_records.map(shop => {
    Limit { reason: :no_returns, shop, grain: "any grain" }
  })

  all_limits = parts.flat_map(part => part.limits) + unrecorded

  // Without this step, the claim about limits needs a long search.
  prove every part in parts {
    every limit in part.limits { all_limits.has(limit) }
  }

  Review {
    month,
    thresholds,
    return_count: dates.size,
    shop_count: Set.of(active).size,
    last_day,
    findings: parts.flat_map(part => part.findings),
    limits: all_limits,
  }
}

fn dates_of_returns(registers: [Register], month: YearMonth) -> List<Date> {
  claim result.is_empty() == every register in registers { not has_returns(register, month) }
  claim every date in result {
    date.year_month() == month and has_return_on(registers, date)
  }

  claim every register in registers {
    every day in register.returns {
      if day.date.year_month() == month { result.has(day.date) }
    }
  }

  var dates = List<Date>()
  for register in registers {
    dates.append(register.returns_in(month).map(day => day.date))
  }

  dates
}

proof fn joining_keeps_each_part(registers: [Register], parts: [Checked]) {
  require registers.all_distinct(register => (register.shop, register.grain))
  require parts.size <= registers.size
  require every at, part in parts {
    every finding in part.findings { is_about(finding, registers[at]) }
  }

  claim every at, register in registers {
    parts.flat_map(part => part.findings).filter(finding => is_about(finding, register))
      == if at < parts.size { parts[at].findings } else { [] }
  }

  claim every finding in parts.flat_map(part => part.findings) {
    any register in registers { is_about(finding, register) }
  }

  claim every part in parts {
    every limit in part.limits { parts.flat_map(each => each.limits).has(limit) }
  }

  if parts.size > 0 { joining_keeps_each_part(registers, parts[..parts.size - 1]) }
}

// Runs the four checks on one register, in which the search for copies found these `runs`.
fn check(
  register: Register,
  runs: [Copied],
  peers: [Peer],
  standard: Standard,
  last_day: Date,
) -> Checked {
  proved require peers.all_distinct(peer => (peer.shop, peer.grain))
  spec month = standard.month
  spec thresholds = standard.thresholds
  spec counted = check_counts(register, month, thresholds.allowance)
  claim are_fair(result.findings, register, month)

  // A shop that has nothing earlier to be compared with never passes as checked for copying.
  claim if has_returns(register, month) and not has_earlier_figures(register, month) {
    any limit in result.limits {
      limit.reason is :too_few_figures | :no_earlier_month and limits.is_about(limit, register)
    }
  }

  claim if has_returns(register, month) {
    spec first = check_stock(register, month)
    spec second = check_copies(register, runs, standard)
    spec third = check_uniformity(register, peers, month, thresholds)
    result.findings == counted.findings + first.findings + second.findings + third.findings
      and result.limits
        == counted.limits
          + limits.in_returns(register, month, last_day)
          + first.limits
          + second.limits
          + third.limits
  } else {
    result.findings == counted.findings
      and result.limits == counted.limits + [limits.of(register, :no_returns)]
  }

  of_counts = check_counts(register, standard.month, standard.thresholds.allowance)
  if register.returns_in(standard.month).is_empty() {
    return Checked { ..of_counts, limits: of_counts.limits + [limits.of(register, :no_returns)] }
  }

  of_stock = check_stock(register, standard.month)
  of_copies = check_copies(register, runs, standard)
  of_spread = check_uniformity(register, peers, standard.month, standard.thresholds)
  Checked {
    findings: of_counts.findings + of_stock.findings + of_copies.findings + of_spread.findings,
    limits: of_counts.limits
      + limits.in_returns(register, standard.month, last_day)
      + of_stock.limits
      + of_copies.limits
      + of_spread.limits,
  }
}

fn check_counts(register: Register, month: YearMonth, rate: book.Rate) -> Checked {
  spec judged = book.comparisons(register, month, rate).map(it => check_count(register, it))
  claim are_fair(result.findings, register, month)
  claim result.findings == judged.flat_map(part => part.findings)
  claim result.limits == judged.flat_map(part => part.limits)

  parts = book.comparisons(register, month, rate).map(it => check_count(register, it))
  Checked {
    findings: parts.flat_map(part => part.findings),
    limits: parts.flat_map(part => part.limits),
  }
}

fn check_count(register: Register, comparison: Comparison) -> Checked {
  // A difference is reported just once, and an exact match isn't mentioned.
  claim result.findings.size + result.limits.size
    == if comparison.verdict == :exact { 0 } else { 1 }
  claim (result.findings.size == 1) == (comparison.verdict is :missing | :surplus)
  claim every finding in result.findings { finding == count_finding.describe(register, comparison) }
  claim every limit in result.limits {
    limits.is_about(limit, register) and limit.detail == count_finding.detail(comparison)
  }

  detail = count_finding.detail(comparison)
  match comparison.verdict {
    :exact => Checked {}
    :within_allowance => Checked { limits: [limits.of(register, :within_allowance, detail)] }
    :may_be_unfiled => Checked { limits: [limits.of(register, :may_be_unfiled, detail)] }
    :missing | :surplus => Checked { findings: [count_finding.describe(register, comparison)] }
  }
}

fn check_stock(register: Register, month: YearMonth) -> Checked {
  claim are_fair(result.findings, register, month)
  claim result.findings == shortfalls(register, month)

  // Every return of the month is checked, or a limit says why not.
  claim every day in register.returns {
    if day.date.year_month() == month and register.count_for(day.date) is none {
      any limit in result.limits {
        limit.reason is :no_count | :late_count and limits.is_about(limit, register)
      }
    }
  }

  claim every limit in result.limits { limits.is_about(limit, register) }

  // Stock is passed as fully checked just when it rests on a count and a return for every open day
  // from then until the month.
  claim result.limits.is_empty()
    == (register.counts.first() is some(earliest)
      and not register.returns.any(
        day => day.date.year_month() == month and day.date < earliest.date
      )
      and (register.count_for(month.first_day()) is not some(opening) or every date: Date {
        if opening.date <= date < month.first_day() and register.calendar.is_open(date) {
          register.returns.any(day => day.date == date)
        }
      }))

  earliest = register.counts.first()
    else return Checked { limits: [limits.of(register, :no_count)] }
  var checked = Checked { findings: shortfalls(register, month) }
  if register.returns_in(month).any(day => day.date < earliest.date) {
    checked.limits.push(limits.of(register, :late_count, "{earliest.date}"))
  }

  // Whatever was issued on these days is still in stock on paper, and can hide a shortfall.
  opening = register.count_for(month.first_day()) else return checked
  unfiled =
    register.unfiled_days(opening.date, month.first_day()).filter(date => date < month.first_day())
  if unfiled.first() is some(first) {
    detail = "{unfiled.size.with_noun("day", "days")} from {first}"
    checked.limits.push(limits.of(register, :unfiled_since_count, detail))
  }

  checked
}

// A finding for each count that has short days resting on it, in order of date.
fn shortfalls(register: Register, month: YearMonth) -> List<Finding> {
  spec all_short = stock.short_days(register, month)
  spec cited =
    register.counts.filter(count => stock.resting_on(register, count, all_short).size > 0)
  claim are_fair(result, register, month)
  claim result.size == cited.size
  claim every at, count in cited {
    result[at]
      == stock_finding.describe(register, count, stock.resting_on(register, count, all_short))
  }

  short = stock.short_days(register, month)
  var findings = List<Finding>()
  for count in register.counts {
    own = stock.resting_on(register, count, short)
    if own.is_empty() { continue }

    prove own.has(own[0]) and has_returns(register, month)
    prove every day in own { short.has(day) and register.count_for(day.date) == count }
    findings.push(stock_finding.describe(register, count, own))
  }

  findings
}

fn check_copies(register: Register, runs: [Copied], standard: Standard) -> Checked {
  proved require has_returns(register, standard.month)
  claim are_fair(result.findings, register, standard.month)
  claim result.findings.size == runs.size
  claim every index, copied in runs {
    result.findings[index] == copy_finding.describe(register, copied)
  }

  claim if not copy_rule.can_check(register, standard) {
    result.limits == [limits.of(register, :too_few_figures)]
  } else if has_earlier_figures(register, standard.month) {
    result.limits.is_empty()
  } else {
    result.limits == [limits.of(register, :no_earlier_month)]
  }

  findings = runs.map(copied => copy_finding.describe(register, copied))
  if not copy_rule.can_check(register, standard) {
    return Checked { findings, limits: [limits.of(register, :too_few_figures)] }
  }

  if not register.returns.any(day => day.date < standard.month.first_day() and day.grams > 0) {
    return Checked { findings, limits: [limits.of(register, :no_earlier_month)] }
  }

  Checked { findings }
}

fn check_uniformity(
  register: Register,
  peers: [Peer],
  month: YearMonth,
  thresholds: Thresholds,
) -> Checked {
  proved require peers.all_distinct(peer => (peer.shop, peer.grain))
  spec outcome = uniformity.assess(register, peers, month, thresholds)
  claim are_fair(result.findings, register, month)
  claim if outcome is :uniform(warning) {
    result.findings == [uniformity_finding.describe(register, warning)]
  } else {
    result.findings.is_empty()
  }

  claim match outcome {
    :usual | :uniform(_) => result.limits.is_empty()
    :too_few_days => result.limits == [limits.of(register, :too_few_days)]
    :too_few_ordinary => result.limits == [limits.of(register, :too_few_ordinary)]
    :too_few_peers => result.limits == [limits.of(register, :too_few_peers)]
  }

  match uniformity.assess(register, peers, month, thresholds) {
    :usual => Checked {}
    :uniform(warning) => Checked { findings: [uniformity_finding.describe(register, warning)] }
    :too_few_days => Checked { limits: [limits.of(register, :too_few_days)] }
    :too_few_ordinary => Checked { limits: [limits.of(register, :too_few_ordinary)] }
    :too_few_peers => Checked { limits: [limits.of(register, :too_few_peers)] }
  }
}
