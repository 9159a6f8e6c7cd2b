// Runs every check on one month of a district's returns, and joins what they give.
import time { Date, YearMonth }
import ./checks { Checked, are_fair, has_earlier_figures, has_returns, is_about }
import ./copies { Copied }
import ./copy_rule { Standard }
import ./district { District }
import ./finding { Finding }
import ./limits { Limit }
import ./register { Register }
import ./thresholds { Thresholds }
import ./uniformity { Peer }

pub data Review {
  month: YearMonth,
  thresholds: Thresholds,
  return_count: Size,
  shop_count: Size,  // Of those that have returns in the month.
  last_day: Date,    // Of the month's returns, which may not all be in yet.
  findings: List<Finding> = [],
  limits: List<Limit> = [],
}

spec fn has_return_on(registers: [Register], date: Date) -> Bool {
  any register in registers { register.returns.any(day => day.date == date) }
}

// It's none if the month has no returns at all, since a mistyped month mustn't look like a clean
// one.
pub fn run(district: District, month: YearMonth, thresholds: Thresholds) -> Review? {
  claim (result is not none) == any register in district.registers { has_returns(register, month) }

  // Each register has just the findings that its checks give, and all of their limits.
  claim if result is some(review) {
    every at, register in district.registers {
      spec standard = Standard(district.registers, month, thresholds)
      spec checked = check(
        register,
        copies.find(district.registers, standard)[at],
        uniformity.possible_peers(district.registers, month, thresholds),
        standard,
        review.last_day,
      )
      review.findings.filter(finding => is_about(finding, register)) == checked.findings
        and every limit in checked.limits { review.limits.has(limit) }
    }
  }

  claim if result is some(review) {
    every finding in review.findings {
      any register in district.registers { is_about(finding, register) }
    }
  }

  // No return of the month is later than the day up to which unfiled days are looked for.
  claim if result is some(review) {
    review.last_day.year_month() == month and every register in district.registers {
      every day in register.returns {
        if day.date.year_month() == month { day.date <= review.last_day }
      }
    }
  }

  // Some shop has filed on that day, so days that are still to come aren't called unfiled.
  claim if result is some(review) { has_return_on(district.registers, review.last_day) }

  // A shop with no records at all is listed too.
  claim if result is some(review) {
    every shop in district.shops_without_records {
      any limit in review.limits { limit.reason == :no_returns and limit.shop == shop }
    }
  }

  dates = dates_of_returns(district.registers, month)
  last_day = try dates.max_by(date => date)
  active = district.registers.filter_map(register => {
    if register.returns_in(month).is_empty() { none } else { register.shop }
  })

  standard = Standard(district.registers, month, thresholds)
  runs = copies.find(district.registers, standard)
  peers = uniformity.possible_peers(district.registers, month, thresholds)
  parts = List.filled_by(
    district.registers.size,
    at => check(district.registers[at], runs[at], peers, standard, last_day),
  )
  proof joining_keeps_each_part(district.registers, parts)
  unrecorded = district.shops_without_records.map(shop => checks.of_unrecorded_shop(shop))
  all_limits = parts.flat_map(part => part.limits) + unrecorded

  // Without this step, the claim about limits needs a long search.
  prove every part in parts {
    every limit in part.limits { all_limits.has(limit) }
  }

  Review {
    month,
    thresholds,
    return_count: dates.size,
    shop_count: Set.of(active).size,
    last_day,
    findings: parts.flat_map(part => part.findings),
    limits: all_limits,
  }
}

fn dates_of_returns(registers: [Register], month: YearMonth) -> List<Date> {
  claim result.is_empty() == every register in registers { not has_returns(register, month) }
  claim every date in result {
    date.year_month() == month and has_return_on(registers, date)
  }

  claim every register in registers {
    every day in register.returns {
      if day.date.year_month() == month { result.has(day.date) }
    }
  }

  var dates = List<Date>()
  for register in registers {
    dates.append(register.returns_in(month).map(day => day.date))
  }

  dates
}

proof fn joining_keeps_each_part(registers: [Register], parts: [Checked]) {
  require registers.all_distinct(register => (register.shop, register.grain))
  require parts.size <= registers.size
  require every at, part in parts {
    every finding in part.findings { is_about(finding, registers[at]) }
  }

  claim every at, register in registers {
    parts.flat_map(part => part.findings).filter(finding => is_about(finding, register))
      == if at < parts.size { parts[at].findings } else { [] }
  }

  claim every finding in parts.flat_map(part => part.findings) {
    any register in registers { is_about(finding, register) }
  }

  claim every part in parts {
    every limit in part.limits { parts.flat_map(each => each.limits).has(limit) }
  }

  if parts.size > 0 { joining_keeps_each_part(registers, parts[..parts.size - 1]) }
}

// Runs every check on one register, in which the search for copies found these `runs`.
fn check(
  register: Register,
  runs: [Copied],
  peers: [Peer],
  standard: Standard,
  last_day: Date,
) -> Checked {
  proved require peers.all_distinct(peer => (peer.shop, peer.grain))
  claim are_fair(result.findings, register, standard.month)

  // A shop that has nothing earlier to be compared with never passes as checked for copying.
  claim if has_returns(register, standard.month)
      and not has_earlier_figures(register, standard.month) {
    any limit in result.limits {
      limit.reason is :too_few_figures | :no_earlier_month and limits.is_about(limit, register)
    }
  }

  spec of_counts = checks.of_counts(register, standard.month, standard.thresholds.allowance)
  spec of_returns = checks.of_returns(register, standard.month, last_day)
  claim if has_returns(register, standard.month) {
    spec of_stock = checks.of_stock(register, standard.month)
    spec of_copies = checks.of_copies(register, runs, standard)
    spec of_uniformity = checks.of_uniformity(register, peers, standard.month, standard.thresholds)
    result.findings
        == of_counts.findings + of_stock.findings + of_copies.findings + of_uniformity.findings
      and result.limits
        == of_counts.limits
          + of_returns.limits
          + of_stock.limits
          + of_copies.limits
          + of_uniformity.limits
  } else {
    result.findings == of_counts.findings and result.limits == of_counts.limits + of_returns.limits
  }

  Standard { month, thresholds, .. } = standard
  var checked = checks.of_counts(register, month, thresholds.allowance)
  checked.add(checks.of_returns(register, month, last_day))
  if register.returns_in(month).is_empty() { return checked }

  checked.add(checks.of_stock(register, month))
  checked.add(checks.of_copies(register, runs, standard))
  checked.add(checks.of_uniformity(register, peers, month, thresholds))
  checked
}
