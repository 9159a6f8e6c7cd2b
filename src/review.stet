// Runs every check on one month of a district's returns.
import time { Date, YearMonth }
import ./copies
import ./copy_finding
import ./district { District }
import ./finding { Finding }
import ./gaps { Gap }
import ./register { Register }
import ./stock
import ./stock_finding
import ./thresholds { Thresholds }
import ./uniformity { Peer }
import ./uniformity_finding

pub data Review {
  month: YearMonth,
  thresholds: Thresholds,
  return_count: Size,
  shop_count: Size,  // Of those that have returns in the month.
  last_day: Date,    // Of the month's returns, which may not all be in yet.
  findings: List<Finding> = [],
  gaps: List<Gap> = [],
}

// It's none if the month has no returns at all, since a mistyped month mustn't look like a clean
// one.
pub fn run(district: District, month: YearMonth, thresholds: Thresholds) -> Review? {
  dates = district.registers.flat_map(register => register.returns_in(month).map(day => day.date))
  last_day = try dates.max_by(date => date)
  active = district.registers.filter_map(register => {
    if register.returns_in(month).is_empty() { none } else { register.shop }
  })

  var review = Review {
    month,
    thresholds,
    return_count: dates.size,
    shop_count: Set.of(active).size,
    last_day,
  }

  search = copies.Search.new(district.registers, month, thresholds)
  peers = uniformity.possible_peers(district.registers, month, thresholds)
  for at, register in district.registers {
    if register.returns_in(month).is_empty() {
      review.gaps.push(gaps.of(register, :no_returns))
      continue
    }

    review.gaps.append(gaps.in_returns(register, month, last_day))
    review.check_stock(register)
    review.check_copies(register, search, at)
    review.check_uniformity(register, peers)
  }

  for shop in district.shops_without_records {
    review.gaps.push(Gap { reason: :no_returns, grain: "any grain", subject: shop })
  }

  review
}

fn Review.check_stock(edit self, register: Register) {
  count = register.count else {
    @gaps.push(gaps.of(register, :no_count))
    return
  }

  if register.returns_in(@month).any(day => day.date < count.date) {
    @gaps.push(gaps.of(register, :late_count, "{count.date}"))
  }

  short = stock.short_days(register, count, @month)
  if not short.is_empty() {
    @findings.push(stock_finding.describe(register, count, short))
  }
}

fn Review.check_copies(edit self, register: Register, search: copies.Search, at: Size) {
  if not search.can_check(at) { @gaps.push(gaps.of(register, :too_few_figures)) }
  for copied in search.copies_in(at) { @findings.push(copy_finding.describe(register, copied)) }
}

fn Review.check_uniformity(edit self, register: Register, peers: [Peer]) {
  proved require peers.all_distinct(peer => (peer.shop, peer.grain))

  match uniformity.assess(register, peers, @month, @thresholds) {
    :usual => {}
    :uniform(warning) => @findings.push(uniformity_finding.describe(register, warning))
    :too_few_days => @gaps.push(gaps.of(register, :too_few_days))
    :mostly_standard => @gaps.push(gaps.of(register, :mostly_standard))
    :too_few_peers => @gaps.push(gaps.of(register, :too_few_peers))
  }
}
