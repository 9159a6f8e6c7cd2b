// Runs every check on one month of a district's returns.
import time { YearMonth }
import ./copies
import ./copy_finding
import ./district { District }
import ./finding { Finding }
import ./register { Register }
import ./stock
import ./stock_finding
import ./thresholds { Thresholds }
import ./uniformity { Peer }
import ./uniformity_finding

pub data Review { month: YearMonth, findings: List<Finding> = [] }

pub fn run(district: District, month: YearMonth, thresholds: Thresholds) -> Review {
  var review = Review { month }
  search = copies.Search.new(district.registers, month, thresholds)
  peers = uniformity.possible_peers(district.registers, month, thresholds)
  for at, register in district.registers {
    review.check_stock(register)
    for copied in search.copies_in(at) {
      review.findings.push(copy_finding.describe(register, copied))
    }

    review.check_uniformity(register, peers, thresholds)
  }

  review
}

fn Review.check_stock(edit self, register: Register) {
  count = register.count else return
  short = stock.short_days(register, count, @month)
  if not short.is_empty() {
    @findings.push(stock_finding.describe(register, count, short))
  }
}

fn Review.check_uniformity(edit self, register: Register, peers: [Peer], thresholds: Thresholds) {
  if uniformity.assess(register, peers, @month, thresholds) is :uniform(warning) {
    @findings.push(uniformity_finding.describe(register, warning))
  }
}
