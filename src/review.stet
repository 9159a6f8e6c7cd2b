// Runs every check on one month of a district's returns.
import time { YearMonth }
import ./district { District }
import ./finding { Finding }
import ./register { Register }
import ./stock
import ./stock_finding

pub data Review { month: YearMonth, findings: List<Finding> = [] }

pub fn run(district: District, month: YearMonth) -> Review {
  var review = Review { month }
  for register in district.registers { review.check_stock(register) }
  review
}

fn Review.check_stock(edit self, register: Register) {
  count = register.count else return
  short = stock.short_days(register, count, @month)
  if not short.is_empty() {
    @findings.push(stock_finding.describe(register, count, short))
  }
}
