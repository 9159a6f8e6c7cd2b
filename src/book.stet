// Sets each stock count against the book: what the previous count and the records say it should be.
import time { Date, YearMonth }
import ./grams { Grams, Total }
import ./register { Entry, Register }
import ./stock

// A day with no return is allowed the largest return from this many days before the count.
const days_looked_back = 60

// Grams for each kilogram that a shop had, for spillage and scales.
pub type Rate = Int where 0 <= it <= 1000

pub type Verdict =
  | exact
  | within_allowance
  | may_be_unfiled  // A loss beyond the allowance, which days with no return may explain.
  | missing
  | surplus

pub data Comparison {
  previous: Entry,
  count: Entry,
  delivered: Total,
  issued: Total,
  book: Total,  // It may be below zero.
  allowance: Total,
  unfiled_days: Size,  // The open days in the book's span that have no return.
  verdict: Verdict,
}

// How far the count is under the book. It's negative for a surplus.
pub fn Comparison.loss(self) -> Total { @book - @count.grams }

// The weight of the entries from the day of one count through the day before the next.
spec fn weight_between(entries: [Entry], previous: Entry, count: Entry) -> Int {
  entries.sum(entry => if previous.date <= entry.date < count.date { entry.grams } else { 0 })
}

// The counts that the month judges, in order of date, each with the count before it.
pub fn comparisons(register: Register, month: YearMonth, rate: Rate) -> List<Comparison> {
  claim result.size == judged(register, month).size
  claim every at, pair in judged(register, month) {
    result[at] == compare(register, pair.0, pair.1, rate)
  }

  judged(register, month).map(((previous, count)) => compare(register, previous, count, rate))
}

// A count is as of the start of its day, so the one on April 1 closes March.
spec fn is_judged_in(month: YearMonth, count: Entry) -> Bool {
  count.date.plus_days(-1) is some(day) and day.year_month() == month
}

fn judged(register: Register, month: YearMonth) -> List<(Entry, Entry)> {
  spec counts = register.counts
  claim every at in 1..counts.size {
    if is_judged_in(month, counts[at]) { result.has((counts[at - 1], counts[at])) }
  }

  claim every pair in result {
    is_judged_in(month, pair.1)
      and any at in 1..counts.size { pair == (counts[at - 1], counts[at]) }
  }

  // They're in order, so none is judged twice.
  claim every at in 1..result.size { result[at - 1].1.date < result[at].1.date }

  var pairs = List<(Entry, Entry)>()
  for at in 1..register.counts.size {
    invariant every pair in pairs { pair.1.date <= counts[at - 1].date }

    count = register.counts[at]
    if day_before(count).year_month() == month { pairs.push((register.counts[at - 1], count)) }
  }

  pairs
}

fn day_before(count: Entry) -> Date {
  claim time.days_between(result, count.date) == 1

  count.date.plus_days(-1) else panic("there's an earlier count")
}

fn compare(register: Register, previous: Entry, count: Entry, rate: Rate) -> Comparison {
  claim result.previous == previous, result.count == count
  claim result.delivered == weight_between(register.deliveries, previous, count)
  claim result.issued == weight_between(register.returns, previous, count)
  claim result.book == previous.grams + result.delivered - result.issued
  claim 0 <= (previous.grams + result.delivered) * rate - result.allowance * 1000 < 1000
  claim result.unfiled_days == register.unfiled_days(previous.date, day_before(count)).size

  claim (result.verdict == :exact) == (count.grams == result.book)
  claim (result.verdict == :surplus) == (count.grams > result.book + result.allowance)
  claim (result.verdict is :missing | :may_be_unfiled)
    == (count.grams < result.book - result.allowance)
  claim (result.verdict == :missing)
    == (result.book - count.grams
      > result.allowance + result.unfiled_days * largest_return(register, count))

  // A loss is only ever excused by what the shop issued in the 60 days before the count.
  claim if result.verdict == :may_be_unfiled {
    any day in register.returns {
      1 <= time.days_between(day.date, count.date) <= 60
        and result.book - count.grams <= result.allowance + result.unfiled_days * day.grams
    }
  }

  last_day = day_before(count)
  delivered = stock.total(register.deliveries, previous.date, last_day)
  issued = stock.total(register.returns, previous.date, last_day)
  book = previous.grams + delivered - issued
  allowance = (previous.grams + delivered) * rate / 1000
  unfiled_days = register.unfiled_days(previous.date, last_day).size
  loss = book - count.grams
  verdict: Verdict = if loss == 0 {
    :exact
  } else if loss.abs() <= allowance {
    :within_allowance
  } else if loss < 0 {
    :surplus
  } else if loss <= allowance + Total(unfiled_days) * largest_return(register, count) {
    :may_be_unfiled
  } else {
    :missing
  }

  Comparison { previous, count, delivered, issued, book, allowance, unfiled_days, verdict }
}

// The most that the shop issued on one day shortly before the count, or 0 if it has no such return.
fn largest_return(register: Register, count: Entry) -> Grams {
  claim every day in register.returns {
    if 1 <= time.days_between(day.date, count.date) <= 60 { day.grams <= result }
  }

  claim result == 0 or any day in register.returns {
    1 <= time.days_between(day.date, count.date) <= 60 and day.grams == result
  }

  recent = register.returns.filter(day => {
    day.date < count.date and time.days_between(day.date, count.date) <= days_looked_back
  })

  recent.map(day => day.grams).max() else 0
}
