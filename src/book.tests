import ./calendar { Calendar }
import ./helpers { date, entry, march }

// The book on March 4 is 1,150.199 kg, and 5 g a kilogram allows 7.500995 kg.
fn weighing(grams: Int) -> Register {
  Register {
    shop: "A",
    grain: "rice",
    counts: [entry("2026-03-02", 1_000_199), entry("2026-03-04", grams)],
    deliveries: [entry("2026-03-01", 9), entry("2026-03-02", 500_000), entry("2026-03-04", 9)],
    returns: [entry("2026-03-02", 175_000), entry("2026-03-03", 175_000), entry("2026-03-04", 7)],
  }
}

fn verdicts(register: Register, rate: Rate = 5) -> List<Verdict> {
  comparisons(register, march, rate).map(comparison => comparison.verdict)
}

test "the allowance is rounded down, and a gram beyond it is a finding" {
  expect verdicts(weighing(1_150_199)) == [:exact]
  expect verdicts(weighing(1_150_199 + each(-7500, -1, 1, 7500))) == [:within_allowance]
  expect verdicts(weighing(1_150_199 - 7501)) == [:missing]
  expect verdicts(weighing(1_150_199 + 7501)) == [:surplus]
}

test "the allowance may be nothing, or all that the shop had" {
  expect verdicts(weighing(1_150_198), 0) == [:missing]
  expect verdicts(weighing(0), 1000) == [:within_allowance]
}

test "a count is judged in the month that holds the day before it" {
  days = ["0000-01-01", "2026-03-01", "2026-03-02", "2026-04-01", "2026-04-02", "2027-03-05"]
  register = Register { shop: "A", grain: "rice", counts: days.map(day => entry(day, 0)) }
  expect comparisons(register, march, 5).map(it => "{it.previous.date} {it.count.date}")
    == ["2026-03-01 2026-03-02", "2026-03-02 2026-04-01"]
}

test "the earliest count isn't judged" {
  expect verdicts(Register { ..weighing(0), counts: [entry("2026-03-04", 0)] }).is_empty()
  expect verdicts(Register { ..weighing(0), counts: [] }).is_empty()
}

test "the largest weights give an exact book and allowance" {
  most = entry("2026-03-02", Int.max_value())
  register = Register { shop: "A", grain: "rice", deliveries: [most, most] }
  comparison = compare(register, most, entry("2026-03-03", 0), 1000)
  expect comparison.book == i128(Int.max_value()) * 3
  expect comparison.allowance == comparison.book
}

test "a day with no return is allowed the largest return of the 60 days before the count" {
  earlier = [entry("2026-01-03", 800), entry("2026-01-04", 300)]
  returns = earlier[..] + [entry("2026-03-02", 100), entry("2026-03-05", 900)]
  for (grams, verdict) in [(295, Verdict.may_be_unfiled), (294, :missing), (906, :surplus)] {
    counts = [entry("2026-03-02", 1000), entry("2026-03-05", grams)]
    expect verdicts(Register { shop: "A", grain: "rice", counts, returns }) == [verdict]
  }
}

// What a day had: a count at its start, a delivery and a return.
data Day { counted: u8?, delivered: u8, issued: u8? }
type Days = List<Day> where it.size <= 40
type Age = Int where 1 <= it <= 70

test "agrees with a book that's kept day by day" (
  days: Days,
  rate: Rate,
  is_early: Bool,
  age: Age,
) {
  start = date(if is_early { "2026-02-26" } else { "2026-03-26" })
  var register = Register {
    shop: "A",
    grain: "rice",
    calendar: Calendar { weekdays: [1, 2, 4, 5] },
    returns: [Entry { date: start.plus_days(-age) else panic("too old"), grams: 999, row: 0 }],
  }

  var had = 0, balance = 0, unfiled = 0, largest = 0, expected = List<(Date, Total, Int, Verdict)>()
  for at, Day { counted, delivered, issued } in days {
    day = start.plus_days(at) else panic("too many days")
    if counted is some(grams) {
      if not register.counts.is_empty() and date("2026-03-02") <= day <= date("2026-04-01") {
        (loss, allowed) = (balance - grams, had * rate / 1000)
        var verdict: Verdict = if loss == 0 { :exact } else { :within_allowance }
        if -loss > allowed { verdict = :surplus }
        if loss > allowed { verdict = :may_be_unfiled }
        most = if age + at <= 60 { 999 } else { largest }
        if loss > allowed + unfiled * most { verdict = :missing }
        expected.push((day, loss, unfiled, verdict))
      }

      register.counts.push(Entry { date: day, grams, row: at })
      had = grams
      balance = grams
      unfiled = 0
    }

    register.deliveries.push(Entry { date: day, grams: delivered, row: at })
    had += delivered
    balance += delivered
    if issued is some(grams) {
      register.returns.push(Entry { date: day, grams, row: at })
      balance -= grams
      largest = max(largest, grams)
    } else if day.weekday() is 1 | 2 | 4 | 5 {
      unfiled += 1
    }
  }

  found = comparisons(register, march, rate)
  expect found.map(it => (it.count.date, it.loss(), Int(it.unfiled_days), it.verdict)) == expected
}
