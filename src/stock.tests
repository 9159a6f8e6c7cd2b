import ./helpers { date, entry, march }

fn rice(deliveries: [Entry], returns: [Entry], counts: [Entry] = []) -> Register {
  Register { shop: "A", grain: "rice", counts, deliveries, returns }
}

test "issuing all the stock is possible, and one gram more isn't" {
  count = entry("2026-03-01", 1000)
  returns = [entry("2026-03-02", 1000), entry("2026-03-03", 1)]
  expect short_days(rice([], returns, [count]), march) == [returns[1]]
}

test "a delivery covers its own day, but not the day before" {
  returns = [entry("2026-03-02", 500), entry("2026-03-03", 500)]
  register = rice([entry("2026-03-03", 1000)], returns, [entry("2026-03-01", 0)])
  expect short_days(register, march) == [returns[0]]
}

test "a shortfall is carried into the next month, and a day with no issue isn't short" {
  returns = [entry("2026-02-27", 700), entry("2026-03-01", 0), entry("2026-03-03", 400)]
  count = entry("2026-02-01", 0)
  register = rice([entry("2026-03-02", 1000)], returns, [count])
  expect short_days(register, march) == [returns[2]]
  expect closing(register, count, date("2026-03-03")) == -100
}

test "what came before the count is already in it" {
  register = rice([entry("2026-03-01", 9000)], [entry("2026-03-02", 70), entry("2026-03-03", 40)])
  expect closing(register, entry("2026-03-03", 100), date("2026-03-03")) == 60
}

test "the largest weights add up" {
  most = entry("2026-03-02", Int.max_value())
  expect closing(rice([most, most], []), most, most.date) == i128(Int.max_value()) * 3
}

test "a later count replaces the stock from its own day on, and not before" {
  returns = [entry("2026-03-02", 150), entry("2026-03-03", 150), entry("2026-03-04", 150)]
  first = entry("2026-03-01", 100)
  expect short_days(rice([], returns, [first]), march) == returns
  expect short_days(rice([], returns, [first, entry("2026-03-03", 299)]), march)
    == [returns[0], returns[2]]
}

// Each day may begin with a new count.
test "agrees with a ledger that's kept day by day" (opening: u8, days: List<(u8?, u8, u8)>) {
  count = entry("2026-02-26", opening)
  var register = rice([], [], [count]), balance = Int(opening), expected = List<Entry>()
  for at, (counted, delivered, issued) in days {
    day = count.date.plus_days(at) else panic("too many days")
    issue = Entry { date: day, grams: issued, row: at }
    if at > 0 and counted is some(grams) {
      register.counts.push(Entry { ..issue, grams })
      balance = grams
    }

    register.deliveries.push(Entry { ..issue, grams: delivered })
    register.returns.push(issue)
    balance += Int(delivered) - Int(issued)
    if day.year == 2026 and day.month == 3 and issued > 0 and balance < 0 { expected.push(issue) }
  }

  expect short_days(register, march) == expected
}

test "a delivery may have been entered late if it's soon enough and large enough" {
  count = entry("2026-03-01", 0)
  short = [entry("2026-03-02", 500), entry("2026-03-03", 500)]
  in_time = entry("2026-03-09", 1000)
  expect late_deliveries(rice([in_time, entry("2026-04-01", 9)], short), count, short) == [in_time]
  expect late_deliveries(rice([entry("2026-03-10", 1000)], short), count, short).is_empty()
  expect late_deliveries(rice([entry("2026-03-09", 999)], short), count, short).is_empty()
}

type Days = List<(u8, u8)> where it.size <= 40

// Really moves the deliveries, where the claims only add up their weights.
test "the late deliveries cover the month, or no deliveries would" (days: Days) {
  count = entry("2026-02-26", 0)
  var deliveries = List<Entry>(), returns = List<Entry>()
  for at, (delivered, issued) in days {
    day = count.date.plus_days(at * 2 - at % 3) else panic("too many days")
    deliveries.push(Entry { date: day, grams: delivered, row: at })
    returns.push(Entry { date: day, grams: issued, row: at })
  }

  short = short_days(rice(deliveries, returns, [count]), march)
  late = late_deliveries(rice(deliveries, returns), count, short)
  moved = deliveries.map(delivery => {
    sooner = max(delivery.date.plus_days(-7) else panic("too early"), count.date)
    if late.is_empty() or late.has(delivery) {
      Entry { ..delivery, date: sooner }
    } else {
      delivery
    }
  })

  still_short =
    short_days(rice(moved.sorted_by(delivery => delivery.date), returns, [count]), march)
  expect still_short.is_empty() == (short.is_empty() or not late.is_empty())
}
