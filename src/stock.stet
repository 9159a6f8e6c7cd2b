// Carries stock forward from a count, and finds the days on which a shop issued more than it had.
import time { Date, YearMonth }
import ./grams { Total }
import ./register { Entry, Register }

// The weight of the entries from one day through another.
spec fn weight(entries: [Entry], first: Date, last: Date) -> Int {
  entries.sum(entry => if first <= entry.date <= last { entry.grams } else { 0 })
}

// All that a shop can have had to issue by the end of a day.
spec fn received(register: Register, count: Entry, day: Date) -> Int {
  count.grams + weight(register.deliveries, count.date, day)
}

pub fn total(entries: [Entry], first: Date, last: Date) -> Total {
  claim result == weight(entries, first, last)

  var sum: Total = 0
  for entry in entries {
    if first <= entry.date <= last { sum += entry.grams }
  }

  sum
}

// The stock at the end of a day. It's negative if more was issued than received, and is never
// reset to zero, so a shortfall is carried forward like any other balance.
pub fn closing(register: Register, count: Entry, day: Date) -> Total {
  claim result == received(register, count, day) - weight(register.returns, count.date, day)

  count.grams
    + total(register.deliveries, count.date, day)
    - total(register.returns, count.date, day)
}

// The month's returns that issue grain which the shop didn't have, going by the latest count. A
// day's deliveries are taken to come before its issues.
pub fn short_days(register: Register, month: YearMonth) -> List<Entry> {
  claim every day in result { register.returns.has(day) }
  claim every day in register.returns {
    result.has(day)
      == (day.date.year_month() == month
        and day.grams > 0
        and register.count_for(day.date) is some(count)
        and weight(register.returns, count.date, day.date) > received(register, count, day.date))
  }

  claim every day in result {
    register.count_for(day.date) is some(count)
      and day.date >= count.date
      and is_short(register, count, [], day)
  }

  register.returns.filter(day => {
    day.date.year_month() == month
      and day.grams > 0
      and register.count_for(day.date) is some(count)
      and closing(register, count, day.date) < 0
  })
}

// Those of the days whose stock is carried from this count.
pub fn resting_on(register: Register, count: Entry, days: [Entry]) -> List<Entry> {
  claim every day: Entry {
    result.has(day) == (days.has(day) and register.count_for(day.date) == count)
  }

  days.filter(day => register.count_for(day.date) == count)
}

// From any day to any later one, stock changes by just what came in and went out in between.
pub proof fn no_gram_is_lost(register: Register, count: Entry, day: Date, later: Date) {
  require count.date <= day <= later
  claim closing(register, count, later)
    == closing(register, count, day)
      + register.deliveries.sum(entry => if day < entry.date <= later { entry.grams } else { 0 })
      - register.returns.sum(entry => if day < entry.date <= later { entry.grams } else { 0 })
}

// Entering a delivery that went unrecorded never gives a shop a new short day.
pub proof fn a_delivery_never_hurts(
  before: Register,
  after: Register,
  delivery: Entry,
  month: YearMonth,
) {
  require after.counts == before.counts, after.returns == before.returns
  require is_permutation(after.deliveries, before.deliveries + [delivery])
  claim every day in short_days(after, month) { short_days(before, month).has(day) }
}

// Entering a count never changes which earlier days are short.
pub proof fn a_count_leaves_earlier_days_alone(
  before: Register,
  after: Register,
  count: Entry,
  month: YearMonth,
) {
  require after.deliveries == before.deliveries, after.returns == before.returns
  require is_permutation(after.counts, before.counts + [count])
  claim every day in before.returns {
    if day.date < count.date {
      short_days(after, month).has(day) == short_days(before, month).has(day)
    }
  }
}

pub const late_entry_days = 7

// The weight of those `early` deliveries that are dated in the week after a day.
spec fn in_next_week(register: Register, early: [Entry], day: Entry) -> Int {
  register.deliveries.sum(delivery => {
    is_in_time = early.has(delivery) and 1 <= time.days_between(day.date, delivery.date) <= 7
    if is_in_time { delivery.grams } else { 0 }
  })
}

// Whether issues would exceed stock on this day, had the `early` deliveries come a week sooner, or
// on the day of the count if that's later.
pub spec fn is_short(register: Register, count: Entry, early: [Entry], day: Entry) -> Bool {
  weight(register.returns, count.date, day.date)
    > received(register, count, day.date) + in_next_week(register, early, day)
}

// No day of the month that rests on this count would be short if this grain had arrived sooner.
pub proof fn late_deliveries_cover_the_month(register: Register, count: Entry, month: YearMonth) {
  spec short = resting_on(register, count, short_days(register, month))
  spec late = late_deliveries(register, count, short)
  claim late.is_empty() or every day in register.returns {
    if day.date.year_month() == month and register.count_for(day.date) == count and day.grams > 0 {
      not is_short(register, count, late, day)
    }
  }
}

// The deliveries that would cover every short day if each had arrived up to a week before its
// recorded date. It's empty if even that wouldn't be enough.
pub fn late_deliveries(register: Register, count: Entry, short: [Entry]) -> List<Entry> {
  proved require every day in short {
    day.date >= count.date and is_short(register, count, [], day)
  }

  claim every delivery in result {
    register.deliveries.has(delivery)
      and any day in short { 1 <= time.days_between(day.date, delivery.date) <= 7 }
  }

  claim if not result.is_empty() {
    every day in short { not is_short(register, count, result, day) }
  }

  // No shop is denied the milder finding unless a week wouldn't be enough.
  claim if result.is_empty() and not short.is_empty() {
    any day in short { is_short(register, count, register.deliveries, day) }
  }

  if not short.all(day => is_covered_soon(register, count, day)) { return [] }
  late = register.deliveries.filter(delivery => short.any(day => is_soon_after(delivery, day)))
  prove every day in short {
    in_next_week(register, late, day) == in_next_week(register, register.deliveries, day)
  } by {
    prove every delivery in register.deliveries {
      if 1 <= time.days_between(day.date, delivery.date) <= 7 { late.has(delivery) }
    }
  }

  late
}

fn is_covered_soon(register: Register, count: Entry, day: Entry) -> Bool {
  claim result == not is_short(register, count, register.deliveries, day)

  soon = register.deliveries.filter(delivery => is_soon_after(delivery, day))
  prove soon.sum(delivery => delivery.grams) == in_next_week(register, register.deliveries, day)
  closing(register, count, day.date) + soon.sum(delivery => Total(delivery.grams)) >= 0
}

fn is_soon_after(delivery: Entry, day: Entry) -> Bool {
  1 <= time.days_between(day.date, delivery.date) <= late_entry_days
}
