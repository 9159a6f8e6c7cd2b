// The returns that the check for copying looks at. A register's *figures* are its returns that
// issue something. Leaving out the empty days lets a run be followed across different closing days.
import time { YearMonth }
import ./register { Entry, is_in_order }

pub const most_recent_days = 62  // In a month and the one before.

// One of a shop's returns, and the return that it may have been copied from. A *run* is a list of
// these.
pub data Pair { own: Entry, source: Entry }

// The figures among these returns, up to the end of the month.
pub fn up_to(returns: [Entry], month: YearMonth) -> List<Entry> {
  last_day = month.last_day()
  returns.filter(day => day.grams > 0 and day.date <= last_day)
}

// Those of this month and the one before, so that a run can cross from one to the other.
pub fn recent(figures: [Entry], month: YearMonth) -> [Entry] {
  claim every day in result { figures.has(day) }

  figures[figures.partition_point(day => day.date.year_month().months_until(month) > 1)..]
}

// Those of one month.
pub fn page(figures: [Entry], month: YearMonth) -> [Entry] {
  proved require is_in_order(figures)
  claim every day in result { figures.has(day) and day.date.year_month() == month }

  start = figures.partition_point(day => day.date < month.first_day())
  figures[start..figures.partition_point(day => day.date <= month.last_day())]
}
