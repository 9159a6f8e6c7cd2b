// What the office knows about one grain at one shop. The checks work on these.
import time { Date, YearMonth }
import ./calendar { Calendar }
import ./grams { Grams }
import ./rations { Ration }

// A dated weight, and the row of its file, as a spreadsheet numbers it.
pub data Entry { date: Date, grams: Grams, row: Size }

// In order of date.
pub type Deliveries = List<Entry> where every i in 1..it.size { it[i - 1].date <= it[i].date }

// In order of date, with at most one a day.
pub type Returns = List<Entry> where every i in 1..it.size { it[i - 1].date < it[i].date }

// In order of date, with at most one a day. Each is the stock at the start of its day, before any
// delivery or issue.
pub type Counts = List<Entry> where every i in 1..it.size { it[i - 1].date < it[i].date }

pub data Register {
  shop: Text,
  group: Text = "",  // Shops are compared only within a group.
  grain: Text,
  calendar: Calendar = Calendar {},
  rations: List<Ration> = [],            // Every standard entitlement to this grain.
  household_rations: List<Ration> = [],  // Those of them that are for a whole household.
  counts: Counts = [],
  deliveries: Deliveries = [],
  returns: Returns = [],
}

pub fn Register.returns_in(self, month: YearMonth) -> List<Entry> {
  @returns.filter(day => day.date.year_month() == month)
}

// The count that a day's stock rests on, which is the latest on or before it.
pub fn Register.count_for(self, day: Date) -> Entry? {
  claim (result is none) == every count in @counts { day < count.date }
  claim if result is some(latest) {
    @counts.has(latest) and latest.date <= day and every count in @counts {
      if count.date <= day { count == latest or count.date < latest.date }
    }
  }

  @counts[..@counts.partition_point(count => count.date <= day)].last()
}

// The open days from one date through another that have no return.
pub fn Register.unfiled_days(self, first: Date, last: Date) -> List<Date> {
  claim every date: Date {
    result.has(date)
      == (first <= date <= last
        and @calendar.is_open(date)
        and not @returns.any(day => day.date == date))
  }

  claim result.all_distinct(date => date)

  filed = Set.of(@returns.map(day => day.date))
  first.through(last).filter(date => not filed.has(date) and @calendar.is_open(date))
}

pub spec fn is_in_order(days: [Entry]) -> Bool {
  every j in 0..days.size {
    every i in 0..j { days[i].date < days[j].date }
  }
}

// What Returns says of neighbors holds of any two.
pub proof fn returns_are_in_order(register: Register) { claim is_in_order(register.returns) }
