// The days on which a shop is meant to be open.
import time { Date }

pub type Weekday = Int where 1 <= it <= 7  // 1 is Monday.
pub data Closure { first: Date, last: Date }

pub data Calendar { weekdays: List<Weekday> = [1, 2, 3, 4, 5, 6, 7], closures: List<Closure> = [] }

pub fn Calendar.is_open(self, day: Date) -> Bool {
  claim if result { @weekdays.has(day.weekday()) }
  claim every closure in @closures {
    if closure.first <= day <= closure.last { not result }
  }

  // Nothing else closes a shop.
  claim result
    or not @weekdays.has(day.weekday())
    or any closure in @closures { closure.first <= day <= closure.last }

  @weekdays.has(day.weekday()) and not @closures.any(it => it.first <= day <= it.last)
}

const weekday_names: [Str; 7] = ["mon", "tue", "wed", "thu", "fri", "sat", "sun"]

fn parse_weekday(name: Str) -> Weekday? {
  at = try weekday_names.find_where(known => known.equals_no_case_ascii(name))
  at + 1
}

// Reads days and ranges of days, such as "Mon-Wed Fri". A range may run past Sunday.
pub fn parse_weekdays(text: Str) -> List<Weekday>? {
  var weekdays = List<Weekday>()
  for word in text.replace(",", " ").words() {
    (start, end) = word.cut('-')
    first = try parse_weekday(start)
    last = try parse_weekday(end else start)
    for offset in 0..=(last - first).floor_mod(7) {
      weekdays.push_unique((first - 1 + offset) % 7 + 1)
    }
  }

  if weekdays.is_empty() { none } else { weekdays }
}
