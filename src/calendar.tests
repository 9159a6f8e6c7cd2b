import ./helpers { date }

test "opening days are read as names and ranges" {
  expect parse_weekdays("Mon-Sat") == some([1, 2, 3, 4, 5, 6])
  expect parse_weekdays("mon, WED  Fri") == some([1, 3, 5])
  expect parse_weekdays("Sat-Tue Mon") == some([6, 7, 1, 2])
  expect parse_weekdays(each("", "Mon-", "Mon - Sat", "Moon", "Mon-Tue-Wed")) is none
}

test "a closure includes both of its ends" {
  closure = Closure { first: date("2026-03-03"), last: date("2026-03-05") }
  calendar = Calendar { weekdays: [1, 2, 3, 4, 5, 6], closures: [closure] }
  week = date("2026-03-01").through(date("2026-03-08"))
  expect week.filter(day => calendar.is_open(day)).map(day => Int(day.day)) == [2, 6, 7]
}
