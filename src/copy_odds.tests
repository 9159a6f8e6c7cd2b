import ./helpers { entry, rice_shop }

type Figure = Int where 1 <= it <= 6

// A recent day. Its source is the shop's first day with that figure, or else another shop's.
data Day { figure: Figure, is_fair: Bool, is_from_itself: Bool }
type Days = List<Day> where 1 <= it.size <= 62

test "no bound rules out a run that has the odds" (days: Days, skipped: u8) {
  recent = rice_shop("A", "2026-07-01", days.map(day => Int(day.figure))).returns
  start = Int(skipped) % days.size
  var fair = List<Entry>(), counted = List<Pair>()
  for at, own in recent {
    if not days[at].is_fair { continue }
    fair.push(own)
    first = recent.first_where(day => day.grams == own.grams) else panic("it has its own figure")
    source = if days[at].is_from_itself { first } else { entry("2026-01-01", own.grams) }
    if at >= start { counted.push(Pair { own, source }) }
  }

  odds = of(counted, fair)
  expect shortest_run(odds) <= max(counted.size, 1)

  grams = recent[start..].map(day => day.grams)
  best_factors = recent[start..].map(day => best_factor(fair, day))
  different = Set.of(counted.map(pair => pair.own.grams)).size
  expect size_to_convince(grams, best_factors, different, odds) is not none
}
