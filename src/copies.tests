import random
import time { YearMonth }
import ./calendar { Calendar }
import ./helpers { march, march_standard, rice_shop }
import ./register { Entry }
import ./thresholds { Thresholds }

const varied: List<Int> = [412, 388, 251, 603, 477, 329, 561, 294, 518, 366]

// Each copy that's found, as its shop and first day, its source and first day, and its length.
fn found(registers: [Register]) -> List<Text> {
  proved require registers.all_distinct(register => (register.shop, register.grain))

  runs = find(registers, Standard(registers, march, Thresholds {}))
  var lines = List<Text>()
  for subject, register in registers {
    for Copied { source_shop, run, .. } in runs[subject] {
      lines.push(
        "{register.shop} {run[0].own.date} < {source_shop} {run[0].source.date} x{run.size}"
      )
    }
  }

  lines
}

fn joined(first: Register, second: Register) -> Register {
  later = second.returns.map(day => Entry { ..day, row: day.row + first.returns.size })
  Register { ..first, returns: first.returns + later }
}

test "a run from an earlier month is found, with its earliest source" {
  older = joined(rice_shop("A", "2025-06-03", varied), rice_shop("A", "2025-11-10", varied))
  shop = joined(older, rice_shop("A", "2026-03-04", [7] + varied + [8]))
  expect found([shop]) == ["A 2026-03-05 < A 2025-06-03 x10"]
}

test "a shop isn't named because another copied it in a later month" {
  expect found([rice_shop("A", "2026-02-10", varied), rice_shop("B", "2026-03-10", varied)])
    == ["B 2026-03-10 < A 2026-02-10 x10"]
  expect found([rice_shop("A", "2026-03-10", varied), rice_shop("B", "2026-04-01", varied)])
    .is_empty()
}

test "two shops that match within a month are both named" {
  expect found([rice_shop("A", "2026-03-02", varied), rice_shop("B", "2026-03-10", varied)])
    == ["A 2026-03-02 < B 2026-03-10 x10", "B 2026-03-10 < A 2026-03-02 x10"]
}

test "a shop's match with another is named though an earlier source is cited for it" {
  older = joined(
    rice_shop("A", "2026-01-01", varied),
    rice_shop("A", "2026-03-01", varied + page(0)[..20]),
  )
  expect found([older, rice_shop("B", "2026-03-20", varied[..5])])
    == ["A 2026-03-01 < A 2026-01-01 x10", "B 2026-03-20 < A 2026-03-01 x5"]
}

test "both shops are named if their match needs a day of February to convince" {
  // A's other figures make its odds the higher.
  older = rice_shop("A", "2026-02-28", varied[..6] + [1, 2])
  third = rice_shop("C", "2026-03-01", page(0)[..12])
  expect found([older, rice_shop("B", "2026-02-28", varied[..6]), third])
    == ["A 2026-02-28 < B 2026-02-28 x6", "B 2026-03-01 < A 2026-03-01 x5"]
}

test "a shop isn't named for a match that convinces only because its February was copied" {
  copier = rice_shop("A", "2026-03-01", varied[..6] + [1, 2])
  third = rice_shop("C", "2026-03-01", page(0)[..12])
  expect found([copier, rice_shop("B", "2026-02-28", varied[..6]), third])
    == ["A 2026-03-01 < B 2026-02-28 x6"]
}

test "a run is followed across empty days, and from the month before" {
  copied = rice_shop("B", "2026-02-23", varied[..4] + [0, 0, 0] + varied[4..])
  expect found([rice_shop("A", "2026-01-10", varied), copied])
    == ["B 2026-02-23 < A 2026-01-10 x10"]
}

// A month in which each date has its own figure, and every seventh day is closed.
fn page(first_closed: Int) -> List<Int> {
  List.filled_by(28, at => if at % 7 == first_closed { 0 } else { 401 + at * at })
}

test "a page that's copied date by date is found, though its closed days have moved" {
  shop = joined(rice_shop("A", "2026-01-01", page(3)), rice_shop("A", "2026-03-01", page(0)))
  expect found([shop]) == ["A 2026-03-02 < A 2026-01-02 x20"]
}

test "one changed figure splits a copied page in two" {
  var changed = page(0)
  changed[15] += 1
  expect found([rice_shop("A", "2026-01-01", page(3)), rice_shop("B", "2026-03-01", changed)])
    == ["B 2026-03-02 < A 2026-01-02 x10", "B 2026-03-17 < A 2026-01-17 x9"]
}

test "a week that's repeated all month is found" {
  week = varied[..6] + [0]
  expect found([rice_shop("A", "2026-03-02", week + week + week + week)])
    == ["A 2026-03-09 < A 2026-03-02 x18"]
}

test "two runs that overlap are both found, and share no day" {
  more = varied.map(figure => figure + 1)
  first = rice_shop("A", "2026-01-01", varied + more[..2])
  second = rice_shop("B", "2026-01-01", more)
  expect found([first, second, rice_shop("C", "2026-03-01", varied + more)])
    == ["C 2026-03-01 < A 2026-01-01 x12", "C 2026-03-13 < B 2026-01-03 x8"]
}

test "a copy of last month isn't hidden by a still earlier one" {
  january = rice_shop("A", "2026-01-01", varied[..5] + [1])
  february = rice_shop("A", "2026-02-01", varied[..5] + [2])
  shop = joined(february, rice_shop("A", "2026-03-01", varied[..5] + [3]))
  expect found([shop]) == ["A 2026-03-01 < A 2026-02-01 x5"]
  expect found([joined(january, shop)]) == ["A 2026-03-01 < A 2026-02-01 x5"]
}

test "of three copied months, the first is cited" {
  older =
    joined(rice_shop("A", "2026-01-01", varied + [1]), rice_shop("A", "2026-02-01", varied + [2]))
  expect found([joined(older, rice_shop("A", "2026-03-01", varied))])
    == ["A 2026-03-01 < A 2026-01-01 x10"]
}

test "last month's figures don't make a month with too few of its own count as checked" {
  copied = [412, 350, 388, 175, 251, 700, 603, 525]
  older = joined(rice_shop("A", "2026-01-01", copied), rice_shop("A", "2026-02-01", page(0)))
  registers = [joined(older, rice_shop("A", "2026-03-01", copied))]
  expect found(registers).is_empty()
  expect not copy_rule.can_check(registers[0], Standard(registers, march, Thresholds {}))
}

test "a month with a stretch of one figure counts as checked only if 28 days of it would do" {
  (start, is_checked) =
    each((List.filled(19, 840), true), (List.filled(25, 840), false), (List.filled(25, 0), true))
  shop = rice_shop("A", "2026-03-01", start + varied[..6])
  expect copy_rule.can_check(shop, Standard([shop], march, Thresholds {})) == is_checked
}

test "a copy that's mostly a quota is found, with the quota as one of its five figures" {
  figures = [420, 420, 420, 420, 411, 420, 420, 420, 412, 420, 413, 420, 420, 420, 414, 420]
  copier = rice_shop("B", "2026-03-01", figures)
  expect found([rice_shop("A", "2026-01-10", figures), copier])
    == ["B 2026-03-01 < A 2026-01-10 x16"]

  // With two of the source's days closed, only the dates line up.
  source = rice_shop("A", "2026-01-01", figures[..6] + [0] + figures[7..12] + [0] + figures[13..])
  expect found([source, copier]) == ["B 2026-03-01 < A 2026-01-01 x14"]
}

test "different grains aren't compared" {
  wheat = Register { ..rice_shop("B", "2026-03-02", varied), grain: "wheat" }
  expect found([rice_shop("A", "2026-03-02", varied), wheat]).is_empty()
}

test "closed weeks, round figures and a fixed quota aren't copies" {
  figures = each(List.filled(28, 0), List.filled(28, 420), List.filled_by(28, at => 175 * (at + 1)))
  expect found([rice_shop("A", "2026-03-01", figures), rice_shop("B", "2026-03-01", figures)])
    .is_empty()
}

test "small honest shops match by chance, and aren't named, but a copied month still is" {
  var rng = random.new(1), shops = List<Register>()
  for number in 0..100 {
    figures = List.filled_by(90, _ => 35 * rng.between(1, 7))
    shops.push(rice_shop("S{number}", "2026-01-01", figures))
  }

  expect found(shops).is_empty()
  shops.push(rice_shop("X", "2026-03-01", shops[7].returns[..31].map(day => day.grams / 1000)))
  expect found(shops) == ["X 2026-03-01 < S7 2026-01-01 x31"]
}

test "the shortest run that could convince is found, in the two longest months" {
  registers = [
    rice_shop("A", "2026-07-01", List.filled_by(62, at => 401 + at)),
    rice_shop("B", "2026-01-10", [458, 459, 460, 461, 462]),
  ]
  august = YearMonth { year: 2026, month: 8 }
  standard = Standard { month: august, thresholds: Thresholds {}, least_odds: 62.0.powi(5) }
  expect find(registers, standard)[0].size == 1
}

type Figure = Int where 0 <= it <= 4

// Few values and low odds, so that runs overlap and repeat in every way.
test "every cited pair is real, and is cited once" (first: List<Figure>, second: List<Figure>) {
  registers = [
    rice_shop("A", "2026-02-25", first + second),
    rice_shop("B", "2026-02-27", second + first),
  ]
  runs = find(registers, march_standard(1.0, min_run: 3))
  for subject, register in registers {
    var cited = Set<Size>()
    for Copied { source_shop, run, .. } in runs[subject] {
      source = registers.first_where(other => other.shop == source_shop) else panic("no such shop")
      for pair in run {
        expect register.returns.has(pair.own) and source.returns.has(pair.source)
        expect pair.own.grams == pair.source.grams and pair.own.grams > 0
        expect source_shop != register.shop or pair.source.date < pair.own.date
        expect cited.add(pair.own.row)
      }
    }
  }
}

type Drawn = List<u8> where it.size <= 28

// Figures from a few values, some of them round or 0, so that many pages have too little to go on.
fn drawn_shop(name: Str, first_day: Str, drawn: Drawn, values: Int) -> Register {
  rice_shop(name, first_day, drawn.map(value => 35 * (Int(value) % values)))
}

test "a month that's copied whole is named, or is listed as not checked" (
  last_month: Drawn,
  this_month: Drawn,
) {
  values = each(6, 9, 256)
  source = drawn_shop(each("A", "B"), "2026-01-01", this_month, values)
  own = joined(
    drawn_shop("A", "2026-02-01", last_month, 256),
    drawn_shop("A", "2026-03-01", this_month, values),
  )

  registers: List<Register> = if source.shop == "A" { [joined(source, own)] } else { [own, source] }
  standard = Standard(registers, march, Thresholds {})
  runs = find(registers, standard)
  expect not copy_rule.can_check(registers[0], standard) or not runs[0].is_empty()
}

// Three registers from January to April, whose pages are mostly parts of one short list of figures.
// Some figures are round, some days are empty or closed, and the last register may be of wheat.
fn tangled(seed: Int) -> List<Register> {
  var rng = random.new(seed), registers = List<Register>(), row = 2
  figures = List.filled_by(8, _ => rng.choice([0, 1, 2, 3, 4, 5, 6, 7, 8, 9, 175]) else 0)
  for name in ["A", "B", "C"] {
    var returns = List<Entry>()
    for month in 1..=4 {
      if rng.below(4) == 0 { continue }
      var kilograms = copy figures[rng.below(3)..figures.size - rng.below(3)]
      if rng.below(2) == 0 {
        kilograms[rng.below(kilograms.size)] = rng.below(2) * rng.below(20)
      }

      for day in rice_shop(name, "2026-0{month}-0{1 + rng.below(2)}", kilograms).returns {
        returns.push(Entry { ..day, row })
        row += 1
      }
    }

    registers.push(Register {
      shop: name,
      grain: if name == "C" and rng.below(2) == 0 { "wheat" } else { "rice" },
      calendar: if rng.below(3) == 0 {
        Calendar { weekdays: [1, 2, 3, 4, 5, 6] }
      } else {
        Calendar {}
      },
      rations: [35_000],
      returns,
    })
  }

  registers
}

// Every run that matches in order or date by date, found by trying each start against each other.
fn every_run(own: [Entry], source: Register, is_same_shop: Bool) -> List<List<Pair>> {
  others = source.returns.filter(day => day.grams > 0)
  var lined_up = List<List<Pair>>()
  for i in 0..own.size {
    for j in 0..others.size {
      size = min(own.size - i, others.size - j)
      lined_up.push(List.filled_by(size, at => Pair { own: own[i + at], source: others[j + at] }))
    }
  }

  for month in 1..=4 {
    lined_up.push(own.filter(day => day.date.month == 3).flat_map(day => {
      same_date =
        others.filter(other => other.date.month == month and other.date.day == day.date.day)
      same_date.map(other => Pair { own: day, source: other })
    }))
  }

  lined_up.flat_map(pairs => {
    pairs.split_where(pair => pair.own.grams != pair.source.grams).map(run => {
      run.filter(pair => {
        pair.source.date.month <= pair.own.date.month
          and (pair.source.date < pair.own.date or not is_same_shop)
      })
    })
  })
}

fn figures_since(register: Register, first_month: Int) -> List<Entry> {
  register.returns.filter(day => day.grams > 0 and first_month <= day.date.month <= 3)
}

// The shop's side, in March, of each match that names the other shop without showing who copied.
fn shared_runs(register: Register, other: Register, standard: Standard) -> List<List<Pair>> {
  if other.shop == register.shop or other.grain != register.grain { return [] }

  every_run(figures_since(other, 2), register, false)
    .map(run => run.filter(pair => pair.own.date.month == pair.source.date.month))
    .filter(run => copy_rule.judge(other, figures_since(other, 2), run, standard) is not none)
    .map(run => run.filter(pair => pair.own.date.month == 3))
    .map(run => run.map(pair => Pair { own: pair.source, source: pair.own }))
}

test "a match within the month names both shops, unless too few figures count" (seed: Int) {
  registers = tangled(seed)
  standard = march_standard(each(1.0, 100.0, 500.0, 20_000.0), min_run: each(3, 4, 5))
  runs = find(registers, standard)
  for subject, register in registers {
    copies = runs[subject]
    cited = copies.flat_map(copied => copied.run.map(pair => pair.own))
    for run in registers.flat_map(other => shared_runs(register, other, standard)) {
      counted = run.map(pair => pair.own).filter(day => {
        day.grams % 175_000 != 0 and register.calendar.is_open(day.date)
      })

      expect Set.of(counted.map(day => day.grams)).size < standard.thresholds.min_run
        or counted.any(day => cited.has(day))
    }

    // Nothing else names a shop whose own odds are too low.
    for copied in copies.filter(it => it.verdict.odds < standard.least_odds) {
      source = registers.first_where(it => it.shop == copied.source_shop) else panic("no such shop")
      expect shared_runs(register, source, standard).any(run => copied.run.all(it => run.has(it)))
    }
  }
}

test "no convincing run is left out, by a search that tries everything" (seed: Int) {
  registers = tangled(seed)
  standard = march_standard(each(1.0, 500.0, 20_000.0, 300_000.0), min_run: each(3, 4, 5))
  runs = find(registers, standard)
  for subject, register in registers {
    recent = register.returns.filter(day => day.grams > 0 and day.date.month is 2 | 3)
    all_matched = recent.map(day => Pair { own: day, source: day })
    march_matched = all_matched.filter(pair => pair.own.date.month == 3)
    expect copy_rule.can_check(register, standard)
      == (copy_rule.judge(register, recent, march_matched, standard) is not none)

    // It isn't searched, and the report lists it.
    if copy_rule.judge(register, recent, all_matched, standard) is none {
      expect not copy_rule.can_check(register, standard)
      continue
    }

    cited = runs[subject].flat_map(copied => copied.run.map(pair => pair.own))
    expect cited.all(day => recent.has(day))
    for source in registers.filter(other => other.grain == register.grain) {
      for run in every_run(recent, source, source.shop == register.shop) {
        rest = run.filter(pair => not cited.has(pair.own))
        expect rest.size < 3 or copy_rule.judge(register, recent, rest, standard) is none
      }
    }
  }
}
