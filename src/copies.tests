import random
import ./helpers { march, rice_shop }

const varied: List<Int> = [412, 388, 251, 603, 477, 329, 561, 294, 518, 366]

// Each copy that's found, as its shop and first day, its source and first day, and its length.
fn found(registers: [Register]) -> List<Text> {
  search = Search.new(registers, march, Thresholds {})
  var lines = List<Text>()
  for subject, register in registers {
    for Copied { source_shop, run, .. } in search.copies_in(subject) {
      lines.push(
        "{register.shop} {run[0].own.date} < {source_shop} {run[0].source.date} x{run.size}"
      )
    }
  }

  lines
}

fn joined(first: Register, second: Register) -> Register {
  later = second.returns.map(day => Entry { ..day, row: day.row + first.returns.size })
  Register { ..first, returns: first.returns + later }
}

test "a run from an earlier month is found, with its earliest source" {
  older = joined(rice_shop("A", "2025-06-03", varied), rice_shop("A", "2025-11-10", varied))
  shop = joined(older, rice_shop("A", "2026-03-04", [7] + varied + [8]))
  expect found([shop]) == ["A 2026-03-05 < A 2025-06-03 x10"]
}

test "a shop isn't named because another copied it in a later month" {
  expect found([rice_shop("A", "2026-02-10", varied), rice_shop("B", "2026-03-10", varied)])
    == ["B 2026-03-10 < A 2026-02-10 x10"]
  expect found([rice_shop("A", "2026-03-10", varied), rice_shop("B", "2026-04-01", varied)])
    .is_empty()
}

test "two shops that match within a month are both named" {
  expect found([rice_shop("A", "2026-03-02", varied), rice_shop("B", "2026-03-10", varied)])
    == ["A 2026-03-02 < B 2026-03-10 x10", "B 2026-03-10 < A 2026-03-02 x10"]
}

test "a run is followed across empty days, and from the month before" {
  copied = rice_shop("B", "2026-02-23", varied[..4] + [0, 0, 0] + varied[4..])
  expect found([rice_shop("A", "2026-01-10", varied), copied])
    == ["B 2026-02-23 < A 2026-01-10 x10"]
}

// A month in which each date has its own figure, and every seventh day is closed.
fn page(first_closed: Int) -> List<Int> {
  List.filled_by(28, at => if at % 7 == first_closed { 0 } else { 401 + at * at })
}

test "a page that's copied date by date is found, though its closed days have moved" {
  shop = joined(rice_shop("A", "2026-01-01", page(3)), rice_shop("A", "2026-03-01", page(0)))
  expect found([shop]) == ["A 2026-03-02 < A 2026-01-02 x20"]
}

test "one changed figure splits a copied page in two" {
  var changed = page(0)
  changed[15] += 1
  expect found([rice_shop("A", "2026-01-01", page(3)), rice_shop("B", "2026-03-01", changed)])
    == ["B 2026-03-02 < A 2026-01-02 x10", "B 2026-03-17 < A 2026-01-17 x9"]
}

test "a week that's repeated all month is found" {
  week = varied[..6] + [0]
  expect found([rice_shop("A", "2026-03-02", week + week + week + week)])
    == ["A 2026-03-09 < A 2026-03-02 x18"]
}

test "two runs that overlap are both found, and share no day" {
  more = varied.map(figure => figure + 1)
  first = rice_shop("A", "2026-01-01", varied + more[..2])
  second = rice_shop("B", "2026-01-01", more)
  expect found([first, second, rice_shop("C", "2026-03-01", varied + more)])
    == ["C 2026-03-01 < A 2026-01-01 x12", "C 2026-03-13 < B 2026-01-03 x8"]
}

test "different grains aren't compared" {
  wheat = Register { ..rice_shop("B", "2026-03-02", varied), grain: "wheat" }
  expect found([rice_shop("A", "2026-03-02", varied), wheat]).is_empty()
}

test "closed weeks, round figures and a fixed quota aren't copies" {
  figures = each(List.filled(28, 0), List.filled(28, 420), List.filled_by(28, at => 175 * (at + 1)))
  expect found([rice_shop("A", "2026-03-01", figures), rice_shop("B", "2026-03-01", figures)])
    .is_empty()
}

test "small honest shops match by chance, and aren't named, but a copied month still is" {
  var rng = random.new(1), shops = List<Register>()
  for number in 0..100 {
    figures = List.filled_by(90, _ => 35 * rng.between(1, 7))
    shops.push(rice_shop("S{number}", "2026-01-01", figures))
  }

  expect found(shops).is_empty()
  shops.push(rice_shop("X", "2026-03-01", shops[7].returns[..31].map(day => day.grams / 1000)))
  expect found(shops) == ["X 2026-03-01 < S7 2026-01-01 x31"]
}

type Figure = Int where 0 <= it <= 4

// Few values and low odds, so that runs overlap and repeat in every way.
test "every cited pair is real, and is cited once" (first: List<Figure>, second: List<Figure>) {
  registers = [
    rice_shop("A", "2026-02-25", first + second),
    rice_shop("B", "2026-02-27", second + first),
  ]
  var search = Search.new(registers, march, Thresholds { min_run: 3 })
  search.standard.least_odds = 1.0
  for subject, register in registers {
    var cited = Set<Size>()
    for Copied { source_shop, run, .. } in search.copies_in(subject) {
      source = registers.first_where(other => other.shop == source_shop) else panic("no such shop")
      for pair in run {
        expect register.returns.has(pair.own) and source.returns.has(pair.source)
        expect pair.own.grams == pair.source.grams and pair.own.grams > 0
        expect source_shop != register.shop or pair.source.date < pair.own.date
        expect cited.add(pair.own.row)
      }
    }
  }
}
