// Puts the office's files together into a register for each grain at each shop.
import csv
import time { Date }
import unicode { name_key }
import ./calendar { Calendar, Closure }
import ./grams
import ./rations { Ration }
import ./register { Entry, Register }
import ./sheet { BadRow, Sheet, bad_cell, cell, each_row }

pub data BadInput { problems: List<Text> }

pub type District {
  pub readonly registers: List<Register>,  // In order of shop, and then of grain.
  pub readonly shops_without_records: List<Text>,
  rows: ProofOnly<List<Row>>,  // Every count, delivery and return that was read.
}
  claim @registers.all_distinct(register => (register.shop, register.grain))

  // Each row is in its own register once, unchanged, and a register holds nothing else.
  claim every row in @rows {
    any register in @registers { row.key == (register.shop, register.grain) }
  }

  claim every register in @registers {
    spec key = (register.shop, register.grain)
    is_permutation(register.counts, entries(@rows, :stock, key))
      and is_permutation(register.deliveries, entries(@rows, :deliveries, key))
      and is_permutation(register.returns, entries(@rows, :returns, key))
  }

// The sheets whose rows are entries.
type EntrySheet = stock | deliveries | returns

// A row as it was read. Its key is its shop and grain, as shops.csv and entitlements.csv spell
// them.
data Row { sheet: EntrySheet, key: (Text, Text), entry: Entry }

spec fn entries(rows: [Row], sheet: EntrySheet, key: (Text, Text)) -> [Entry] {
  rows.filter(row => row.sheet == sheet and row.key == key).map(row => row.entry)
}

type Shop { name: Text, group: Text, calendar: Calendar, row: Size }
type Grain { name: Text, rations: List<Ration> = [], household_rations: List<Ration> = [] }

// A register, and the rows that it can't hold until they've been put in order.
type Draft {
  register: Register,
  counts: List<Entry> = [],
  deliveries: List<Entry> = [],
  returns: List<Entry> = [],
}

type Loader {
  // These two are keyed by `name_key`, so "Rice" and "rice" are one grain.
  shops: Map<Text, Shop> = Map(),
  grains: Map<Text, Grain> = Map(),
  drafts: Map<(Text, Text), Draft> = Map(),
  rows: ProofOnly<List<Row>> = proof_only([]),
}
  claim every key, draft in @drafts { key == (draft.register.shop, draft.register.grain) }
  claim every row in @rows { @drafts.has(row.key) }
  claim every key, draft in @drafts { holds_its_rows(draft, key, @rows) }

spec fn holds_its_rows(draft: Draft, key: (Text, Text), rows: [Row]) -> Bool {
  draft.counts == entries(rows, :stock, key)
    and draft.deliveries == entries(rows, :deliveries, key)
    and draft.returns == entries(rows, :returns, key)
}

// Reads the files, whose text `read` supplies. Any bad row stops the run, since a delivery that was
// skipped would make an honest shop look short.
pub fn load<E>(read: fn(Sheet) -> Text fails E) -> District {
  var loader = Loader {}, problems = List<Text>()
  problems.append(each_row(:shops, read(:shops), row => loader.add_shop(row)))
  problems.append(each_row(:entitlements, read(:entitlements), row => loader.add_ration(row)))

  // Every row that names a shop or a grain that was refused would be reported too.
  if not problems.is_empty() { fail BadInput { problems } }

  // Closures come first, since a register starts with a copy of its shop's calendar.
  problems.append(each_row(:closures, read(:closures), row => loader.add_closure(row)))
  problems.append(each_row(:stock, read(:stock), row => loader.add_entry(:stock, row)))
  problems.append(
    each_row(:deliveries, read(:deliveries), row => loader.add_entry(:deliveries, row))
  )
  problems.append(each_row(:returns, read(:returns), row => loader.add_entry(:returns, row)))

  loader.finish(problems)
}

fn Loader.add_shop(edit self, row: csv.Reader) {
  name = sheet.name(row, "shop")
  if @shops.get(name_key(name)) is some(earlier) {
    fail BadRow { message: "{name} is already in row {earlier.row}" }
  }

  weekdays = calendar.parse_weekdays(cell(row, "open_days"))
    else fail bad_cell(row, "open_days", "days such as Mon-Wed Fri")
  group = name_key(cell(row, "group"))
  @shops[name_key(name)] = Shop {
    name,
    group,
    calendar: Calendar { weekdays },
    row: row.row_number,
  }
}

fn Loader.add_ration(edit self, row: csv.Reader) {
  name = sheet.name(row, "grain")
  ration = Ration.of(sheet.weight(row)) else fail bad_cell(row, "kg", "more than 0")
  is_for_household = match name_key(cell(row, "per")) {
    "household" | "" => true
    "person" => false
    else => fail bad_cell(row, "per", "household or person")
  }

  edit grain = @grains.get_or_insert(name_key(name), Grain { name })
  grain.rations.push_unique(ration)
  if is_for_household { grain.household_rations.push_unique(ration) }
}

fn Loader.add_closure(edit self, row: csv.Reader) {
  first = sheet.date(row, "from")
  last = if cell(row, "to").is_empty() { first } else { sheet.date(row, "to") }
  if last < first { fail BadRow { message: "the closure ends before it begins" } }

  keys = if cell(row, "shop").is_empty() { @shops.keys() } else { [@shop_key(row)] }
  for key in keys { @shops[key].calendar.closures.push(Closure { first, last }) }
}

fn Loader.add_entry(edit self, sheet: EntrySheet, row: csv.Reader) {
  // A good row is logged once, with what its cells say.
  claim if succeeds {
    spec logged = @rows[@rows.size - 1]
    @rows == old @rows + [logged]
      and logged.sheet == sheet
      and logged.key.0 == @shops[name_key(cell(row, "shop"))].name
      and logged.key.1 == @grains[name_key(cell(row, "grain"))].name
      and logged.entry.date == Date.parse(cell(row, "date"))
      and logged.entry.grams == grams.parse_kg(cell(row, "kg"))
      and logged.entry.row == row.row_number
  }

  // A row is refused only for a bad cell.
  claim if fails {
    not @shops.has(name_key(cell(row, "shop")))
      or not @grains.has(name_key(cell(row, "grain")))
      or Date.parse(cell(row, "date")) is none
      or grams.parse_kg(cell(row, "kg")) is none
  }

  key = @open_draft(row)
  @file(Row { sheet, key, entry: entry(row) })
}

fn Loader.file(edit self, row: Row) {
  proved require @drafts.has(row.key)
  claim @rows == old @rows + [row]
  claim identical(@shops, old @shops), identical(@grains, old @grains)

  edit draft = @drafts[row.key]
  match row.sheet {
    :stock => draft.counts.push(row.entry)
    :deliveries => draft.deliveries.push(row.entry)
    :returns => draft.returns.push(row.entry)
  }

  @rows = proof_only(@rows + [row])
}

fn entry(row: csv.Reader) -> Entry {
  Entry { date: sheet.date(row, "date"), grams: sheet.weight(row), row: row.row_number }
}

fn Loader.shop_key(self, row: csv.Reader) -> Text {
  key = name_key(cell(row, "shop"))
  if not @shops.has(key) { fail bad_cell(row, "shop", "listed in {Sheet.shops.file}") }
  key
}

// Returns the key of the row's draft, and starts that draft if it's new.
fn Loader.open_draft(edit self, row: csv.Reader) -> (Text, Text) {
  shop = @shops[@shop_key(row)]
  grain = @grains.get(name_key(cell(row, "grain")))
    else fail bad_cell(row, "grain", "listed in {Sheet.entitlements.file}")
  key = (shop.name, grain.name)
  if not @drafts.has(key) {
    register = Register {
      shop: shop.name,
      group: shop.group,
      grain: grain.name,
      calendar: shop.calendar,
      rations: grain.rations,
      household_rations: grain.household_rations,
    }

    @drafts[key] = Draft { register }
  }

  key
}

// Fails if there were problems with the rows, or if a day has two counts or two returns.
fn Loader.finish(self, earlier_problems: [Text]) -> District {
  claim succeeds
    == (earlier_problems.is_empty() and every _, draft in @drafts {
      draft.counts.all_distinct(day => day.date) and draft.returns.all_distinct(day => day.date)
    })

  claim if succeeds { result.rows == @rows }

  var drafts = @drafts.values()
  drafts.sort_by(draft => (draft.register.shop[..], draft.register.grain[..]))
  prove drafts.all_distinct(draft => (draft.register.shop, draft.register.grain))
  problems = earlier_problems
    + drafts.flat_map(draft => repeated_dates(:stock, "count", draft.counts))
    + drafts.flat_map(draft => repeated_dates(:returns, "return", draft.returns))
  if not problems.is_empty() { fail BadInput { problems } }

  registers = drafts.map(draft => draft.finish())
  recorded = Set.of(registers.map(register => register.shop))
  names = @shops.values().map(shop => shop.name)
  District {
    registers,
    shops_without_records: names.filter(name => not recorded.has(name)).sorted(),
    rows: @rows,
  }
}

fn Draft.finish(self) -> Register {
  proved require @counts.all_distinct(day => day.date), @returns.all_distinct(day => day.date)
  claim result == Register {
    ..@register,
    counts: result.counts,
    deliveries: result.deliveries,
    returns: result.returns,
  }

  claim is_permutation(result.counts, @counts)
  claim is_permutation(result.deliveries, @deliveries), is_permutation(result.returns, @returns)

  counts = @counts.sorted_by(count => count.date)
  deliveries = @deliveries.sorted_by(delivery => delivery.date)
  returns = @returns.sorted_by(day => day.date)

  // This step and the next show that Register's own tests of the order never fail.
  prove every i in 1..deliveries.size { deliveries[i - 1].date <= deliveries[i].date }

  // The returns' dates are all different, so sorting puts each strictly after the last.
  prove every i in 1..returns.size { returns[i - 1].date < returns[i].date }
  Register { ..@register, counts, deliveries, returns }
}

fn repeated_dates(sheet: Sheet, noun: Str, days: [Entry]) -> List<Text> {
  claim result.is_empty() == days.all_distinct(day => day.date)

  var problems = List<Text>(), first_rows = Map<Date, Size>()
  for at, day in days {
    invariant every date: Date {
      first_rows.has(date) == days[..at].any(day => day.date == date)
    }

    if first_rows.get(day.date) is some(first) {
      message = "row {first} already has a {noun} for this shop, grain and date"
      problems.push("{sheet.file} row {day.row}: {message}")
    } else {
      first_rows[day.date] = day.row
    }
  }

  problems
}
