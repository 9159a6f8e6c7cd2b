// Puts the office's files together into a register for each grain at each shop.
import csv
import unicode { name_key }
import ./calendar { Calendar, Closure }
import ./rations { Ration }
import ./register { Entry, Register }
import ./sheet { BadRow, Sheet, bad_cell, cell, each_row }

pub data BadInput { problems: List<Text> }

pub data District {
  registers: List<Register>,  // In order of shop, and then of grain.
  shops_without_records: List<Text>,
}

type Shop { name: Text, group: Text, calendar: Calendar, row: Size }
type Grain { name: Text, rations: List<Ration> = [], household_rations: List<Ration> = [] }

// The keys are `name_key`s, so "Rice" and "rice" are one grain.
type Loader {
  shops: Map<Text, Shop> = Map(),
  grains: Map<Text, Grain> = Map(),
  registers: Map<(Text, Text), Register> = Map(),
}

// Reads the files, whose text `read` supplies. Any bad row stops the run, since a delivery that was
// skipped would make an honest shop look short.
pub fn load<E>(read: fn(Sheet) -> Text fails E) -> District {
  var loader = Loader {}, problems = List<Text>()
  problems.append(each_row(:shops, read(:shops), row => loader.add_shop(row)))
  problems.append(each_row(:entitlements, read(:entitlements), row => loader.add_ration(row)))

  // Every row that names a shop or a grain that was refused would be reported too.
  if not problems.is_empty() { fail BadInput { problems } }

  // Closures come first, since a register starts with a copy of its shop's calendar.
  problems.append(each_row(:closures, read(:closures), row => loader.add_closure(row)))
  problems.append(each_row(:stock, read(:stock), row => loader.add_count(row)))
  problems.append(each_row(:deliveries, read(:deliveries), row => loader.add_delivery(row)))
  problems.append(each_row(:returns, read(:returns), row => loader.add_return(row)))

  district = loader.finish()
  for register in district.registers { problems.append(repeated_returns(register)) }
  if not problems.is_empty() { fail BadInput { problems } }
  district
}

fn Loader.add_shop(edit self, row: csv.Reader) {
  name = sheet.name(row, "shop")
  if @shops.get(name_key(name)) is some(earlier) {
    fail BadRow { message: "{name} is already in row {earlier.row}" }
  }

  weekdays = calendar.parse_weekdays(cell(row, "open_days"))
    else fail bad_cell(row, "open_days", "days such as Mon-Wed Fri")
  group = name_key(cell(row, "group"))
  @shops[name_key(name)] = Shop {
    name,
    group,
    calendar: Calendar { weekdays },
    row: row.row_number,
  }
}

fn Loader.add_ration(edit self, row: csv.Reader) {
  name = sheet.name(row, "grain")
  ration = Ration.of(sheet.weight(row)) else fail bad_cell(row, "kg", "more than 0")
  is_for_household = match name_key(cell(row, "per")) {
    "household" | "" => true
    "person" => false
    else => fail bad_cell(row, "per", "household or person")
  }

  edit grain = @grains.get_or_insert(name_key(name), Grain { name })
  grain.rations.push_unique(ration)
  if is_for_household { grain.household_rations.push_unique(ration) }
}

fn Loader.add_closure(edit self, row: csv.Reader) {
  first = sheet.date(row, "from")
  last = if cell(row, "to").is_empty() { first } else { sheet.date(row, "to") }
  if last < first { fail BadRow { message: "the closure ends before it begins" } }

  keys = if cell(row, "shop").is_empty() { @shops.keys() } else { [@shop_key(row)] }
  for key in keys { @shops[key].calendar.closures.push(Closure { first, last }) }
}

fn Loader.add_count(edit self, row: csv.Reader) {
  edit register = @registers[@open_register(row)]
  if register.count is some(earlier) {
    fail BadRow { message: "row {earlier.row} already has a count for this shop and grain" }
  }

  register.count = entry(row)
}

fn Loader.add_delivery(edit self, row: csv.Reader) {
  key = @open_register(row)
  @registers[key].deliveries.push(entry(row))
}

fn Loader.add_return(edit self, row: csv.Reader) {
  key = @open_register(row)
  @registers[key].returns.push(entry(row))
}

fn entry(row: csv.Reader) -> Entry {
  Entry { date: sheet.date(row, "date"), grams: sheet.weight(row), row: row.row_number }
}

fn Loader.shop_key(self, row: csv.Reader) -> Text {
  key = name_key(cell(row, "shop"))
  if not @shops.has(key) { fail bad_cell(row, "shop", "listed in {Sheet.shops.file}") }
  key
}

// Returns the key of the row's register, and starts that register if it's new.
fn Loader.open_register(edit self, row: csv.Reader) -> (Text, Text) {
  key = (@shop_key(row), name_key(cell(row, "grain")))
  if not @registers.has(key) {
    shop = @shops[key.0]
    grain =
      @grains.get(key.1) else fail bad_cell(row, "grain", "listed in {Sheet.entitlements.file}")
    @registers[key] = Register {
      shop: shop.name,
      group: shop.group,
      grain: grain.name,
      calendar: shop.calendar,
      rations: grain.rations,
      household_rations: grain.household_rations,
    }
  }

  key
}

fn Loader.finish(self) -> District {
  var registers = @registers.values()
  registers.sort_by(register => (register.shop[..], register.grain[..]))
  for edit register in registers {
    register.deliveries.sort_by(delivery => delivery.date)
    register.returns.sort_by(day => day.date)
  }

  recorded = Set.of(registers.map(register => register.shop))
  names = @shops.values().map(shop => shop.name)
  District {
    registers,
    shops_without_records: names.filter(name => not recorded.has(name)).sorted(),
  }
}

fn repeated_returns(register: Register) -> List<Text> {
  var problems = List<Text>()
  for same_day in register.returns.chunks_by(day => day.date) {
    for repeat in same_day[1..] {
      message = "row {same_day[0].row} already has a return for this shop, grain and date"
      problems.push("{Sheet.returns.file} row {repeat.row}: {message}")
    }
  }

  problems
}
