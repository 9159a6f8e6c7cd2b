import ./helpers { date, march }

// What a day had: its deliveries, and its return if it has one.
data Day { delivered: List<u8>, issued: u8? } where delivered.size <= 2
type Days = List<Day> where it.size <= 31

fn cited(sheet: Sheet, entries: [Entry]) -> List<Text> {
  if entries.is_empty() { [] } else { [cite(sheet, entries)] }
}

// The count is on February 26. Rows from before it are already in it, and mustn't be cited.
test "a shortfall's figures and rows agree with a ledger kept day by day" (
  opening: u8,
  days: Days,
) {
  count = Entry { date: date("2026-02-26"), grams: opening, row: 7 }
  earlier = Entry { date: date("2026-02-25"), grams: 9, row: 2 }
  var register = Register { shop: "A", grain: "rice", deliveries: [earlier], returns: [earlier] }
  var balance = Int(opening), lowest = 0, short = List<Entry>()
  var lines = List<List<Text>>(), lines_shown = 0, brought = ""
  for at, Day { delivered, issued } in days {
    day = count.date.plus_days(at) else panic("too many days")
    came = List.filled_by(delivered.size, i => Entry {
      date: day,
      grams: delivered[i],
      row: 3 + 2 * at + i,
    })

    went: List<Entry> = if issued is some(grams) {
      [Entry { date: day, grams, row: 100 + at }]
    } else {
      []
    }

    if short.is_empty() {
      brought = "{source(:returns, register.returns[1..])}, leaving {kg(balance)} kg."
    }

    (weight_in, weight_out) = (came.sum(it => it.grams), went.sum(it => it.grams))
    balance += weight_in - weight_out
    is_short = day.month == 3 and weight_out > 0 and balance < 0
    if is_short { short.push(went[0]) }
    rows = cited(:deliveries, came) + cited(:returns, went.filter(it => it.grams > 0))
    if not short.is_empty() and not rows.is_empty() {
      lines.push(["{day}", kg(weight_in), kg(weight_out), kg(balance), rows.join(", ")])
    }

    if is_short {
      lowest = min(lowest, balance)
      lines_shown = lines.size
    }

    register.deliveries += came
    register.returns += went
  }

  if short.is_empty() { return }
  finding = describe(register, count, short)
  expect finding.cells[1..] == lines[..lines_shown]
  expect finding.summary.contains("by up to {kg(-lowest)} kg.")
  expect finding.summary.ends_with("went out{brought}")
  arrived = register.deliveries[1..].filter(it => it.date < short[0].date)
  expect finding.summary.contains(
    "{kg(arrived.sum(it => it.grams))} kg came in{source(:deliveries, arrived)} and"
  )
}
