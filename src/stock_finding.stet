// Puts a shop's short days into words, with the arithmetic behind them.
import time { Date }
import ./finding { Finding, cite_if_any }
import ./grams { kg }
import ./grid { Grid, left, right }
import ./register { Entry, Register }
import ./sheet { Sheet }
import ./stock

pub fn describe(register: Register, count: Entry, short: [Entry]) -> Finding {
  require not short.is_empty()
  proved require every day in short {
    day.date >= count.date and stock.is_short(register, count, [], day)
  }

  claim result.shop == register.shop, result.grain == register.grain, result.days == short.size
  claim result.kind is :shortfall | :brief_shortfall, result.explanations.size > 0
  claim (result.kind == :shortfall)
    == any day in short { stock.is_short(register, count, register.deliveries, day) }

  first = short[0].date
  last = short[short.size - 1].date
  lowest = short.map(day => stock.closing(register, count, day.date)).min()
    else panic("there's a short day")
  late = stock.late_deliveries(register, count, short)
  summary = [
    "Issues exceed stock on {short.size.with_noun("day", "days")}, by up to {kg(-lowest)} kg.",
    brought_forward(register, count, first),
  ]

  Finding {
    shop: register.shop,
    grain: register.grain,
    kind: if late.is_empty() { :shortfall } else { :brief_shortfall },
    days: short.size,
    summary: summary.join(" "),
    grid: ledger(register, count, first, last),
    explanations: [
      if late.is_empty() { unrecorded_delivery(register, last) } else { late_delivery(late) },
      "Grain lent by another shop may not have been recorded as a delivery.",
      "The count may be too low, or a return may have been mistyped.",
    ],
  }
}

fn brought_forward(register: Register, count: Entry, day: Date) -> Text {
  deliveries = register.deliveries.filter(entry => count.date <= entry.date < day)
  returns = register.returns.filter(entry => count.date <= entry.date < day)
  delivered = stock.total(deliveries, count.date, day)
  issued = stock.total(returns, count.date, day)
  [
    "The count on {count.date} was {kg(count.grams)} kg{aside(:stock, [count])}.",
    "From then until {day} began, {kg(delivered)} kg came in{aside(:deliveries, deliveries)}",
    "and {kg(issued)} kg went out{aside(:returns, returns)},",
    "leaving {kg(count.grams + delivered - issued)} kg.",
  ].join(" ")
}

// The rows of these entries, if there are any, to follow their weight in a sentence.
fn aside(sheet: Sheet, entries: [Entry]) -> Text {
  cite_if_any(sheet, entries).map(rows => " ({rows})") else ""
}

fn ledger(register: Register, count: Entry, first: Date, last: Date) -> Grid {
  var rows = List<List<Text>>()
  for day in first.through(last) {
    deliveries = register.deliveries.filter(entry => entry.date == day)
    returns = register.returns.filter(entry => entry.date == day and entry.grams > 0)
    cited =
      [cite_if_any(:deliveries, deliveries), cite_if_any(:returns, returns)].filter_map(it => it)
    if cited.is_empty() { continue }

    rows.push([
      "{day}",
      kg(stock.total(deliveries, day, day)),
      kg(stock.total(returns, day, day)),
      kg(stock.closing(register, count, day)),
      cited.join(", "),
    ])
  }

  Grid {
    columns: [left("Date"), right("In, kg"), right("Out, kg"), right("Stock, kg"), left("Rows")],
    rows,
  }
}

fn late_delivery(deliveries: [Entry]) -> Text {
  "A delivery may have been entered late. No day in this table would be short if this grain had "
    + "arrived up to {stock.late_entry_days} days sooner: {deliveries.map(delivery_text).join("; ")}."
}

fn unrecorded_delivery(register: Register, last: Date) -> Text {
  next = match register.deliveries.first_where(delivery => delivery.date > last) {
    some(delivery) => "The next on record is {delivery_text(delivery)}."
    none => "None is on record after {last}."
  }

  "A delivery may have been entered late, under another shop or not at all. {next}"
}

fn delivery_text(delivery: Entry) -> Text {
  "{kg(delivery.grams)} kg dated {delivery.date}{aside(:deliveries, [delivery])}"
}
