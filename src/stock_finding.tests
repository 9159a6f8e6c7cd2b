// What the report says of days on which issues exceed stock.
import server/scenarios
import ./finding { cite }
import ./helpers { Records, date, march, one_shop, says, shop_rows }

// What a day had: its deliveries, and its return if it has one.
data Day { delivered: List<u8>, issued: u8? } where delivered.size <= 2
type Days = List<Day> where it.size <= 31

fn cited(sheet: Sheet, entries: [Entry]) -> List<Text> {
  if entries.is_empty() { [] } else { [cite(sheet, entries)] }
}

// The count is on February 26. Rows from before it are already in it, and mustn't be cited.
test "a shortfall's figures and rows agree with a ledger kept day by day" (
  opening: u8,
  days: Days,
) {
  count = Entry { date: date("2026-02-26"), grams: opening, row: 7 }
  earlier = Entry { date: date("2026-02-25"), grams: 9, row: 2 }
  var register = Register { shop: "A", grain: "rice", deliveries: [earlier], returns: [earlier] }
  var balance = Int(opening), lowest = 0, short = List<Entry>()
  var lines = List<List<Text>>(), lines_shown = 0, brought = ""
  for at, Day { delivered, issued } in days {
    day = count.date.plus_days(at) else panic("too many days")
    came = List.filled_by(delivered.size, i => Entry {
      date: day,
      grams: delivered[i],
      row: 3 + 2 * at + i,
    })

    went: List<Entry> = if issued is some(grams) {
      [Entry { date: day, grams, row: 100 + at }]
    } else {
      []
    }

    if short.is_empty() {
      brought = "{aside(:returns, register.returns[1..])}, leaving {kg(balance)} kg."
    }

    (weight_in, weight_out) = (came.sum(it => it.grams), went.sum(it => it.grams))
    balance += weight_in - weight_out
    is_short = day.month == 3 and weight_out > 0 and balance < 0
    if is_short { short.push(went[0]) }
    rows = cited(:deliveries, came) + cited(:returns, went.filter(it => it.grams > 0))
    if not short.is_empty() and not rows.is_empty() {
      lines.push(["{day}", kg(weight_in), kg(weight_out), kg(balance), rows.join(", ")])
    }

    if is_short {
      lowest = min(lowest, balance)
      lines_shown = lines.size
    }

    register.deliveries += came
    register.returns += went
  }

  if short.is_empty() { return }
  finding = describe(register, count, short)
  expect finding.grid.rows == lines[..lines_shown]
  expect finding.summary.contains("by up to {kg(-lowest)} kg.")
  expect finding.summary.ends_with("went out{brought}")
  arrived = register.deliveries[1..].filter(it => it.date < short[0].date)
  expect finding.summary.contains(
    "{kg(arrived.sum(it => it.grams))} kg came in{aside(:deliveries, arrived)} and"
  )
}

test "a shortfall is shown with its arithmetic and its rows" with scenarios {
  records = Records { ..one_shop(), counts: "A,rice,2026-03-01,149.999\n" }
  result = records.review()
  expect result.exit_code == 1
  expect says(result, "rice: issues exceed stock Issues exceed stock on 1 day, by up to 0.001 kg.")
  expect says(result, "The count on 2026-03-01 was 149.999 kg (stock.csv row 2).")
  expect says(result, "0 kg came in and 70 kg went out (returns.csv row 2), leaving 79.999 kg.")
  expect says(result, "2026-03-03 0 80 -0.001 returns.csv row 3")
  expect says(result, "None is on record after 2026-03-03.")
}

test "a delivery that may have been entered late is named" with scenarios {
  var records = Records {
    ..one_shop(),
    counts: "A,rice,2026-03-01,0\n",
    deliveries: "A,rice,2026-03-05,1000\n",
  }

  expect says(records.review(), "rice: issues ahead of a delivery")
  expect says(records.review(), "7 days sooner: 1,000 kg dated 2026-03-05 (deliveries.csv row 2).")

  records.deliveries = "A,rice,2026-03-25,1000\n"
  expect says(records.review(), "rice: issues exceed stock")
  expect says(
    records.review(),
    "next on record is 1,000 kg dated 2026-03-25 (deliveries.csv row 2).",
  )
}

test "a late delivery is said to cover just the days in its table" with scenarios {
  // February 2 would still be short.
  records = Records {
    shops: shop_rows(["A"]),
    counts: "A,rice,2026-02-01,0\n",
    returns: "A,rice,2026-02-02,70\nA,rice,2026-03-02,80\n",
    deliveries: "A,rice,2026-03-05,1000\n",
  }

  expect says(records.review(), "No day in this table would be short if this grain had arrived")
}

test "short days that rest on different counts make separate findings" with scenarios {
  var records = Records { ..one_shop(), counts: "A,rice,2026-03-03,20\nA,rice,2026-03-01,60\n" }
  first = "on 1 day, by up to 10 kg. The count on 2026-03-01 was 60 kg (stock.csv row 3)."
  second = "on 1 day, by up to 60 kg. The count on 2026-03-03 was 20 kg (stock.csv row 2)."
  expect says(records.review(), "1. A rice: issues exceed stock Issues exceed stock {first}")
  expect says(records.review(), "mistyped. rice: issues exceed stock Issues exceed stock {second}")

  // This is dated after the second count, and is enough for just the first shortfall.
  records.deliveries = "A,rice,2026-03-05,10\n"
  expect says(records.review(), "issues ahead of a delivery Issues exceed stock {first}")
  expect says(records.review(), "issues exceed stock Issues exceed stock {second}")
}
