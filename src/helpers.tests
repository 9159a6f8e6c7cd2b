// Builds registers for the tests of each rule, and whole districts to run the program on.
import time { Date, YearMonth }
import server/scenarios { CommandResult, run_command, write_file }
import ./calendar
import ./copy_rule { Standard }
import ./grams { Grams }
import ./main
import ./register { Entry, Register }
import ./sheet { Sheet }
import ./thresholds { Thresholds }

pub const march = YearMonth { year: 2026, month: 3 }

pub fn date(text: Str) -> Date { Date.parse(text) else panic("not a date") }

pub fn entry(day: Str, grams: Grams) -> Entry { Entry { date: date(day), grams, row: 2 } }

// A shop's returns of rice on consecutive days, in kilograms. Its ration is 35 kg a household.
pub fn rice_shop(name: Str, first_day: Str, kilograms: [Int]) -> Register {
  var returns = List<Entry>()
  for at, figure in kilograms {
    day = date(first_day).plus_days(at) else panic("too many days")
    returns.push(Entry { date: day, grams: figure * 1000, row: at + 2 })
  }

  Register { shop: name, grain: "rice", rations: [35_000], household_rations: [35_000], returns }
}

pub fn march_standard(least_odds: F64, min_run: Int = 5) -> Standard {
  Standard { month: march, thresholds: Thresholds { min_run }, least_odds }
}

// The rows of a district's files, without their headers.
pub data Records {
  shops: Text,
  closures: Text = "",
  entitlements: Text = "rice,35\n",
  counts: Text = "",
  deliveries: Text = "",
  returns: Text,
}

const six_days = "Mon-Sat"
pub const every_day = "Mon-Sun"

pub fn shop_rows(names: [Text], open_days: Str = six_days, group: Str = "") -> Text {
  names.map(name => "{name},{open_days},{group}\n").join("")
}

// A shop's returns of rice, one for each of its open days from `first_day` on. They have to
// end by March 31.
pub fn return_rows<T: Shown>(
  shop: Str,
  first_day: Str,
  kilograms: [T],
  open_days: Str = six_days,
) -> Text {
  weekdays = calendar.parse_weekdays(open_days) else panic("not opening days")
  days = date(first_day).through(march.last_day()).filter(day => weekdays.has(day.weekday()))
  List.filled_by(kilograms.size, at => "{shop},rice,{days[at]},{kilograms[at]}\n").join("")
}

// A district whose one shop has issued 150 kg of its 200.
pub fn one_shop() -> Records {
  Records {
    shops: shop_rows(["A"]),
    counts: "A,rice,2026-03-01,200\n",
    returns: return_rows("A", "2026-03-02", [70, 80]),
  }
}

// The header of stock.csv, deliveries.csv and returns.csv.
pub const header = "shop,grain,date,kg\n"

fn Records.file(self, which: Sheet) -> Text {
  match which {
    :shops => "shop,open_days,group\n{@shops}"
    :closures => "shop,from,to\n{@closures}"
    :entitlements => "grain,kg\n{@entitlements}"
    :stock => header + @counts
    :deliveries => header + @deliveries
    :returns => header + @returns
  }
}

// Runs a test's commands on a simulated machine that has the real main, and these files in d.
pub fn Records.in_folder(self, scene: fn()) {
  scenarios.run(main.main, autostart: false, () => {
    for which in Sheet.all { write_file("d/{which.file}", @file(which)) }
    scene()
  })
}

pub fn Records.review(self, options: Str = "", month: Str = "2026-03") -> CommandResult {
  var result = CommandResult {}
  @in_folder(() => { result = run_command("d --month {month} {options}") })
  result
}

// Whether the report has these words, wherever its lines were wrapped.
pub fn says(result: CommandResult, words: Str) -> Bool {
  result.stdout.words().list().join(" ").contains(words)
}
