// Builds registers and reports for the tests of each check.
import time { Date, YearMonth }
import ./book
import ./district
import ./grams { Grams }
import ./register { Entry, Register }
import ./report
import ./review
import ./thresholds { Thresholds }

pub const march = YearMonth { year: 2026, month: 3 }

pub fn date(text: Str) -> Date { Date.parse(text) else panic("not a date") }

pub fn entry(day: Str, grams: Grams) -> Entry { Entry { date: date(day), grams, row: 2 } }

// A shop's returns of rice on consecutive days, in kilograms. Its ration is 35 kg a household.
pub fn rice_shop(name: Str, first_day: Str, kilograms: [Int]) -> Register {
  var returns = List<Entry>()
  for at, figure in kilograms {
    day = date(first_day).plus_days(at) else panic("too many days")
    returns.push(Entry { date: day, grams: figure * 1000, row: at + 2 })
  }

  Register { shop: name, grain: "rice", rations: [35_000], household_rations: [35_000], returns }
}

// The rows of a district's files. Its shops open from Monday to Saturday, and issue rice.
pub data Records {
  shops: List<Text>,
  closures: Text = "",
  counts: Text = "",
  deliveries: Text = "",
  returns: Text,
}

pub fn Records.report(
  self,
  month: YearMonth = march,
  allowance: book.Rate = 5,
  top: report.Top? = none,
) -> Text {
  loaded = district.load(which => match which {
    :shops => "shop,open_days\n" + @shops.map(shop => "{shop},Mon-Sat\n").join("")
    :closures => "shop,from,to\n{@closures}"
    :entitlements => "grain,kg\nrice,35\n"
    :stock => "shop,grain,date,kg\n{@counts}"
    :deliveries => "shop,grain,date,kg\n{@deliveries}"
    :returns => "shop,grain,date,kg\n{@returns}"
  })

  outcome = review.run(loaded, month, Thresholds { allowance }) else panic("there are returns")
  report.text(outcome, top)
}
