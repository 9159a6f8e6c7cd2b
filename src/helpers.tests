// Builds registers for the tests of each check.
import time { Date, YearMonth }
import ./grams { Grams }
import ./register { Entry, Register }

pub const march = YearMonth { year: 2026, month: 3 }

pub fn date(text: Str) -> Date { Date.parse(text) else panic("not a date") }

pub fn entry(day: Str, grams: Grams) -> Entry { Entry { date: date(day), grams, row: 2 } }

// A shop's returns of rice on consecutive days, in kilograms. Its ration is 35 kg a household.
pub fn rice_shop(name: Str, first_day: Str, kilograms: [Int]) -> Register {
  var returns = List<Entry>()
  for at, figure in kilograms {
    day = date(first_day).plus_days(at) else panic("too many days")
    returns.push(Entry { date: day, grams: figure * 1000, row: at + 2 })
  }

  Register { shop: name, grain: "rice", rations: [35_000], household_rations: [35_000], returns }
}
