// Builds registers for the tests of each check.
import time { Date, YearMonth }
import ./grams { Grams }
import ./register { Entry }

pub const march = YearMonth { year: 2026, month: 3 }

pub fn date(text: Str) -> Date { Date.parse(text) else panic("not a date") }

pub fn entry(day: Str, grams: Grams) -> Entry { Entry { date: date(day), grams, row: 2 } }
