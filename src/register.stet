// What the office knows about one grain at one shop. The checks work on these.
import time { Date, YearMonth }
import ./calendar { Calendar }
import ./grams { Grams }
import ./rations { Ration }

// A dated weight, and the row of its file, as a spreadsheet numbers it.
pub data Entry { date: Date, grams: Grams, row: Size }

pub data Register {
  shop: Text,
  group: Text = "",  // Shops are compared only within a group.
  grain: Text,
  calendar: Calendar = Calendar {},
  rations: List<Ration> = [],  // Every standard entitlement to this grain.
  household_rations: List<Ration> = [],  // Those of them that are for a whole household.
  count: Entry? = none,  // The stock at the start of its day, before any delivery or issue.
  deliveries: List<Entry> = [],  // In order of date.
  returns: List<Entry> = [],  // In order of date, with at most one a day.
}

pub fn Register.returns_in(self, month: YearMonth) -> List<Entry> {
  @returns.filter(day => day.date.year_month() == month)
}
