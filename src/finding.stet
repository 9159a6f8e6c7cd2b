// A reason for a second look, in the words of the report.
import ./grams { Total }
import ./grid { Grid }
import ./register { Entry }
import ./sheet { Sheet }

// The points decide the order of visits. A shop's findings are printed in this order.
pub table Kind    | points: Int | is_about_count: Bool | label: Str {
  missing         | 4           | true                 | "grain missing at a count"
  shortfall       | 3           | false                | "issues exceed stock"
  copied          | 3           | false                | "copied run"
  uniform         | 2           | false                | "uniform figures"
  brief_shortfall | 1           | false                | "issues ahead of a delivery"
  surplus         | 1           | true                 | "more grain than the book"
}

// Other claims go by this column too, so they wouldn't notice a slip in it.
claim every kind: Kind { kind.is_about_count == (kind is :missing | :surplus) }

pub data Finding {
  shop: Text,
  grain: Text,
  kind: Kind,
  days: Size,                // How many returns count against the shop.
  grams_missing: Total = 0,  // The whole loss, in a finding of missing grain.
  summary: Text,
  grid: Grid,                // The evidence.
  explanations: List<Text>,  // Innocent ones, for the office to check.
}

// As many as a month can have, so that a month's rows are always listed in full.
const most_ranges = 31

// Names the rows of these entries, as in "returns.csv rows 2-4, 9".
pub fn cite(sheet: Sheet, entries: [Entry]) -> Text {
  require not entries.is_empty()

  rows = entries.map(entry => entry.row).sorted()
  var ranges = List<Text>(), start = 0
  for at, row in rows {
    if rows.get(at + 1) == row + 1 { continue }
    ranges.push(if at == start { "{row}" } else { "{rows[start]}-{row}" })
    start = at + 1
  }

  if ranges.size > most_ranges {
    return "its {rows.size} rows of {sheet.file} between {rows[0]} and {rows[rows.size - 1]}"
  }

  "{sheet.file} {if rows.size == 1 { "row" } else { "rows" }} {ranges.join(", ")}"
}

pub fn cite_if_any(sheet: Sheet, entries: [Entry]) -> Text? {
  if entries.is_empty() { none } else { cite(sheet, entries) }
}
