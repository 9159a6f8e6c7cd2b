// Puts a count's difference from the book into words, with the arithmetic behind it.
import ./book { Comparison }
import ./finding { Finding, cite, cite_if_any }
import ./grams { kg }
import ./grid { Grid, left, right }
import ./register { Entry, Register }

pub fn describe(register: Register, comparison: Comparison) -> Finding {
  require comparison.verdict is :missing | :surplus
  claim result.shop == register.shop, result.grain == register.grain
  claim result.days == 0, result.explanations.size > 0
  claim result.kind == if comparison.verdict == :missing { :missing } else { :surplus }
  claim result.grams_missing
    == if result.kind == :missing { comparison.book - comparison.count.grams } else { 0 }

  is_missing = comparison.verdict == :missing
  deliveries = in_book(register.deliveries, comparison)
  returns = in_book(register.returns, comparison)
  rows: List<List<Text>> = [
    count_row(comparison.previous),
    ["Delivered", kg(comparison.delivered), cite_if_any(:deliveries, deliveries) else ""],
    ["Issued", kg(comparison.issued), cite_if_any(:returns, returns) else ""],
    ["Book", kg(comparison.book), ""],
    count_row(comparison.count),
  ]

  Finding {
    shop: register.shop,
    grain: register.grain,
    kind: if is_missing { :missing } else { :surplus },
    days: 0,
    grams_missing: if is_missing { comparison.loss() } else { 0 },
    summary: "The count on {comparison.count.date} is {difference(comparison)} the book. "
      + "The allowance is {kg(comparison.allowance)} kg.",
    grid: Grid { columns: [left("Item"), right("Weight, kg"), left("Rows")], rows },
    explanations: if is_missing {
      explain_loss(comparison.unfiled_days)
    } else {
      explain_surplus()
    },
  }
}

// How a difference is listed among the limits, as in "7.5 kg under on 2026-03-04".
pub fn detail(comparison: Comparison) -> Text {
  "{difference(comparison)} on {comparison.count.date}"
}

fn difference(comparison: Comparison) -> Text {
  loss = comparison.loss()
  "{kg(loss.abs())} kg {if loss > 0 { "under" } else { "over" }}"
}

fn count_row(count: Entry) -> List<Text> {
  ["Count on {count.date}", kg(count.grams), cite(:stock, [count])]
}

// The entries that went into the book.
fn in_book(entries: [Entry], comparison: Comparison) -> List<Entry> {
  entries.filter(entry => comparison.previous.date <= entry.date < comparison.count.date)
}

fn explain_loss(unfiled_days: Size) -> List<Text> {
  var texts: List<Text> = [
    "Grain may have spoiled, or been lent to another shop, with no record.",
    "A delivery may have been entered twice, or under the wrong date or shop.",
    "A count may be wrong, or may have been taken after the day's issues began.",
  ]

  if unfiled_days > 0 {
    days = unfiled_days.with_noun("open day", "open days")
    texts.insert(0, "Grain may have been issued on {days} with no return.")
  }

  texts
}

fn explain_surplus() -> List<Text> {
  [
    "A delivery may have been entered late, under another shop or not at all.",
    "Grain may have been entered as issued before it was collected.",
    "A count may be wrong, or may have been taken after the day's delivery.",
  ]
}
