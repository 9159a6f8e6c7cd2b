// Reads the rows of the office's CSV files, and says where any of them is wrong.
import csv
import printf
import time { Date }
import unicode
import ./grams { Grams }

pub table Sheet | file: Str          | columns: Str {
  shops         | "shops.csv"        | "shop open_days"
  closures      | "closures.csv"     | "shop from to"
  entitlements  | "entitlements.csv" | "grain kg"
  stock         | "stock.csv"        | "shop grain date kg"
  deliveries    | "deliveries.csv"   | "shop grain date kg"
  returns       | "returns.csv"      | "shop grain date kg"
}

pub data BadRow { message: Text }

// Passes each row to `handle`, and returns a message for each one that's wrong. Rows are numbered
// as in a spreadsheet.
pub fn each_row(sheet: Sheet, text: Str, handle: fn(csv.Reader) fails BadRow) -> List<Text> {
  var problems = List<Text>()
  {
    var reader = csv.named_reader(text, ',')
    reader.rename_columns(name => unicode.name_key(name))
    for column in sheet.columns.words() {
      if not reader.names.has(column) { problems.push("{sheet.file}: there's no {column} column") }
    }

    if not problems.is_empty() { return problems }
    while reader.next() {
      if reader.row.all(content => content.is_blank()) { continue }
      handle(reader) catch bad {
        problems.push("{sheet.file} row {reader.row_number}: {bad.message}")
      }
    }
  } catch e {
    problems.push("{sheet.file}: {e}")
  }

  problems
}

// A cell without the spaces around it, made safe to print. An optional column that the file
// doesn't have reads as blank.
pub fn cell(row: csv.Reader, column: Str) -> Text {
  printf.replace_control_chars(unicode.trim(row.get(column) else ""))
}

pub fn bad_cell(row: csv.Reader, column: Str, expected: Str) -> BadRow {
  BadRow { message: "{column} should be {expected}, but is \"{cell(row, column)}\"" }
}

pub fn name(row: csv.Reader, column: Str) -> Text {
  text = cell(row, column)
  if text.is_empty() { fail BadRow { message: "{column} is blank" } }
  text
}

pub fn date(row: csv.Reader, column: Str) -> Date {
  Date.parse(cell(row, column)) else fail bad_cell(row, column, "a date such as 2026-03-31")
}

pub fn weight(row: csv.Reader) -> Grams {
  grams.parse_kg(cell(row, "kg"))
    else fail bad_cell(row, "kg", "a weight such as 412.5, in whole grams")
}
