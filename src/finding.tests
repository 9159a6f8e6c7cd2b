import ./helpers { entry }

fn cite_rows(rows: [Size]) -> Text {
  cite(:returns, rows.map(row => Entry { ..entry("2026-03-01", 1), row }))
}

test "rows are cited in order, as ranges" {
  expect cite_rows([7]) == "returns.csv row 7"
  expect cite_rows([9, 3, 2, 4, 11, 12]) == "returns.csv rows 2-4, 9, 11-12"
}

test "more scattered rows than a month has are cited by their ends" {
  expect cite_rows(List.filled_by(31, at => 2 + at * 2)).ends_with("58, 60, 62")
  expect cite_rows(List.filled_by(32, at => 2 + at * 2))
    == "its 32 rows of returns.csv between 2 and 64"
}

type Row = Int where 2 <= it <= 32

test "a citation names just the rows that it was given" (first: Row, others: List<Row>) {
  rows = Set.of([first] + others).keys()
  var named = List<Int>()
  for range in cite_rows(rows.map(row => Size(row))).words().list()[2..] {
    ends = range.trim_suffix(",").split('-').map(end => end.to_int() else panic("not a row"))
    for row in ends[0]..=ends[ends.size - 1] { named.push(row) }
  }

  expect named == rows.sorted().map(row => Int(row))
}
