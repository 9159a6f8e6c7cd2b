// A table in the report. Whoever names a column says how it's aligned.
import unicode { Align }

pub data Column { heading: Text, align: Align }

pub fn left(heading: Str) -> Column { Column { heading, align: :left } }
pub fn right(heading: Str) -> Column { Column { heading, align: :right } }

pub data Grid { columns: List<Column>, rows: List<List<Text>> }
  where every row in rows { row.size == columns.size }

// Lines the cells up under their headings.
pub fn Grid.text(self, indent: Str) -> Text {
  headings = @columns.map(column => column.heading)
  unicode.format_table([headings] + @rows, @columns.map(column => column.align))
    .lines()
    .map(line => "{indent}{line.trim_end()}\n")
    .join("")
}

test "each column is aligned as it says, whatever its heading" {
  rows: List<List<Text>> = [["1", "2", ""], ["3", "40", "note"]]
  expect Grid { columns: [left("Row"), right("Shop"), left("")], rows }.text(" ")
    == " Row  Shop\n 1       2\n 3      40  note\n"
}
