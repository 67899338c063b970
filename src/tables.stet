// Lays out a table from its columns.
import unicode

// A column has one cell for each row.
pub type Column { heading: Text, alignment: unicode.Align, cells: List<Text> }

pub fn Column.left(heading: Str, take cells: List<Text>) -> Column {
  Column { heading, alignment: :left, cells }
}

pub fn Column.right(heading: Str, take cells: List<Text>) -> Column {
  Column { heading, alignment: :right, cells }
}

pub fn titled_table(title: Str, take columns: List<Column>) -> Text {
  if columns[0].cells.is_empty() { return "{title}: none\n" }
  alignments = columns.map(column => column.alignment)
  var text = "{title}\n"
  for line in unicode.format_table(rows_of(columns), alignments).lines() { text.add("  {line}\n") }
  text
}

// Returns the headings, and then each row's cells. It's much quicker to finish one row at a time
// than one column.
fn rows_of(take columns: List<Column>) -> List<List<Text>> {
  var rows: List<List<Text>> = [columns.map(column => column.heading)]
  for index in 0..columns[0].cells.size {
    rows.push(List.filled_by(columns.size, at => replace(edit columns[at].cells[index], "")))
  }

  rows
}
