// Reads the rows of a CSV file, and refuses one in which a slip could hide a row or a column.
import csv
import ./mistakes { BadInput }
import ./spelling
import ./survey { Refusal }

// What `decode` drops around each cell and each heading.
pub const padding = ascii_set(" \t")

// Passes each row to `add`, and stops at the first mistake. The file needs a column for each of a
// row's fields, apart from `optional_columns`.
pub fn each_row<Row: csv.Csv + Owned>(
  file: Str,
  optional_columns: [Str] = [],
  add: fn(Row) fails Refusal,
) {
  text = spelling.normalized(file)
  columns = csv.column_names<Row>()

  // Columns that are ignored may share a name, and `check_header` sees to the rest.
  var reader = csv.named_line_reader_with(csv.Options {
    header_rules: csv.HeaderRules { duplicate_names: :first },
    max_row_bytes: text.size + 1,  // The file is already in memory, so a row needs no limit.
  })

  options = csv.RecordOptions { allow_missing: optional_columns, trim_cells: true }
  var has_header = false
  {
    for line in text.lines() {
      outcome = read_line(edit reader, line)

      // This is first, since a line break in a heading can also break the rule on later lines.
      if not has_header {
        for column in optional_columns { check_for_slips(reader.names, column) }
      }

      if not reader.is_mid_row() { check_later_lines(reader) }
      match outcome {
        :row => add(reader.decode<Row>(options))
        :invalid(kind) => fail csv.ParseError { line: reader.error_line(), kind }
        :need_input if not has_header and not reader.names.is_empty() => {
          check_header(reader.names, columns, optional_columns)
          has_header = true
        }
        :need_input => {}
      }
    }

    if reader.end() is :invalid(kind) {
      // If the quote that's still open is on a later line, an earlier one may be the real mistake.
      if reader.error_line() > reader.line { check_later_lines(reader) }
      fail csv.ParseError { line: reader.error_line(), kind }
    }

    if not has_header { check_header([], columns, optional_columns) }
  } catch e {
    message = match e {
      BadInput(problem) => problem.message
      Refusal(refusal) => "{refusal}, on line {reader.line}"
      csv.ParseError(problem) => "{problem}"
      csv.RecordError(problem) => "{problem}"
    }

    fail BadInput { message }
  }
}

// Drops the spaces around quoted cells, if the row is all on this line. Otherwise a ditto mark
// after a space would open a cell, and swallow the rows up to the next one.
fn read_line(edit reader: csv.LineReader, line: Str) -> csv.LineResult {
  is_whole_row = not reader.is_mid_row() and line.count("\"") % 2 == 0
  if not is_whole_row or not line.has('"') { return reader.add_line(line) }
  reader.add_line(csv.repair(line, ',', csv.Leniency { trim_around_quotes: true }))
}

// Refuses a row if any line after its first could be a row itself. A stray quote or a ditto mark
// opens a cell that runs on to the next quote, and CSV can't tell that from a real note.
fn check_later_lines(reader: csv.LineReader) {
  (first, some(later)) = reader.raw_lines().cut('\n') else return

  // A header that's broken has no names, so its first line stands for it.
  separators = if reader.names.is_empty() { commas_in(first) } else { reader.names.size - 1 }
  if later.split('\n').any(line => commas_in(line) >= separators) {
    problem = "a quote takes in a line with enough commas to be a row"
    fail BadInput { message: "{problem}, in the row that starts on line {reader.line}" }
  }
}

fn commas_in(line: [u8]) -> Int { line.count(byte => byte == ',') }

// Without this, a file that lacks its header would lose its only row in silence.
//
// This trims line breaks as well as padding, so that two headings which look alike count as a
// repeat. A column that's needed can't go unread that way: if its heading has a line break, then
// `decode` doesn't find it, and refuses the first row.
fn check_header(headings: [Text], columns: [Text], optional_columns: [Str]) {
  for column in columns {
    count = headings.count(heading => heading.trim() == column)
    if count == 0 and not optional_columns.has(column) {
      fail BadInput { message: "the header has no column called {column}" }
    }

    if count > 1 {
      fail BadInput { message: "the header has {count} columns called {column}" }
    }
  }
}

// Refuses a heading that has an optional column's letters, with or without a final s, but isn't its
// name. Such a column would be ignored like any other.
//
// This trims only what `decode` does, since nothing else would notice if that missed the column.
fn check_for_slips(headings: [Text], optional_column: Str) {
  meant = letters_of(optional_column)
  for index, heading in headings {
    letters = letters_of(heading)
    is_meant = letters == meant or concat([letters, "s"]) == meant
    if is_meant and heading.trim_chars(padding) != optional_column {
      problem = "should be spelled {optional_column}"
      fail BadInput { message: "column {index + 1} of the header {problem}" }
    }
  }
}

fn letters_of(name: Str) -> List<u8> { name.bytes.filter(byte => byte.is_letter()).lower_ascii() }
