// Reads the survey's three CSV files.
import csv
import decimal
import ./spelling
import ./survey { Height, Kilometers, Length, Meters, Section, Survey, Tags }

// A control character can't be shown, so two such names could look alike in the report.
fn is_printable(name: Str) -> Bool { not name.chars.any(c => c.is_unsafe_to_print()) }

type Name = Text
  where not it.is_empty(), "can't be blank", is_printable(it), "can't have a control character"

type Names = Text where names_in(it).all(is_printable), "can't have a control character"

// What's dropped around each name in a list, as it is around a cell.
const padding = ascii_set(" \t")

fn names_in(cell: Str) -> List<Str> {
  cell.split(';').map(name => name.trim_chars(padding)).filter(name => not name.is_empty())
}

type Epoch = Text where decimal.Unbounded.read(it) is not none, "must be a number, such as 2019.5"

// Numbers are decoded as text, since csv refuses a Decimal whose exponent isn't negative.
type HeightCell = Text
  where not it.is_empty(), "is empty, but must be a number with at most 4 decimal places",
    number_in<Meters>(it) is not none, "must be a number with at most 4 decimal places",
    height_in(it) is not none, "must be -100000 to 100000"

type LengthCell = Text
  where not it.is_empty(), "is empty, but must be a number with at most 6 decimal places",
    number_in<Kilometers>(it) is not none, "must be a number with at most 6 decimal places",
    length_in(it) is not none, "must be more than 0 and at most 100000"

fn height_in(cell: Str) -> Height? { Height.of(try number_in<Meters>(cell)) }

fn length_in(cell: Str) -> Length? { Length.of(try number_in<Kilometers>(cell)) }

// Never rounds. `D.read` is the quicker way, but only takes three digits of exponent.
fn number_in<D: Decimal>(cell: Str) -> D? {
  D.read(cell) else (try decimal.Unbounded.read(cell)).to<D>()
}

data MarkRow { mark: Name, former_names: Names = "" }
data BenchmarkRow { mark: Name, height_m: HeightCell }

data SectionRow {
  section: Name,
  from: Name,
  to: Name,
  difference_m: HeightCell,
  length_km: LengthCell,
  epoch: Epoch?,
  instrument: Name?,
  observer: Name?,
}

MarkRow is csv.Csv
BenchmarkRow is csv.Csv
SectionRow is csv.Csv

const optional_columns: [Str] = ["former_names"]

// The message says what's wrong with a file, and on which line.
pub data BadInput { message: Text }

pub fn add_marks(edit survey: Survey, text: Str) {
  each_row<MarkRow>(text, row => add_mark_row(edit survey, row.mark, names_in(row.former_names)))
}

pub fn add_benchmarks(edit survey: Survey, text: Str) {
  each_row<BenchmarkRow>(text, row => row.add_to(edit survey))
}

pub fn add_sections(edit survey: Survey, text: Str) {
  each_row<SectionRow>(text, row => row.add_to(edit survey))
}

fn add_mark_row(edit survey: Survey, name: Str, former_names: [Str]) {
  // It's refused exactly when an earlier mark has one of its names.
  claim succeeds
    == ((old survey).mark_called(name) is none
      and every former in former_names { (old survey).mark_called(former) is none })
  claim if succeeds { survey.adds_mark(old survey, name, former_names) }

  survey.add_mark(name)
  for at, former in former_names {
    invariant survey.adds_mark(old survey, name, former_names[..at])
    invariant every done in former_names[..at] { (old survey).mark_called(done) is none }

    survey.add_former_name(name, former)
  }
}

fn BenchmarkRow.add_to(self, edit survey: Survey) {
  claim succeeds == (old survey).accepts_benchmark(@mark)
  claim if succeeds {
    height_in(@height_m) is some(given) and survey.adds_benchmark(old survey, @mark, given)
  }

  survey.add_benchmark(@mark, height_in(@height_m) else panic("a HeightCell has a height"))
}

fn SectionRow.add_to(self, edit survey: Survey) {
  claim succeeds == (old survey).accepts_section(@section, @from, @to)
  claim if succeeds {
    survey.sections.by_id.values.last() is some(stored)
      and survey.adds_section(old survey, @section, @from, @to, stored)
      and stored.difference == height_in(@difference_m)
      and stored.length == length_in(@length_km)
      and stored.tags.instrument == @instrument
      and stored.tags.observer == @observer
      and if @epoch is some(year) {
        stored.tags.epoch is not none and stored.tags.epoch == decimal.Unbounded.read(year)
      } else {
        stored.tags.epoch is none
      }
  }

  epoch = if @epoch is some(year) { decimal.Unbounded.read(year) } else { none }
  tags = Tags { epoch, instrument: @instrument, observer: @observer }
  difference = height_in(@difference_m) else panic("a HeightCell has a height")
  length = length_in(@length_km) else panic("a LengthCell has a length")
  section = Section { difference, length, tags }
  survey.add_section(@section, @from, @to, section)
}

fn each_row<Row: csv.Csv + Owned>(file: Str, add: fn(Row) fails survey.Refusal) {
  text = spelling.normalized(file)

  // Columns that are ignored may share a name, and `check_header` sees to the rest.
  var reader = csv.named_line_reader_with(csv.Options {
    header_rules: csv.HeaderRules { duplicate_names: :first },
    max_row_bytes: text.size + 1,  // The file is already in memory, so a row needs no limit.
  })

  options = csv.RecordOptions { allow_missing: optional_columns, trim_cells: true }
  var has_header = false
  {
    for line in text.lines() {
      outcome = read_line(edit reader, line)

      // This is first, since a line break in a heading can also break the rule on later lines.
      if not has_header {
        check_former_names_heading(reader.names, csv.column_names<Row>())
      }

      if not reader.is_mid_row() { check_later_lines(reader) }
      match outcome {
        :row => add(reader.decode<Row>(options))
        :invalid(kind) => fail csv.ParseError { line: reader.error_line(), kind }
        :need_input if not has_header and not reader.names.is_empty() => {
          check_header(reader.names, csv.column_names<Row>())
          has_header = true
        }
        :need_input => {}
      }
    }

    if reader.end() is :invalid(kind) {
      // If the quote that's still open is on a later line, an earlier one may be the real mistake.
      if reader.error_line() > reader.line { check_later_lines(reader) }
      fail csv.ParseError { line: reader.error_line(), kind }
    }

    if not has_header { check_header([], csv.column_names<Row>()) }
  } catch e {
    message = match e {
      BadInput(problem) => problem.message
      survey.Refusal(refusal) => "{refusal}, on line {reader.line}"
      csv.ParseError(problem) => "{problem}"
      csv.RecordError(problem) => "{problem}"
    }

    fail BadInput { message }
  }
}

// Drops the spaces around quoted cells, if the row is all on this line. Otherwise a ditto mark
// after a space would open a cell, and swallow the rows up to the next one.
fn read_line(edit reader: csv.LineReader, line: Str) -> csv.LineResult {
  is_whole_row = not reader.is_mid_row() and line.count("\"") % 2 == 0
  if not is_whole_row or not line.has('"') { return reader.add_line(line) }
  reader.add_line(csv.repair(line, ',', csv.Leniency { trim_around_quotes: true }))
}

// Refuses a row if any line after its first could be a row itself. A stray quote or a ditto mark
// opens a cell that runs on to the next quote, and CSV can't tell that from a real note.
fn check_later_lines(reader: csv.LineReader) {
  (first, some(later)) = reader.raw_lines().cut('\n') else return

  // A header that's broken has no names, so its first line stands for it.
  separators = if reader.names.is_empty() { commas_in(first) } else { reader.names.size - 1 }
  if later.split('\n').any(line => commas_in(line) >= separators) {
    problem = "a quote takes in a line with enough commas to be a row"
    fail BadInput { message: "{problem}, in the row that starts on line {reader.line}" }
  }
}

fn commas_in(line: [u8]) -> Int { line.count(byte => byte == ',') }

// Without this, a file that lacks its header would lose its only row in silence.
fn check_header(names: [Text], columns: [Text]) {
  for column in columns {
    count = names.count(name => name.trim() == column)
    if count == 0 and not optional_columns.has(column) {
      fail BadInput { message: "the header has no column called {column}" }
    }

    if count > 1 {
      fail BadInput { message: "the header has {count} columns called {column}" }
    }
  }
}

// The column is optional, so with a slip in its heading it would be ignored like any other.
fn check_former_names_heading(names: [Text], columns: [Text]) {
  if not columns.has("former_names") { return }
  for index, name in names {
    letters = name.bytes.filter(byte => byte.is_letter()).lower_ascii()
    is_meant = letters == "formernames" or letters == "formername"
    if is_meant and name.trim_chars(padding) != "former_names" {
      fail BadInput { message: "column {index + 1} of the header should be spelled former_names" }
    }
  }
}
