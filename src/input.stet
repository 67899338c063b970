// Reads the survey's three CSV files.
import csv
import decimal
import ./csv_rows { each_row, padding }
import ./spelling { is_printable }
import ./survey { Height, Kilometers, Length, Meters, Section, Survey, Tags }

type Name = Text
  where not it.is_empty(), "can't be blank", is_printable(it), "can't have a control character"

type Names = Text where names_in(it).all(is_printable), "can't have a control character"

// Drops the padding around each name, as it's dropped around a cell.
fn names_in(cell: Str) -> List<Str> {
  cell.split(';').map(name => name.trim_chars(padding)).filter(name => not name.is_empty())
}

type Epoch = Text where decimal.Unbounded.read(it) is not none, "must be a number, such as 2019.5"

// Numbers are decoded as text, since csv refuses a Decimal whose exponent isn't negative.
type HeightCell = Text
  where not it.is_empty(), "is empty, but must be a number with at most 4 decimal places",
    number_in<Meters>(it) is not none, "must be a number with at most 4 decimal places",
    height_in(it) is not none, "must be -100000 to 100000"

type LengthCell = Text
  where not it.is_empty(), "is empty, but must be a number with at most 6 decimal places",
    number_in<Kilometers>(it) is not none, "must be a number with at most 6 decimal places",
    length_in(it) is not none, "must be more than 0 and at most 100000"

fn height_in(cell: Str) -> Height? { Height.of(try number_in<Meters>(cell)) }

fn length_in(cell: Str) -> Length? { Length.of(try number_in<Kilometers>(cell)) }

// Never rounds. `D.read` is the quicker way, but only takes three digits of exponent.
fn number_in<D: Decimal>(cell: Str) -> D? {
  D.read(cell) else (try decimal.Unbounded.read(cell)).to<D>()
}

data MarkRow { mark: Name, former_names: Names = "" }
data BenchmarkRow { mark: Name, height_m: HeightCell }

data SectionRow {
  section: Name,
  from: Name,
  to: Name,
  difference_m: HeightCell,
  length_km: LengthCell,
  epoch: Epoch?,
  instrument: Name?,
  observer: Name?,
}

MarkRow is csv.Csv
BenchmarkRow is csv.Csv
SectionRow is csv.Csv

pub fn add_marks(edit survey: Survey, text: Str) {
  each_row<MarkRow>(text, optional_columns: ["former_names"], add: row => {
    add_mark_row(edit survey, row.mark, names_in(row.former_names))
  })
}

pub fn add_benchmarks(edit survey: Survey, text: Str) {
  each_row<BenchmarkRow>(text, add: row => row.add_to(edit survey))
}

pub fn add_sections(edit survey: Survey, text: Str) {
  each_row<SectionRow>(text, add: row => row.add_to(edit survey))
}

fn add_mark_row(edit survey: Survey, name: Str, former_names: [Str]) {
  // It's refused exactly when an earlier mark has one of its names.
  claim succeeds
    == ((old survey).mark_called(name) is none
      and every former in former_names { (old survey).mark_called(former) is none })
  claim if succeeds { survey.adds_mark(old survey, name, former_names) }

  survey.add_mark(name)
  for at, former in former_names {
    invariant survey.adds_mark(old survey, name, former_names[..at])
    invariant every done in former_names[..at] { (old survey).mark_called(done) is none }

    survey.add_former_name(name, former)
  }
}

fn BenchmarkRow.add_to(self, edit survey: Survey) {
  claim succeeds == (old survey).accepts_benchmark(@mark)
  claim if succeeds {
    height_in(@height_m) is some(given) and survey.adds_benchmark(old survey, @mark, given)
  }

  survey.add_benchmark(@mark, height_in(@height_m) else panic("a HeightCell has a height"))
}

fn SectionRow.add_to(self, edit survey: Survey) {
  claim succeeds == (old survey).accepts_section(@section, @from, @to)
  claim if succeeds {
    survey.sections.by_id.values.last() is some(stored)
      and survey.adds_section(old survey, @section, @from, @to, stored)
      and stored.difference == height_in(@difference_m)
      and stored.length == length_in(@length_km)
      and stored.tags.instrument == @instrument
      and stored.tags.observer == @observer
      and if @epoch is some(year) {
        stored.tags.epoch is not none and stored.tags.epoch == decimal.Unbounded.read(year)
      } else {
        stored.tags.epoch is none
      }
  }

  epoch = if @epoch is some(year) { decimal.Unbounded.read(year) } else { none }
  tags = Tags { epoch, instrument: @instrument, observer: @observer }
  difference = height_in(@difference_m) else panic("a HeightCell has a height")
  length = length_in(@length_km) else panic("a LengthCell has a length")
  section = Section { difference, length, tags }
  survey.add_section(@section, @from, @to, section)
}
