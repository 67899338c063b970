// Stores the rows of the survey's three CSV files.
import csv
import ./cells { EpochCell, HeightCell, LengthCell, Name, Names, names_in }
import ./csv_rows { each_row }
import ./survey { Section, Survey, Tags }

data MarkRow { mark: Name, former_names: Names = "" }
data BenchmarkRow { mark: Name, height_m: HeightCell }

data SectionRow {
  section: Name,
  from: Name,
  to: Name,
  difference_m: HeightCell,
  length_km: LengthCell,
  epoch: EpochCell?,
  instrument: Name?,
  observer: Name?,
}

MarkRow is csv.Csv
BenchmarkRow is csv.Csv
SectionRow is csv.Csv

pub fn add_marks(edit survey: Survey, text: Str) {
  each_row<MarkRow>(text, optional_columns: ["former_names"], add: row => {
    add_mark_row(edit survey, row.mark, names_in(row.former_names))
  })
}

pub fn add_benchmarks(edit survey: Survey, text: Str) {
  each_row<BenchmarkRow>(text, add: row => row.add_to(edit survey))
}

pub fn add_sections(edit survey: Survey, text: Str) {
  each_row<SectionRow>(text, add: row => row.add_to(edit survey))
}

fn add_mark_row(edit survey: Survey, name: Str, former_names: [Str]) {
  // It's refused exactly when an earlier mark has one of its names.
  claim succeeds
    == ((old survey).mark_called(name) is none
      and every former in former_names { (old survey).mark_called(former) is none })
  claim if succeeds { survey.adds_mark(old survey, name, former_names) }

  survey.add_mark(name)
  for at, former in former_names {
    invariant survey.adds_mark(old survey, name, former_names[..at])
    invariant every done in former_names[..at] { (old survey).mark_called(done) is none }

    survey.add_former_name(name, former)
  }
}

fn BenchmarkRow.add_to(self, edit survey: Survey) {
  claim succeeds == (old survey).accepts_benchmark(@mark)
  claim if succeeds { survey.adds_benchmark(old survey, @mark, @height_m.value) }

  survey.add_benchmark(@mark, @height_m.value)
}

fn SectionRow.add_to(self, edit survey: Survey) {
  claim succeeds == (old survey).accepts_section(@section, @from, @to)
  claim if succeeds {
    survey.sections.by_id.values.last() is some(stored)
      and survey.adds_section(old survey, @section, @from, @to, stored)
      and stored.difference == @difference_m.value
      and stored.length == @length_km.value
      and stored.tags.epoch == @epoch?.value
      and stored.tags.instrument == @instrument
      and stored.tags.observer == @observer
  }

  tags = Tags { epoch: @epoch?.value, instrument: @instrument, observer: @observer }
  section = Section { difference: @difference_m.value, length: @length_km.value, tags }
  survey.add_section(@section, @from, @to, section)
}
