// Draws a survey and a condition, and writes them as the command's four files.
import random { Rng }
import ./drawn_conditions { Drawn, DrawnTags, draw_condition, draw_tags }
import ./runs { Files, sections_header }
import ./samples { Sample, extreme_sample_from, sample_from }

// A generated survey with drawn tags, where a row's age is a drawn condition's answer for it. The
// marks' names are in no order, so that a name can't be confused with a position.
pub data Job { sample: Sample, names: List<Text>, tags: List<DrawnTags>, condition: Drawn }

pub fn draw_job(edit rng: Rng) -> Job {
  var sample = if rng.chance(0.5) {
    sample_from(rng.next())
  } else {
    extreme_sample_from(rng.next())
  }

  var names = List.filled_by(sample.fixed_heights.size, mark => "m-{mark}")
  rng.shuffle(edit names)
  condition = draw_condition(edit rng, 2)
  tags = sample.rows.map(_ => draw_tags(edit rng))
  for index, edit row in sample.rows {
    row.age = match condition.answer(tags[index]) {
      :yes => :recent
      :no => :earlier
      :unknown => :undated
    }
  }

  Job { sample, names, tags, condition }
}

pub fn Job.files(self, edit rng: Rng) -> Files {
  var benchmark_rows = List<List<Text>>(), section_rows = List<List<Text>>()
  for mark, fixed_height in @sample.fixed_heights {
    if fixed_height is some(height) { benchmark_rows.push([@names[mark], "{height}"]) }
  }

  for index, row in @sample.rows {
    figures: List<Text> = ["{row.difference}", "{row.length}"]
    section_rows.push(@section_cells(index) + figures + tag_cells(@tags[index]))
  }

  rng.shuffle(edit benchmark_rows)
  Files {
    marks: csv_text(edit rng, "mark", @names.map(name => [name])),
    benchmarks: csv_text(edit rng, "mark,height_m", benchmark_rows),
    sections: csv_text(edit rng, sections_header.trim(), section_rows),
    condition: @condition.text(),
  }
}

// Returns the names of a section and of its two ends.
pub fn Job.section_cells(self, index: Size) -> List<Text> {
  ["s{index}", @names[@sample.rows[index].from], @names[@sample.rows[index].to]]
}

pub fn tag_cells(tags: DrawnTags) -> List<Text> {
  [tags.epoch?.text else "", tags.instrument else "", tags.observer else ""]
}

// Writes the columns in any order.
pub fn csv_text(edit rng: Rng, header: Str, rows: [List<Text>]) -> Text {
  columns: List<Text> = header.split(',').map(name => "{name}")
  var order = List.filled_by(columns.size, column => column), text = ""
  rng.shuffle(edit order)
  for row in [columns] + rows { text.add(order.map(column => row[column]).join(",") + "\n") }
  text
}
