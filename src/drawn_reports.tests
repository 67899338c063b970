// Runs the command on drawn jobs, and compares each part of the report with a plain model.
import random
import server/scenarios
import ./drawn_conditions { draw_condition, draw_tags }
import ./jobs { Job, draw_job, tag_cells }
import ./printed { number, printed_rows, printed_warnings, whole_number }
import ./quality { Tolerance }
import ./runs { Files, sections_header }
import ./samples { rounding }
import ./survey { Kilometers, Meters }

fn Job.expect_marks(self, report: Str, exact: [F64]) {
  var groups = List<List<Text>>(), heights = printed_rows(report, "Adjusted heights")
  for index, group in @sample.parts_without_benchmark() {
    for mark in group { groups.push(["{index + 1}", @names[mark]]) }
  }

  expect printed_rows(report, "Cut-off groups") == groups
  for mark, name in @names {
    if groups.any(row => row[1] == name) { continue }
    printed = heights.remove(0)
    expect printed[0] == name and (number(printed[1]) - exact[mark]).abs() <= rounding
    expect printed[2..].join(" ") == if @sample.fixed_heights[mark] is none { "" } else { "held" }
  }

  expect heights.is_empty()
}

fn Job.expect_sections(self, report: Str, exact: [F64]) {
  var used = printed_rows(report, "Residuals"), undecided = printed_rows(report, "Undecided")
  excluded = @sample.rows.count(row => row.age is :earlier)
  expect report.lines()[1]
    == "Sections: {used.size} used, {excluded} excluded, {undecided.size} undecided"
  for index, row in @sample.rows {
    if row.age is :undated {
      (printed, tags) = (undecided.remove(0), @tags[index])
      expect printed[..3] == @section_cells(index)
      expect printed[3].to_float() == tags.epoch.map(year => number(year.text))
      expect printed[4..] == [tags.instrument else "(blank)", tags.observer else "(blank)"]
    } else if row.age is :recent {
      printed = used.remove(0)
      expect printed[..3] == @section_cells(index)
      expect Meters.read(printed[3]) == row.difference and Kilometers.read(printed[4]) == row.length
      residual = exact[row.to] - exact[row.from] - F64(row.difference)
      expect (number(printed[5]) / 1000 - residual).abs() <= 2 * rounding
      is_cut_off = @sample.parts_without_benchmark().any(group => group.has(row.from))
      expect printed[6..].join(" ") == if is_cut_off { "cut off" } else { "" }
    }
  }

  expect used.is_empty() and undecided.is_empty()
}

fn Job.expect_loops(self, report: Str) {
  loops = printed_rows(report, "Loop misclosures")
  expect loops.size == @sample.chosen_rows().size - @names.size + Set.of(@sample.labels()).size
  for printed in loops {
    var misclosure: Meters = 0, length: Kilometers = 0
    for at in 4..printed.size by 2 {
      step = printed[at]  // such as [-s12]
      row = @sample.rows[step[3..step.size - 1].to_int() else panic("{step} isn't a section")]
      (from, to, sign) = if step[1] == '+' { (row.from, row.to, 1) } else { (row.to, row.from, -1) }
      expect row.age is :recent
        and printed[at - 1] == @names[from]
        and printed[at + 1] == @names[to]
      misclosure += row.difference * sign
      length += row.length
    }

    expect printed.size > 6 and printed.last() == printed[3]
    expect printed[1].to_int() == misclosure.units and Kilometers.read(printed[2]) == length
  }
}

test "the report on drawn files and a drawn condition agrees with the models" (seed: u64)
    with scenarios {
  var rng = random.new(seed)
  job = draw_job(edit rng)
  exact = job.sample.exact_heights()
  outcome = job.files(edit rng).run()
  expect outcome.exit_code == 0 and outcome.stderr == ""
  job.expect_marks(outcome.stdout, exact)
  job.expect_sections(outcome.stdout, exact)
  job.expect_loops(outcome.stdout)
  expect printed_warnings(outcome) == job.condition.warnings(job.tags)
}

// With so few sections and so many comparisons, a report often has several warnings.
test "a long drawn condition gets the warnings that a plain account gives" (seed: u64)
    with scenarios {
  var rng = random.new(seed), sections = "{sections_header}"
  condition = draw_condition(edit rng, 6)
  drawn_tags = List.filled_by(rng.below(6), _ => draw_tags(edit rng))
  for index, tags in drawn_tags {
    sections.add("s{index},A,B,1,1,{tag_cells(tags).join(",")}\n")
  }

  files = Files {
    marks: "mark\nA\nB\nC\n",
    benchmarks: "mark,height_m\nA,100.0000\n",
    sections,
    condition: condition.text(),
  }

  expect printed_warnings(files.run()) == condition.warnings(drawn_tags)
}

test "a tolerance only adds to the report" (seed: u64, tolerance: Tolerance) with scenarios {
  var rng = random.new(seed)
  files = draw_job(edit rng).files(edit rng)
  plain = files.run().stdout
  checked = files.run("--tolerance {tolerance}")
  expect checked.exit_code == 0 and checked.stdout.starts_with(plain.cut_text("\n\n").0)

  // The words from `start` up to `end` are new.
  for (title, start, end) in [
    ("Adjusted", 2, 3),
    ("Cut-off", 0, 0),
    ("Residuals", 6, 9),
    ("Loop", 2, 4),
    ("Undecided", 0, 0),
  ] {
    rows = printed_rows(checked.stdout, title)
      .map(row => row[..start] + row[end..].filter(word => word != "unchecked"))
    expect rows == printed_rows(plain, title)
  }
}

// Returns the check that a printed misclosure and allowance call for.
fn check_for(figures: [Text]) -> Text {
  if figures == ["-", "-"] { return "unchecked" }
  if whole_number(figures[0]).abs() > whole_number(figures[1]) { "over" } else { "ok" }
}

test "the checks, the list and the counts follow from the figures that are shown" (
  seed: u64,
  tolerance: Tolerance,
) with scenarios {
  var rng = random.new(seed), job = draw_job(edit rng)

  // Small differences put the misclosures on both sides of their allowances.
  for edit row in job.sample.rows {
    row.difference = Meters.units(rng.below(tolerance.units / 4 + 2))
  }

  printed = job.files(edit rng).run("--tolerance {tolerance}").stdout
  (used, loops) = (printed_rows(printed, "Residuals"), printed_rows(printed, "Loop"))
  expect used.all(row => row[8] == check_for(row[6..8]))
  expect loops.all(row => row[3] == check_for(row[1..3]))

  over = used.filter(row => row[8] == "over").map(row => row[..3] + row[6..8])
  expect printed_rows(printed, "Sections over").map(row => copy row[..5])
    == over.sorted_by(row => -number(row[3]).abs() / number(row[4]))

  heights = printed_rows(printed, "Adjusted")
  for row in heights {
    mark = job.names.find(row[0]) else panic("{row[0]} isn't a mark")
    expect row.has("unchecked") == job.sample.is_unchecked_mark(mark)
  }

  loops_over = loops.count(row => row.has("over"))
  unchecked = [used, heights].map(rows => rows.count(row => row.has("unchecked")))
  expect printed.contains("\nOver tolerance: loops {loops_over}, sections {over.size}\n")
  expect printed.contains("\nUnchecked: sections {unchecked[0]}, heights {unchecked[1]}\n")
}
