// Lays out the results for people to read.
import printf
import ./adjustment { Adjustment }
import ./condition { Condition, Verdict }
import ./network { Network }
import ./quality { Check, Quality }
import ./survey { Kilometers, Survey }
import ./tables { Column, titled_table }
import ./walks { Step }

type Millimeters = Decimal(2)

const blank: Text = "(blank)"

// `quality` is none if no tolerance was given.
pub fn report(
  survey: Survey,
  condition: Condition,
  adjustment: Adjustment,
  quality: Quality?,
) -> Text {
  var opening = summary(condition, adjustment.verdicts) + warnings(survey, condition)
  if quality is some(found) {
    opening.add(quality_summary(found) + "\n" + sections_over(survey, adjustment.network, found))
  }

  [
    opening,
    heights(survey, adjustment, quality),
    cut_off_groups(survey, adjustment),
    residuals(survey, adjustment, quality),
    misclosures(survey, adjustment, quality),
    undecided_sections(survey, adjustment.verdicts),
  ].join("\n")
}

fn summary(condition: Condition, verdicts: [Verdict]) -> Text {
  one_line = condition.text.lines().map(line => line.trim()).join(" ").replace("\t", " ")
  counts = Verdict.all.map(verdict => "{verdicts.count(other => other == verdict)} {verdict.name}")
  "Condition: {printf.replace_control_chars(one_line)}\nSections: {counts.join(", ")}\n"
}

fn warnings(survey: Survey, condition: Condition) -> Text {
  var text = ""
  for lookup in condition.unmatched(survey.sections.by_id.values) {
    operator = if lookup.comparison is :equal { "=" } else { lookup.comparison.name }
    text.add("Warning: no section has {lookup.tag.name} {operator} '{lookup.text}'\n")
  }

  text
}

fn quality_summary(quality: Quality) -> Text {
  loops_over = quality.loops.count(check => check.is_over())
  unchecked_sections = quality.sections.count(check => check is none)
  unchecked_heights = quality.is_unchecked.count(is_unchecked => is_unchecked)
  km_error = quality.km_error.map(error => "{error.to_fixed(2)} mm") else "unknown"
  """
    Tolerance: {quality.tolerance} mm per root km
    Over tolerance: loops {loops_over}, sections {quality.worst_first.size}
    Unchecked: sections {unchecked_sections}, heights {unchecked_heights}
    Error of 1 km: {km_error} (redundancy {quality.redundancy})

    """
}

fn sections_over(survey: Survey, network: Network, quality: Quality) -> Text {
  sections = quality.worst_first.map(excess => network.links[excess.link].section)
  checks = quality.worst_first.map(excess => some(excess.check))
  var columns = section_columns(survey, sections)
  columns.append([
    misclosure_column(checks.map(check => check?.misclosure)),
    allowance_column(checks),
  ])
  columns.append(tag_columns(survey, sections))
  titled_table("Sections over tolerance", columns)
}

fn heights(survey: Survey, adjustment: Adjustment, quality: Quality?) -> Text {
  marks = positions_where(adjustment.heights, height => height is not none)
  var notes = marks.map(mark => note("held", adjustment.network.is_benchmark(mark)))
  var columns: List<Column> = [
    mark_column("mark", survey, marks),
    Column.right("height (m)", adjustment.heights.filter_map(height => height?.text())),
  ]

  if quality is some(found) {
    errors = marks.map(mark => found.height_errors[mark]?.to_fixed(2) else "-")
    columns.push(Column.right("error (mm)", errors))
    for row, mark in marks {
      if found.is_unchecked[mark] { notes[row] = "unchecked" }  // A benchmark never is.
    }
  }

  columns.push(Column.left("", notes))
  titled_table("Adjusted heights", columns)
}

fn cut_off_groups(survey: Survey, adjustment: Adjustment) -> Text {
  var numbers = List<Text>(), marks = List<Size>()
  for index, group in adjustment.cut_off_groups.values() {
    numbers.grow_by(group.size, "{index + 1}")
    marks.extend(group)
  }

  titled_table("Cut-off groups", [
    Column.right("group", numbers),
    mark_column("mark", survey, marks),
  ])
}

fn residuals(survey: Survey, adjustment: Adjustment, quality: Quality?) -> Text {
  links = adjustment.network.links
  millimeters = adjustment.residuals.map(residual => Millimeters.units(residual.units).text())
  var columns = section_columns(survey, links.map(link => link.section))
  columns.append([
    Column.right("observed (m)", links.map(link => link.difference.text())),
    Column.right("length (km)", links.map(link => kilometers(link.length))),
    Column.right("residual (mm)", millimeters),
  ])

  if quality is some(found) {
    columns.append([
      misclosure_column(found.sections.map(check => check?.misclosure)),
      allowance_column(found.sections),
      check_column(found.sections),
    ])
  }

  notes = links.map(link => note("cut off", adjustment.heights[link.from] is none))
  columns.push(Column.left("", notes))
  titled_table("Residuals of the used sections", columns)
}

fn misclosures(survey: Survey, adjustment: Adjustment, quality: Quality?) -> Text {
  loops = adjustment.loops
  network = adjustment.network
  var columns: List<Column> = [
    Column.right("loop", List.filled_by(loops.size, index => "{index + 1}")),
    misclosure_column(loops.map(circuit => some(circuit.misclosure))),
  ]

  if quality is some(found) {
    checks = found.loops.map(check => some(check))
    columns.append([allowance_column(checks), check_column(checks)])
  }

  columns.append([
    Column.right("length (km)", loops.map(circuit => kilometers(circuit.length(network)))),
    Column.left("route", loops.map(circuit => route(survey, network, circuit.steps))),
  ])

  titled_table("Loop misclosures", columns)
}

// Writes a loop as in `A [+s2] B [-s7] A`, where the sign is the one that a difference is given.
fn route(survey: Survey, network: Network, steps: [Step]) -> Text {
  var text = ""
  for step in steps {
    sign = if step.is_forward { "+" } else { "-" }
    section = survey.section_name(network.links[step.link].section)
    text.add("{survey.mark_name(step.from(network))} [{sign}{section}] ")
  }

  text + survey.mark_name(steps[0].from(network))
}

fn undecided_sections(survey: Survey, verdicts: [Verdict]) -> Text {
  sections = positions_where(verdicts, verdict => verdict is :undecided)
  var columns = section_columns(survey, sections)
  columns.append(tag_columns(survey, sections))
  titled_table("Undecided sections", columns)
}

fn mark_column(heading: Str, survey: Survey, marks: [Size]) -> Column {
  Column.left(heading, marks.map(mark => "{survey.mark_name(mark)}"))
}

// Returns the names of the sections and of their two ends.
fn section_columns(survey: Survey, sections: [Size]) -> List<Column> {
  ends = sections.map(section => survey.ends_of(section))
  [
    Column.left("section", sections.map(section => "{survey.section_name(section)}")),
    mark_column("from", survey, ends.map(((from, _)) => from)),
    mark_column("to", survey, ends.map(((_, to)) => to)),
  ]
}

fn tag_columns(survey: Survey, sections: [Size]) -> List<Column> {
  all = survey.sections.by_id.values
  [
    Column.left("epoch", sections.map(at => all[at].tags.epoch?.text() else blank)),
    Column.left("instrument", sections.map(at => all[at].tags.instrument else blank)),
    Column.left("observer", sections.map(at => all[at].tags.observer else blank)),
  ]
}

fn misclosure_column(tenths: [Int?]) -> Column {
  Column.right("misclosure (0.1 mm)", tenths.map(figure => figure_cell(figure)))
}

fn allowance_column(checks: [Check?]) -> Column {
  Column.right("allowed (0.1 mm)", checks.map(check => figure_cell(check?.allowance)))
}

fn check_column(checks: [Check?]) -> Column {
  Column.left("check", checks.map(check => check_cell(check)))
}

fn check_cell(outcome: Check?) -> Text {
  check = outcome else return "unchecked"
  if check.is_over() { "over" } else { "ok" }
}

fn figure_cell(figure: Int?) -> Text { figure.map(tenths => "{tenths}") else "-" }

fn note(text: Str, applies: Bool) -> Text {
  if applies { text } else { "" }
}

// Shows whole meters, and more places only if the length has them.
fn kilometers(length: Kilometers) -> Text { length.text().trim_suffix("000") }

fn positions_where<T>(items: [T], is_wanted: fn(T) -> Bool) -> List<Size> {
  var positions = List<Size>()
  for position, item in items {
    if is_wanted(item) { positions.push(position) }
  }

  positions
}
