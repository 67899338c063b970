// Lays out the results for people to read.
import printf
import unicode
import ./adjustment { Adjustment }
import ./condition { Condition, Verdict }
import ./loops { Step }
import ./network { Network }
import ./quality { Check, Quality }
import ./survey { Kilometers, Survey }

type Millimeters = Decimal(2)

// `quality` is none if no tolerance was given.
pub fn report(
  survey: Survey,
  condition: Condition,
  adjustment: Adjustment,
  quality: Quality?,
) -> Text {
  var opening = summary(condition, adjustment.verdicts) + warnings(survey, condition)
  if quality is some(found) {
    opening.add(quality_summary(found) + "\n" + sections_over(survey, adjustment.network, found))
  }

  [
    opening,
    heights(survey, adjustment, quality),
    cut_off_groups(survey, adjustment),
    residuals(survey, adjustment, quality),
    misclosures(survey, adjustment, quality),
    undecided_sections(survey, adjustment.verdicts),
  ].join("\n")
}

fn summary(condition: Condition, verdicts: [Verdict]) -> Text {
  one_line = condition.text.lines().map(line => line.trim()).join(" ").replace("\t", " ")
  counts = Verdict.all.map(verdict => "{verdicts.count(other => other == verdict)} {verdict.name}")
  "Condition: {printf.replace_control_chars(one_line)}\nSections: {counts.join(", ")}\n"
}

fn warnings(survey: Survey, condition: Condition) -> Text {
  var text = ""
  for lookup in condition.unmatched(survey.sections.by_id.values) {
    operator = if lookup.comparison is :equal { "=" } else { lookup.comparison.name }
    text.add("Warning: no section has {lookup.tag.name} {operator} '{lookup.text}'\n")
  }

  text
}

fn quality_summary(quality: Quality) -> Text {
  loops_over = quality.loops.count(check => check.is_over())
  unchecked_sections = quality.sections.count(check => check is none)
  unchecked_heights = quality.is_unchecked.count(is_unchecked => is_unchecked)
  km_error = quality.km_error.map(error => "{error.to_fixed(2)} mm") else "unknown"
  """
    Tolerance: {quality.tolerance} mm per root km
    Over tolerance: loops {loops_over}, sections {quality.worst_first.size}
    Unchecked: sections {unchecked_sections}, heights {unchecked_heights}
    Error of 1 km: {km_error} (redundancy {quality.redundancy})

    """
}

fn sections_over(survey: Survey, network: Network, quality: Quality) -> Text {
  rows = quality.worst_first.map(excess => {
    section = network.links[excess.link].section
    section_cells(survey, section) + check_cells(excess.check)[..2] + tag_cells(survey, section)
  })

  titled_table(
    "Sections over tolerance",
    ["section", "from", "to"] + check_columns[..2] + ["epoch", "instrument", "observer"],
    [:left, :left, :left, :right, :right],
    rows,
  )
}

fn heights(survey: Survey, adjustment: Adjustment, quality: Quality?) -> Text {
  var rows = List<List<Text>>()
  for mark, adjusted in adjustment.heights {
    height = adjusted else continue
    var row: List<Text> = [survey.mark_name(mark), height.text()]
    if quality is some(found) {
      row.push(found.height_errors[mark].map(error => error.to_fixed(2)) else "-")
      if found.is_unchecked[mark] { row.push("unchecked") }
    }

    if adjustment.network.is_benchmark(mark) { row.push("held") }
    rows.push(row)
  }

  var header: List<Text> = ["mark", "height (m)"], alignments: List<unicode.Align> = [:left, :right]
  if quality is not none {
    header.push("error (mm)")
    alignments.push(:right)
  }

  titled_table("Adjusted heights", header, alignments, rows)
}

fn cut_off_groups(survey: Survey, adjustment: Adjustment) -> Text {
  var rows = List<List<Text>>()
  for index, group in adjustment.cut_off_groups.values() {
    for mark in group { rows.push(["{index + 1}", survey.mark_name(mark)]) }
  }

  titled_table("Cut-off groups", ["group", "mark"], [:right], rows)
}

fn residuals(survey: Survey, adjustment: Adjustment, quality: Quality?) -> Text {
  var rows = List<List<Text>>()
  for index, link in adjustment.network.links {
    residual = Millimeters.units(adjustment.residuals[index].units)
    var row = section_cells(survey, link.section)
    row.append([link.difference.text(), kilometers(link.length), residual.text()])
    if quality is some(found) { row.append(check_cells(found.sections[index])) }
    if adjustment.heights[link.from] is none { row.push("cut off") }
    rows.push(row)
  }

  var header: List<Text> = ["section", "from", "to", "observed (m)", "length (km)", "residual (mm)"]
  var alignments: List<unicode.Align> = [:left, :left, :left, :right, :right, :right]
  if quality is not none {
    header.extend(check_columns)
    alignments.extend(check_alignments)
  }

  titled_table("Residuals of the used sections", header, alignments, rows)
}

fn misclosures(survey: Survey, adjustment: Adjustment, quality: Quality?) -> Text {
  var rows = List<List<Text>>()
  for index, circuit in adjustment.loops {
    figures: List<Text> = if quality is some(found) {
      check_cells(found.loops[index])
    } else {
      ["{circuit.misclosure}"]
    }

    length = kilometers(circuit.length(adjustment.network))
    rows.push(
      ["{index + 1}"] + figures + [length, route(survey, adjustment.network, circuit.steps)]
    )
  }

  columns = if quality is none { check_columns[..1] } else { check_columns[..] }
  titled_table(
    "Loop misclosures",
    ["loop"] + columns + ["length (km)", "route"],
    [:right] + check_alignments[..columns.size] + [:right],
    rows,
  )
}

const check_columns: List<Text> = ["misclosure (0.1 mm)", "allowed (0.1 mm)", "check"]
const check_alignments: List<unicode.Align> = [:right, :right, :left]

fn check_cells(outcome: Check?) -> List<Text> {
  check = outcome else return ["-", "-", "unchecked"]
  ["{check.misclosure}", "{check.allowance}", if check.is_over() { "over" } else { "ok" }]
}

// Writes a loop as in `A [+s2] B [-s7] A`, where the sign is the one that a difference is given.
fn route(survey: Survey, network: Network, steps: [Step]) -> Text {
  var text = ""
  for step in steps {
    sign = if step.is_forward { "+" } else { "-" }
    section = survey.section_name(network.links[step.link].section)
    text.add("{survey.mark_name(step.from(network))} [{sign}{section}] ")
  }

  text + survey.mark_name(steps[0].from(network))
}

fn undecided_sections(survey: Survey, verdicts: [Verdict]) -> Text {
  var rows = List<List<Text>>()
  for section, verdict in verdicts {
    if verdict is not :undecided { continue }
    rows.push(section_cells(survey, section) + tag_cells(survey, section))
  }

  header: List<Text> = ["section", "from", "to", "epoch", "instrument", "observer"]
  titled_table("Undecided sections", header, [], rows)
}

// Returns the names of a section and of its two ends.
fn section_cells(survey: Survey, section: Size) -> List<Text> {
  (from, to) = survey.ends_of(section)
  [survey.section_name(section), survey.mark_name(from), survey.mark_name(to)]
}

fn tag_cells(survey: Survey, section: Size) -> List<Text> {
  tags = survey.sections.by_id.values[section].tags
  cells = [tags.epoch.map(epoch => epoch.text()), tags.instrument, tags.observer]
  cells.map(cell => cell else "(blank)")
}

// Shows whole meters, and more places only if the length has them.
fn kilometers(length: Kilometers) -> Text { length.text().trim_suffix("000") }

fn titled_table(
  title: Str,
  take header: List<Text>,
  alignments: [unicode.Align],
  take rows: List<List<Text>>,
) -> Text {
  if rows.is_empty() { return "{title}: none\n" }
  rows.insert(0, header)
  var text = "{title}\n"
  for line in unicode.format_table(rows, alignments).lines() { text.add("  {line}\n") }
  text
}
