// Lays out the results for people to read.
import printf
import unicode
import ./adjustment { Adjustment }
import ./condition { Condition, Verdict }
import ./loops { Step }
import ./network { Network }
import ./survey { Kilometers, Survey }

type Millimeters = Decimal(2)

pub fn report(survey: Survey, condition: Condition, adjustment: Adjustment) -> Text {
  [
    summary(condition, adjustment.verdicts) + warnings(survey, condition),
    heights(survey, adjustment),
    cut_off_groups(survey, adjustment),
    residuals(survey, adjustment),
    misclosures(survey, adjustment),
    undecided_sections(survey, adjustment.verdicts),
  ].join("\n")
}

fn summary(condition: Condition, verdicts: [Verdict]) -> Text {
  one_line = condition.text.lines().map(line => line.trim()).join(" ").replace("\t", " ")
  counts = Verdict.all.map(verdict => "{verdicts.count(other => other == verdict)} {verdict.name}")
  "Condition: {printf.replace_control_chars(one_line)}\nSections: {counts.join(", ")}\n"
}

fn warnings(survey: Survey, condition: Condition) -> Text {
  var text = ""
  for lookup in condition.unmatched(survey.sections.by_id.values) {
    operator = if lookup.comparison is :equal { "=" } else { lookup.comparison.name }
    text.add("Warning: no section has {lookup.tag.name} {operator} '{lookup.text}'\n")
  }

  text
}

fn heights(survey: Survey, adjustment: Adjustment) -> Text {
  var rows = List<List<Text>>()
  for mark, adjusted in adjustment.heights {
    height = adjusted else continue
    var row: List<Text> = [survey.mark_name(mark), height.text()]
    if adjustment.network.is_benchmark(mark) { row.push("held") }
    rows.push(row)
  }

  titled_table("Adjusted heights", ["mark", "height (m)"], [:left, :right], rows)
}

fn cut_off_groups(survey: Survey, adjustment: Adjustment) -> Text {
  var rows = List<List<Text>>()
  for index, group in adjustment.cut_off_groups.values() {
    for mark in group { rows.push(["{index + 1}", survey.mark_name(mark)]) }
  }

  titled_table("Cut-off groups", ["group", "mark"], [:right], rows)
}

fn residuals(survey: Survey, adjustment: Adjustment) -> Text {
  var rows = List<List<Text>>()
  for index, link in adjustment.network.links {
    residual = Millimeters.units(adjustment.residuals[index].units)
    var row = section_cells(survey, link.section)
    row.append([link.difference.text(), kilometers(link.length), residual.text()])
    if adjustment.heights[link.from] is none { row.push("cut off") }
    rows.push(row)
  }

  titled_table(
    "Residuals of the used sections",
    ["section", "from", "to", "observed (m)", "length (km)", "residual (mm)"],
    [:left, :left, :left, :right, :right, :right],
    rows,
  )
}

fn misclosures(survey: Survey, adjustment: Adjustment) -> Text {
  var rows = List<List<Text>>()
  for index, circuit in adjustment.loops {
    length: Kilometers = circuit.steps.sum(step => adjustment.network.links[step.link].length)
    path = route(survey, adjustment.network, circuit.steps)
    rows.push(["{index + 1}", "{circuit.misclosure}", kilometers(length), path])
  }

  header: List<Text> = ["loop", "misclosure (0.1 mm)", "length (km)", "route"]
  titled_table("Loop misclosures", header, [:right, :right, :right], rows)
}

// Writes a loop as in `A [+s2] B [-s7] A`, where the sign is the one that a difference is given.
fn route(survey: Survey, network: Network, steps: [Step]) -> Text {
  var text = ""
  for step in steps {
    sign = if step.is_forward { "+" } else { "-" }
    section = survey.section_name(network.links[step.link].section)
    text.add("{survey.mark_name(step.from(network))} [{sign}{section}] ")
  }

  text + survey.mark_name(steps[0].from(network))
}

fn undecided_sections(survey: Survey, verdicts: [Verdict]) -> Text {
  var rows = List<List<Text>>()
  for section, verdict in verdicts {
    if verdict is not :undecided { continue }
    tags = survey.sections.by_id.values[section].tags
    cells = [tags.epoch.map(epoch => epoch.text()), tags.instrument, tags.observer]
    rows.push(section_cells(survey, section) + cells.map(cell => cell else "(blank)"))
  }

  header: List<Text> = ["section", "from", "to", "epoch", "instrument", "observer"]
  titled_table("Undecided sections", header, [], rows)
}

// Returns the names of a section and of its two ends.
fn section_cells(survey: Survey, section: Size) -> List<Text> {
  (from, to) = survey.ends_of(section)
  [survey.section_name(section), survey.mark_name(from), survey.mark_name(to)]
}

// Shows whole meters, and more places only if the length has them.
fn kilometers(length: Kilometers) -> Text { length.text().trim_suffix("000") }

fn titled_table(
  title: Str,
  take header: List<Text>,
  alignments: [unicode.Align],
  take rows: List<List<Text>>,
) -> Text {
  if rows.is_empty() { return "{title}: none\n" }
  rows.insert(0, header)
  var text = "{title}\n"
  for line in unicode.format_table(rows, alignments).lines() { text.add("  {line}\n") }
  text
}
