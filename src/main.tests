// These tests run the real main on a simulated machine.
import random { Rng }
import unicode
import server/scenarios { CommandResult, read_file, run_command, write_file }
import ./drawn_conditions { Drawn, DrawnTags, draw_condition, draw_tags }
import ./draws { pick }
import ./printed { number, printed_rows, printed_warnings, whole_number }
import ./samples { Row, Sample, extreme_sample_from, rounding, sample_from }
import ./survey { Kilometers, Meters }

const marks = "mark\nBM\nA\nB\nC\nD\n"
const benchmarks = "mark,height_m\nBM,100\n"
const sections = """
  section,from,to,difference_m,length_km,epoch,instrument,observer
  s1,BM,A,1.0000,1,2019,DL-3,Kim
  s2,A,BM,-1.0030,2,2020,DL-3,
  s3,A,B,2.0000,1,2018,DL-3,Kim
  s4,B,C,0.5000,1,2021,NA-1,Lee
  s5,C,BM,-3.5000,1,2021,,Lee
  """

const recent = "epoch >= 2019\n  and instrument != 'DL-2'\n"
const arguments = "--marks m.csv --benchmarks b.csv --sections s.csv --condition c.txt"

fn with_tool(scene: fn()) {
  files = [("m.csv", marks), ("b.csv", benchmarks), ("s.csv", sections), ("c.txt", recent)]
  scenarios.run(main, autostart: false, files: files.map(x => (x.0, x.1.bytes)), scene)
}

const expected = """
  Condition: epoch >= 2019 and instrument != 'DL-2'
  Sections: 3 used, 1 excluded, 1 undecided
  Warning: no section has instrument = 'DL-2'

  Adjusted heights
    mark  height (m)
    BM     100.00000  held
    A      101.00100

  Cut-off groups
    group  mark
        1  B
        1  C
        2  D

  Residuals of the used sections
    section  from  to  observed (m)  length (km)  residual (mm)
    s1       BM    A         1.0000        1.000           1.00
    s2       A     BM       -1.0030        2.000           2.00
    s4       B     C         0.5000        1.000           0.00  cut off

  Loop misclosures
    loop  misclosure (0.1 mm)  length (km)  route
       1                  -30        3.000  A [+s2] BM [+s1] A

  Undecided sections
    section  from  to  epoch  instrument  observer
    s5       C     BM  2021   (blank)     Lee

  """

test "prints the report" with scenarios {
  with_tool(() => {
    expect run_command(arguments) == CommandResult { stdout: expected }
  })
}

test "a mistake in the condition exits with 1" with scenarios {
  with_tool(() => {
    write_file("c.txt", "epoch = '2019'")
    stderr = "adjust: c.txt: can't compare epoch (a number) with text\n"
    expect run_command(arguments) == CommandResult { exit_code: 1, stderr }
  })
}

test "a mistake in a file exits with 1, and names the file and the line" with scenarios {
  with_tool(() => {
    write_file("b.csv", "mark,height_m\nBM,100\nZ,5\n")
    expect run_command(arguments) == CommandResult {
      exit_code: 1,
      stderr: "adjust: b.csv: there's no mark called Z, on line 3\n",
    }
  })
}

test "a missing file or option exits with 2" with scenarios {
  with_tool(() => {
    expect run_command(arguments.replace("m.csv", "x.csv"))
      == CommandResult { exit_code: 2, stderr: "adjust: x.csv: no such file or folder\n" }
    expect run_command("--marks m.csv").exit_code == 2
  })
}

test "a second file for one option is refused, so that the first isn't ignored" with scenarios {
  option = each("--marks m.csv", "--benchmarks b.csv", "--sections s.csv", "--condition c.txt")
  with_tool(() => {
    outcome = run_command("{arguments} {option}")
    expect outcome.exit_code == 2 and outcome.stdout == ""
    expect outcome.stderr.contains("{option.cut(' ').0} was given twice")
  })
}

test "a tag is chosen by how it reads, and not by what can't be seen in it" with scenarios {
  (tag, quoted, counts) = each(
    ("DL-2\u{a0}", "DL-2", "0 used, 1 excluded, 0 undecided"),
    ("\u{a0}", "DL-2", "0 used, 0 excluded, 1 undecided"),
    ("DL\u{a0}2", "DL 2", "0 used, 1 excluded, 0 undecided"),
    ("DL-2\u{200b}", "DL-2", "0 used, 1 excluded, 0 undecided"),
    ("DL-2", "DL-\u{ad}2", "0 used, 1 excluded, 0 undecided"),
    ("Mu\u{308}ller", "M\u{fc}ller", "0 used, 1 excluded, 0 undecided"),
    ("M\u{fc}ller", "Mu\u{308}ller", "0 used, 1 excluded, 0 undecided"),
    ("M\u{fc}ller", "Muller", "1 used, 0 excluded, 0 undecided"),
  )

  with_tool(() => {
    write_file("s.csv", "{sections.lines()[0]}\ns1,BM,A,1,1,2019,{tag},Kim\n")
    write_file("c.txt", "instrument != '{quoted}'")
    expect (tag, run_command(arguments).stdout.lines()[1]) == (tag, "Sections: {counts}")
  })
}

const two_crews = """
  section,from,to,difference_m,length_km,epoch,instrument,observer
  s1,A,B,1.2000,1,2020,DL-3,Kim
  s2,B,C,-0.3500,2,2020,DL-2,Lee

  """

const three_crews = two_crews + "s3,A,C,0.8520,1.5,2021,,Ortiz\n"

// Runs the command on the marks A, B and C, where A is the benchmark.
fn run_on(sections_file: Str, condition: Str) -> CommandResult {
  write_file("m.csv", "mark\nA\nB\nC\n")
  write_file("b.csv", "mark,height_m\nA,100.0000\n")
  write_file("s.csv", sections_file)
  write_file("c.txt", condition)
  run_command(arguments)
}

const tables_of_two_crews = """

  Adjusted heights
    mark  height (m)
    A      100.00000  held
    B      101.20000
    C      100.85000

  Cut-off groups: none

  Residuals of the used sections
    section  from  to  observed (m)  length (km)  residual (mm)
    s1       A     B         1.2000        1.000           0.00
    s2       B     C        -0.3500        2.000           0.00

  Loop misclosures: none

  Undecided sections: none

  """

test "a mistyped value gets a warning, and the rest of the report is unchanged" with scenarios {
  summary = """
    Condition: epoch >= 2019 and instrument != 'DL2'
    Sections: 2 used, 0 excluded, 0 undecided
    Warning: no section has instrument = 'DL2'

    """

  with_tool(() => {
    expect run_on(two_crews, "epoch >= 2019 and instrument != 'DL2'\n")
      == CommandResult { stdout: summary + tables_of_two_crews }
  })
}

test "warnings come once each, in order, even where the answer is settled" with scenarios {
  condition = """
    observer not in ('kim', 'Lee', 'O\\'Neil') and 'dl-2' != instrument
      and not (instrument starts_with 'NA' or instrument = 'dl-2' or instrument = ''
        or (false and observer like 'DL%'))
    """

  with_tool(() => {
    outcome = run_on(three_crews, condition)
    expect outcome.stdout.lines()[1] == "Sections: 1 used, 1 excluded, 1 undecided"
    expect printed_warnings(outcome) == [
      "observer = 'kim'",
      "observer = 'O'Neil'",
      "instrument = 'dl-2'",
      "instrument starts_with 'NA'",
      "instrument = ''",
      "observer like 'DL%'",
    ]
  })
}

test "a value that any section has, or another kind of comparison, gets no warning" with scenarios {
  condition = """
    instrument != 'DL-2' and instrument contains 'dl' and observer in ('Kim', 'Ortiz')
      and epoch != 1999 and instrument < 'ZZ' and observer != null
    """

  others = "instrument > 'ZZ' or 'x' contains observer or observer = instrument or 'x' in ('y')"
  with_tool(() => {
    outcome = run_on(three_crews, condition)
    expect outcome.stdout.lines()[1] == "Sections: 1 used, 1 excluded, 1 undecided"
    expect printed_warnings(outcome) == []
    expect printed_warnings(run_on(three_crews, others)) == []
  })
}

test "a warning shows the text as it was read" with scenarios {
  with_tool(() => {
    condition = "observer in (\"Mu\u{308}ller\", 'M\u{fc}ller', 'K\u{200b}im', 'a\\\\b \"c\"')"
    expect printed_warnings(run_on(two_crews, condition))
      == ["observer = 'M\u{fc}ller'", "observer = 'a\\b \"c\"'"]
  })
}

test "a stray quote that would swallow rows is refused, with its file and line" with scenarios {
  columns = two_crews.lines()[0]
  (s1, s2, s3) = (
    "s1,A,B,1.2000,1,2020,DL-3,Kim",
    "s2,A,B,1.2040,1,2020,DL-3,Lee",
    "s3,B,C,-0.35,2,2020,DL-3,Kim",
  )
  (path, text, line) = each(
    ("s.csv", "{columns},note\n{s1},\"old bolt\n{s2},windy\n{s3},bolt is up 6\"\n", 2),
    ("s.csv", "{columns},\"note\n{s1},bolt is up 6\"\n{s3},windy\n", 1),
    ("b.csv", "mark,height_m,note\nA,100.0000,\"brass cap\nC,100.8530,bolt is up 6\"\n", 2),
    ("m.csv", "mark,note\nA,\nB,\nC,\"brass cap\nD,bolt is up 6\"\n", 4),
  )

  with_tool(() => {
    expect run_on(two_crews, "true\n").exit_code == 0
    write_file("{path}", text)
    problem = "a quote takes in a line with enough commas to be a row"
    stderr = "adjust: {path}: {problem}, in the row that starts on line {line}\n"
    expect run_command(arguments) == CommandResult { exit_code: 1, stderr }
  })
}

test "a note can run over lines that have fewer commas than the header" with scenarios {
  noted = """
    section,from,to,difference_m,length_km,epoch,instrument,observer,note
    s1,A,B,1.2000,1,2020,DL-3,Kim,"
    setups 1,2,3,4,5,6,7,8
    "
    s2,B,C,-0.3500,2,2020,DL-2,Lee,windy
    """

  with_tool(() => {
    summary = "Condition: true\nSections: 2 used, 0 excluded, 0 undecided\n"
    expect run_on(noted, "true\n") == CommandResult { stdout: summary + tables_of_two_crews }
    one_more_comma = noted.replace("\"\nsetups", "\"windy\nsetups").replace("8\n", "8,9\nrod bent")
    refused = run_on(one_more_comma, "true\n")
    expect refused.exit_code == 1 and refused.stdout == "" and refused.stderr.contains("quote")
  })
}

test "a survey with no marks has an empty report" with scenarios {
  with_tool(() => {
    for (path, text) in [("m.csv", marks), ("b.csv", benchmarks), ("s.csv", sections)] {
      write_file(path, text.lines()[0])
    }

    outcome = run_command(arguments)
    expect outcome.exit_code == 0 and outcome.stdout.count(": none\n") == 5
  })
}

// Changes one byte of a valid file, or cuts the file off there.
test "a damaged file gives a report or an error, and never a crash" (
  damages_condition: Bool,
  position: u16,
  new_byte: u8?,
) with scenarios {
  (path, text) = if damages_condition { ("c.txt", recent) } else { ("s.csv", sections) }
  var bytes = copy text.bytes
  index = Int(position) % bytes.size
  if new_byte is some(byte) { bytes[index] = byte } else { bytes.truncate(index) }
  with_tool(() => {
    write_file("{path}", bytes)
    outcome = run_command(arguments)
    if outcome.exit_code == 0 {
      expect outcome.stdout.starts_with("Condition: ") and outcome.stderr == ""
    } else {
      expect outcome.exit_code == if bytes.utf8() is none { 2 } else { 1 }
      expect outcome.stdout == "" and outcome.stderr.starts_with("adjust: {path}: ")
    }
  })
}

// A generated survey with drawn tags, where a row's age is a drawn condition's answer for it. The
// marks' names are in no order, so that a name can't be confused with a position.
data Job { sample: Sample, names: List<Text>, tags: List<DrawnTags>, condition: Drawn }

fn draw_job(edit rng: Rng) -> Job {
  var sample = if rng.chance(0.5) {
    sample_from(rng.next())
  } else {
    extreme_sample_from(rng.next())
  }

  var names = List.filled_by(sample.fixed_heights.size, mark => "m-{mark}")
  rng.shuffle(edit names)
  condition = draw_condition(edit rng, 2)
  tags = sample.rows.map(_ => draw_tags(edit rng))
  for index, edit row in sample.rows {
    row.age = match condition.answer(tags[index]) {
      :yes => :recent
      :no => :earlier
      :unknown => :undated
    }
  }

  Job { sample, names, tags, condition }
}

// Writes the columns in any order.
fn write_csv(edit rng: Rng, path: Str, header: Str, rows: [List<Text>]) {
  columns: List<Text> = header.split(',').map(name => "{name}")
  var order = List.filled_by(columns.size, column => column), text = ""
  rng.shuffle(edit order)
  for row in [columns] + rows { text.add(order.map(column => row[column]).join(",") + "\n") }
  write_file(path, text)
}

fn Job.write_files(self, edit rng: Rng) {
  var benchmark_rows = List<List<Text>>(), section_rows = List<List<Text>>()
  for mark, fixed_height in @sample.fixed_heights {
    if fixed_height is some(height) { benchmark_rows.push([@names[mark], "{height}"]) }
  }

  for index, row in @sample.rows {
    tags = @tags[index]
    var cells = @section_cells(index) + ["{row.difference}", "{row.length}"]
    cells.append([tags.epoch?.text else "", tags.instrument else "", tags.observer else ""])
    section_rows.push(cells)
  }

  rng.shuffle(edit benchmark_rows)
  write_csv(edit rng, "m.csv", "mark", @names.map(name => [name]))
  write_csv(edit rng, "b.csv", "mark,height_m", benchmark_rows)
  write_csv(edit rng, "s.csv", sections.lines()[0], section_rows)
  write_file("c.txt", @condition.text())
}

fn Job.section_cells(self, index: Size) -> List<Text> {
  ["s{index}", @names[@sample.rows[index].from], @names[@sample.rows[index].to]]
}

fn Job.expect_marks(self, report: Str, exact: [F64]) {
  var groups = List<List<Text>>(), heights = printed_rows(report, "Adjusted heights")
  for index, group in @sample.parts_without_benchmark() {
    for mark in group { groups.push(["{index + 1}", @names[mark]]) }
  }

  expect printed_rows(report, "Cut-off groups") == groups
  for mark, name in @names {
    if groups.any(row => row[1] == name) { continue }
    printed = heights.remove(0)
    expect printed[0] == name and (number(printed[1]) - exact[mark]).abs() <= rounding
    expect printed[2..].join(" ") == if @sample.fixed_heights[mark] is none { "" } else { "held" }
  }

  expect heights.is_empty()
}

fn Job.expect_sections(self, report: Str, exact: [F64]) {
  var used = printed_rows(report, "Residuals"), undecided = printed_rows(report, "Undecided")
  excluded = @sample.rows.count(row => row.age is :earlier)
  expect report.lines()[1]
    == "Sections: {used.size} used, {excluded} excluded, {undecided.size} undecided"
  for index, row in @sample.rows {
    if row.age is :undated {
      (printed, tags) = (undecided.remove(0), @tags[index])
      expect printed[..3] == @section_cells(index)
      expect printed[3].to_float() == tags.epoch.map(year => number(year.text))
      expect printed[4..] == [tags.instrument else "(blank)", tags.observer else "(blank)"]
    } else if row.age is :recent {
      printed = used.remove(0)
      expect printed[..3] == @section_cells(index)
      expect Meters.read(printed[3]) == row.difference and Kilometers.read(printed[4]) == row.length
      residual = exact[row.to] - exact[row.from] - F64(row.difference)
      expect (number(printed[5]) / 1000 - residual).abs() <= 2 * rounding
      is_cut_off = @sample.parts_without_benchmark().any(group => group.has(row.from))
      expect printed[6..].join(" ") == if is_cut_off { "cut off" } else { "" }
    }
  }

  expect used.is_empty() and undecided.is_empty()
}

fn Job.expect_loops(self, report: Str) {
  loops = printed_rows(report, "Loop misclosures")
  expect loops.size == @sample.chosen_rows().size - @names.size + Set.of(@sample.labels()).size
  for printed in loops {
    var misclosure: Meters = 0, length: Kilometers = 0
    for at in 4..printed.size by 2 {
      step = printed[at]  // such as [-s12]
      row = @sample.rows[step[3..step.size - 1].to_int() else panic("{step} isn't a section")]
      (from, to, sign) = if step[1] == '+' { (row.from, row.to, 1) } else { (row.to, row.from, -1) }
      expect row.age is :recent
        and printed[at - 1] == @names[from]
        and printed[at + 1] == @names[to]
      misclosure += row.difference * sign
      length += row.length
    }

    expect printed.size > 6 and printed.last() == printed[3]
    expect printed[1].to_int() == misclosure.units and Kilometers.read(printed[2]) == length
  }
}

test "the report on drawn files and a drawn condition agrees with the models" (seed: u64)
    with scenarios {
  var rng = random.new(seed)
  job = draw_job(edit rng)
  exact = job.sample.exact_heights()
  with_tool(() => {
    job.write_files(edit rng)
    outcome = run_command(arguments)
    expect outcome.exit_code == 0 and outcome.stderr == ""
    job.expect_marks(outcome.stdout, exact)
    job.expect_sections(outcome.stdout, exact)
    job.expect_loops(outcome.stdout)
    expect printed_warnings(outcome) == job.condition.warnings(job.tags)
  })
}

// With so few sections and so many comparisons, a report often has several warnings.
test "a long drawn condition gets the warnings that a plain account gives" (seed: u64)
    with scenarios {
  var rng = random.new(seed), file = "{sections.lines()[0]}\n"
  condition = draw_condition(edit rng, 6)
  drawn_tags = List.filled_by(rng.below(6), _ => draw_tags(edit rng))
  for index, tags in drawn_tags {
    cells = [tags.epoch?.text else "", tags.instrument else "", tags.observer else ""]
    file.add("s{index},A,B,1,1,{cells.join(",")}\n")
  }

  with_tool(() => {
    expect printed_warnings(run_on(file, condition.text())) == condition.warnings(drawn_tags)
  })
}

// Draws any character that has this Unicode property, with the same chance for each of its ranges.
fn draw_char(edit rng: Rng, property: Str) -> Char {
  ranges = unicode.property_ranges(property) else panic("{property} is a property")
  at = 2 * rng.below(ranges.size / 2)
  code = ranges[at] + rng.below(ranges[at + 1] - ranges[at] + 1)
  Char.of(u32(code)) else panic("{code} is a character")
}

const hyphens: List<Char> = ['-', '\u{2010}', '\u{2011}', '\u{2012}', '\u{2013}', '\u{2212}']

// Returns a file that reads the same, but has other kinds of space and hyphen, invisible characters
// and accents that are characters of their own. A CSV file also gets spaces around its cells.
fn disguised(edit rng: Rng, text: Str, is_csv: Bool) -> Text {
  var written = ""
  for c in text.chars {
    is_padded = is_csv and c is ',' | '\n' and rng.chance(0.2)
    if is_padded { written.push_char(draw_char(edit rng, "Zs")) }
    if c == ' ' {
      written.push_char(draw_char(edit rng, "Zs"))
    } else if c == '-' {
      written.push_char(pick(edit rng, hyphens))
    } else {
      written.add(if rng.chance(0.5) { unicode.nfd("{c}") } else { "{c}" })
    }

    if is_padded and c == ',' { written.push_char(draw_char(edit rng, "Zs")) }

    // After other letters, some of these change how the letter is drawn.
    if Int(c) < 128 and rng.chance(0.05) {
      invisible = draw_char(edit rng, "Default_Ignorable_Code_Point")
      if not invisible.is_unsafe_to_print() { written.push_char(invisible) }
    }
  }

  written
}

test "files that read the same give the same report" (seed: u64) with scenarios {
  var rng = random.new(seed)
  job = draw_job(edit rng)
  with_tool(() => {
    job.write_files(edit rng)
    plain = run_command(arguments)
    for path in ["m.csv", "b.csv", "s.csv", "c.txt"] {
      text = read_file(path) else panic("the job wrote it")
      write_file(path, disguised(edit rng, text, path != "c.txt"))
    }

    expect plain.exit_code == 0 and run_command(arguments) == plain
  })
}

test "a tolerance is above 0 and at most 1000, with at most two places" with scenarios {
  with_tool(() => {
    for (given, shown) in [("0.01", "0.01"), ("2.5", "2.50"), ("1000", "1000.00")] {
      outcome = run_command("{arguments} --tolerance {given}")
      expect outcome.stdout.lines()[3] == "Tolerance: {shown} mm per root km"
    }

    for wrong in [
      "0", "2.555", "0.001", "-4", "1000.01", "4mm", "2,5", "nan", "", "4 --tolerance 4",
    ] {
      outcome = run_command("{arguments} --tolerance {wrong}")
      expect outcome.exit_code == 2
        and outcome.stdout == ""
        and outcome.stderr.contains("tolerance")
    }
  })
}

test "a loop is over once the allowance shown is less than its misclosure" with scenarios {
  (tolerance, figures) = each(("1.71", "30  ok  "), ("1.70", "29  over"))
  printed = """
    Loop misclosures
      loop  misclosure (0.1 mm)  allowed (0.1 mm)  check  length (km)  route
         1                  -30                {figures}         3.000  A [+s2] BM [+s1] A

    """

  with_tool(() => {
    expect run_command("{arguments} --tolerance {tolerance}").stdout.contains(printed)
  })
}

test "a tolerance only adds to the report" (seed: u64, tolerance: Tolerance) with scenarios {
  var rng = random.new(seed)
  job = draw_job(edit rng)
  with_tool(() => {
    job.write_files(edit rng)
    plain = run_command(arguments).stdout
    checked = run_command("{arguments} --tolerance {tolerance}")
    expect checked.exit_code == 0 and checked.stdout.starts_with(plain.cut_text("\n\n").0)

    // The words from `start` up to `end` are new.
    for (title, start, end) in [
      ("Adjusted", 2, 3),
      ("Cut-off", 0, 0),
      ("Residuals", 6, 9),
      ("Loop", 2, 4),
      ("Undecided", 0, 0),
    ] {
      rows = printed_rows(checked.stdout, title)
        .map(row => row[..start] + row[end..].filter(word => word != "unchecked"))
      expect rows == printed_rows(plain, title)
    }
  })
}

// Returns the check that a printed misclosure and allowance call for.
fn check_for(figures: [Text]) -> Text {
  if figures == ["-", "-"] { return "unchecked" }
  if whole_number(figures[0]).abs() > whole_number(figures[1]) { "over" } else { "ok" }
}

test "the checks, the list and the counts follow from the figures that are shown" (
  seed: u64,
  tolerance: Tolerance,
) with scenarios {
  var rng = random.new(seed), job = draw_job(edit rng)

  // Small differences put the misclosures on both sides of their allowances.
  for edit row in job.sample.rows {
    row.difference = Meters.units(rng.below(tolerance.units / 4 + 2))
  }

  with_tool(() => {
    job.write_files(edit rng)
    printed = run_command("{arguments} --tolerance {tolerance}").stdout
    (used, loops) = (printed_rows(printed, "Residuals"), printed_rows(printed, "Loop"))
    expect used.all(row => row[8] == check_for(row[6..8]))
    expect loops.all(row => row[3] == check_for(row[1..3]))

    over = used.filter(row => row[8] == "over").map(row => row[..3] + row[6..8])
    expect printed_rows(printed, "Sections over").map(row => copy row[..5])
      == over.sorted_by(row => -number(row[3]).abs() / number(row[4]))

    heights = printed_rows(printed, "Adjusted")
    for row in heights {
      mark = job.names.find(row[0]) else panic("{row[0]} isn't a mark")
      expect row.has("unchecked") == job.sample.is_unchecked_mark(mark)
    }

    loops_over = loops.count(row => row.has("over"))
    unchecked = [used, heights].map(rows => rows.count(row => row.has("unchecked")))
    expect printed.contains("\nOver tolerance: loops {loops_over}, sections {over.size}\n")
    expect printed.contains("\nUnchecked: sections {unchecked[0]}, heights {unchecked[1]}\n")
  })
}

test "the help mentions the column of former names" with scenarios {
  with_tool(() => { expect run_command("--help").stdout.contains("former_names") })
}

// Gives each mark up to three former names, some of which are also sections' names or tags.
fn Job.draw_former_names(self, edit rng: Rng) -> List<List<Text>> {
  var unused = List.filled_by(@names.size, n => "s{n}") + List.filled_by(@names.size, n => "M{n}")
  unused.append(List.filled_by(@names.size, n => "K {n}") + ["Kim", "DL-2", "2019"])
  rng.shuffle(edit unused)
  @names.map(_ => unused.split_off(unused.size - rng.below(4)))
}

// Changes each cell of a file that has a mark's present name to any of that mark's names.
fn Job.use_any_names(self, edit rng: Rng, path: Str, former_names: [List<Text>]) {
  text = read_file(path) else panic("the job wrote it")
  var rows = text.lines().map(line => line.split(',').map(cell => "{cell}"))
  for edit row in rows {
    for edit cell in row {
      mark = @names.find(cell) else continue
      cell = pick(edit rng, former_names[mark] + [cell])
    }
  }

  write_file(path, rows.map(row => row.join(",")).join("\n"))
}

test "the report is the same whichever names the rows use, and with no former names" (
  seed: u64,
  tolerance: Tolerance?,
) with scenarios {
  var rng = random.new(seed)
  job = draw_job(edit rng)
  former_names = job.draw_former_names(edit rng)
  command = if tolerance is some(k) { "{arguments} --tolerance {k}" } else { "{arguments}" }
  with_tool(() => {
    job.write_files(edit rng)
    plain = run_command(command)
    write_csv(edit rng, "m.csv", "mark,former_names", job.names.map(name => [name, ""]))
    expect plain.exit_code == 0 and run_command(command) == plain

    var rows = List<List<Text>>()
    for mark, name in job.names { rows.push([name, former_names[mark].join("; ")]) }
    write_csv(edit rng, "m.csv", "mark,former_names", rows)
    for path in ["b.csv", "s.csv"] { job.use_any_names(edit rng, path, former_names) }
    expect run_command(command) == plain
  })
}

// Writes the same number with its point moved, and an exponent that makes up for that.
fn with_exponent(edit rng: Rng, number: Str) -> Text {
  (whole, fraction) = number.trim_prefix("-").cut('.')
  zeros = "0".repeat(if rng.chance(0.1) { 1200 } else { rng.below(3) })
  digits = zeros + whole + (fraction else "") + zeros
  point = rng.below(digits.size + 1)
  exponent = zeros.size + whole.size - point

  var text = if number.starts_with("-") { "-" } else { "" }
  text.add(if point < digits.size { "{digits[..point]}.{digits[point..]}" } else { digits })
  text.add(if rng.chance(0.5) { "e" } else { "E" })
  text.add(if exponent < 0 { "-" } else if rng.chance(0.5) { "+" } else { "" })
  text + exponent.abs().zero_pad(rng.below(6))
}

test "writing the numbers with exponents doesn't change the report" (
  seed: u64,
  tolerance: Tolerance,
) with scenarios {
  var rng = random.new(seed)
  job = draw_job(edit rng)
  with_tool(() => {
    job.write_files(edit rng)
    plain = run_command("{arguments} --tolerance {tolerance}")
    for path in ["b.csv", "s.csv"] {
      text = read_file(path) else panic("the job wrote it")
      var rows = text.lines().map(line => line.split(',').map(cell => "{cell}"))
      for column, heading in copy rows[0] {
        if heading is not "height_m" | "difference_m" | "length_km" | "epoch" { continue }
        for edit row in rows[1..] {
          if row[column].is_empty() or row[column].has('e') { continue }  // An epoch may have one.
          row[column] = with_exponent(edit rng, row[column])
        }
      }

      write_file(path, rows.map(row => row.join(",")).join("\n"))
    }

    outcome = run_command("{arguments} --tolerance {tolerance.units}E-02")
    expect plain.exit_code == 0 and outcome == plain
  })
}

// B is exactly halfway between two hundredths of a millimeter, and so is each mark beyond it.
test "a spur has no residuals, whichever way its first mark is rounded" with scenarios {
  options = each("", "--tolerance 4")
  with_tool(() => {
    write_file("m.csv", "mark\nA\nB\nC\nD\nE\n")
    write_file("b.csv", "mark,height_m\nA,947.5958\n")
    write_file(
      "s.csv",
      """
        {sections.lines()[0]}
        s1,A,B,1.8504,1,,,
        s2,A,B,1.8505,3,,,
        s3,B,C,5.9587,0.909,,,
        s4,C,D,9.8171,1.642,,,
        s5,D,E,-3.1035,1.816,,,
        """,
    )
    write_file("c.txt", "true")
    printed = run_command("{arguments} {options}").stdout
    expect printed_rows(printed, "Residuals")[2..].map(row => row[5]) == ["0.00", "0.00", "0.00"]

    heights = printed_rows(printed, "Adjusted")[1..].map(row => row[1])
    expect heights == ["949.44622", "955.40492", "965.22202", "962.11852"]
      or heights == ["949.44623", "955.40493", "965.22203", "962.11853"]
  })
}
