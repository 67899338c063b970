import decimal
import random { Rng }
import ./draws { pick }
import ./mistakes { BadInput }

const header = "section,from,to,difference_m,length_km,epoch,instrument,observer\n"

fn two_marks() -> Survey {
  var survey = Survey.new()
  add_marks(edit survey, "mark\nA\nB\n")
  survey
}

fn section_problem(rows: Str) -> Text {
  var survey = two_marks()
  add_sections(edit survey, header + rows) catch e { return e.message }
  "accepted"
}

test "reads columns in any order, with spaces, extra columns and a byte-order mark" {
  var survey = Survey.new()
  add_marks(edit survey, "\u{feff}note, mark\r\nbolt, A\r\n\r\npin,\"B, north\"\r\n")
  add_benchmarks(edit survey, "height_m,mark\n-12.5,A\n")
  expect survey.mark_name(0) == "A" and survey.mark_name(1) == "B, north"
  expect survey.marks.by_id.values.map(mark => mark.fixed_height) == [some(-12.5), none]
}

test "columns that are ignored can share a name" {
  var survey = Survey.new()
  add_marks(edit survey, "note,mark,note\nbolt,A,north wall\n")
  expect survey.mark_name(0) == "A"
}

test "spaces around a quoted cell are dropped" {
  var survey = two_marks()
  add_sections(edit survey, header + "s, A, B, 1, 1, 2019, \"DL-2\" , \"Kim, J.\"\n")
  tags = survey.sections.by_id.values[0].tags
  expect tags.instrument == "DL-2" and tags.observer == "Kim, J."
}

test "ditto marks after spaces don't turn the row between them into a note" {
  var survey = Survey.new()
  expect add_marks(edit survey, "mark, note\nA, bolt\nB, \"\nC, \"\n") fails BadInput { .. }
}

test "ditto marks in a column of notes don't swallow a section" {
  var survey = two_marks()
  rows = "r,A,B,1,1,,,,rain\ns,A,B,1,1,,,,\"\nt,A,B,1.01,1,,,,\"\n"
  problem = "a quote takes in a line with enough commas to be a row"
  expect add_sections(edit survey, header.replace("\n", ",note\n") + rows) fails BadInput {
    message: "{problem}, in the row that starts on line 3",
  }
}

test "a blank tag wasn't recorded" {
  var survey = two_marks()
  add_sections(edit survey, header + "s,B,A,+1.2345,0.8,2019.5,DL-2,Kim\nt,A,B,-1,2,, ,\"\"\n")
  tags = Tags { epoch: decimal.Unbounded.read("2019.5"), instrument: "DL-2", observer: "Kim" }
  expect survey.sections.by_id.values
    == [Section { difference: 1.2345, length: 0.8, tags }, Section { difference: -1, length: 2 }]
  expect survey.ends_of(0) == (1, 0)
}

test "a file needs its header, even if it has no other rows" {
  var survey = Survey.new()
  expect add_marks(edit survey, each("", "A\n")) fails BadInput {
    message: "the header has no column called mark",
  }
}

test "a bad row is refused, with its line" {
  expect section_problem("s,A,B,1,1,,,\nt,A,X,1,1,,,\n") == "there's no mark called X, on line 3"
  expect section_problem("s,A,B,1.00005,1,,,\n")
    == "difference_m: must be a number with at most 4 decimal places, on line 2"
  expect section_problem("s,A,B,100000.0001,1,,,\n")
    == "difference_m: must be -100000 to 100000, on line 2"
  expect section_problem("s,A,B,,1,,,\n")
    == "difference_m: is empty, but must be a number with at most 4 decimal places, on line 2"
  expect section_problem("s,A,B,1,0,,,\n")
    == "length_km: must be more than 0 and at most 100000, on line 2"
  expect section_problem("s,A,B,1,1,spring,,\n")
    == "epoch: must be a number, such as 2019.5, on line 2"
  expect section_problem(" ,A,B,1,1,,,\n") == "section: can't be blank, on line 2"
  expect section_problem("s\u{1b},A,B,1,1,,,\n")
    == "section: can't have a control character, on line 2"
  expect section_problem("s,A,B,1,1\n")
    == "a row has a different number of cells than the header, on line 2"
}

test "a number can have any exponent, and its value has the same limits" {
  for number in ["1.2E+00", "1e5", "1e-0004", "0.00001e+00000000000000000000001"] {
    expect section_problem("s,A,B,{number},{number},,,\n") == "accepted"
  }

  expect section_problem("s,A,B,0e99999999999999999999,1,,,\n") == "accepted"
  for number in [
    "1.23456E+00", "1e-5", "1e99999999999999999999", "1e-99999999999999999999", "1e", "1e+", "e1",
    "1e1.0", "1e+-1", "1e 1",
  ] {
    expect section_problem("s,A,B,{number},1,,,\n")
      == "difference_m: must be a number with at most 4 decimal places, on line 2"
  }

  expect section_problem("s,A,B,-1.000000001E+05,1,,,\n")
    == "difference_m: must be -100000 to 100000, on line 2"
  expect section_problem("s,A,B,1,1.2345678E+00,,,\n")
    == "length_km: must be a number with at most 6 decimal places, on line 2"
  for length in ["0E+00", "-1E+00", "1.00000000001E+05"] {
    expect section_problem("s,A,B,1,{length},,,\n")
      == "length_km: must be more than 0 and at most 100000, on line 2"
  }
}

// Returns the present name of the mark that `name` stands for, or else what's wrong.
fn mark_meant_by(name: Str, marks: Str) -> Text {
  var survey = Survey.new()
  add_marks(edit survey, marks) catch e { return e.message }
  survey.add_benchmark(name, 1) catch e { return "{e}" }
  mark = survey.marks.by_id.values.find_where(mark => mark.fixed_height is not none)
  survey.mark_name(mark else panic("there's a benchmark"))
}

test "former names are split at semicolons, and then read as any name is" {
  marks =
    " former_names ,mark\n,A;1\n\" ;K 1;;\t0417\u{a0}; K 1 ;B;Mu\u{308}hle, N\u{200b};\",B\n;,C\n"
  expect mark_meant_by(each("K 1", "0417", "M\u{fc}hle, N", "B"), marks) == "B"
  expect mark_meant_by("A;1", marks) == "A;1"

  unknown = each("k 1", "417", "K", "A", "")
  expect mark_meant_by(unknown, marks) == "there's no mark called {unknown}"
}

test "a former name can't have a control character, even a line break beside a semicolon" {
  cell = each("K\u{1b}", "K1;K\t2", "K1;\u{c}", "K1;\u{202e}K2", "\"K1;\nK2\"")
  expect mark_meant_by("A", "mark,former_names\nA,{cell}\n")
    == "former_names: can't have a control character, on line 2"
}

test "a name that two marks have is refused, with the later one's line" {
  (rows, problem) = each(
    ("A,K\nB,\nC,L; K", "the former name K is given to two marks"),
    ("A,\u{e9}\nB,\nC,e\u{301}", "the former name \u{e9} is given to two marks"),
    ("A,C\nB,\nC,", "C is one mark's present name and another's former name"),
    ("A,\nB,\nC,A", "A is one mark's present name and another's former name"),
    ("A,A\nB,\nA,", "the mark A is listed twice"),
  )

  expect mark_meant_by("B", "mark,former_names\n{rows}\n") == "{problem}, on line 4"
}

test "the column of former names can't be there twice, or stand in for the marks" {
  rows = each("", "A,,\n")
  expect mark_meant_by("A", "former_names,mark, former_names\n{rows}")
    == "the header has 2 columns called former_names"
  expect mark_meant_by("A", "former_names\nA\n") == "the header has no column called mark"
}

test "a column of former names is ignored outside the marks file" {
  var survey = two_marks()
  add_benchmarks(edit survey, "mark,height_m,former_names,former_names\nA,1,K,B\n")
  expect survey.add_benchmark("K", 2) fails :unknown_mark("K")
}

const other_names: List<Text> = ["note", " note", "", " ", "Mark", "height", "a, b", "long\nname"]

const other_cells: List<Text> = [
  "",
  "x",
  "7",
  "a, b",
  "6\" bolt",
  "one\n\ntwo, \"three\" ,\r\n",
  "a, b, c, d\ne",
  "\na, b\n",
]

const spaces: List<Text> = ["", "", " ", "\t ", "\u{a0}"]

// `refused_row` is the line that starts the first row which the rule on commas refuses.
data File { text: Text = "", refused_row: Int? = none }

// Writes the rows as CSV, with up to four other columns among theirs. A row that's on one line gets
// spaces around its cells.
fn with_other_columns(edit rng: Rng, take rows: List<List<Text>>) -> File {
  for _ in 0..rng.below(5) {
    at = rng.below(rows[0].size + 1)
    for index, edit row in rows {
      row.insert(
        at,
        if index == 0 { pick(edit rng, other_names) } else { pick(edit rng, other_cells) },
      )
    }
  }

  line_ending = pick(edit rng, ["\n", "\r\n", "\n\n"])
  var file = File {}
  for index, row in rows {
    if index > 0 { file.text.add(line_ending) }
    is_one_line = not row.any(cell => cell.has('\n'))
    text = row.map(cell => written(edit rng, cell, is_one_line)).join(",")
    if file.refused_row is none and text.lines()[1..].any(line => line.count(",") >= row.size - 1) {
      file.refused_row = file.text.count("\n") + 1
    }

    file.text.add(text)
  }

  file
}

// Returns whether `read` accepts the file, which it must unless the file has a row to refuse.
fn File.is_accepted_by(self, read: fn(Str) fails BadInput) -> Bool {
  read(@text) catch e {
    if not (@refused_row is some(line) and blames_quote(e, line)) {
      panic("{e.message} is the wrong answer for {@text}")
    }

    return false
  }

  expect (@text, @refused_row) == (@text, none)
  true
}

fn blames_quote(problem: BadInput, line: Int) -> Bool {
  problem.message.contains("quote") and problem.message.ends_with("on line {line}")
}

fn written(edit rng: Rng, cell: Str, is_padded: Bool) -> Text {
  is_quoted = cell.find_in(ascii_set(",\"\r\n")) is not none or rng.chance(0.25)
  text = if is_quoted { "\"{cell.replace("\"", "\"\"")}\"" } else { cell }
  if not is_padded { return text }
  pick(edit rng, spaces) + text + pick(edit rng, spaces)
}

test "other columns and spaces change nothing, unless a note's line could be a row" (seed: u64) {
  var rng = random.new(seed)
  for _ in 0..20 {
    var survey = Survey.new()
    marks = with_other_columns(edit rng, [["mark"], ["A"], ["B, north"]])
    if not marks.is_accepted_by(text => add_marks(edit survey, text)) { continue }
    expect survey.mark_name(0) == "A" and survey.mark_name(1) == "B, north"

    benchmarks = with_other_columns(edit rng, [["mark", "height_m"], ["B, north", "2"], ["A", "1"]])
    if not benchmarks.is_accepted_by(text => add_benchmarks(edit survey, text)) { continue }
    expect survey.marks.by_id.values.map(mark => mark.fixed_height) == [some(1), some(2)]
  }
}

test "a column that's read can't be there twice" {
  var survey = two_marks()
  repeated = each("height_m", " height_m", "mark")
  expect add_benchmarks(edit survey, "mark,height_m,{repeated}\nA,1,2\n") fails BadInput { .. }
}

test "a broken file is refused, with its line" {
  (rows, problem) = each(
    ("t,A,B,1,1,,,\"Kim\nu,A,B,1,1,,,\n", "a quote isn't closed, on line 3"),
    ("t,A,B,1,1,,,K\"im\n", "an unquoted cell contains a quote, on line 3"),
    ("\nt,A,B,1,1,,,,\n", "a row has a different number of cells than the header, on line 4"),
    ("t,A,B,1,1,,,\ru,A,B,1,1,,,\n", "a CR isn't followed by an LF, on line 3"),
  )

  expect section_problem("s,A,B,1,1,,,\n" + rows).starts_with(problem)
}

test "a file with ditto marks in any other columns is refused, or else read whole" (seed: u64) {
  var rng = random.new(seed)
  for _ in 0..50 {
    var rows: List<List<Text>> = [["mark"], ["A"], ["B"], ["C"]], survey = Survey.new()
    for _ in 0..=rng.below(3) {
      at = rng.below(rows[0].size + 1)
      for index, edit row in rows {
        ditto = if rng.chance(0.8) { "\"" } else { pick(edit rng, [" \"", "\" "]) }
        row.insert(at, if index > 0 and rng.chance(0.4) { ditto } else { "note" })
      }
    }

    text = rows.map(row => row.join(",")).join("\n")
    add_marks(edit survey, text) catch _ {
      expect text.has('"')
      continue
    }

    names = List.filled_by(survey.marks.by_id.size(), mark => "{survey.mark_name(mark)}")
    expect (text, names.join(" ")) == (text, "A B C")
  }
}

table Kind   | plain: Str {
  marks      | "mark\nE\nF\nG\nH"
  benchmarks | "mark,height_m\nA,1\nB,2\nC,3\nD,4"
  sections   | header + "s,A,B,1,1,,,\nt,B,C,1,1,2019,DL-2,Kim\nu,C,D,1,1,,,\nv,D,A,1,1,,,Lee"
}

fn Kind.read(self, text: Str) {
  var survey = Survey.new()
  add_marks(edit survey, "mark\nA\nB\nC\nD")
  match self {
    :marks => add_marks(edit survey, text)
    :benchmarks => add_benchmarks(edit survey, text)
    :sections => add_sections(edit survey, text)
  }
}

const openers: List<Text> = ["\"old bolt", "\"", "\"6\"\" bolt"]
const typed_notes: List<Text> = openers + ["", "windy", "windy", "up 6\"", "up 6\"", "\"a, b\""]

// Each line was typed as a whole row. One of them leaves a quote open, and anything may follow.
test "a quote that's left open never takes in the next row" (kind: Kind, seed: u64) {
  var rng = random.new(seed)
  for _ in 0..50 {
    var rows = kind.plain.lines().map(line => line.split(',').map(cell => "{cell}"))
    slip = rng.below(rows.size - 1)

    // With more columns of notes, a slip in the header can change its width, as NOTES.md says.
    note_count = if slip == 0 { 1 } else { 1 + rng.below(3) }
    for note in 0..note_count {
      at = rng.below(rows[0].size + 1)
      for index, edit row in rows {
        var cell = if index > slip { pick(edit rng, typed_notes) } else { "note" }
        if index == slip and note == 0 { cell = pick(edit rng, openers) }
        row.insert(at, cell)
      }
    }

    text = rows.map(row => row.join(",")).join(pick(edit rng, ["\n", "\r\n"]))
    kind.read(text) catch e {
      if not blames_quote(e, slip + 1) { panic("{e.message} is the wrong message for {text}") }
      continue
    }

    panic("this lost a row: {text}")
  }
}

// A row's first name is its present one. There are so few names that rows often share one.
test "a marks file is refused exactly when two of its rows share a name" (seed: u64) {
  var rng = random.new(seed)
  for _ in 0..50 {
    rows =
      List.filled_by(rng.below(5), _ => List.filled_by(1 + rng.below(4), _ => "n{rng.below(12)}"))
    text = "mark,former_names\n" + rows.map(row => "{row[0]},{row[1..].join(";")}\n").join("")
    var earlier = List<Text>(), clash: Size? = none
    for index, row in rows {
      if clash is none and row.any(name => earlier.has(name)) { clash = index }
      earlier.extend(row)
    }

    if clash is some(index) {
      problem = mark_meant_by("n0", text)
      expect problem.ends_with(", on line {index + 2}")
      expect rows[index].any(
        name => problem.words().has(name) and rows[..index].any(row => row.has(name))
      )
    } else {
      for row in rows {
        for name in row { expect mark_meant_by(name, text) == row[0] }
      }
    }
  }
}

const fillers: List<Text> = ["_", " ", "\t", "-", "(", "2", ",", "\"", "\u{e9}"]

// Spells the word in any case, with any of these around and between its letters.
fn heading_from(edit rng: Rng, word: Str, between: [Text]) -> Text {
  var heading = ""
  for letter in word.chars {
    if rng.chance(0.1) { heading.add(pick(edit rng, between)) }
    heading.add(if rng.chance(0.1) { "{letter}".upper_ascii() } else { "{letter}" })
  }

  if rng.chance(0.3) { heading + pick(edit rng, between) } else { heading }
}

// Returns a marks file with these columns in any order, where all but `mark` say that A was K.
fn marks_headed(edit rng: Rng, take headings: List<Text>) -> Text {
  rng.shuffle(edit headings)
  cells = headings.map(heading => if heading == "mark" { "A" } else { "K" })
  "{headings.map(heading => written(edit rng, heading, false)).join(",")}\n{cells.join(",")}\n"
}

test "a column that spells former names is read or refused, and never ignored" (seed: u64) {
  var rng = random.new(seed)
  for _ in 0..100 {
    word = pick(edit rng, ["former_names", "formernames", "formername"])
    heading = heading_from(edit rng, word, fillers + ["\n", "\r\n", "\r"])
    others = ["mark", "note", "former_names"].filter(_ => rng.chance(0.7)).map(name => "{name}")
    marks = marks_headed(edit rng, others + [heading])
    answer = mark_meant_by("K", marks)
    if heading.trim_chars(ascii_set(" \t")) != "former_names" {
      if not answer.ends_with("should be spelled former_names") {
        panic("{answer} is the wrong answer for {marks}")
      }
    } else if others.has("mark") and not others.has("former_names") {
      expect (marks, answer) == (marks, "A")
    }
  }
}

test "a column that spells anything else is ignored" (seed: u64) {
  var rng = random.new(seed)
  for _ in 0..100 {
    word = pick(edit rng, ["former", "names", "formernam", "formernamess", "myformernames"])
    marks = marks_headed(edit rng, ["mark", heading_from(edit rng, word, fillers)])
    expect (marks, mark_meant_by("K", marks)) == (marks, "there's no mark called K")
  }
}
