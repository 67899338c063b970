// These tests run the real main on a simulated machine.
import server/scenarios { CommandResult, run_command, write_file }
import ./printed { printed_rows, printed_warnings }

const marks = "mark\nBM\nA\nB\nC\nD\n"
const benchmarks = "mark,height_m\nBM,100\n"
const sections = """
  section,from,to,difference_m,length_km,epoch,instrument,observer
  s1,BM,A,1.0000,1,2019,DL-3,Kim
  s2,A,BM,-1.0030,2,2020,DL-3,
  s3,A,B,2.0000,1,2018,DL-3,Kim
  s4,B,C,0.5000,1,2021,NA-1,Lee
  s5,C,BM,-3.5000,1,2021,,Lee
  """

const recent = "epoch >= 2019\n  and instrument != 'DL-2'\n"
const arguments = "--marks m.csv --benchmarks b.csv --sections s.csv --condition c.txt"

fn with_tool(scene: fn()) {
  files = [("m.csv", marks), ("b.csv", benchmarks), ("s.csv", sections), ("c.txt", recent)]
  scenarios.run(main, autostart: false, files: files.map(x => (x.0, x.1.bytes)), scene)
}

const expected = """
  Condition: epoch >= 2019 and instrument != 'DL-2'
  Sections: 3 used, 1 excluded, 1 undecided
  Warning: no section has instrument = 'DL-2'

  Adjusted heights
    mark  height (m)
    BM     100.00000  held
    A      101.00100

  Cut-off groups
    group  mark
        1  B
        1  C
        2  D

  Residuals of the used sections
    section  from  to  observed (m)  length (km)  residual (mm)
    s1       BM    A         1.0000        1.000           1.00
    s2       A     BM       -1.0030        2.000           2.00
    s4       B     C         0.5000        1.000           0.00  cut off

  Loop misclosures
    loop  misclosure (0.1 mm)  length (km)  route
       1                  -30        3.000  A [+s2] BM [+s1] A

  Undecided sections
    section  from  to  epoch  instrument  observer
    s5       C     BM  2021   (blank)     Lee

  """

test "prints the report" with scenarios {
  with_tool(() => {
    expect run_command(arguments) == CommandResult { stdout: expected }
  })
}

test "a mistake in the condition exits with 1" with scenarios {
  with_tool(() => {
    write_file("c.txt", "epoch = '2019'")
    stderr = "adjust: c.txt: can't compare epoch (a number) with text\n"
    expect run_command(arguments) == CommandResult { exit_code: 1, stderr }
  })
}

test "a mistake in a file exits with 1, and names the file and the line" with scenarios {
  with_tool(() => {
    write_file("b.csv", "mark,height_m\nBM,100\nZ,5\n")
    expect run_command(arguments) == CommandResult {
      exit_code: 1,
      stderr: "adjust: b.csv: there's no mark called Z, on line 3\n",
    }
  })
}

test "a missing file or option exits with 2" with scenarios {
  with_tool(() => {
    expect run_command(arguments.replace("m.csv", "x.csv"))
      == CommandResult { exit_code: 2, stderr: "adjust: x.csv: no such file or folder\n" }
    expect run_command("--marks m.csv").exit_code == 2
  })
}

test "a second file for one option is refused, so that the first isn't ignored" with scenarios {
  option = each("--marks m.csv", "--benchmarks b.csv", "--sections s.csv", "--condition c.txt")
  with_tool(() => {
    outcome = run_command("{arguments} {option}")
    expect outcome.exit_code == 2 and outcome.stdout == ""
    expect outcome.stderr.contains("{option.cut(' ').0} was given twice")
  })
}

test "a tag is chosen by how it reads, and not by what can't be seen in it" with scenarios {
  (tag, quoted, counts) = each(
    ("DL-2\u{a0}", "DL-2", "0 used, 1 excluded, 0 undecided"),
    ("\u{a0}", "DL-2", "0 used, 0 excluded, 1 undecided"),
    ("DL\u{a0}2", "DL 2", "0 used, 1 excluded, 0 undecided"),
    ("DL-2\u{200b}", "DL-2", "0 used, 1 excluded, 0 undecided"),
    ("DL-2", "DL-\u{ad}2", "0 used, 1 excluded, 0 undecided"),
    ("Mu\u{308}ller", "M\u{fc}ller", "0 used, 1 excluded, 0 undecided"),
    ("M\u{fc}ller", "Mu\u{308}ller", "0 used, 1 excluded, 0 undecided"),
    ("M\u{fc}ller", "Muller", "1 used, 0 excluded, 0 undecided"),
  )

  with_tool(() => {
    write_file("s.csv", "{sections.lines()[0]}\ns1,BM,A,1,1,2019,{tag},Kim\n")
    write_file("c.txt", "instrument != '{quoted}'")
    expect (tag, run_command(arguments).stdout.lines()[1]) == (tag, "Sections: {counts}")
  })
}

const two_crews = """
  section,from,to,difference_m,length_km,epoch,instrument,observer
  s1,A,B,1.2000,1,2020,DL-3,Kim
  s2,B,C,-0.3500,2,2020,DL-2,Lee

  """

const three_crews = two_crews + "s3,A,C,0.8520,1.5,2021,,Ortiz\n"

// Runs the command on the marks A, B and C, where A is the benchmark.
fn run_on(sections_file: Str, condition: Str) -> CommandResult {
  write_file("m.csv", "mark\nA\nB\nC\n")
  write_file("b.csv", "mark,height_m\nA,100.0000\n")
  write_file("s.csv", sections_file)
  write_file("c.txt", condition)
  run_command(arguments)
}

const tables_of_two_crews = """

  Adjusted heights
    mark  height (m)
    A      100.00000  held
    B      101.20000
    C      100.85000

  Cut-off groups: none

  Residuals of the used sections
    section  from  to  observed (m)  length (km)  residual (mm)
    s1       A     B         1.2000        1.000           0.00
    s2       B     C        -0.3500        2.000           0.00

  Loop misclosures: none

  Undecided sections: none

  """

test "a mistyped value gets a warning, and the rest of the report is unchanged" with scenarios {
  summary = """
    Condition: epoch >= 2019 and instrument != 'DL2'
    Sections: 2 used, 0 excluded, 0 undecided
    Warning: no section has instrument = 'DL2'

    """

  with_tool(() => {
    expect run_on(two_crews, "epoch >= 2019 and instrument != 'DL2'\n")
      == CommandResult { stdout: summary + tables_of_two_crews }
  })
}

test "warnings come once each, in order, even where the answer is settled" with scenarios {
  condition = """
    observer not in ('kim', 'Lee', 'O\\'Neil') and 'dl-2' != instrument
      and not (instrument starts_with 'NA' or instrument = 'dl-2' or instrument = ''
        or (false and observer like 'DL%'))
    """

  with_tool(() => {
    outcome = run_on(three_crews, condition)
    expect outcome.stdout.lines()[1] == "Sections: 1 used, 1 excluded, 1 undecided"
    expect printed_warnings(outcome) == [
      "observer = 'kim'",
      "observer = 'O'Neil'",
      "instrument = 'dl-2'",
      "instrument starts_with 'NA'",
      "instrument = ''",
      "observer like 'DL%'",
    ]
  })
}

test "a value that any section has, or another kind of comparison, gets no warning" with scenarios {
  condition = """
    instrument != 'DL-2' and instrument contains 'dl' and observer in ('Kim', 'Ortiz')
      and epoch != 1999 and instrument < 'ZZ' and observer != null
    """

  others = "instrument > 'ZZ' or 'x' contains observer or observer = instrument or 'x' in ('y')"
  with_tool(() => {
    outcome = run_on(three_crews, condition)
    expect outcome.stdout.lines()[1] == "Sections: 1 used, 1 excluded, 1 undecided"
    expect printed_warnings(outcome) == []
    expect printed_warnings(run_on(three_crews, others)) == []
  })
}

test "a warning shows the text as it was read" with scenarios {
  with_tool(() => {
    condition = "observer in (\"Mu\u{308}ller\", 'M\u{fc}ller', 'K\u{200b}im', 'a\\\\b \"c\"')"
    expect printed_warnings(run_on(two_crews, condition))
      == ["observer = 'M\u{fc}ller'", "observer = 'a\\b \"c\"'"]
  })
}

test "a stray quote that would swallow rows is refused, with its file and line" with scenarios {
  columns = two_crews.lines()[0]
  (s1, s2, s3) = (
    "s1,A,B,1.2000,1,2020,DL-3,Kim",
    "s2,A,B,1.2040,1,2020,DL-3,Lee",
    "s3,B,C,-0.35,2,2020,DL-3,Kim",
  )
  (path, text, line) = each(
    ("s.csv", "{columns},note\n{s1},\"old bolt\n{s2},windy\n{s3},bolt is up 6\"\n", 2),
    ("s.csv", "{columns},\"note\n{s1},bolt is up 6\"\n{s3},windy\n", 1),
    ("b.csv", "mark,height_m,note\nA,100.0000,\"brass cap\nC,100.8530,bolt is up 6\"\n", 2),
    ("m.csv", "mark,note\nA,\nB,\nC,\"brass cap\nD,bolt is up 6\"\n", 4),
  )

  with_tool(() => {
    expect run_on(two_crews, "true\n").exit_code == 0
    write_file("{path}", text)
    problem = "a quote takes in a line with enough commas to be a row"
    stderr = "adjust: {path}: {problem}, in the row that starts on line {line}\n"
    expect run_command(arguments) == CommandResult { exit_code: 1, stderr }
  })
}

test "a note can run over lines that have fewer commas than the header" with scenarios {
  noted = """
    section,from,to,difference_m,length_km,epoch,instrument,observer,note
    s1,A,B,1.2000,1,2020,DL-3,Kim,"
    setups 1,2,3,4,5,6,7,8
    "
    s2,B,C,-0.3500,2,2020,DL-2,Lee,windy
    """

  with_tool(() => {
    summary = "Condition: true\nSections: 2 used, 0 excluded, 0 undecided\n"
    expect run_on(noted, "true\n") == CommandResult { stdout: summary + tables_of_two_crews }
    one_more_comma = noted.replace("\"\nsetups", "\"windy\nsetups").replace("8\n", "8,9\nrod bent")
    refused = run_on(one_more_comma, "true\n")
    expect refused.exit_code == 1 and refused.stdout == "" and refused.stderr.contains("quote")
  })
}

test "a survey with no marks has an empty report" with scenarios {
  with_tool(() => {
    for (path, text) in [("m.csv", marks), ("b.csv", benchmarks), ("s.csv", sections)] {
      write_file(path, text.lines()[0])
    }

    outcome = run_command(arguments)
    expect outcome.exit_code == 0 and outcome.stdout.count(": none\n") == 5
  })
}

// Changes one byte of a valid file, or cuts the file off there.
test "a damaged file gives a report or an error, and never a crash" (
  damages_condition: Bool,
  position: u16,
  new_byte: u8?,
) with scenarios {
  (path, text) = if damages_condition { ("c.txt", recent) } else { ("s.csv", sections) }
  var bytes = copy text.bytes
  index = Int(position) % bytes.size
  if new_byte is some(byte) { bytes[index] = byte } else { bytes.truncate(index) }
  with_tool(() => {
    write_file("{path}", bytes)
    outcome = run_command(arguments)
    if outcome.exit_code == 0 {
      expect outcome.stdout.starts_with("Condition: ") and outcome.stderr == ""
    } else {
      expect outcome.exit_code == if bytes.utf8() is none { 2 } else { 1 }
      expect outcome.stdout == "" and outcome.stderr.starts_with("adjust: {path}: ")
    }
  })
}

test "a tolerance is above 0 and at most 1000, with at most two places" with scenarios {
  with_tool(() => {
    for (given, shown) in [("0.01", "0.01"), ("2.5", "2.50"), ("1000", "1000.00")] {
      outcome = run_command("{arguments} --tolerance {given}")
      expect outcome.stdout.lines()[3] == "Tolerance: {shown} mm per root km"
    }

    for wrong in [
      "0", "2.555", "0.001", "-4", "1000.01", "4mm", "2,5", "nan", "", "4 --tolerance 4",
    ] {
      outcome = run_command("{arguments} --tolerance {wrong}")
      expect outcome.exit_code == 2
        and outcome.stdout == ""
        and outcome.stderr.contains("tolerance")
    }
  })
}

test "a loop is over once the allowance shown is less than its misclosure" with scenarios {
  (tolerance, figures) = each(("1.71", "30  ok  "), ("1.70", "29  over"))
  printed = """
    Loop misclosures
      loop  misclosure (0.1 mm)  allowed (0.1 mm)  check  length (km)  route
         1                  -30                {figures}         3.000  A [+s2] BM [+s1] A

    """

  with_tool(() => {
    expect run_command("{arguments} --tolerance {tolerance}").stdout.contains(printed)
  })
}

test "the help mentions the column of former names" with scenarios {
  with_tool(() => { expect run_command("--help").stdout.contains("former_names") })
}

// B is exactly halfway between two hundredths of a millimeter, and so is each mark beyond it.
test "a spur has no residuals, whichever way its first mark is rounded" with scenarios {
  options = each("", "--tolerance 4")
  with_tool(() => {
    write_file("m.csv", "mark\nA\nB\nC\nD\nE\n")
    write_file("b.csv", "mark,height_m\nA,947.5958\n")
    write_file(
      "s.csv",
      """
        {sections.lines()[0]}
        s1,A,B,1.8504,1,,,
        s2,A,B,1.8505,3,,,
        s3,B,C,5.9587,0.909,,,
        s4,C,D,9.8171,1.642,,,
        s5,D,E,-3.1035,1.816,,,
        """,
    )
    write_file("c.txt", "true")
    printed = run_command("{arguments} {options}").stdout
    expect printed_rows(printed, "Residuals")[2..].map(row => row[5]) == ["0.00", "0.00", "0.00"]

    heights = printed_rows(printed, "Adjusted")[1..].map(row => row[1])
    expect heights == ["949.44622", "955.40492", "965.22202", "962.11852"]
      or heights == ["949.44623", "955.40493", "965.22203", "962.11853"]
  })
}
