// These tests run the real main on a simulated machine.
import server/scenarios { CommandResult, run_command, write_file }

const marks = "mark\nBM\nA\nB\nC\nD\n"
const benchmarks = "mark,height_m\nBM,100\n"
const sections = """
  section,from,to,difference_m,length_km,epoch,instrument,observer
  s1,BM,A,1.0000,1,2019,DL-3,Kim
  s2,A,BM,-1.0030,2,2020,DL-3,
  s3,A,B,2.0000,1,2018,DL-3,Kim
  s4,B,C,0.5000,1,2021,NA-1,Lee
  s5,C,BM,-3.5000,1,2021,,Lee
  """

const recent = "epoch >= 2019\n  and instrument != 'DL-2'\n"
const arguments = "--marks m.csv --benchmarks b.csv --sections s.csv --condition c.txt"

fn with_tool(scene: fn()) {
  files = [("m.csv", marks), ("b.csv", benchmarks), ("s.csv", sections), ("c.txt", recent)]
  scenarios.run(main, autostart: false, files: files.map(x => (x.0, x.1.bytes)), scene)
}

const expected = """
  Condition: epoch >= 2019 and instrument != 'DL-2'
  Sections: 3 used, 1 excluded, 1 undecided

  Adjusted heights
    mark  height (m)
    BM     100.00000  held
    A      101.00100

  Cut-off groups
    group  mark
        1  B
        1  C
        2  D

  Residuals of the used sections
    section  from  to  observed (m)  length (km)  residual (mm)
    s1       BM    A         1.0000        1.000           1.00
    s2       A     BM       -1.0030        2.000           2.00
    s4       B     C         0.5000        1.000           0.00  cut off

  Loop misclosures
    loop  misclosure (0.1 mm)  length (km)  route
       1                  -30        3.000  A [+s2] BM [+s1] A

  Undecided sections
    section  from  to  epoch  instrument  observer
    s5       C     BM  2021   (blank)     Lee

  """

test "prints the report" with scenarios {
  with_tool(() => {
    expect run_command(arguments) == CommandResult { stdout: expected }
  })
}

test "a mistake in the condition exits with 1" with scenarios {
  with_tool(() => {
    write_file("c.txt", "epoch = '2019'")
    stderr = "adjust: c.txt: can't compare epoch (a number) with text\n"
    expect run_command(arguments) == CommandResult { exit_code: 1, stderr }
  })
}

test "a mistake in a file exits with 1, and names the file and the line" with scenarios {
  with_tool(() => {
    write_file("b.csv", "mark,height_m\nBM,100\nZ,5\n")
    expect run_command(arguments) == CommandResult {
      exit_code: 1,
      stderr: "adjust: b.csv: there's no mark called Z, on line 3\n",
    }
  })
}

test "a missing file or option exits with 2" with scenarios {
  with_tool(() => {
    expect run_command(arguments.replace("m.csv", "x.csv"))
      == CommandResult { exit_code: 2, stderr: "adjust: x.csv: no such file or folder\n" }
    expect run_command("--marks m.csv").exit_code == 2
  })
}

test "a survey with no marks has an empty report" with scenarios {
  with_tool(() => {
    for (path, text) in [("m.csv", marks), ("b.csv", benchmarks), ("s.csv", sections)] {
      write_file(path, text.lines()[0])
    }

    outcome = run_command(arguments)
    expect outcome.exit_code == 0 and outcome.stdout.count(": none\n") == 5
  })
}

// Changes one byte of a valid file, or cuts the file off there.
test "a damaged file gives a report or an error, and never a crash" (
  damages_condition: Bool,
  position: u16,
  new_byte: u8?,
) with scenarios {
  (path, text) = if damages_condition { ("c.txt", recent) } else { ("s.csv", sections) }
  var bytes = copy text.bytes
  index = Int(position) % bytes.size
  if new_byte is some(byte) { bytes[index] = byte } else { bytes.truncate(index) }
  with_tool(() => {
    write_file("{path}", bytes)
    outcome = run_command(arguments)
    if outcome.exit_code == 0 {
      expect outcome.stdout.starts_with("Condition: ") and outcome.stderr == ""
    } else {
      expect outcome.exit_code == if bytes.utf8() is none { 2 } else { 1 }
      expect outcome.stdout == "" and outcome.stderr.starts_with("adjust: {path}: ")
    }
  })
}
