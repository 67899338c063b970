// Tests the options and the exit codes. Worked cases for the report are in the files that end in
// _cases.tests, and drawn ones are in drawn_reports.tests and rewritten_jobs.tests.
import server/scenarios { CommandResult, run_command, write_file }
import ./adjustment_cases { every_table }
import ./runs { Files, file_options, sections_header }

const valid = every_table.files

test "a mistake in the condition exits with 1" with scenarios {
  files = Files { ..valid, condition: "epoch = '2019'" }
  files.expect_mistake("c.txt: can't compare epoch (a number) with text")
}

test "a mistake in a file exits with 1, and names the file and the line" with scenarios {
  files = Files { ..valid, benchmarks: "mark,height_m\nBM,100\nZ,5\n" }
  files.expect_mistake("b.csv: there's no mark called Z, on line 3")
}

const one_section = Files {
  marks: "mark\nA\nB\n",
  benchmarks: "mark,height_m\nA,100\n",
  sections: sections_header + "s1,A,B,1.5,1,2019,DL-3,Kim\n",
}

test "a misspelled tag is a mistake even where the answer is settled" with scenarios {
  advice = "use epoch, instrument or observer, and put text in quotes"
  files = Files { ..one_section, condition: "true or instrumnet != 'DL-2'\n" }
  files.expect_mistake("c.txt: instrumnet isn't a tag: {advice}")
}

test "a bad row is a mistake even if the condition would exclude it" with scenarios {
  sections = one_section.sections + "s2,A,B,1.5,0E+00,2016,DL-2,Kim\n"
  files = Files { ..one_section, sections, condition: "epoch >= 2019\n" }
  files.expect_mistake("s.csv: length_km: must be more than 0 and at most 100000, on line 3")
}

test "a missing file or option exits with 2" with scenarios {
  path = each("m.csv", "b.csv", "s.csv", "c.txt")
  valid.with_tool(() => {
    expect run_command(file_options.replace(path, "x.csv"))
      == CommandResult { exit_code: 2, stderr: "adjust: x.csv: no such file or folder\n" }
    expect run_command("--marks m.csv").exit_code == 2
  })
}

test "a second file for one option is refused, so that the first isn't ignored" with scenarios {
  option = each("--marks m.csv", "--benchmarks b.csv", "--sections s.csv", "--condition c.txt")
  outcome = valid.run(option)
  expect outcome.exit_code == 2 and outcome.stdout == ""
  expect outcome.stderr.contains("{option.cut(' ').0} was given twice")
}

test "a tolerance is above 0 and at most 1000, with at most two places" with scenarios {
  for (given, shown) in [("0.01", "0.01"), ("2.5", "2.50"), ("1000", "1000.00")] {
    outcome = valid.run("--tolerance {given}")
    expect outcome.stdout.lines()[3] == "Tolerance: {shown} mm per root km"
  }

  for wrong in [
    "0", "2.555", "0.001", "-4", "1000.01", "4mm", "2,5", "nan", "", "4 --tolerance 4",
  ] {
    outcome = valid.run("--tolerance {wrong}")
    expect outcome.exit_code == 2 and outcome.stdout == "" and outcome.stderr.contains("tolerance")
  }
}

test "the help mentions the column of former names" with scenarios {
  valid.with_tool(() => { expect run_command("--help").stdout.contains("former_names") })
}

// Changes one byte of a valid file, or cuts the file off there.
test "a damaged file gives a report or an error, and never a crash" (
  damages_condition: Bool,
  position: u16,
  new_byte: u8?,
) with scenarios {
  (path, text) = if damages_condition {
    ("c.txt", valid.condition)
  } else {
    ("s.csv", valid.sections)
  }

  var bytes = copy text.bytes
  index = Int(position) % bytes.size
  if new_byte is some(byte) { bytes[index] = byte } else { bytes.truncate(index) }
  valid.with_tool(() => {
    write_file("{path}", bytes)
    outcome = run_command(file_options)
    if outcome.exit_code == 0 {
      expect outcome.stdout.starts_with("Condition: ") and outcome.stderr == ""
    } else {
      expect outcome.exit_code == if bytes.utf8() is none { 2 } else { 1 }
      expect outcome.stdout == "" and outcome.stderr.starts_with("adjust: {path}: ")
    }
  })
}
