// Worked cases for the warnings about quoted text that matches no section.
import server/scenarios { CommandResult }
import ./adjustment_cases { two_crews }
import ./printed { printed_warnings }
import ./runs { Files }

const three_crews = Files {
  ..two_crews.files,
  sections: two_crews.files.sections + "s3,A,C,0.8520,1.5,2021,,Ortiz\n",
}

fn Files.run_with_condition(self, condition: Str) -> CommandResult {
  Files { ..self, condition }.run()
}

test "a mistyped value gets a warning, and the rest of the report is unchanged" with scenarios {
  summary = """
    Condition: epoch >= 2019 and instrument != 'DL2'
    Sections: 2 used, 0 excluded, 0 undecided
    Warning: no section has instrument = 'DL2'

    """

  tables = two_crews.report.cut_text("\n\n").1 else panic("the tables follow a blank line")
  expect two_crews.files.run_with_condition("epoch >= 2019 and instrument != 'DL2'\n")
    == CommandResult { stdout: "{summary}\n{tables}" }
}

test "warnings come once each, in order, even where the answer is settled" with scenarios {
  condition = """
    observer not in ('kim', 'Lee', 'O\\'Neil') and 'dl-2' != instrument
      and not (instrument starts_with 'NA' or instrument = 'dl-2' or instrument = ''
        or (false and observer like 'DL%'))
    """

  outcome = three_crews.run_with_condition(condition)
  expect outcome.stdout.lines()[1] == "Sections: 1 used, 1 excluded, 1 undecided"
  expect printed_warnings(outcome) == [
    "observer = 'kim'",
    "observer = 'O'Neil'",
    "instrument = 'dl-2'",
    "instrument starts_with 'NA'",
    "instrument = ''",
    "observer like 'DL%'",
  ]
}

test "a value that any section has, or another kind of comparison, gets no warning" with scenarios {
  condition = """
    instrument != 'DL-2' and instrument contains 'dl' and observer in ('Kim', 'Ortiz')
      and epoch != 1999 and instrument < 'ZZ' and observer != null
    """

  others = "instrument > 'ZZ' or 'x' contains observer or observer = instrument or 'x' in ('y')"
  outcome = three_crews.run_with_condition(condition)
  expect outcome.stdout.lines()[1] == "Sections: 1 used, 1 excluded, 1 undecided"
  expect printed_warnings(outcome) == []
  expect printed_warnings(three_crews.run_with_condition(others)) == []
}

test "a warning shows the text as it was read" with scenarios {
  condition = "observer in (\"Mu\u{308}ller\", 'M\u{fc}ller', 'K\u{200b}im', 'a\\\\b \"c\"')"
  expect printed_warnings(two_crews.files.run_with_condition(condition))
    == ["observer = 'M\u{fc}ller'", "observer = 'a\\b \"c\"'"]
}
