// Reads a printed report back, for the tests of the whole command.
import server/scenarios { CommandResult }

// Returns what the report's lines after `Sections:` say that no section has.
pub fn printed_warnings(outcome: CommandResult) -> List<Text> {
  expect outcome.exit_code == 0 and outcome.stderr == ""
  outcome.stdout.cut_text("\n\n").0.lines()[2..].map(line => {
    "{line.strip_prefix("Warning: no section has ") else panic("{line} isn't a warning")}"
  })
}

// Returns the words in each row of the report's table that has this title.
pub fn printed_rows(report: Str, title: Str) -> List<List<Text>> {
  printed = report.split_text("\n\n").first_where(part => part.starts_with(title))
    else panic("the report has every table")
  lines = printed.lines()
  lines[min(2, lines.size)..].map(line => line.words().map(word => "{word}"))
}

pub fn number(text: Str) -> F64 { text.to_float() else panic("{text} isn't a number") }

pub fn whole_number(text: Str) -> Int { text.to_int() else panic("{text} isn't a whole number") }
