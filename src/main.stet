// The command: reads the files, and prints the report.
import cli
import io
import system
import ./input
import ./survey { Survey }

// Adjusts the leveling sections that a saved condition chooses.
data Options {
  marks: cli.File,       // CSV with the column mark
  benchmarks: cli.File,  // CSV with the columns mark and height_m
  sections: cli.File,    // CSV with section, from, to, difference_m, length_km and the three tags
}

Options is cli.Cli

data Failure { exit_code: u8, message: Text }

const bad_input: u8 = 1
const unreadable_file: u8 = 2

// Passes a file's text to `parse`, and names the file in any failure.
fn parse_file<T: Owned>(file: cli.File, parse: fn(Str) -> T fails input.BadInput) -> T {
  text = io.read_text(file.path()) catch e {
    fail Failure { exit_code: unreadable_file, message: e.unquoted() }
  }

  parse(text) catch e {
    fail Failure { exit_code: bad_input, message: "{file}: {e.message}" }
  }
}

fn read_survey(options: Options) -> Survey {
  var survey = Survey.new()
  parse_file(options.marks, text => input.add_marks(edit survey, text))
  parse_file(options.benchmarks, text => input.add_benchmarks(edit survey, text))
  parse_file(options.sections, text => input.add_sections(edit survey, text))
  survey
}

fn run(options: Options) {
  survey = read_survey(options)
  Console.print("{survey.marks.by_id.size()} marks, {survey.sections.by_id.size()} sections")
}

fn main() -> u8 {
  options = cli.read<Options>("adjust") catch e { return cli.report(e) }
  run(options) catch failure {
    return io.report(failure.exit_code, "adjust: {system.unquoted_line(failure.message)}")
  }

  0
}
