// The command: reads the files, and prints the report.
import cli
import io
import system
import ./adjustment { adjust }
import ./condition { Condition }
import ./input
import ./mistakes { BadInput }
import ./quality { Tolerance, assess }
import ./report
import ./survey { Survey }

// Adjusts the leveling sections that a saved condition chooses.
data Options {
  marks: cli.File,        // CSV with the column mark, and optionally former_names, as in: K12; 0417
  benchmarks: cli.File,   // CSV with the columns mark and height_m
  sections: cli.File,     // CSV with section, from, to, difference_m, length_km and the three tags
  condition: cli.File,    // the saved condition, such as: epoch >= 2019 and instrument != 'DL-2'
  tolerance: Tolerance?,  // check the results against K mm per root km
}

Options is cli.Cli { tolerance as "--tolerance K" }

data Failure { exit_code: u8, message: Text }

const bad_input: u8 = 1
const unreadable_file: u8 = 2
const lost_output: u8 = 3

// Passes a file's text to `parse`, and names the file in any failure.
fn parse_file<T: Owned>(file: cli.File, parse: fn(Str) -> T fails BadInput) -> T {
  text = io.read_text(file.path()) catch e {
    fail Failure { exit_code: unreadable_file, message: e.unquoted() }
  }

  parse(text) catch e {
    fail Failure { exit_code: bad_input, message: "{file}: {e.message}" }
  }
}

fn read_survey(options: Options) -> Survey {
  var survey = Survey.new()
  parse_file(options.marks, text => input.add_marks(edit survey, text))
  parse_file(options.benchmarks, text => input.add_benchmarks(edit survey, text))
  parse_file(options.sections, text => input.add_sections(edit survey, text))
  survey
}

fn run(options: Options) {
  survey = read_survey(options)
  condition = parse_file(options.condition, text => Condition.parse(text))
  adjustment = adjust(survey, condition)
  quality = options.tolerance.map(tolerance => assess(adjustment, tolerance))
  text = report.report(survey, condition, adjustment, quality)
  io.with_stdout(add => add(text)) catch e {
    fail Failure { exit_code: lost_output, message: "the report is incomplete: {e.unquoted()}" }
  }
}

fn main() -> u8 {
  options = cli.read<Options>("adjust", reject_repeats: true) catch e { return cli.report(e) }
  run(options) catch failure {
    return io.report(failure.exit_code, "adjust: {system.unquoted_line(failure.message)}")
  }

  0
}
