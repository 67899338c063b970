// Runs the real main on a simulated machine, for the tests of the whole command.
import server/scenarios { CommandResult, run_command, write_file }
import ./main

pub const sections_header = "section,from,to,difference_m,length_km,epoch,instrument,observer\n"
pub const file_options = "--marks m.csv --benchmarks b.csv --sections s.csv --condition c.txt"

// The text of each of the command's four files.
pub data Files { marks: Text, benchmarks: Text, sections: Text, condition: Text = "true\n" }

// Plays the scene on a machine that has these files, under the names in `file_options`.
pub fn Files.with_tool(self, scene: fn()) {
  scenarios.run(main.main, autostart: false, () => {
    write_file("m.csv", @marks)
    write_file("b.csv", @benchmarks)
    write_file("s.csv", @sections)
    write_file("c.txt", @condition)
    scene()
  })
}

// Runs the command on these files, with any other options.
pub fn Files.run(self, options: Str = "") -> CommandResult {
  var outcome = CommandResult {}
  @with_tool(() => { outcome = run_command("{file_options} {options}") })
  outcome
}

// The problem starts with the name of the file that has the mistake.
pub fn Files.expect_mistake(self, problem: Str) {
  expect @run() == CommandResult { exit_code: 1, stderr: "adjust: {problem}\n" }
}

// A worked case, with the whole report that it has to give.
pub data Case { files: Files, options: Text = "", report: Text }

pub fn Case.expect_report(self) {
  expect @files.run(@options) == CommandResult { stdout: @report }
}
