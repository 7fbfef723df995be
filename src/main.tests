// Runs the real main on a simulated machine. The tests that do so are in scenes/, by subject.
//
// They take their commands from scenes/commands.tests, the messages that they expect from
// says.tests, and saved books from golden.tests.
import server/scenarios { CommandResult, read_file, run_command }

pub fn with_tool(scene: fn()) { scenarios.run(main, autostart: false, scene) }

// Runs a command that has to succeed, and returns what it printed.
pub fn output_of(command: Str) -> Text {
  result = run_command(command)
  expect result.exit_code == 0 and result.stderr == ""
  result.stdout
}

// The same, for an entry that has to come with this warning.
pub fn warned_output_of(command: Str, warning: Str) -> Text {
  result = run_command(command)
  expect result.exit_code == 0 and result.stderr == "catchshare: warning: {warning}\n"
  result.stdout
}

// A command that's refused prints no sheet, and leaves the book as it was.
pub fn expect_refused(command: Str, message: Str, exit_code: u8 = 1) {
  before = read_file("catch.book")
  expect run_command(command) == CommandResult { exit_code, stderr: "catchshare: {message}\n" }
  expect read_file("catch.book") == before
}
