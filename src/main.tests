// These tests run the real main on a simulated machine.
import server/scenarios { CommandResult, read_file, run_command }

const agree_jamm =
  "agree Jamm --net 1/3 --engine 1part --canoe 1part --recovery 25% --coin 25 --date 2020-03-01"

fn with_tool(scene: fn()) { scenarios.run(main, autostart: false, scene) }

// Runs a command that has to succeed, and returns what it printed.
fn output_of(command: Str) -> Text {
  result = run_command(command)
  expect result.exit_code == 0 and result.stderr == ""
  result.stdout
}

// A command that's refused prints no sheet, and leaves the book as it was.
fn expect_refused(command: Str, message: Str, exit_code: u8 = 1) {
  before = read_file("catch.book")
  expect run_command(command) == CommandResult { exit_code, stderr: "catchshare: {message}\n" }
  expect read_file("catch.book") == before
}

test "an agreement starts the book, and is read back" with scenarios {
  with_tool(() => {
    expect output_of(agree_jamm) == """
      Sheet 1: Jamm, agreement from 2020-03-01

      First the catch pays
        Of the fuel ..................................... 100%
        Of the food ..................................... 100%
        Of other costs .................................. 100%

      Of what's left
        Old losses take at most .......................... 25%

      The rest is shared
        The net, off the top ............................. 1/3
        The engine, beside the crew ................... 1 part
        The canoe, beside the crew .................... 1 part
        The crew .............................. by their parts
        Shares are paid in steps of ..................... 25 F

      """
    expect output_of(agree_jamm).starts_with("Sheet 2: Jamm")
  })
}

test "an agreement that leaves the crew nothing is refused" with scenarios {
  with_tool(
    () => expect_refused(
      "agree Jamm --net 50% --engine 1/4 --canoe 1/4 --recovery 0%",
      "the net, the engine and the canoe would leave nothing for the crew",
    )
  )
}

test "a dry run saves nothing, and --book chooses another book" with scenarios {
  with_tool(() => {
    expect output_of("{agree_jamm} --dry-run").starts_with("TRIAL ONLY: nothing was saved.")
    _ = output_of("{agree_jamm} --book other.book")
    expect read_file("catch.book") is none and read_file("other.book") is not none
  })
}

test "a damaged book is left as it is" with scenarios {
  with_tool(() => {
    scenarios.write_file("catch.book", "[]\n")
    expect_refused(agree_jamm, "line 1 of the book is damaged: must be an object", exit_code: 3)
  })
}
