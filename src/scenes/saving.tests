// The book's file: dry runs, damage, two commands at once, and failures to save or print.
import server/scenarios { read_file, run_command }
import ../golden
import ../main { expect_refused, output_of, with_tool }
import ../says
import ./commands { agree, enter_first_week, enter_open_accounts, first_agreement }

// Every kind of command that writes, and one that reads. Each can follow `enter_open_accounts`.
table Sample | arguments: Str {
  agree      | agree(boat: "Ndar", engine: "1part", canoe: "1part", recovery: "10%")
  trip       | "trip Jamm --date 2020-03-05 --crew Ibou --fuel 100 --food 0 --cash Fatou=5000"
  pay        | "pay Jamm Awa 100000 --date 2020-03-09"
  write_off  | "write-off Jamm Awa --trip 5 --date 2020-03-09"
  advance    | "advance Jamm Ibou 5000 --date 2020-03-05"
  repay      | "repay Jamm Ibou 4000 --date 2020-03-09"
  hand_over  | "hand-over Jamm Pape 4000 --date 2020-03-09"
  upkeep     | "upkeep Jamm --date 2020-03-09"
  cancel     | "cancel Jamm 7"
  status     | "status"
}

test "a dry run saves nothing, and --book chooses another book" with scenarios {
  with_tool(() => {
    expect output_of("{first_agreement} --dry-run").starts_with("TRIAL ONLY: nothing was saved.")
    _ = output_of("{first_agreement} --book other.book")
    expect read_file("catch.book") is none and read_file("other.book") is not none
  })
}

test "a dry run of any command prints its real sheet, and leaves the book alone" with scenarios {
  sample = each(Sample.all.filter(command => command != :status))
  with_tool(() => {
    enter_open_accounts()
    before = read_file("catch.book")
    trial = output_of("{sample.arguments} --dry-run")
    expect read_file("catch.book") == before
    expect trial == "TRIAL ONLY: nothing was saved.\n\n{output_of(sample.arguments)}"
  })
}

test "every command uses the book that --book names, and only agree starts one" with scenarios {
  others: List<Text> = ["history", "sheet 3", "account Jamm Ibou"]
  command =
    each(Sample.all.filter(sample => sample != :agree).map(sample => "{sample.arguments}") + others)
  with_tool(() => {
    enter_open_accounts()
    elsewhere = "{command} --book other.book"
    expect_refused(elsewhere, says.no_book("other.book"), exit_code: 3)
    expect read_file("other.book") is none

    scenarios.write_file("other.book", read_file("catch.book") else panic("the week was saved"))
    expect output_of(elsewhere) == output_of(command)
    expect read_file("other.book") == read_file("catch.book")
  })
}

test "a damaged book is left as it is" with scenarios {
  with_tool(() => {
    scenarios.write_file("catch.book", "[]\n")
    expect_refused(first_agreement, says.damaged(1, "must be an object"), exit_code: 3)
  })
}

test "a book with a line missing is damaged" with scenarios {
  lines = golden.with_loss_debt_and_advance.utf8_lossy().lines().map(line => "{line}\n")
  with_tool(() => {
    scenarios.write_file("catch.book", lines[0] + lines[2])
    expect_refused("status", says.damaged(2, "it's numbered 3"), exit_code: 3)
  })
}

test "a saved cancellation of anything but its boat's latest sheet is damage" with scenarios {
  // Jamm's latest is 5. The others are an older sheet, another boat's, itself and none at all.
  (boat, canceled) = each(("Jamm", 3), ("Jamm", 6), ("Jamm", 7), ("Jamm", 99), ("Teranga", 5))
  with_tool(() => {
    enter_first_week()
    _ = output_of(agree(boat: "Ndar"))
    saved = read_file("catch.book") else panic("the week was saved")
    line = `{"sheet":7,"boat":"` + boat + `","action":{"cancel":` + "{canceled}}}\n"
    scenarios.write_file("catch.book", saved + line)

    commands: List<Text> = ["status", "history", "sheet 3", "sheet 7", "pay Jamm Awa 5"]
    for command in commands {
      expect_refused(command, says.damaged(7, "it doesn't fit the lines before it"), exit_code: 3)
    }
  })
}

test "two commands at once act as if one ran after the other" with scenarios {
  set_time_limit(120s)
  (first, second) = (
    each(Sample.all),
    each(Sample.pay, Sample.repay, Sample.hand_over, Sample.upkeep, Sample.cancel),
  )
  with_tool(() => {
    enter_open_accounts()
    scenarios.check_concurrent(first.arguments, second.arguments, reads: ["history", "status"])
  })
}

test "whatever fails, a payment is wholly in the book or not at all" with scenarios {
  with_tool(() => {
    enter_first_week()
    scenarios.check_all_or_nothing(Sample.pay.arguments, reads: ["history", "status"])
  })
}

test "whatever fails, a new book is whole or missing" with scenarios {
  with_tool(() => scenarios.check_all_or_nothing(first_agreement, reads: ["history"]))
}

test "no sheet is printed for an entry that couldn't be saved" with scenarios {
  with_tool(() => {
    enter_first_week()
    before = read_file("catch.book")
    scenarios.main_host().edit_disk(disk => { disk.free_bytes = 0 })
    result = run_command(Sample.pay.arguments)
    expect result.exit_code == 3 and result.stdout == "" and read_file("catch.book") == before
  })
}

test "a sheet that can't be printed is reported as saved" with scenarios {
  with_tool(() => {
    process = scenarios.start_command(first_agreement)
    process.close_output()
    expect process.wait_for_exit(1m) == 4
    expect output_of("history") == "Sheet 1: Jamm, agreement from 2020-03-01\n"
  })
}

test "a reader that goes away ends a listing quietly" with scenarios {
  with_tool(() => {
    _ = output_of(first_agreement)
    process = scenarios.start_command("history")
    process.close_output()
    expect process.wait_for_exit(1m) == 141
  })
}
