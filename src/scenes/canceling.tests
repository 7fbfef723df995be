// Taking back a sheet.
import server/scenarios
import ../main { expect_refused, output_of, with_tool }
import ../says
import ./commands { agree, bad_trip, enter_open_accounts, first_agreement, good_trip }

test "canceling a sheet puts the boat back as it was, and keeps the sheet" with scenarios {
  with_tool(() => {
    for command in [first_agreement, bad_trip] { _ = output_of(command) }
    before = output_of("status Jamm")
    mistaken = output_of(good_trip)
    _ = output_of(agree(boat: "Ndar"))
    expect output_of("cancel Jamm 3") == """
      Sheet 5: Jamm, cancellation of sheet 3
      That was the trip of 2020-03-03, with 3 aboard.
      Any money that was handed out by it has to come back.

      Jamm, all trips together
        Losses carried forward ...................... 30 000 F
        Expected from buyers ............................. 0 F
        Remainders in the box ............................ 0 F

      """
    expect output_of("status Jamm") == before
    expect output_of("sheet 3") == "CANCELED by sheet 5.\n\n{mistaken}"
    expect output_of("history").contains("with 3 aboard (canceled)\nSheet 4")
    expect output_of(good_trip) == mistaken.replace("Sheet 3", "Sheet 6")
  })
}

test "sheets are canceled latest first, and only once" with scenarios {
  with_tool(() => {
    for command in [first_agreement, bad_trip] { _ = output_of(command) }
    expect_refused("cancel Jamm 1", says.not_the_latest(2))
    _ = output_of("cancel Jamm 2")
    for number in [2, 3] {
      expect_refused("cancel Jamm {number}", says.not_the_latest(1))
    }

    _ = output_of("cancel Jamm 1")
    expect output_of("status") == ""
    expect_refused(bad_trip, says.no_boat("Jamm"))
  })
}

test "a fisher's own sheet or an upkeep is listed, reprinted and canceled like a payment"
    with scenarios {
  (command, described) = each(
    ("advance Jamm Ibou 5000", "advance of 2026-03-04, 5 000 F to Ibou"),
    ("repay Jamm Ibou 5000", "repayment of 2026-03-04, 5 000 F from Ibou"),
    ("hand-over Jamm Pape 5000", "handover of 2026-03-04, 5 000 F to Pape"),
    ("upkeep Jamm", "upkeep of 2026-03-04"),
  )
  with_tool(() => {
    enter_open_accounts()
    questions: List<Text> = ["status", "account Jamm Ibou", "account Jamm Pape"]
    before = questions.map(question => output_of(question))
    printed = output_of("{command} --date 2026-03-04")
    expect output_of("history").ends_with("Sheet 8: Jamm, {described}\n")
    undoing = if command.starts_with("repay") {
      says.goes_back(5000, "Ibou")
    } else {
      says.comes_back
    }

    expect output_of("cancel Jamm 8").contains("That was the {described}.\n{undoing}\n")
    expect output_of("sheet 8") == "CANCELED by sheet 9.\n\n{printed}"
    expect questions.map(question => output_of(question)) == before
  })
}

test "canceling a repayment gives the fisher his cash back" with scenarios {
  with_tool(() => {
    _ = output_of(agree())
    _ = output_of("advance Jamm Ibou 8000 --date 2026-03-04")
    _ = output_of("repay Jamm IBOU 5000 --date 2026-03-05")
    trial = output_of("cancel Jamm 3 --dry-run")
    canceled = output_of("cancel Jamm 3")
    expect canceled == """
      Sheet 4: Jamm, cancellation of sheet 3
      That was the repayment of 2026-03-05, 5 000 F from IBOU.
      The 5 000 F has to go back to IBOU.

      Jamm, all trips together
        Losses carried forward ........................... 0 F
        Expected from buyers ............................. 0 F
        Remainders in the box ............................ 0 F
        Advances to be repaid ........................ 8 000 F

      """
    expect trial.ends_with(canceled) and output_of("sheet 4") == canceled
  })
}
