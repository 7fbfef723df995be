// Amounts, names and dates as the bookkeeper types them, and the slips that are refused.
import server/scenarios { read_file, run_command }
import ../golden
import ../main { expect_refused, output_of, with_tool }
import ../says
import ./commands { agree, bad_trip, enter_open_accounts, first_agreement, good_trip, plain_trip }

// Every place on the command line that takes francs. FRANCS stands for the amount.
const commands_with_francs: List<Text> = [
  "{agree()} --coin=FRANCS",
  "trip Jamm --crew Ibou --food 0 --fuel=FRANCS",
  "trip Jamm --crew Ibou --fuel 0 --food=FRANCS",
  "trip Jamm --crew Ibou --fuel 0 --food 0 --cost Ice=FRANCS",
  "trip Jamm --crew Ibou --fuel 0 --food 0 --cash Awa=FRANCS",
  "trip Jamm --crew Ibou --fuel 0 --food 0 --credit Awa=FRANCS",
  "pay Jamm Awa FRANCS",
  "advance Jamm Ibou FRANCS",
  "repay Jamm Ibou FRANCS",
  "hand-over Jamm Pape FRANCS",
]

test "the coin can be typed as a sheet prints it" with scenarios {
  with_tool(() => {
    printed = output_of(agree(coin: "1 000"))
    expect printed.contains("  Shares are paid in steps of .................. 1 000 F")
    expect run_command(agree(coin: "0")).exit_code == 2
  })
}

test "francs are read the same way wherever they're typed" (drawn: u32) with scenarios {
  amount = Int(drawn) + 1
  spaced = amount.with_commas().replace(",", " ")
  with_tool(() => {
    _ = output_of(first_agreement)
    _ = output_of("{bad_trip} --credit Awa={amount}")
    _ = output_of("advance Jamm Ibou {amount}")
    _ = output_of(plain_trip(2, "--crew Pape --cash Fatou={amount * 1000} --away Pape"))
    for command in commands_with_francs {
      printed = output_of("{command.replace("FRANCS", "'{spaced}'")} --dry-run")
      expect printed.contains(". {spaced} F\n")
      expect printed == output_of("{command.replace("FRANCS", "{amount}")} --dry-run")
      for slip in ["+{amount}", "{amount}.000", "{amount},000"] {
        expect run_command(command.replace("FRANCS", slip)).exit_code == 2
      }
    }
  })
}

test "a command line that could be misread is refused" with scenarios {
  extra = each("--crew Pape:0,5", "--crew Pape,", "--cash 500", "--cash Awa=5.000", "--fuel 1")
  with_tool(() => {
    _ = output_of(first_agreement)
    expect run_command("{bad_trip} {extra}").exit_code == 2
  })
}

test "a number in the crew list isn't taken for a fisher" with scenarios {
  number = each("0.5", "2", ".5", "1/2", "-1", "1 000", "\u{a0}5", "99999999999999999999", "0.5:2")
  with_tool(() => {
    _ = output_of(first_agreement)
    expect run_command("{bad_trip} --crew 'Pape,{number}'").exit_code == 2
    expect run_command("{bad_trip} --crew 'Pape 2,Nan'").exit_code == 2
    expect output_of("{bad_trip} --crew 'Pape (2),Pape2,Nan'").contains("Pape (2), Pape2, Nan\n")
  })
}

test "a crew list that would share among the wrong people is refused" with scenarios {
  crew = each("Pape,½", "Pape,٢", "Pape,50%", "Pape:1,5parts", "Pape;Samba", "Pape\nSamba")
  with_tool(() => {
    _ = output_of(first_agreement)
    expect run_command("{bad_trip} --crew '{crew}'").exit_code == 2
  })
}

test "parts with no colon aren't taken for the end of a name" with scenarios {
  with_tool(() => {
    _ = output_of(agree())
    before = read_file("catch.book")
    command = plain_trip(3, "--crew 'Moussa,Pape 0.5' --cash Awa=9000")
    result = run_command("{command} {each("", "--dry-run")}")
    expect result.exit_code == 2 and result.stdout == "" and result.stderr.contains("--crew")
    expect read_file("catch.book") == before
  })
}

test "an advance's name has to pass for a crew member's" with scenarios {
  with_tool(() => {
    scenarios.write_file("catch.book", golden.with_twins)
    for who in ["Pape 0.5", "Ibou 2", "Ibou:2", "Ibou,Pape", "Ibou;Pape", "2", "Ibou\u{200b}"] {
      expect run_command("advance Jamm '{who}' 5").exit_code == 2
    }

    expect_refused("advance Jamm Ibou\u{fe0f} 5", says.invisible_character("Ibou"))

    // Twins that the book already has can borrow, and a buyer is no fisher's twin.
    for who in ["Sérigne", "Serigne", "Àwa"] { _ = output_of("advance Jamm {who} 5") }
  })
}

// Text that's pasted from a spreadsheet or a message can bring such a character along.
test "a buyer's name with an invisible character is refused" with scenarios {
  with_tool(() => {
    _ = output_of(first_agreement)
    expect_refused(good_trip.replace("Awa", "\u{feff}Awa"), says.invisible_character("Awa"))
  })
}

test "a name that's spelled a second way is refused, even in a dry run" with scenarios {
  (command, typed, other) = each(
    (plain_trip(3, "--crew Pape --credit N’Diaye=9000"), "N’Diaye", "N'Diaye"),
    (plain_trip(3, "--crew Moussa,Serigne --cash Awa=9000"), "Serigne", "Sérigne"),
    (plain_trip(3, "--crew Pape --cash Ndèye=500 --credit Ndeye=500"), "Ndeye", "Ndèye"),
    (agree(boat: "Jàmm"), "Jàmm", "Jamm"),
  )
  with_tool(() => {
    _ = output_of(agree())
    _ = output_of(plain_trip(2, `--crew Moussa,Sérigne --credit "N'Diaye=9000"`))
    expect_refused("{command} {each("", "--dry-run")}", says.twins(typed, other))
  })
}

test "advances and crews are checked against each other for twins" with scenarios {
  with_tool(() => {
    _ = output_of(agree())
    _ = output_of(plain_trip(2, "--crew Sérigne"))
    expect_refused("advance Jamm Serigne 5", says.twins("Serigne", "Sérigne"))

    _ = output_of("advance Jamm Ndèye 5")
    expect_refused("advance Jamm Ndeye 5 --dry-run", says.twins("Ndeye", "Ndèye"))
    expect_refused(plain_trip(3, "--crew Ndeye"), says.twins("Ndeye", "Ndèye"))

    _ = output_of("cancel Jamm 3")
    _ = output_of(plain_trip(3, "--crew Ndeye"))
  })
}

// The simulated clock starts just after 09:00 UTC on 2027-03-01.
test "any entry but an agreement can be dated today, and no later" with scenarios {
  (command, title) = each(
    ("trip Jamm --crew Ibou --fuel 0 --food 0", "trip"),
    ("pay Jamm Awa 5", "payment"),
    ("write-off Jamm Awa --trip 5", "write-off"),
    ("advance Jamm Ibou 5", "advance"),
    ("repay Jamm Ibou 5", "repayment"),
    ("hand-over Jamm Pape 5", "handover"),
    ("upkeep Jamm", "upkeep"),
  )
  with_tool(() => {
    enter_open_accounts()
    scenarios.wait(14h + 55m)
    for options in ["--date 2027-03-02", "--date 2027-03-02 --dry-run"] {
      expect_refused("{command} {options}", says.still_to_come("2027-03-02", "2027-03-01"))
    }

    expect output_of("{command} --dry-run").contains("Sheet 8: Jamm, {title} of 2027-03-01\n")
    scenarios.wait(10m)
    expect output_of("{command} --date 2027-03-02")
      .starts_with("Sheet 8: Jamm, {title} of 2027-03-02\n")
  })
}

// Each of these has two things wrong. The first is the one that's reported.
test "an entry that breaks two rules is always refused for the same one" with scenarios {
  (command, message) = each(
    // The gear takes everything, and the boat is a twin.
    (agree(boat: "Jàmm", date: none, net: "100%", recovery: "0%"), says.nothing_for_the_crew),
    // The amount is nothing, and the fisher is a twin.
    ("advance Jamm Ìbou 0", says.empty_transfer),
    // The buyer owes nothing, and it's dated before its trip.
    ("write-off Jamm Fatou --trip 2 --date 2026-03-01", says.nothing_to_write_off("Fatou", 2)),
    // A buyer has an invisible character, and a fisher is a twin.
    (plain_trip(3, "--crew Ìbou --cash \u{feff}Awa=5"), says.invisible_character("Awa")),
    // A fisher is a twin, and so is a buyer.
    (plain_trip(3, "--cash Àwa=5 --crew Ìbou"), says.twins("Ìbou", "Ibou")),
  )
  with_tool(() => {
    scenarios.write_file("catch.book", golden.with_loss_debt_and_advance)
    expect_refused(command, message)
  })
}
