// These tests run the real main on a simulated machine.
import server/scenarios { CommandResult, read_file, run_command }
import ./golden
import ./model { Cooperative, Hull, long_season, rows_of }
import ./samples
import ./says

// The command for an agreement. Unless it's told otherwise, the crew has all that's shared. A term
// that's none is left off the command line.
fn agree(
  boat: Str = "Jamm",
  date: Str? = "2026-03-01",
  net: Str = "0%",
  engine: Str = "0%",
  canoe: Str = "0%",
  recovery: Str = "25%",
  fuel: Str? = none,
  food: Str? = none,
  coin: Str? = none,
  advances: Str? = none,
) -> Text {
  "agree {boat} --net '{net}' --engine '{engine}' --canoe '{canoe}' --recovery {recovery}"
    + option("--fuel", fuel)
    + option("--food", food)
    + option("--coin", coin)
    + option("--advances", advances)
    + option("--date", date)
}

fn option(name: Str, value: Str?) -> Text { value.map(given => " {name} '{given}'") else "" }

const first_agreement =
  agree(date: "2020-03-01", net: "1/3", engine: "1part", canoe: "1part", coin: "25")

fn with_tool(scene: fn()) { scenarios.run(main, autostart: false, scene) }

// Runs a command that has to succeed, and returns what it printed.
fn output_of(command: Str) -> Text {
  result = run_command(command)
  expect result.exit_code == 0 and result.stderr == ""
  result.stdout
}

// The same, for an entry that has to come with this warning.
fn warned_output_of(command: Str, warning: Str) -> Text {
  result = run_command(command)
  expect result.exit_code == 0 and result.stderr == "catchshare: warning: {warning}\n"
  result.stdout
}

// A command that's refused prints no sheet, and leaves the book as it was.
fn expect_refused(command: Str, message: Str, exit_code: u8 = 1) {
  before = read_file("catch.book")
  expect run_command(command) == CommandResult { exit_code, stderr: "catchshare: {message}\n" }
  expect read_file("catch.book") == before
}

test "an agreement starts the book, and is read back" with scenarios {
  with_tool(() => {
    expect output_of(first_agreement) == """
      Sheet 1: Jamm, agreement from 2020-03-01

      First the catch pays
        Of the fuel ..................................... 100%
        Of the food ..................................... 100%
        Of other costs .................................. 100%

      Of what's left
        Old losses take at most .......................... 25%

      The rest is shared
        The net, off the top ............................. 1/3
        The engine, beside the crew ................... 1 part
        The canoe, beside the crew .................... 1 part
        The crew .............................. by their parts
        Shares are paid in steps of ..................... 25 F

      """
    expect output_of(first_agreement).starts_with("Sheet 2: Jamm")
  })
}

test "an agreement that leaves the crew nothing is refused" with scenarios {
  with_tool(
    () => expect_refused(
      agree(date: none, net: "50%", engine: "1/4", canoe: "1/4", recovery: "0%"),
      says.nothing_for_the_crew,
    )
  )
}

test "a dry run saves nothing, and --book chooses another book" with scenarios {
  with_tool(() => {
    expect output_of("{first_agreement} --dry-run").starts_with("TRIAL ONLY: nothing was saved.")
    _ = output_of("{first_agreement} --book other.book")
    expect read_file("catch.book") is none and read_file("other.book") is not none
  })
}

test "a damaged book is left as it is" with scenarios {
  with_tool(() => {
    scenarios.write_file("catch.book", "[]\n")
    expect_refused(first_agreement, says.damaged(1, "must be an object"), exit_code: 3)
  })
}

const bad_trip = "trip Jamm --date 2020-03-02 --crew Moussa:2,Ibou,Cheikh"
  + " --fuel 40000 --food 5000 --cash Fatou=15000"

const good_trip = "trip Jamm --date 2020-03-03 --crew Moussa:2,Ibou,Pape:0.5"
  + " --fuel 40000 --food 5000 --cost Ice=2000 --cash Fatou=127000 --credit Awa=90000"

test "a bad trip's loss is carried forward, and a good trip pays a part of it" with scenarios {
  with_tool(() => {
    _ = output_of(first_agreement)
    expect output_of(bad_trip).contains("  Loss carried forward ........................ 30 000 F")
    expect output_of(good_trip) == """
      Sheet 3: Jamm, trip of 2020-03-03
      Aboard: Moussa, Ibou, Pape

      Sales
        Fatou paid ................................. 127 000 F
        Awa will pay later .......................... 90 000 F

      Costs for the catch to pay
        Fuel ........................................ 40 000 F
        Food ......................................... 5 000 F
        Ice .......................................... 2 000 F

      Cash received ................................ 127 000 F
        To this trip's costs ........................ 47 000 F
        To the loss of 2020-03-02, sheet 2 .......... 20 000 F
        To shares ................................... 60 000 F
      Old losses could take up to 25% of 80 000 F.

      Shared out .................................... 60 000 F
        The net, 1/3 ................................ 20 000 F
        The engine, 1 part ........................... 7 250 F
        The canoe, 1 part ............................ 7 250 F
        Moussa, 2 parts ............................. 14 525 F
        Ibou, 1 part ................................. 7 250 F
        Pape, 0.5 parts .............................. 3 625 F
        Remainder, kept in the box ..................... 100 F

      Still open on this trip
        Awa owes .................................... 90 000 F

      Jamm, all trips together
        Losses carried forward ...................... 10 000 F
        Expected from buyers ........................ 90 000 F
        Remainders in the box .......................... 100 F

      """
  })
}

test "a sheet shows the catch's part of the food, and leaves out gear with no share"
    with scenarios {
  with_tool(() => {
    _ = output_of(agree(date: "2020-03-01", engine: "1part", canoe: "1part", food: "1/2"))
    printed = output_of(good_trip)
    expect printed.contains("  Food, 1/2 of 5 000 F ......................... 2 500 F")
    expect not printed.contains("The net")
  })
}

// No two terms are alike here, so that an option that reached the wrong one would show.
test "each term of an agreement is read back, and paid, under its own name" with scenarios {
  with_tool(() => {
    printed = output_of(
      agree(
        date: "2020-03-01",
        net: "10%",
        engine: "3parts",
        canoe: "20%",
        recovery: "30%",
        fuel: "80%",
        food: "50%",
        coin: "5",
      )
    )
    expect printed == """
      Sheet 1: Jamm, agreement from 2020-03-01

      First the catch pays
        Of the fuel ...................................... 80%
        Of the food ...................................... 50%
        Of other costs .................................. 100%

      Of what's left
        Old losses take at most .......................... 30%

      The rest is shared
        The net, off the top ............................. 10%
        The canoe, off the top ........................... 20%
        The engine, beside the crew .................. 3 parts
        The crew .............................. by their parts
        Shares are paid in steps of ...................... 5 F

      """
    landed = output_of("trip Jamm --crew Ibou:4 --fuel 1000 --food 400 --cash Fatou=11001")
    expect landed.contains("""
      Costs for the catch to pay
        Fuel, 80% of 1 000 F ........................... 800 F
        Food, 50% of 400 F ............................. 200 F
      """)
    expect landed.contains("""
      Shared out .................................... 10 001 F
        The net, 10% ................................. 1 000 F
        The engine, 3 parts .......................... 3 000 F
        The canoe, 20% ............................... 2 000 F
        Ibou, 4 parts ................................ 4 000 F
        Remainder, kept in the box ....................... 1 F
      """)
  })
}

test "shares are paid to the franc unless agreed, and a hand with no part is listed"
    with scenarios {
  with_tool(() => {
    _ = output_of(agree(date: none, recovery: "0%"))
    printed = output_of("trip Jamm --crew Ibou,Pape:0 --fuel 0 --food 0 --cash Fatou=101")
    expect printed.contains("""
        Ibou, 1 part ................................... 101 F
        Pape, 0 parts .................................... 0 F
      """)
  })
}

test "an agreement's sheet shows the portion for advances only when it's given" with scenarios {
  with_tool(() => {
    given = output_of(agree(coin: "25", advances: "1/2"))
    expect given.ends_with("25 F\n  Advances take at most ............................ 1/2\n")
    expect output_of("sheet 1") == given
    expect not output_of(agree()).contains("Advances")
    expect run_command(agree(advances: "101%")).exit_code == 2
  })
}

test "the coin can be typed as a sheet prints it" with scenarios {
  with_tool(() => {
    printed = output_of(agree(coin: "1 000"))
    expect printed.contains("  Shares are paid in steps of .................. 1 000 F")
    expect run_command(agree(coin: "0")).exit_code == 2
  })
}

// Every place on the command line that takes francs. FRANCS stands for the amount.
const commands_with_francs: List<Text> = [
  "{agree()} --coin=FRANCS",
  "trip Jamm --crew Ibou --food 0 --fuel=FRANCS",
  "trip Jamm --crew Ibou --fuel 0 --food=FRANCS",
  "trip Jamm --crew Ibou --fuel 0 --food 0 --cost Ice=FRANCS",
  "trip Jamm --crew Ibou --fuel 0 --food 0 --cash Awa=FRANCS",
  "trip Jamm --crew Ibou --fuel 0 --food 0 --credit Awa=FRANCS",
  "pay Jamm Awa FRANCS",
  "advance Jamm Ibou FRANCS",
  "repay Jamm Ibou FRANCS",
  "hand-over Jamm Pape FRANCS",
]

test "francs are read the same way wherever they're typed" (drawn: u32) with scenarios {
  amount = Int(drawn) + 1
  spaced = amount.with_commas().replace(",", " ")
  with_tool(() => {
    _ = output_of(first_agreement)
    _ = output_of("{bad_trip} --credit Awa={amount}")
    _ = output_of("advance Jamm Ibou {amount}")
    _ = output_of(plain_trip(2, "--crew Pape --cash Fatou={amount * 1000} --away Pape"))
    for command in commands_with_francs {
      printed = output_of("{command.replace("FRANCS", "'{spaced}'")} --dry-run")
      expect printed.contains(". {spaced} F\n")
      expect printed == output_of("{command.replace("FRANCS", "{amount}")} --dry-run")
      for slip in ["+{amount}", "{amount}.000", "{amount},000"] {
        expect run_command(command.replace("FRANCS", slip)).exit_code == 2
      }
    }
  })
}

test "a trip whose money can't be shared or added up is refused" with scenarios {
  with_tool(() => {
    _ = output_of(agree(date: none, net: "1/3", recovery: "0%"))
    trip = "trip Jamm --fuel 1 --food 0 --crew Ibou"
    expect_refused("{trip}:0", says.no_parts)
    for flag in ["--cost", "--cash", "--credit"] {
      expect_refused("{trip} {flag} Awa={Int.max_value()}", says.too_much_money)
    }
  })
}

test "a long crew list is wrapped" with scenarios {
  with_tool(() => {
    _ = output_of(first_agreement)
    printed = output_of("{bad_trip} --crew 'Ndèye Fall, Abdoulaye Diop' --crew Souleymane")
    expect printed.contains("Cheikh, Ndèye Fall,\n  Abdoulaye Diop, Souleymane\n")
  })
}

test "a trip with a mistake in it is refused" with scenarios {
  with_tool(() => {
    expect_refused(bad_trip, says.no_book("catch.book"), exit_code: 3)
    _ = output_of(first_agreement)
    expect_refused(bad_trip.replace("Jamm", "Jam"), says.no_boat("Jam"))

    expect_refused(bad_trip.replace("03-02", "02-02"), says.no_agreement("2020-02-02"))

    expect_refused("{bad_trip} --crew ibou", says.aboard_twice("ibou"))

    expect_refused("trip Jamm --fuel 0 --food 0", says.no_crew)
    expect_refused(bad_trip.replace("2020", "2920"), says.still_to_come("2920-03-02", "2027-03-01"))
  })
}

test "a command line that could be misread is refused" with scenarios {
  extra = each("--crew Pape:0,5", "--crew Pape,", "--cash 500", "--cash Awa=5.000", "--fuel 1")
  with_tool(() => {
    _ = output_of(first_agreement)
    expect run_command("{bad_trip} {extra}").exit_code == 2
  })
}

test "a number in the crew list isn't taken for a fisher" with scenarios {
  number = each("0.5", "2", ".5", "1/2", "-1", "1 000", "\u{a0}5", "99999999999999999999", "0.5:2")
  with_tool(() => {
    _ = output_of(first_agreement)
    expect run_command("{bad_trip} --crew 'Pape,{number}'").exit_code == 2
    expect run_command("{bad_trip} --crew 'Pape 2,Nan'").exit_code == 2
    expect output_of("{bad_trip} --crew 'Pape (2),Pape2,Nan'").contains("Pape (2), Pape2, Nan\n")
  })
}

test "a crew list that would share among the wrong people is refused" with scenarios {
  crew = each("Pape,½", "Pape,٢", "Pape,50%", "Pape:1,5parts", "Pape;Samba", "Pape\nSamba")
  with_tool(() => {
    _ = output_of(first_agreement)
    expect run_command("{bad_trip} --crew '{crew}'").exit_code == 2
  })
}

test "parts with no colon aren't taken for the end of a name" with scenarios {
  with_tool(() => {
    _ = output_of(agree())
    before = read_file("catch.book")
    command = plain_trip(3, "--crew 'Moussa,Pape 0.5' --cash Awa=9000")
    result = run_command("{command} {each("", "--dry-run")}")
    expect result.exit_code == 2 and result.stdout == "" and result.stderr.contains("--crew")
    expect read_file("catch.book") == before
  })
}

// Text that's pasted from a spreadsheet or a message can bring such a character along.
test "a buyer's name with an invisible character is refused" with scenarios {
  with_tool(() => {
    _ = output_of(first_agreement)
    expect_refused(good_trip.replace("Awa", "\u{feff}Awa"), says.invisible_character("Awa"))
  })
}

fn plain_trip(on: Int, options: Str) -> Text {
  "trip Jamm --date {samples.day(on)} --fuel 0 --food 0 {options}"
}

test "a name that's spelled a second way is refused, even in a dry run" with scenarios {
  (command, typed, other) = each(
    (plain_trip(3, "--crew Pape --credit N’Diaye=9000"), "N’Diaye", "N'Diaye"),
    (plain_trip(3, "--crew Moussa,Serigne --cash Awa=9000"), "Serigne", "Sérigne"),
    (plain_trip(3, "--crew Pape --cash Ndèye=500 --credit Ndeye=500"), "Ndeye", "Ndèye"),
    (agree(boat: "Jàmm"), "Jàmm", "Jamm"),
  )
  with_tool(() => {
    _ = output_of(agree())
    _ = output_of(plain_trip(2, `--crew Moussa,Sérigne --credit "N'Diaye=9000"`))
    expect_refused("{command} {each("", "--dry-run")}", says.twins(typed, other))
  })
}

// Five sheets. Awa owes 90 000 F for sheet 3, and 50 000 F for sheet 5, whose crew and agreement
// are new.
fn enter_first_week() {
  for command in [first_agreement, bad_trip, good_trip] { _ = output_of(command) }
  _ = output_of(
    agree(date: "2020-03-04", net: "50%", engine: "1part", canoe: "1part", recovery: "100%")
  )
  _ = output_of("trip Jamm --date 2020-03-04 --crew Samba --fuel 30000 --food 0 --credit Awa=50000")
}

// The first week, and two more sheets, after which Ibou owes 6 000 F and Pape has 5 000 F held.
// His trip is paid up, and leaves a remainder of 1 F.
fn enter_open_accounts() {
  enter_first_week()
  _ = output_of("advance Jamm Ibou 6000 --date 2020-03-04")
  _ = output_of(
    "trip Jamm --date 2020-03-04 --crew Pape --fuel 0 --food 0 --cash Fatou=40001 --away Pape"
  )
}

test "late money goes to those who were aboard, under the agreement of that day" with scenarios {
  with_tool(() => {
    enter_first_week()
    expect output_of("pay Jamm Awa 100000 --date 2020-03-09") == """
      Sheet 6: Jamm, payment of 2020-03-09
      Awa paid ..................................... 100 000 F

      For the trip of 2020-03-03, sheet 3
      Aboard: Moussa, Ibou, Pape

      Cash received ................................. 90 000 F
        To this trip's costs ............................. 0 F
        To the loss of 2020-03-02, sheet 2 .......... 10 000 F
        To shares ................................... 80 000 F
      Old losses could take up to 25% of 90 000 F.

      Remainder from before ............................ 100 F
      Shared out .................................... 80 100 F
        The net, 1/3 ................................ 26 650 F
        The engine, 1 part ........................... 9 700 F
        The canoe, 1 part ............................ 9 700 F
        Moussa, 2 parts ............................. 19 400 F
        Ibou, 1 part ................................. 9 700 F
        Pape, 0.5 parts .............................. 4 850 F
        Remainder, kept in the box ..................... 100 F

      For the trip of 2020-03-04, sheet 5
      Aboard: Samba

      Cash received ................................. 10 000 F
        To this trip's costs ........................ 10 000 F
        To shares ........................................ 0 F

      Still open on this trip
        Costs waiting for buyers .................... 20 000 F
        Awa owes .................................... 40 000 F

      Jamm, all trips together
        Losses carried forward ........................... 0 F
        Expected from buyers ........................ 40 000 F
        Remainders in the box .......................... 100 F

      """
  })
}

test "a write-off turns waiting costs into a loss" with scenarios {
  with_tool(() => {
    enter_first_week()
    expect output_of("write-off Jamm awa --trip 5 --date 2020-04-01") == """
      Sheet 6: Jamm, write-off of 2020-04-01
      No longer expected from Awa ................... 50 000 F
      For the trip of 2020-03-04, sheet 5

      Still open on this trip
        Loss carried forward ........................ 30 000 F
        Awa owes, written off ....................... 50 000 F

      Jamm, all trips together
        Losses carried forward ...................... 40 000 F
        Expected from buyers ........................ 90 000 F
        Remainders in the box .......................... 100 F

      """
    expect_refused("write-off Jamm Awa --trip 5", says.nothing_to_write_off("Awa", 5))
    expect output_of("pay Jamm Awa 50000 --trip 5 --date 2020-05-01").contains("Samba, 1 part")
  })
}

test "a write-off can be dated on its trip's day, and no earlier" with scenarios {
  with_tool(() => {
    enter_first_week()
    expect_refused(
      "write-off Jamm Awa --trip 5 --date 2020-03-03",
      says.before_its_trip("2020-03-04"),
    )

    expect output_of("write-off Jamm Awa --trip 5 --date 2020-03-04").starts_with("Sheet 6")
  })
}

// Awa owes 6 000 F for sheet 2, which is written off on the 10th, and 9 000 F for sheet 3.
fn enter_a_write_off() {
  _ = output_of(agree())
  _ = output_of(plain_trip(2, "--crew Moussa,Ibou --credit Awa=6000"))
  _ = output_of(plain_trip(3, "--crew Pape,Cheikh --credit Awa=9000"))
  _ = output_of("write-off Jamm Awa --trip 2 --date 2026-03-10")
}

test "a payment from before a write-off is refused, whatever its amount" with scenarios {
  (amount, options) = (each(6000, 0, 1, 9001, 15001), each("", "--dry-run"))
  with_tool(() => {
    enter_a_write_off()
    expect_refused(
      "pay Jamm Awa {amount} --date 2026-03-05 {options}",
      says.asks_for_the_trip("Awa", 2, "2026-03-05"),
    )
  })
}

test "a payment is taken if it names its trip, or is from the write-off's day" with scenarios {
  with_tool(() => {
    enter_a_write_off()
    named = output_of("pay Jamm Awa 2000 --date 2026-03-05 --trip 2")
    expect named.contains("sheet 2\nAboard: Moussa, Ibou\n")
    expect named.contains("  Awa owes, written off ........................ 4 000 F\n")
    later = warned_output_of("pay Jamm Awa 9000 --date 2026-03-10", says.still_owes("Awa", 4000))
    expect later.contains("sheet 3\nAboard: Pape, Cheikh\n") and not later.contains("sheet 2")
  })
}

test "a refused payment is told of the oldest debt that's still owed and written off"
    with scenarios {
  with_tool(() => {
    enter_a_write_off()
    _ = output_of(plain_trip(1, "--crew Samba --credit AWA=500"))
    _ = output_of("write-off Jamm Awa --trip 5 --date 2026-03-09")
    payment = "pay Jamm Awa 100 --date 2026-03-05"
    expect_refused(payment, says.asks_for_the_trip("Awa", 5, "2026-03-05"))

    _ = output_of("cancel Jamm 6")
    expect_refused(payment, says.asks_for_the_trip("Awa", 2, "2026-03-05"))

    _ = output_of("pay Jamm Awa 6000 --trip 2 --date 2026-03-20")
    expect output_of(payment).contains("sheet 5\nAboard: Samba\n")
  })
}

test "a payment that passes over a written-off debt says so, and goes where it did" with scenarios {
  with_tool(() => {
    enter_a_write_off()
    (payment, warning) = ("pay Jamm Awa 6000 --date 2026-03-11", says.still_owes("Awa", 6000))
    trial = warned_output_of("{payment} --dry-run", warning)
    paid = warned_output_of(payment, warning)
    expect paid.contains("sheet 3\nAboard: Pape, Cheikh\n") and not paid.contains("sheet 2")
    expect trial.ends_with(paid) and output_of("sheet 5") == paid

    // Naming any trip gives no warning, and only what's left of the debt is told of.
    _ = output_of("pay Jamm Awa 1000 --trip 3")
    _ = output_of("pay Jamm Awa 5999 --trip 2")
    _ = warned_output_of("pay Jamm AWA 1000", says.still_owes("AWA", 1))
    _ = output_of("pay Jamm Awa 1 --trip 2")
    _ = output_of("pay Jamm Awa 1000")
  })
}

test "a payment that wasn't owed is refused" with scenarios {
  with_tool(() => {
    enter_first_week()
    expect_refused(
      "pay Jamm Awa 140001 --date 2020-03-09",
      says.more_than_owed("Awa", 140_001, owed: 140_000, date: "2020-03-09"),
    )

    expect_refused(
      "pay Jamm Fatou 5 --trip 3 --date 2020-03-09",
      says.more_than_owed("Fatou", 5, owed: 0, date: "2020-03-09", trip: 3),
    )

    expect_refused("pay Jamm Awa 5 --trip 4", says.no_trip(4))
    expect_refused("pay Jamm Awa 0", says.empty_payment)
  })
}

test "a refusal doesn't say that a debt which was paid later was never due" with scenarios {
  with_tool(() => {
    enter_first_week()
    _ = output_of("pay Jamm Awa 140000 --date 2020-03-20")
    expect_refused(
      "pay Jamm Awa 500 --date 2020-03-09",
      says.more_than_owed("Awa", 500, owed: 0, date: "2020-03-09"),
    )
  })
}

// Awa's 90 000 F is from the 3rd, and her 50 000 F, on sheet 5, from the 4th.
test "a refusal says what's still owed, whatever came after the payment's day" (
  on: model.Day,
  paid_later: u16,
  is_written_off: Bool,
  names_the_trip: Bool,
) with scenarios {
  with_tool(() => {
    enter_first_week()
    if paid_later > 0 { _ = output_of("pay Jamm Awa {paid_later} --date 2020-03-20") }
    if is_written_off {
      _ = output_of("write-off Jamm Awa --trip 5 --date 2020-03-20")
    }

    older = if on >= 3 and not names_the_trip { 90_000 - Int(paid_later) } else { 0 }
    newer = if on >= 4 { 50_000 } else { 0 }
    (which, trip) = if names_the_trip { ("--trip 5", some(5)) } else { ("", none) }
    command = "pay Jamm Awa 200000 --date 2020-03-0{on} {which}"
    if is_written_off and on >= 4 and not names_the_trip {
      return expect_refused(command, says.asks_for_the_trip("Awa", 5, "2020-03-0{on}"))
    }

    expect_refused(
      command,
      says.more_than_owed("Awa", 200_000, older + newer, "2020-03-0{on}", trip),
    )
  })
}

// The simulated clock starts just after 09:00 UTC on 2027-03-01.
test "any entry but an agreement can be dated today, and no later" with scenarios {
  (command, title) = each(
    ("trip Jamm --crew Ibou --fuel 0 --food 0", "trip"),
    ("pay Jamm Awa 5", "payment"),
    ("write-off Jamm Awa --trip 5", "write-off"),
    ("advance Jamm Ibou 5", "advance"),
    ("repay Jamm Ibou 5", "repayment"),
    ("hand-over Jamm Pape 5", "handover"),
    ("upkeep Jamm", "upkeep"),
  )
  with_tool(() => {
    enter_open_accounts()
    scenarios.wait(14h + 55m)
    for options in ["--date 2027-03-02", "--date 2027-03-02 --dry-run"] {
      expect_refused("{command} {options}", says.still_to_come("2027-03-02", "2027-03-01"))
    }

    expect output_of("{command} --dry-run").contains("Sheet 8: Jamm, {title} of 2027-03-01\n")
    scenarios.wait(10m)
    expect output_of("{command} --date 2027-03-02")
      .starts_with("Sheet 8: Jamm, {title} of 2027-03-02\n")
  })
}

test "an agreement can be dated ahead, and waits for its day" with scenarios {
  with_tool(() => {
    trip = "trip Jamm --crew Ibou --fuel 0 --food 0 --cash Fatou=100"
    expect output_of(agree(date: none, net: "10%"))
      .starts_with("Sheet 1: Jamm, agreement from 2027-03-01\n")
    _ = output_of(agree(date: "2027-03-02", net: "20%"))
    expect output_of(trip).contains("The net, 10%")
    scenarios.wait(24h)
    expect output_of(trip).contains("The net, 20%")
  })
}

test "an agreement says when a mistyped one will take over, and can replace it" with scenarios {
  with_tool(() => {
    _ = output_of(agree(date: "2026-12-04", net: "50%"))
    (meant, warning) = (agree(date: "2026-04-12", net: "20%"), says.takes_over(1, "2026-12-04"))
    trial = warned_output_of("{meant} --dry-run", warning)
    printed = warned_output_of(meant, warning)
    expect trial.ends_with(printed) and output_of("sheet 2") == printed

    trip = "trip Jamm --date 2026-12-05 --crew Ibou --fuel 0 --food 0 --cash Awa=10 --credit Awa=10"
    expect output_of(trip).contains("The net, 50%")
    _ = output_of(agree(date: "2026-12-04", net: "20%"))
    expect output_of(trip).contains("The net, 20%")
    expect output_of("pay Jamm Awa 10").contains("The net, 50%")
  })
}

test "an agreement is told of its boat's next one that stands, and of a day's last" with scenarios {
  with_tool(() => {
    for date in ["2026-05-01", "2026-05-01", "2920-01-01"] { _ = output_of(agree(date: date)) }
    _ = output_of(agree(boat: "Ndar", date: "2026-04-02"))
    _ = warned_output_of(agree(date: "2026-05-01"), says.takes_over(3, "2920-01-01"))
    earlier = "{agree(date: "2026-04-01")} --dry-run"
    _ = warned_output_of(earlier, says.takes_over(5, "2026-05-01"))
    _ = output_of("cancel Jamm 5")
    _ = warned_output_of(earlier, says.takes_over(2, "2026-05-01"))
  })
}

test "status lists each boat's open losses and debts" with scenarios {
  with_tool(() => {
    enter_first_week()
    _ = output_of(agree(boat: "Ndar"))
    jamm = """
      Jamm: 3 trips

      Trip of 2020-03-02, sheet 2
        Loss carried forward ........................ 10 000 F

      Trip of 2020-03-03, sheet 3
        Awa owes .................................... 90 000 F

      Trip of 2020-03-04, sheet 5
        Costs waiting for buyers .................... 30 000 F
        Awa owes .................................... 50 000 F

      Jamm, all trips together
        Losses carried forward ...................... 10 000 F
        Expected from buyers ....................... 140 000 F
        Remainders in the box .......................... 100 F

      """
    expect output_of("status jamm") == jamm
    expect output_of("status") == "{jamm}\n{output_of("status Ndar")}"
    expect_refused("status Jam", says.no_boat("Jam"))
  })
}

test "history lists the sheets" with scenarios {
  with_tool(() => {
    for command in [first_agreement, good_trip] { _ = output_of(command) }
    _ = output_of(agree(boat: "Ndar"))
    _ = output_of("pay Jamm Awa 1000 --date 2020-03-09")
    _ = output_of("write-off Jamm Awa --trip 2 --date 2020-04-01")
    expect output_of("history Jamm") == """
      Sheet 1: Jamm, agreement from 2020-03-01
      Sheet 2: Jamm, trip of 2020-03-03, with 3 aboard
      Sheet 4: Jamm, payment of 2020-03-09, 1 000 F from Awa
      Sheet 5: Jamm, write-off of 2020-04-01, Awa's debt for sheet 2

      """
    expect output_of("history JAMM") == output_of("history Jamm")
    expect output_of("history").lines().size == 5
    expect_refused("history Jam", says.no_boat("Jam"))
  })
}

test "a sheet says the same when it's printed again" with scenarios {
  with_tool(() => {
    commands: List<Text> = [
      first_agreement,
      good_trip,
      bad_trip,
      "pay Jamm Awa 500 --date 2020-03-09",
    ]
    printed = commands.map(command => output_of(command))
    for at, first_time in printed { expect output_of("sheet {at + 1}") == first_time }
    expect_refused("sheet 5", says.no_sheet(5))
  })
}

test "a book from an earlier version prints the sheets that it always did" with scenarios {
  (saved, sheets) = each(
    (golden.first_version, golden.first_version_sheets),
    (golden.with_twins, golden.with_twins_sheets),
    (golden.with_skipped_debt, golden.with_skipped_debt_sheets),
  )
  with_tool(() => {
    scenarios.write_file("catch.book", saved)
    var printed = ""
    for number in 1..=saved.count(byte => byte == '\n') { printed.add(output_of("sheet {number}")) }

    expect sheets.utf8() == printed
  })
}

test "a book with twins, bare parts and an early payment can have all of its debts paid"
    with scenarios {
  with_tool(() => {
    scenarios.write_file("catch.book", golden.with_twins)
    expect output_of("pay Jamm N’Diaye 8000 --date 2026-03-15") == """
      Sheet 8: Jamm, payment of 2026-03-15
      N’Diaye paid ................................... 8 000 F

      For the trip of 2026-03-12, sheet 7
      Aboard: Serigne, Pape 0.5

      Cash received .................................. 8 000 F
        To this trip's costs ............................. 0 F
        To shares .................................... 8 000 F

      Shared out ..................................... 8 000 F
        Serigne, 1 part .............................. 4 000 F
        Pape 0.5, 1 part ............................. 4 000 F
        Remainder, kept in the box ....................... 0 F

      Jamm, all trips together
        Losses carried forward ........................... 0 F
        Expected from buyers ........................ 12 000 F
        Remainders in the box ............................ 0 F

      """
    expect output_of(`pay Jamm "N'Diaye" 9000`).contains("sheet 6\nAboard: Moussa, Sérigne\n")
    expect warned_output_of("pay Jamm Awa 3000", says.still_owes("Awa", 6000))
      .contains("sheet 3\nAboard: Pape, Cheikh\n")
    expect output_of("pay Jamm Awa 6000 --trip 2").contains("sheet 2\nAboard: Moussa, Ibou\n")
    expect not output_of("status").contains("owes")
  })
}

test "a book with a skipped debt and reset advances can have its debts paid too" with scenarios {
  with_tool(() => {
    scenarios.write_file("catch.book", golden.with_skipped_debt)
    expect output_of("pay Jamm Awa 6000 --trip 2 --date 2026-03-06") == """
      Sheet 10: Jamm, payment of 2026-03-06
      Awa paid ....................................... 6 000 F

      For the trip of 2026-03-02, sheet 2
      Aboard: Ibou

      Cash received .................................. 6 000 F
        To this trip's costs ............................. 0 F
        To shares .................................... 6 000 F

      Shared out ..................................... 6 000 F
        Ibou, 1 part ................................. 6 000 F
        Remainder, kept in the box ....................... 0 F

      Shares of Ibou ................................. 6 000 F
        To repay advances .............................. 600 F
        Held in the box .................................. 0 F
        Handed over .................................. 5 400 F

      Repaid to the owner .............................. 600 F

      Jamm, all trips together
        Losses carried forward ........................... 0 F
        Expected from buyers ......................... 3 000 F
        Remainders in the box ............................ 0 F
        Advances to be repaid ........................ 7 400 F

      """
    expect output_of("pay Jamm Awa 3000").contains("sheet 4\nAboard: Pape\n")
    expect not output_of("status").contains("owes")
  })
}

test "the twins that a book already has can sail and buy again" with scenarios {
  with_tool(() => {
    scenarios.write_file("catch.book", golden.with_twins)
    printed = output_of(plain_trip(16, "--crew 'Sérigne,Serigne,Pape (2)' --cash N’Diaye=9000"))
    expect printed.contains("""
        Sérigne, 1 part .............................. 3 000 F
        Serigne, 1 part .............................. 3 000 F
        Pape (2), 1 part ............................. 3 000 F
      """)
  })
}

test "canceling a sheet puts the boat back as it was, and keeps the sheet" with scenarios {
  with_tool(() => {
    for command in [first_agreement, bad_trip] { _ = output_of(command) }
    before = output_of("status Jamm")
    mistaken = output_of(good_trip)
    _ = output_of(agree(boat: "Ndar"))
    expect output_of("cancel Jamm 3") == """
      Sheet 5: Jamm, cancellation of sheet 3
      That was the trip of 2020-03-03, with 3 aboard.
      Any money that was handed out by it has to come back.

      Jamm, all trips together
        Losses carried forward ...................... 30 000 F
        Expected from buyers ............................. 0 F
        Remainders in the box ............................ 0 F

      """
    expect output_of("status Jamm") == before
    expect output_of("sheet 3") == "CANCELED by sheet 5.\n\n{mistaken}"
    expect output_of("history").contains("with 3 aboard (canceled)\nSheet 4")
    expect output_of(good_trip) == mistaken.replace("Sheet 3", "Sheet 6")
  })
}

test "sheets are canceled latest first, and only once" with scenarios {
  with_tool(() => {
    for command in [first_agreement, bad_trip] { _ = output_of(command) }
    expect_refused("cancel Jamm 1", says.not_the_latest(2))
    _ = output_of("cancel Jamm 2")
    for number in [2, 3] {
      expect_refused("cancel Jamm {number}", says.not_the_latest(1))
    }

    _ = output_of("cancel Jamm 1")
    expect output_of("status") == ""
    expect_refused(bad_trip, says.no_boat("Jamm"))
  })
}

test "a saved cancellation of anything but its boat's latest sheet is damage" with scenarios {
  // Jamm's latest is 5. The others are an older sheet, another boat's, itself and none at all.
  (boat, canceled) = each(("Jamm", 3), ("Jamm", 6), ("Jamm", 7), ("Jamm", 99), ("Teranga", 5))
  with_tool(() => {
    enter_first_week()
    _ = output_of(agree(boat: "Ndar"))
    saved = read_file("catch.book") else panic("the week was saved")
    line = `{"sheet":7,"boat":"` + boat + `","action":{"cancel":` + "{canceled}}}\n"
    scenarios.write_file("catch.book", saved + line)

    commands: List<Text> = ["status", "history", "sheet 3", "sheet 7", "pay Jamm Awa 5"]
    for command in commands {
      expect_refused(command, says.damaged(7, "it doesn't fit the lines before it"), exit_code: 3)
    }
  })
}

test "an account adds up a fisher's shares from the standing sheets" with scenarios {
  with_tool(() => {
    _ = output_of(agree(net: "50%"))
    _ = output_of(plain_trip(5, "--crew Moussa:2,Ibou --cash Fatou=600 --credit Awa=6000"))
    _ = output_of(plain_trip(2, "--crew IBOU --cash Fatou=40"))
    _ = output_of("pay Jamm Awa 6000")
    _ = output_of(plain_trip(6, "--crew Ibou,Pape --cash Fatou=80000"))
    _ = output_of("cancel Jamm 5")
    expect output_of("account jamm ibou").starts_with("""
      Jamm: the account of Ibou

      Shares of Ibou ................................. 1 120 F
        To repay advances ................................ 0 F
        Held in the box .................................. 0 F
        Handed over .................................. 1 120 F

      """)
  })
}

test "only a boat's own fishers have an account with it" with scenarios {
  with_tool(() => {
    enter_first_week()
    _ = output_of("cancel Jamm 5")
    _ = output_of(agree(boat: "Ndar"))
    for who in ["Samba", "Awa", "The net", "Ìbou"] {
      expect_refused("account Jamm '{who}'", says.no_fisher(who))
    }

    expect_refused("account Ndar Ibou", says.no_fisher("Ibou"))
    expect_refused("account Jam Ibou", says.no_boat("Jam"))
  })
}

test "an advance opens an account, and is no cost or loss" with scenarios {
  with_tool(() => {
    _ = output_of(agree())
    _ = output_of(plain_trip(2, "--crew Moussa,Ibou"))
    _ = output_of("advance Jamm Samba 700 --date 2026-02-01")
    expect output_of("advance Jamm IBOU 5000 --date 2026-03-04") == """
      Sheet 4: Jamm, advance of 2026-03-04
      Advanced to Ibou ............................... 5 000 F

      Open accounts
        Ibou has to repay ............................ 5 000 F

      Jamm, all trips together
        Losses carried forward ........................... 0 F
        Expected from buyers ............................. 0 F
        Remainders in the box ............................ 0 F
        Advances to be repaid ........................ 5 700 F

      """
    expect output_of("status").starts_with("""
      Jamm: 1 trip

      Open accounts
        Ibou has to repay ............................ 5 000 F
        Samba has to repay ............................. 700 F

      Jamm, all trips together
      """)
    expect output_of("account Jamm Samba").ends_with("""
      Advanced to Samba ................................ 700 F
        Repaid from shares ............................... 0 F
        Repaid in cash ................................... 0 F
        Still to repay ................................. 700 F

      """)
  })
}

test "an advance is more than nothing, and counts toward the boat's amounts" with scenarios {
  with_tool(() => {
    _ = output_of(agree())
    expect_refused("advance Jamm Ibou 0", says.empty_transfer)
    _ = output_of(plain_trip(2, "--crew Ibou --cash Fatou=1"))
    _ = output_of("advance Jamm Pape {Int.max_value() - 1}")
    for command in ["advance Jamm Ibou 1", "trip Jamm --crew Ibou --fuel 1 --food 0"] {
      expect_refused(command, says.too_much_money)
    }
  })
}

test "an advance's name has to pass for a crew member's" with scenarios {
  with_tool(() => {
    scenarios.write_file("catch.book", golden.with_twins)
    for who in ["Pape 0.5", "Ibou 2", "Ibou:2", "Ibou,Pape", "Ibou;Pape", "2", "Ibou\u{200b}"] {
      expect run_command("advance Jamm '{who}' 5").exit_code == 2
    }

    expect_refused("advance Jamm Ibou\u{fe0f} 5", says.invisible_character("Ibou"))

    // Twins that the book already has can borrow, and a buyer is no fisher's twin.
    for who in ["Sérigne", "Serigne", "Àwa"] { _ = output_of("advance Jamm {who} 5") }
  })
}

test "advances and crews are checked against each other for twins" with scenarios {
  with_tool(() => {
    _ = output_of(agree())
    _ = output_of(plain_trip(2, "--crew Sérigne"))
    expect_refused("advance Jamm Serigne 5", says.twins("Serigne", "Sérigne"))

    _ = output_of("advance Jamm Ndèye 5")
    expect_refused("advance Jamm Ndeye 5 --dry-run", says.twins("Ndeye", "Ndèye"))
    expect_refused(plain_trip(3, "--crew Ndeye"), says.twins("Ndeye", "Ndèye"))

    _ = output_of("cancel Jamm 3")
    _ = output_of(plain_trip(3, "--crew Ndeye"))
  })
}

test "a fisher's own sheet or an upkeep is listed, reprinted and canceled like a payment"
    with scenarios {
  (command, described) = each(
    ("advance Jamm Ibou 5000", "advance of 2026-03-04, 5 000 F to Ibou"),
    ("repay Jamm Ibou 5000", "repayment of 2026-03-04, 5 000 F from Ibou"),
    ("hand-over Jamm Pape 5000", "handover of 2026-03-04, 5 000 F to Pape"),
    ("upkeep Jamm", "upkeep of 2026-03-04"),
  )
  with_tool(() => {
    enter_open_accounts()
    questions: List<Text> = ["status", "account Jamm Ibou", "account Jamm Pape"]
    before = questions.map(question => output_of(question))
    printed = output_of("{command} --date 2026-03-04")
    expect output_of("history").ends_with("Sheet 8: Jamm, {described}\n")
    undoing = if command.starts_with("repay") {
      says.goes_back(5000, "Ibou")
    } else {
      says.comes_back
    }

    expect output_of("cancel Jamm 8").contains("That was the {described}.\n{undoing}\n")
    expect output_of("sheet 8") == "CANCELED by sheet 9.\n\n{printed}"
    expect questions.map(question => output_of(question)) == before
  })
}

test "canceling a repayment gives the fisher his cash back" with scenarios {
  with_tool(() => {
    _ = output_of(agree())
    _ = output_of("advance Jamm Ibou 8000 --date 2026-03-04")
    _ = output_of("repay Jamm IBOU 5000 --date 2026-03-05")
    trial = output_of("cancel Jamm 3 --dry-run")
    canceled = output_of("cancel Jamm 3")
    expect canceled == """
      Sheet 4: Jamm, cancellation of sheet 3
      That was the repayment of 2026-03-05, 5 000 F from IBOU.
      The 5 000 F has to go back to IBOU.

      Jamm, all trips together
        Losses carried forward ........................... 0 F
        Expected from buyers ............................. 0 F
        Remainders in the box ............................ 0 F
        Advances to be repaid ........................ 8 000 F

      """
    expect trial.ends_with(canceled) and output_of("sheet 4") == canceled
  })
}

test "a share repays advances up to its portion, or what's owed to the franc" with scenarios {
  with_tool(() => {
    _ = output_of(agree(coin: "100"))
    _ = output_of("advance Jamm Pape 123 --date 2026-03-02")
    _ = output_of("advance Jamm Ibou 5000 --date 2026-03-02")
    expect output_of(plain_trip(2, "--crew IBOU,Moussa,Pape --cash Fatou=2100")).contains("""
        Remainder, kept in the box ....................... 0 F

      Shares of Ibou ................................... 700 F
        To repay advances .............................. 300 F
        Held in the box .................................. 0 F
        Handed over .................................... 400 F

      Shares of Pape ................................... 700 F
        To repay advances .............................. 123 F
        Held in the box .................................. 0 F
        Handed over .................................... 577 F

      Repaid to the owner .............................. 423 F

      Jamm, all trips together
      """)
  })
}

fn repaid_by(command: Str) -> Int {
  rows_of(output_of(command)).sum(row => if row.0 == "Repaid to the owner" { row.1 } else { 0 })
}

test "a sheet only repays advances up to its own day, oldest first" with scenarios {
  with_tool(() => {
    _ = output_of(agree())
    _ = output_of("advance Jamm Ibou 1000 --date 2026-03-08")
    _ = output_of("advance Jamm Ibou 300 --date 2026-03-04")
    expect repaid_by(plain_trip(3, "--crew Ibou --cash Fatou=9000 --credit Awa=9000")) == 0
    expect repaid_by("pay Jamm Awa 400 --date 2026-03-09") == 200
    expect repaid_by(plain_trip(4, "--crew Ibou --cash Fatou=9000")) == 100
    expect repaid_by("pay Jamm Awa 4000 --date 2026-03-07") == 0
    expect repaid_by("pay Jamm Awa 4000 --date 2026-03-08") == 1000
  })
}

test "a new agreement can't change what advances take by leaving it out" with scenarios {
  with_tool(() => {
    _ = output_of(agree(advances: "10%"))
    _ = output_of("advance Jamm Ibou 15000 --date 2026-03-01")
    date = each("2026-03-01", "2026-03-02")
    left_out = agree(date: date, recovery: "30%")
    expect_refused("{left_out} {each("", "--dry-run")}", says.asks_for_advances("10%"))

    _ = output_of(agree(date: date, recovery: "30%", advances: "10%"))
    expect repaid_by(plain_trip(3, "--crew Ibou --cash Fatou=20000")) == 2000
  })
}

test "an agreement can leave out --advances only after a half, however that's written"
    with scenarios {
  with_tool(() => {
    _ = output_of(agree(advances: "10%"))
    _ = output_of(agree(advances: each("1/2", "2/4", "50%", "50.0%", "500/1000")))
    for _ in 0..2 { expect not output_of(agree()).contains("Advances") }

    for number in [4, 3, 2] { _ = output_of("cancel Jamm {number}") }
    expect_refused(agree(), says.asks_for_advances("10%"))
    for portion in ["0%", "49.9%", "50.1%", "1/3", "499/999", "100%"] {
      _ = output_of(agree(advances: portion))
      expect_refused(agree(), says.asks_for_advances(portion))
    }
  })
}

// Pape is named first, though his only share comes after Ibou's.
test "a payment's blocks add up its trips, each by its own agreement" with scenarios {
  with_tool(() => {
    _ = output_of(agree(advances: "0%"))
    for who in ["Ibou", "Pape"] { _ = output_of("advance Jamm {who} 9000 --date 2026-03-01") }
    _ = output_of(plain_trip(2, "--crew Pape:0,Ibou --credit Awa=1000"))
    _ = output_of(agree(coin: "50", advances: "1/3"))
    for on in [3, 4] {
      _ = output_of(plain_trip(on, "--crew Ibou,Pape --credit Awa=800"))
    }

    _ = output_of(agree(advances: "100%"))
    expect output_of("pay Jamm Awa 2600").contains("""
      Shares of Pape ................................... 800 F
        To repay advances .............................. 200 F
        Held in the box .................................. 0 F
        Handed over .................................... 600 F

      Shares of Ibou ................................. 1 800 F
        To repay advances .............................. 200 F
      """)
  })
}

test "cash repays no more than is owed for advances up to its day" with scenarios {
  with_tool(() => {
    _ = output_of(agree())
    _ = output_of("advance Jamm Ibou 1000 --date 2026-03-08")
    _ = output_of("advance Jamm Ibou 300 --date 2026-03-04")
    _ = output_of("repay Jamm Ibou 200 --date 2026-03-09")
    expect_refused(
      "repay Jamm Ibou 101 --date 2026-03-07",
      says.more_than_advanced("Ibou", 101, owed: 100, date: "2026-03-07"),
    )

    expect_refused("repay Jamm Ibou 0", says.empty_transfer)
    expect_refused("repay Jamm 'Ibou 2' 5", says.no_fisher("Ibou 2"))
    expect output_of("repay Jamm ibou 1100 --date 2026-03-08") == """
      Sheet 5: Jamm, repayment of 2026-03-08
      Repaid by Ibou ................................. 1 100 F

      Jamm, all trips together
        Losses carried forward ........................... 0 F
        Expected from buyers ............................. 0 F
        Remainders in the box ............................ 0 F

      """
    expect rows_of(output_of("account Jamm Ibou")).has(("Repaid in cash", 1300))
  })
}

test "what's left of an absent fisher's share is held, and never repays an advance" with scenarios {
  with_tool(() => {
    _ = output_of(agree())
    _ = output_of("advance Jamm Ibou 900 --date 2026-03-01")
    landed = output_of(plain_trip(2, "--crew Pape,Ibou,Moussa --cash Fatou=3000 --away ibou,Pape"))
    expect landed.contains("""
      Shares of Pape ................................. 1 000 F
        To repay advances ................................ 0 F
        Held in the box .............................. 1 000 F
        Handed over ...................................... 0 F

      Shares of Ibou ................................. 1 000 F
        To repay advances .............................. 500 F
        Held in the box ................................ 500 F
        Handed over ...................................... 0 F

      Repaid to the owner .............................. 500 F

      """)
    _ = output_of("advance Jamm Pape 70 --date 2026-03-01")
    expect repaid_by(plain_trip(3, "--crew Ibou --cash Fatou=20")) == 10
    expect output_of("status Jamm") == """
      Jamm: 2 trips

      Open accounts
        Held for Ibou .................................. 500 F
        Ibou has to repay .............................. 390 F
        Held for Pape ................................ 1 000 F
        Pape has to repay ............................... 70 F

      Jamm, all trips together
        Losses carried forward ........................... 0 F
        Expected from buyers ............................. 0 F
        Remainders in the box ............................ 0 F
        Held for fishers ............................. 1 500 F
        Advances to be repaid .......................... 460 F

      """
  })
}

test "any of the boat's fishers can be away, even twice or with nothing, and nobody else"
    with scenarios {
  command = each(
    "pay Jamm N’Diaye 8000 --dry-run",
    "trip Jamm --crew Samba --fuel 0 --food 0 --cash Awa=4000 --dry-run",
  )
  with_tool(() => {
    scenarios.write_file("catch.book", golden.with_twins)
    expect output_of("{command} --away Moussa,Sérigne") == output_of(command)

    who = if command.starts_with("pay") { "Pape 0.5" } else { "Samba" }
    once = output_of("{command} --away '{who}'")
    expect rows_of(once).has(("Held for fishers", 4000)) and not once.contains("to the owner")
    expect output_of("{command} --away '{who}, Ibou, {who}' --away '{who}'") == once

    expect_refused("{command} --away Ibou,Awa", says.no_fisher("Awa"))
    expect run_command("{command} --away Ibou,").exit_code == 2
  })
}

test "held money is handed over on any day, to an older book's fisher too" with scenarios {
  with_tool(() => {
    scenarios.write_file("catch.book", golden.with_twins)
    _ = output_of("pay Jamm N’Diaye 8000 --date 2026-03-15 --away 'Pape 0.5'")
    expect_refused(
      "hand-over Jamm 'Pape 0.5' 4001",
      says.more_than_held("Pape 0.5", 4001, held: 4000),
    )

    expect_refused("hand-over Jamm Pape 1", says.more_than_held("Pape", 1, held: 0))
    expect_refused("hand-over Jamm Awa 1", says.no_fisher("Awa"))
    expect_refused("hand-over Jamm 'Pape 0.5' 0", says.empty_transfer)
    expect_refused(
      "repay Jamm 'Pape 0.5' 1 --date 2026-03-15",
      says.more_than_advanced("Pape 0.5", 1, owed: 0, date: "2026-03-15"),
    )

    expect output_of("hand-over Jamm 'pape 0.5' 4000 --date 2020-01-01").starts_with("""
      Sheet 9: Jamm, handover of 2020-01-01
      Handed over to Pape 0.5 ........................ 4 000 F

      Jamm, all trips together
      """)
    expect rows_of(output_of("account Jamm 'Pape 0.5'")).has(("Handed over", 4000))
  })
}

test "an older book goes on with advances, absences and a handover" with scenarios {
  with_tool(() => {
    scenarios.write_file("catch.book", golden.before_accounts)
    command = agree(date: "2026-03-03", net: "1/3", engine: "1part", coin: "25", advances: "25%")
    expect output_of(command) == """
      Sheet 3: Jamm, agreement from 2026-03-03

      First the catch pays
        Of the fuel ..................................... 100%
        Of the food ..................................... 100%
        Of other costs .................................. 100%

      Of what's left
        Old losses take at most .......................... 25%

      The rest is shared
        The net, off the top ............................. 1/3
        The canoe, off the top ............................ 0%
        The engine, beside the crew ................... 1 part
        The crew .............................. by their parts
        Shares are paid in steps of ..................... 25 F
        Advances take at most ............................ 25%

      """
    expect output_of("advance Jamm Ibou 5000 --date 2026-03-04") == """
      Sheet 4: Jamm, advance of 2026-03-04
      Advanced to Ibou ............................... 5 000 F

      Open accounts
        Ibou has to repay ............................ 5 000 F

      Jamm, all trips together
        Losses carried forward ........................... 0 F
        Expected from buyers ........................ 20 500 F
        Remainders in the box ............................ 0 F
        Advances to be repaid ........................ 5 000 F

      """
    trip = "trip Jamm --date 2026-03-05 --crew Moussa:2,Ibou,Cheikh --fuel 12000 --food 0"
      + " --cash Fatou=50000 --credit Awa=30000 --away Cheikh"
    expect output_of(trip) == """
      Sheet 5: Jamm, trip of 2026-03-05
      Aboard: Moussa, Ibou, Cheikh

      Sales
        Fatou paid .................................. 50 000 F
        Awa will pay later .......................... 30 000 F

      Costs for the catch to pay
        Fuel ........................................ 12 000 F
        Food ............................................. 0 F

      Cash received ................................. 50 000 F
        To this trip's costs ........................ 12 000 F
        To shares ................................... 38 000 F

      Shared out .................................... 38 000 F
        The net, 1/3 ................................ 12 650 F
        The engine, 1 part ........................... 5 050 F
        Moussa, 2 parts ............................. 10 125 F
        Ibou, 1 part ................................. 5 050 F
        Cheikh, 1 part ............................... 5 050 F
        Remainder, kept in the box ...................... 75 F

      Still open on this trip
        Awa owes .................................... 30 000 F

      Shares of Ibou ................................. 5 050 F
        To repay advances ............................ 1 250 F
        Held in the box .................................. 0 F
        Handed over .................................. 3 800 F

      Shares of Cheikh ............................... 5 050 F
        To repay advances ................................ 0 F
        Held in the box .............................. 5 050 F
        Handed over ...................................... 0 F

      Repaid to the owner ............................ 1 250 F

      Jamm, all trips together
        Losses carried forward ........................... 0 F
        Expected from buyers ........................ 50 500 F
        Remainders in the box ........................... 75 F
        Held for fishers ............................. 5 050 F
        Advances to be repaid ........................ 3 750 F

      """
    expect output_of("pay Jamm Awa 50500 --date 2026-03-10 --away Pape,Ibou") == """
      Sheet 6: Jamm, payment of 2026-03-10
      Awa paid ...................................... 50 500 F

      For the trip of 2026-03-02, sheet 2
      Aboard: Moussa, Ibou, Pape

      Cash received ................................. 20 500 F
        To this trip's costs ............................. 0 F
        To shares ................................... 20 500 F

      Shared out .................................... 20 500 F
        The net, 1/3 ................................. 6 800 F
        The engine, 1 part ........................... 2 700 F
        Moussa, 2 parts .............................. 5 400 F
        Ibou, 1 part ................................. 2 700 F
        Pape, 1 part ................................. 2 700 F
        Remainder, kept in the box ..................... 200 F

      For the trip of 2026-03-05, sheet 5
      Aboard: Moussa, Ibou, Cheikh

      Cash received ................................. 30 000 F
        To this trip's costs ............................. 0 F
        To shares ................................... 30 000 F

      Remainder from before ............................. 75 F
      Shared out .................................... 30 075 F
        The net, 1/3 ................................ 10 000 F
        The engine, 1 part ........................... 4 000 F
        Moussa, 2 parts .............................. 8 000 F
        Ibou, 1 part ................................. 4 000 F
        Cheikh, 1 part ............................... 4 000 F
        Remainder, kept in the box ...................... 75 F

      Shares of Ibou ................................. 6 700 F
        To repay advances ............................ 2 300 F
        Held in the box .............................. 4 400 F
        Handed over ...................................... 0 F

      Shares of Pape ................................. 2 700 F
        To repay advances ................................ 0 F
        Held in the box .............................. 2 700 F
        Handed over ...................................... 0 F

      Repaid to the owner ............................ 2 300 F

      Jamm, all trips together
        Losses carried forward ........................... 0 F
        Expected from buyers ............................. 0 F
        Remainders in the box .......................... 275 F
        Held for fishers ............................ 12 150 F
        Advances to be repaid ........................ 1 450 F

      """
    expect output_of("hand-over Jamm Ibou 3000 --date 2026-03-12") == """
      Sheet 7: Jamm, handover of 2026-03-12
      Handed over to Ibou ............................ 3 000 F

      Open accounts
        Held for Ibou ................................ 1 400 F
        Ibou has to repay ............................ 1 450 F

      Jamm, all trips together
        Losses carried forward ........................... 0 F
        Expected from buyers ............................. 0 F
        Remainders in the box .......................... 275 F
        Held for fishers ............................. 9 150 F
        Advances to be repaid ........................ 1 450 F

      """
    expect_refused(
      "repay Jamm Ibou 1451 --date 2026-03-12",
      says.more_than_advanced("Ibou", 1451, owed: 1450, date: "2026-03-12"),
    )

    expect output_of("account Jamm ibou") == """
      Jamm: the account of Ibou

      Shares of Ibou ................................ 13 750 F
        To repay advances ............................ 3 550 F
        Held in the box .............................. 1 400 F
        Handed over .................................. 8 800 F

      Advanced to Ibou ............................... 5 000 F
        Repaid from shares ........................... 3 550 F
        Repaid in cash ................................... 0 F
        Still to repay ............................... 1 450 F

      """
    expect output_of("status Jamm") == """
      Jamm: 2 trips

      Open accounts
        Held for Ibou ................................ 1 400 F
        Ibou has to repay ............................ 1 450 F
        Held for Pape ................................ 2 700 F
        Held for Cheikh .............................. 5 050 F

      Jamm, all trips together
        Losses carried forward ........................... 0 F
        Expected from buyers ............................. 0 F
        Remainders in the box .......................... 275 F
        Held for fishers ............................. 9 150 F
        Advances to be repaid ........................ 1 450 F

      """
  })
}

test "upkeep needs a boat, and remainders from its day or before" with scenarios {
  with_tool(() => {
    _ = output_of(agree())
    expect_refused("upkeep Ndar", says.no_boat("Ndar"))
    expect_refused("upkeep Jamm --date 2026-03-02", says.no_remainders("2026-03-02"))

    _ = output_of(plain_trip(3, "--crew Ibou,Pape --cash Fatou=101"))
    expect_refused("upkeep Jamm --date 2026-03-02 --dry-run", says.no_remainders("2026-03-02"))
    expect rows_of(output_of("upkeep Jamm --date 2026-03-03")) == [
      ("Remainders spent on upkeep", 1),
      ("Losses carried forward", 0),
      ("Expected from buyers", 0),
      ("Remainders in the box", 0),
      ("Spent on upkeep", 1),
    ]
    expect_refused("upkeep Jamm --date 2026-03-03", says.no_remainders("2026-03-03"))
  })
}

test "upkeep leaves a remainder that late money could turn into shares" with scenarios {
  is_written_off = each(false, true)
  with_tool(() => {
    _ = output_of(agree(coin: "100"))
    _ = output_of(plain_trip(2, "--crew Moussa,Ibou,Pape --cash Fatou=250 --credit Awa=60"))
    _ = output_of(plain_trip(2, "--crew Samba --cash Fatou=130"))
    if is_written_off { _ = output_of("write-off Jamm Awa --trip 2") }

    upkeep = "upkeep Jamm --date 2026-03-03"
    spent = rows_of(output_of(upkeep))
    expect spent[0] == ("Remainders spent on upkeep", 30)
    expect spent.has(("Remainders in the box", 250))
    expect_refused(upkeep, says.remainders_wait("2026-03-03", kept: 250))

    paid = rows_of(output_of("pay Jamm Awa 60 --trip 2 --date 2026-03-09"))
    expect paid.has(("Remainder from before", 250))
    for who in ["Moussa", "Ibou", "Pape"] { expect paid.has(("{who}, 1 part", 100)) }

    // It goes by the remainders as they stand, though the payment is from after its day.
    expect rows_of(output_of(upkeep))[0] == ("Remainders spent on upkeep", 10)
  })
}

test "an older book goes on with upkeep, a cancellation and a trip that's entered late"
    with scenarios {
  with_tool(() => {
    scenarios.write_file("catch.book", golden.before_upkeep)
    first = output_of("upkeep Jamm --date 2026-03-06")
    expect first == """
      Sheet 9: Jamm, upkeep of 2026-03-06
      Remainders spent on upkeep ....................... 500 F

      Jamm, all trips together
        Losses carried forward ...................... 15 000 F
        Expected from buyers ............................. 0 F
        Remainders in the box .......................... 200 F
        Spent on upkeep ................................ 500 F
        Held for fishers ............................ 11 100 F

      """
    expect_refused("upkeep Jamm --date 2026-03-07", says.no_remainders("2026-03-07"))
    expect output_of("upkeep jamm --date 2026-03-08") == """
      Sheet 10: Jamm, upkeep of 2026-03-08
      Remainders spent on upkeep ....................... 200 F

      Jamm, all trips together
        Losses carried forward ...................... 15 000 F
        Expected from buyers ............................. 0 F
        Remainders in the box ............................ 0 F
        Spent on upkeep ................................ 700 F
        Held for fishers ............................ 11 100 F

      """
    expect output_of("cancel Jamm 10") == """
      Sheet 11: Jamm, cancellation of sheet 10
      That was the upkeep of 2026-03-08.
      Any money that was handed out by it has to come back.

      Jamm, all trips together
        Losses carried forward ...................... 15 000 F
        Expected from buyers ............................. 0 F
        Remainders in the box .......................... 200 F
        Spent on upkeep ................................ 500 F
        Held for fishers ............................ 11 100 F

      """
    late_trip = "trip Jamm --date 2026-03-03 --crew Moussa:2,Ibou,Cheikh"
      + " --fuel 10000 --food 0 --cash Fatou=20000"
    expect output_of(late_trip) == """
      Sheet 12: Jamm, trip of 2026-03-03
      Aboard: Moussa, Ibou, Cheikh

      Sales
        Fatou paid .................................. 20 000 F

      Costs for the catch to pay
        Fuel ........................................ 10 000 F
        Food ............................................. 0 F

      Cash received ................................. 20 000 F
        To this trip's costs ........................ 10 000 F
        To shares ................................... 10 000 F

      Shared out .................................... 10 000 F
        The net, 1/3 ................................. 3 300 F
        The engine, 1 part ........................... 1 100 F
        The canoe, 1 part ............................ 1 100 F
        Moussa, 2 parts .............................. 2 200 F
        Ibou, 1 part ................................. 1 100 F
        Cheikh, 1 part ............................... 1 100 F
        Remainder, kept in the box ..................... 100 F

      Jamm, all trips together
        Losses carried forward ...................... 15 000 F
        Expected from buyers ............................. 0 F
        Remainders in the box .......................... 300 F
        Spent on upkeep ................................ 500 F
        Held for fishers ............................ 11 100 F

      """
    expect output_of("sheet 9") == first
    expect output_of("upkeep Jamm --date 2026-03-10 --dry-run") == """
      TRIAL ONLY: nothing was saved.

      Sheet 13: Jamm, upkeep of 2026-03-10
      Remainders spent on upkeep ....................... 300 F

      Jamm, all trips together
        Losses carried forward ...................... 15 000 F
        Expected from buyers ............................. 0 F
        Remainders in the box ............................ 0 F
        Spent on upkeep ................................ 800 F
        Held for fishers ............................ 11 100 F

      """
    expect output_of("status") == """
      Jamm: 5 trips

      Trip of 2026-03-09, sheet 6
        Loss carried forward ........................ 15 000 F

      Open accounts
        Held for Pape ............................... 11 100 F

      Jamm, all trips together
        Losses carried forward ...................... 15 000 F
        Expected from buyers ............................. 0 F
        Remainders in the box .......................... 300 F
        Spent on upkeep ................................ 500 F
        Held for fishers ............................ 11 100 F

      Ndar: 1 trip

      Ndar, all trips together
        Losses carried forward ........................... 0 F
        Expected from buyers ............................. 0 F
        Remainders in the box ........................... 25 F

      """
  })
}

test "an older book goes on with a refund, both warnings and a refused agreement" with scenarios {
  with_tool(() => {
    scenarios.write_file("catch.book", golden.before_warnings)
    canceled = output_of("cancel Jamm 7")
    expect canceled == """
      Sheet 8: Jamm, cancellation of sheet 7
      That was the repayment of 2026-03-05, 5 000 F from Ibou.
      The 5 000 F has to go back to Ibou.

      Jamm, all trips together
        Losses carried forward ........................... 0 F
        Expected from buyers ......................... 9 000 F
        Remainders in the box ............................ 0 F
        Advances to be repaid ........................ 8 000 F

      """
    paid = warned_output_of("pay Jamm Awa 4000 --date 2026-03-06", says.still_owes("Awa", 6000))
    expect paid == """
      Sheet 9: Jamm, payment of 2026-03-06
      Awa paid ....................................... 4 000 F

      For the trip of 2026-03-04, sheet 4
      Aboard: Pape

      Cash received .................................. 4 000 F
        To this trip's costs ............................. 0 F
        To shares .................................... 4 000 F

      Shared out ..................................... 4 000 F
        Pape, 1 part ................................. 4 000 F
        Remainder, kept in the box ....................... 0 F

      Still open on this trip
        Awa owes ..................................... 5 000 F

      Jamm, all trips together
        Losses carried forward ........................... 0 F
        Expected from buyers ......................... 5 000 F
        Remainders in the box ............................ 0 F
        Advances to be repaid ........................ 8 000 F

      """
    expect_refused(
      agree(date: "2026-04-12", net: "20%", recovery: "30%"),
      says.asks_for_advances("10%"),
    )

    warning = says.takes_over(5, "2026-12-04")
    printed = warned_output_of(
      agree(date: "2026-04-12", net: "20%", recovery: "30%", advances: "50%"),
      warning,
    )
    expect printed == """
      Sheet 10: Jamm, agreement from 2026-04-12

      First the catch pays
        Of the fuel ..................................... 100%
        Of the food ..................................... 100%
        Of other costs .................................. 100%

      Of what's left
        Old losses take at most .......................... 30%

      The rest is shared
        The net, off the top ............................. 20%
        The engine, off the top ........................... 0%
        The canoe, off the top ............................ 0%
        The crew .............................. by their parts
        Shares are paid in steps of ...................... 1 F
        Advances take at most ............................ 50%

      """
    trial = warned_output_of("{agree(date: "2026-05-01", net: "20%")} --dry-run", warning)
    expect trial == """
      TRIAL ONLY: nothing was saved.

      Sheet 11: Jamm, agreement from 2026-05-01

      First the catch pays
        Of the fuel ..................................... 100%
        Of the food ..................................... 100%
        Of other costs .................................. 100%

      Of what's left
        Old losses take at most .......................... 25%

      The rest is shared
        The net, off the top ............................. 20%
        The engine, off the top ........................... 0%
        The canoe, off the top ............................ 0%
        The crew .............................. by their parts
        Shares are paid in steps of ...................... 1 F

      """
    expect output_of("sheet 8") == canceled
  })
}

test "a book goes on with a write-off, a good trip and a repayment" with scenarios {
  with_tool(() => {
    scenarios.write_file("catch.book", golden.with_loss_debt_and_advance)
    expect output_of("write-off Jamm awa --trip 2 --date 2026-03-04") == """
      Sheet 4: Jamm, write-off of 2026-03-04
      No longer expected from Awa ................... 10 000 F
      For the trip of 2026-03-02, sheet 2

      Still open on this trip
        Loss carried forward ........................ 16 000 F
        Awa owes, written off ....................... 10 000 F

      Jamm, all trips together
        Losses carried forward ...................... 16 000 F
        Expected from buyers ............................. 0 F
        Remainders in the box ............................ 0 F
        Advances to be repaid ........................ 5 000 F

      """
    trip = "trip Jamm --date 2026-03-05 --crew Moussa:2,Ibou,Pape:0.5 --fuel 10000 --food 3001"
      + " --cost Ice=1500 --cash Fatou=53010"
    expect output_of(trip) == """
      Sheet 5: Jamm, trip of 2026-03-05
      Aboard: Moussa, Ibou, Pape

      Sales
        Fatou paid .................................. 53 010 F

      Costs for the catch to pay
        Fuel ........................................ 10 000 F
        Food, 50% of 3 001 F ......................... 1 500 F
        Ice .......................................... 1 500 F

      Cash received ................................. 53 010 F
        To this trip's costs ........................ 13 000 F
        To the loss of 2026-03-02, sheet 2 .......... 10 002 F
        To shares ................................... 30 008 F
      Old losses could take up to 25% of 40 010 F.

      Shared out .................................... 30 008 F
        The net, 20% ................................. 6 000 F
        The engine, 1 part ........................... 5 325 F
        Moussa, 2 parts ............................. 10 650 F
        Ibou, 1 part ................................. 5 325 F
        Pape, 0.5 parts .............................. 2 650 F
        Remainder, kept in the box ...................... 58 F

      Shares of Ibou ................................. 5 325 F
        To repay advances .............................. 525 F
        Held in the box .................................. 0 F
        Handed over .................................. 4 800 F

      Repaid to the owner .............................. 525 F

      Jamm, all trips together
        Losses carried forward ....................... 5 998 F
        Expected from buyers ............................. 0 F
        Remainders in the box ........................... 58 F
        Advances to be repaid ........................ 4 475 F

      """
    expect output_of("repay Jamm ibou 1000 --date 2026-03-06") == """
      Sheet 6: Jamm, repayment of 2026-03-06
      Repaid by Ibou ................................. 1 000 F

      Open accounts
        Ibou has to repay ............................ 3 475 F

      Jamm, all trips together
        Losses carried forward ....................... 5 998 F
        Expected from buyers ............................. 0 F
        Remainders in the box ........................... 58 F
        Advances to be repaid ........................ 3 475 F

      """
    expect_refused("cancel Jamm 5", says.not_the_latest(6))

    // This also leaves nothing for the crew.
    expect_refused(
      agree(date: "2026-03-07", net: "50%", engine: "25%", canoe: "25%"),
      says.asks_for_advances("10%"),
    )

    // This also has a twin of Pape.
    expect_refused(
      plain_trip(7, "--crew Moussa,Pàpe --cash Fatou=1000 --away Samba"),
      says.no_fisher("Samba"),
    )

    expect output_of("history JAMM") == """
      Sheet 1: Jamm, agreement from 2026-03-01
      Sheet 2: Jamm, trip of 2026-03-02, with 2 aboard
      Sheet 3: Jamm, advance of 2026-03-03, 5 000 F to Ibou
      Sheet 4: Jamm, write-off of 2026-03-04, awa's debt for sheet 2
      Sheet 5: Jamm, trip of 2026-03-05, with 3 aboard
      Sheet 6: Jamm, repayment of 2026-03-06, 1 000 F from ibou

      """
  })
}

test "a book with a line missing is damaged" with scenarios {
  lines = golden.with_loss_debt_and_advance.utf8_lossy().lines().map(line => "{line}\n")
  with_tool(() => {
    scenarios.write_file("catch.book", lines[0] + lines[2])
    expect_refused("status", says.damaged(2, "it's numbered 3"), exit_code: 3)
  })
}

// Each of these has two things wrong. The first is the one that's reported.
test "an entry that breaks two rules is always refused for the same one" with scenarios {
  (command, message) = each(
    // The gear takes everything, and the boat is a twin.
    (agree(boat: "Jàmm", date: none, net: "100%", recovery: "0%"), says.nothing_for_the_crew),
    // The amount is nothing, and the fisher is a twin.
    ("advance Jamm Ìbou 0", says.empty_transfer),
    // The buyer owes nothing, and it's dated before its trip.
    ("write-off Jamm Fatou --trip 2 --date 2026-03-01", says.nothing_to_write_off("Fatou", 2)),
    // A buyer has an invisible character, and a fisher is a twin.
    (plain_trip(3, "--crew Ìbou --cash \u{feff}Awa=5"), says.invisible_character("Awa")),
    // A fisher is a twin, and so is a buyer.
    (plain_trip(3, "--cash Àwa=5 --crew Ìbou"), says.twins("Ìbou", "Ibou")),
  )
  with_tool(() => {
    scenarios.write_file("catch.book", golden.with_loss_debt_and_advance)
    expect_refused(command, message)
  })
}

fn away_option(away: [Name]) -> Text {
  if away.is_empty() { "" } else { " --away {away.map(name => "{name}").join(",")}" }
}

// What the bookkeeper would type to enter an action.
fn command_for(boat: Str, action: Action) -> Text {
  match action {
    :agreement(dated) => {
      terms = dated.agreement
      advances = terms.advances.map(portion => "{portion}")
      agree(
        boat,
        date: "{dated.date}",
        net: "{terms.net}",
        engine: "{terms.engine}",
        canoe: "{terms.canoe}",
        recovery: "{terms.recovery}",
        fuel: "{terms.fuel}",
        food: "{terms.food}",
        coin: "{terms.coin}",
        advances: advances,
      )
    }
    :trip(landing) => {
      var command = "trip {boat} --date {landing.date} --fuel {landing.fuel} --food {landing.food}"
      for hand in landing.crew { command.add(" --crew {hand.name}:{hand.parts}") }
      for cost in landing.other_costs { command.add(" --cost {cost.name}={cost.amount}") }
      for sale in landing.cash { command.add(" --cash {sale.name}={sale.amount}") }
      for sale in landing.credit { command.add(" --credit {sale.name}={sale.amount}") }
      command + away_option(landing.away)
    }
    :payment(payment) => {
      which = if payment.trip is some(number) { " --trip={number}" } else { "" }
      "pay {boat} {payment.buyer} {payment.amount} --date {payment.date}{which}"
        + away_option(payment.away)
    }
    :write_off(asked) => "write-off {boat} {asked.buyer} --trip={asked.trip} --date {asked.date}"
    :advance(cash) => "advance {boat} {cash.fisher} {cash.amount} --date {cash.date}"
    :repayment(cash) => "repay {boat} {cash.fisher} {cash.amount} --date {cash.date}"
    :handover(cash) => "hand-over {boat} {cash.fisher} {cash.amount} --date {cash.date}"
    :upkeep(upkeep) => "upkeep {boat} --date {upkeep.date}"
    :cancel(number) => "cancel {boat} {number}"
  }
}

test "a season that's typed as commands matches the model" (seed: u64) with scenarios {
  with_tool(() => {
    var cooperative = Cooperative()
    for (hull, step) in long_season(seed) {
      (action, expected) = cooperative.take_step(hull, step)
      before = read_file("catch.book")
      result = run_command(command_for(hull.name, action))
      if expected is some(rows) {
        expect result.exit_code == 0 and rows_of(result.stdout) == rows
        warning = cooperative.warning(hull, step).map(words => "catchshare: warning: {words}\n")
        expect result.stderr == (warning else "")
      } else {
        expect result.exit_code == 1 and result.stdout == "" and read_file("catch.book") == before
        expect not result.stderr.contains("warning")
      }
    }

    expected = Hull.all.flat_map(hull => cooperative.status(hull) else [])
    expect rows_of(output_of("status")) == expected
  })
}

// Every kind of command that writes, and one that reads. Each can follow `enter_open_accounts`.
table Sample | arguments: Str {
  agree      | agree(boat: "Ndar", engine: "1part", canoe: "1part", recovery: "10%")
  trip       | "trip Jamm --date 2020-03-05 --crew Ibou --fuel 100 --food 0 --cash Fatou=5000"
  pay        | "pay Jamm Awa 100000 --date 2020-03-09"
  write_off  | "write-off Jamm Awa --trip 5 --date 2020-03-09"
  advance    | "advance Jamm Ibou 5000 --date 2020-03-05"
  repay      | "repay Jamm Ibou 4000 --date 2020-03-09"
  hand_over  | "hand-over Jamm Pape 4000 --date 2020-03-09"
  upkeep     | "upkeep Jamm --date 2020-03-09"
  cancel     | "cancel Jamm 7"
  status     | "status"
}

test "a dry run of any command prints its real sheet, and leaves the book alone" with scenarios {
  sample = each(Sample.all.filter(command => command != :status))
  with_tool(() => {
    enter_open_accounts()
    before = read_file("catch.book")
    trial = output_of("{sample.arguments} --dry-run")
    expect read_file("catch.book") == before
    expect trial == "TRIAL ONLY: nothing was saved.\n\n{output_of(sample.arguments)}"
  })
}

test "every command uses the book that --book names, and only agree starts one" with scenarios {
  others: List<Text> = ["history", "sheet 3", "account Jamm Ibou"]
  command =
    each(Sample.all.filter(sample => sample != :agree).map(sample => "{sample.arguments}") + others)
  with_tool(() => {
    enter_open_accounts()
    elsewhere = "{command} --book other.book"
    expect_refused(elsewhere, says.no_book("other.book"), exit_code: 3)
    expect read_file("other.book") is none

    scenarios.write_file("other.book", read_file("catch.book") else panic("the week was saved"))
    expect output_of(elsewhere) == output_of(command)
    expect read_file("other.book") == read_file("catch.book")
  })
}

test "two commands at once act as if one ran after the other" with scenarios {
  set_time_limit(120s)
  (first, second) = (
    each(Sample.all),
    each(Sample.pay, Sample.repay, Sample.hand_over, Sample.upkeep, Sample.cancel),
  )
  with_tool(() => {
    enter_open_accounts()
    scenarios.check_concurrent(first.arguments, second.arguments, reads: ["history", "status"])
  })
}

test "whatever fails, a payment is wholly in the book or not at all" with scenarios {
  with_tool(() => {
    enter_first_week()
    scenarios.check_all_or_nothing(Sample.pay.arguments, reads: ["history", "status"])
  })
}

test "whatever fails, a new book is whole or missing" with scenarios {
  with_tool(() => scenarios.check_all_or_nothing(first_agreement, reads: ["history"]))
}

test "no sheet is printed for an entry that couldn't be saved" with scenarios {
  with_tool(() => {
    enter_first_week()
    before = read_file("catch.book")
    scenarios.main_host().edit_disk(disk => { disk.free_bytes = 0 })
    result = run_command(Sample.pay.arguments)
    expect result.exit_code == 3 and result.stdout == "" and read_file("catch.book") == before
  })
}

test "a sheet that can't be printed is reported as saved" with scenarios {
  with_tool(() => {
    process = scenarios.start_command(first_agreement)
    process.close_output()
    expect process.wait_for_exit(1m) == 4
    expect output_of("history") == "Sheet 1: Jamm, agreement from 2020-03-01\n"
  })
}

test "a reader that goes away ends a listing quietly" with scenarios {
  with_tool(() => {
    _ = output_of(first_agreement)
    process = scenarios.start_command("history")
    process.close_output()
    expect process.wait_for_exit(1m) == 141
  })
}
