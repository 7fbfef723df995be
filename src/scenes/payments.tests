// A buyer's late money, and debts that are written off.
import server/scenarios
import ../main { expect_refused, output_of, warned_output_of, with_tool }
import ../model
import ../says
import ./commands { agree, enter_first_week, plain_trip }

// Awa owes 6 000 F for sheet 2, which is written off on the 10th, and 9 000 F for sheet 3.
fn enter_a_write_off() {
  _ = output_of(agree())
  _ = output_of(plain_trip(2, "--crew Moussa,Ibou --credit Awa=6000"))
  _ = output_of(plain_trip(3, "--crew Pape,Cheikh --credit Awa=9000"))
  _ = output_of("write-off Jamm Awa --trip 2 --date 2026-03-10")
}

test "late money goes to those who were aboard, under the agreement of that day" with scenarios {
  with_tool(() => {
    enter_first_week()
    expect output_of("pay Jamm Awa 100000 --date 2020-03-09") == """
      Sheet 6: Jamm, payment of 2020-03-09
      Awa paid ..................................... 100 000 F

      For the trip of 2020-03-03, sheet 3
      Aboard: Moussa, Ibou, Pape

      Cash received ................................. 90 000 F
        To this trip's costs ............................. 0 F
        To the loss of 2020-03-02, sheet 2 .......... 10 000 F
        To shares ................................... 80 000 F
      Old losses could take up to 25% of 90 000 F.

      Remainder from before ............................ 100 F
      Shared out .................................... 80 100 F
        The net, 1/3 ................................ 26 650 F
        The engine, 1 part ........................... 9 700 F
        The canoe, 1 part ............................ 9 700 F
        Moussa, 2 parts ............................. 19 400 F
        Ibou, 1 part ................................. 9 700 F
        Pape, 0.5 parts .............................. 4 850 F
        Remainder, kept in the box ..................... 100 F

      For the trip of 2020-03-04, sheet 5
      Aboard: Samba

      Cash received ................................. 10 000 F
        To this trip's costs ........................ 10 000 F
        To shares ........................................ 0 F

      Still open on this trip
        Costs waiting for buyers .................... 20 000 F
        Awa owes .................................... 40 000 F

      Jamm, all trips together
        Losses carried forward ........................... 0 F
        Expected from buyers ........................ 40 000 F
        Remainders in the box .......................... 100 F

      """
  })
}

test "a payment that wasn't owed is refused" with scenarios {
  with_tool(() => {
    enter_first_week()
    expect_refused(
      "pay Jamm Awa 140001 --date 2020-03-09",
      says.more_than_owed("Awa", 140_001, owed: 140_000, date: "2020-03-09"),
    )

    expect_refused(
      "pay Jamm Fatou 5 --trip 3 --date 2020-03-09",
      says.more_than_owed("Fatou", 5, owed: 0, date: "2020-03-09", trip: 3),
    )

    expect_refused("pay Jamm Awa 5 --trip 4", says.no_trip(4))
    expect_refused("pay Jamm Awa 0", says.empty_payment)
  })
}

test "a refusal doesn't say that a debt which was paid later was never due" with scenarios {
  with_tool(() => {
    enter_first_week()
    _ = output_of("pay Jamm Awa 140000 --date 2020-03-20")
    expect_refused(
      "pay Jamm Awa 500 --date 2020-03-09",
      says.more_than_owed("Awa", 500, owed: 0, date: "2020-03-09"),
    )
  })
}

// Awa's 90 000 F is from the 3rd, and her 50 000 F, on sheet 5, from the 4th.
test "a refusal says what's still owed, whatever came after the payment's day" (
  on: model.Day,
  paid_later: u16,
  is_written_off: Bool,
  names_the_trip: Bool,
) with scenarios {
  with_tool(() => {
    enter_first_week()
    if paid_later > 0 { _ = output_of("pay Jamm Awa {paid_later} --date 2020-03-20") }
    if is_written_off {
      _ = output_of("write-off Jamm Awa --trip 5 --date 2020-03-20")
    }

    older = if on >= 3 and not names_the_trip { 90_000 - Int(paid_later) } else { 0 }
    newer = if on >= 4 { 50_000 } else { 0 }
    (which, trip) = if names_the_trip { ("--trip 5", some(5)) } else { ("", none) }
    command = "pay Jamm Awa 200000 --date 2020-03-0{on} {which}"
    if is_written_off and on >= 4 and not names_the_trip {
      return expect_refused(command, says.asks_for_the_trip("Awa", 5, "2020-03-0{on}"))
    }

    expect_refused(
      command,
      says.more_than_owed("Awa", 200_000, older + newer, "2020-03-0{on}", trip),
    )
  })
}

test "a write-off turns waiting costs into a loss" with scenarios {
  with_tool(() => {
    enter_first_week()
    expect output_of("write-off Jamm awa --trip 5 --date 2020-04-01") == """
      Sheet 6: Jamm, write-off of 2020-04-01
      No longer expected from Awa ................... 50 000 F
      For the trip of 2020-03-04, sheet 5

      Still open on this trip
        Loss carried forward ........................ 30 000 F
        Awa owes, written off ....................... 50 000 F

      Jamm, all trips together
        Losses carried forward ...................... 40 000 F
        Expected from buyers ........................ 90 000 F
        Remainders in the box .......................... 100 F

      """
    expect_refused("write-off Jamm Awa --trip 5", says.nothing_to_write_off("Awa", 5))
    expect output_of("pay Jamm Awa 50000 --trip 5 --date 2020-05-01").contains("Samba, 1 part")
  })
}

test "a write-off can be dated on its trip's day, and no earlier" with scenarios {
  with_tool(() => {
    enter_first_week()
    expect_refused(
      "write-off Jamm Awa --trip 5 --date 2020-03-03",
      says.before_its_trip("2020-03-04"),
    )

    expect output_of("write-off Jamm Awa --trip 5 --date 2020-03-04").starts_with("Sheet 6")
  })
}

test "a payment from before a write-off is refused, whatever its amount" with scenarios {
  (amount, options) = (each(6000, 0, 1, 9001, 15001), each("", "--dry-run"))
  with_tool(() => {
    enter_a_write_off()
    expect_refused(
      "pay Jamm Awa {amount} --date 2026-03-05 {options}",
      says.asks_for_the_trip("Awa", 2, "2026-03-05"),
    )
  })
}

test "a payment is taken if it names its trip, or is from the write-off's day" with scenarios {
  with_tool(() => {
    enter_a_write_off()
    named = output_of("pay Jamm Awa 2000 --date 2026-03-05 --trip 2")
    expect named.contains("sheet 2\nAboard: Moussa, Ibou\n")
    expect named.contains("  Awa owes, written off ........................ 4 000 F\n")
    later = warned_output_of("pay Jamm Awa 9000 --date 2026-03-10", says.still_owes("Awa", 4000))
    expect later.contains("sheet 3\nAboard: Pape, Cheikh\n") and not later.contains("sheet 2")
  })
}

test "a refused payment is told of the oldest debt that's still owed and written off"
    with scenarios {
  with_tool(() => {
    enter_a_write_off()
    _ = output_of(plain_trip(1, "--crew Samba --credit AWA=500"))
    _ = output_of("write-off Jamm Awa --trip 5 --date 2026-03-09")
    payment = "pay Jamm Awa 100 --date 2026-03-05"
    expect_refused(payment, says.asks_for_the_trip("Awa", 5, "2026-03-05"))

    _ = output_of("cancel Jamm 6")
    expect_refused(payment, says.asks_for_the_trip("Awa", 2, "2026-03-05"))

    _ = output_of("pay Jamm Awa 6000 --trip 2 --date 2026-03-20")
    expect output_of(payment).contains("sheet 5\nAboard: Samba\n")
  })
}

test "a payment that passes over a written-off debt says so, and goes where it did" with scenarios {
  with_tool(() => {
    enter_a_write_off()
    (payment, warning) = ("pay Jamm Awa 6000 --date 2026-03-11", says.still_owes("Awa", 6000))
    trial = warned_output_of("{payment} --dry-run", warning)
    paid = warned_output_of(payment, warning)
    expect paid.contains("sheet 3\nAboard: Pape, Cheikh\n") and not paid.contains("sheet 2")
    expect trial.ends_with(paid) and output_of("sheet 5") == paid

    // Naming any trip gives no warning, and only what's left of the debt is told of.
    _ = output_of("pay Jamm Awa 1000 --trip 3")
    _ = output_of("pay Jamm Awa 5999 --trip 2")
    _ = warned_output_of("pay Jamm AWA 1000", says.still_owes("AWA", 1))
    _ = output_of("pay Jamm Awa 1 --trip 2")
    _ = output_of("pay Jamm Awa 1000")
  })
}
