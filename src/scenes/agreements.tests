// Entering an agreement, and what it means for the trips that follow.
import server/scenarios { run_command }
import ../main { expect_refused, output_of, warned_output_of, with_tool }
import ../says
import ./commands { agree, first_agreement, plain_trip, repaid_by }

test "an agreement starts the book, and is read back" with scenarios {
  with_tool(() => {
    expect output_of(first_agreement) == """
      Sheet 1: Jamm, agreement from 2020-03-01

      First the catch pays
        Of the fuel ..................................... 100%
        Of the food ..................................... 100%
        Of other costs .................................. 100%

      Of what's left
        Old losses take at most .......................... 25%

      The rest is shared
        The net, off the top ............................. 1/3
        The engine, beside the crew ................... 1 part
        The canoe, beside the crew .................... 1 part
        The crew .............................. by their parts
        Shares are paid in steps of ..................... 25 F

      """
    expect output_of(first_agreement).starts_with("Sheet 2: Jamm")
  })
}

test "an agreement that leaves the crew nothing is refused" with scenarios {
  with_tool(
    () => expect_refused(
      agree(date: none, net: "50%", engine: "1/4", canoe: "1/4", recovery: "0%"),
      says.nothing_for_the_crew,
    )
  )
}

// No two terms are alike here, so that an option that reached the wrong one would show.
test "each term of an agreement is read back, and paid, under its own name" with scenarios {
  with_tool(() => {
    printed = output_of(
      agree(
        date: "2020-03-01",
        net: "10%",
        engine: "3parts",
        canoe: "20%",
        recovery: "30%",
        fuel: "80%",
        food: "50%",
        coin: "5",
      )
    )
    expect printed == """
      Sheet 1: Jamm, agreement from 2020-03-01

      First the catch pays
        Of the fuel ...................................... 80%
        Of the food ...................................... 50%
        Of other costs .................................. 100%

      Of what's left
        Old losses take at most .......................... 30%

      The rest is shared
        The net, off the top ............................. 10%
        The canoe, off the top ........................... 20%
        The engine, beside the crew .................. 3 parts
        The crew .............................. by their parts
        Shares are paid in steps of ...................... 5 F

      """
    landed = output_of("trip Jamm --crew Ibou:4 --fuel 1000 --food 400 --cash Fatou=11001")
    expect landed.contains("""
      Costs for the catch to pay
        Fuel, 80% of 1 000 F ........................... 800 F
        Food, 50% of 400 F ............................. 200 F
      """)
    expect landed.contains("""
      Shared out .................................... 10 001 F
        The net, 10% ................................. 1 000 F
        The engine, 3 parts .......................... 3 000 F
        The canoe, 20% ............................... 2 000 F
        Ibou, 4 parts ................................ 4 000 F
        Remainder, kept in the box ....................... 1 F
      """)
  })
}

test "shares are paid to the franc unless agreed, and a hand with no part is listed"
    with scenarios {
  with_tool(() => {
    _ = output_of(agree(date: none, recovery: "0%"))
    printed = output_of("trip Jamm --crew Ibou,Pape:0 --fuel 0 --food 0 --cash Fatou=101")
    expect printed.contains("""
        Ibou, 1 part ................................... 101 F
        Pape, 0 parts .................................... 0 F
      """)
  })
}

test "an agreement's sheet shows the portion for advances only when it's given" with scenarios {
  with_tool(() => {
    given = output_of(agree(coin: "25", advances: "1/2"))
    expect given.ends_with("25 F\n  Advances take at most ............................ 1/2\n")
    expect output_of("sheet 1") == given
    expect not output_of(agree()).contains("Advances")
    expect run_command(agree(advances: "101%")).exit_code == 2
  })
}

test "an agreement can be dated ahead, and waits for its day" with scenarios {
  with_tool(() => {
    trip = "trip Jamm --crew Ibou --fuel 0 --food 0 --cash Fatou=100"
    expect output_of(agree(date: none, net: "10%"))
      .starts_with("Sheet 1: Jamm, agreement from 2027-03-01\n")
    _ = output_of(agree(date: "2027-03-02", net: "20%"))
    expect output_of(trip).contains("The net, 10%")
    scenarios.wait(24h)
    expect output_of(trip).contains("The net, 20%")
  })
}

test "an agreement says when a mistyped one will take over, and can replace it" with scenarios {
  with_tool(() => {
    _ = output_of(agree(date: "2026-12-04", net: "50%"))
    (meant, warning) = (agree(date: "2026-04-12", net: "20%"), says.takes_over(1, "2026-12-04"))
    trial = warned_output_of("{meant} --dry-run", warning)
    printed = warned_output_of(meant, warning)
    expect trial.ends_with(printed) and output_of("sheet 2") == printed

    trip = "trip Jamm --date 2026-12-05 --crew Ibou --fuel 0 --food 0 --cash Awa=10 --credit Awa=10"
    expect output_of(trip).contains("The net, 50%")
    _ = output_of(agree(date: "2026-12-04", net: "20%"))
    expect output_of(trip).contains("The net, 20%")
    expect output_of("pay Jamm Awa 10").contains("The net, 50%")
  })
}

test "an agreement is told of its boat's next one that stands, and of a day's last" with scenarios {
  with_tool(() => {
    for date in ["2026-05-01", "2026-05-01", "2920-01-01"] { _ = output_of(agree(date: date)) }
    _ = output_of(agree(boat: "Ndar", date: "2026-04-02"))
    _ = warned_output_of(agree(date: "2026-05-01"), says.takes_over(3, "2920-01-01"))
    earlier = "{agree(date: "2026-04-01")} --dry-run"
    _ = warned_output_of(earlier, says.takes_over(5, "2026-05-01"))
    _ = output_of("cancel Jamm 5")
    _ = warned_output_of(earlier, says.takes_over(2, "2026-05-01"))
  })
}

test "a new agreement can't change what advances take by leaving it out" with scenarios {
  with_tool(() => {
    _ = output_of(agree(advances: "10%"))
    _ = output_of("advance Jamm Ibou 15000 --date 2026-03-01")
    date = each("2026-03-01", "2026-03-02")
    left_out = agree(date: date, recovery: "30%")
    expect_refused("{left_out} {each("", "--dry-run")}", says.asks_for_advances("10%"))

    _ = output_of(agree(date: date, recovery: "30%", advances: "10%"))
    expect repaid_by(plain_trip(3, "--crew Ibou --cash Fatou=20000")) == 2000
  })
}

test "an agreement can leave out --advances only after a half, however that's written"
    with scenarios {
  with_tool(() => {
    _ = output_of(agree(advances: "10%"))
    _ = output_of(agree(advances: each("1/2", "2/4", "50%", "50.0%", "500/1000")))
    for _ in 0..2 { expect not output_of(agree()).contains("Advances") }

    for number in [4, 3, 2] { _ = output_of("cancel Jamm {number}") }
    expect_refused(agree(), says.asks_for_advances("10%"))
    for portion in ["0%", "49.9%", "50.1%", "1/3", "499/999", "100%"] {
      _ = output_of(agree(advances: portion))
      expect_refused(agree(), says.asks_for_advances(portion))
    }
  })
}
