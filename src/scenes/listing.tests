// The commands that only read the book.
import server/scenarios
import ../main { expect_refused, output_of, with_tool }
import ../says
import ./commands { agree, bad_trip, enter_first_week, first_agreement, good_trip }

test "status lists each boat's open losses and debts" with scenarios {
  with_tool(() => {
    enter_first_week()
    _ = output_of(agree(boat: "Ndar"))
    jamm = """
      Jamm: 3 trips

      Trip of 2020-03-02, sheet 2
        Loss carried forward ........................ 10 000 F

      Trip of 2020-03-03, sheet 3
        Awa owes .................................... 90 000 F

      Trip of 2020-03-04, sheet 5
        Costs waiting for buyers .................... 30 000 F
        Awa owes .................................... 50 000 F

      Jamm, all trips together
        Losses carried forward ...................... 10 000 F
        Expected from buyers ....................... 140 000 F
        Remainders in the box .......................... 100 F

      """
    expect output_of("status jamm") == jamm
    expect output_of("status") == "{jamm}\n{output_of("status Ndar")}"
    expect_refused("status Jam", says.no_boat("Jam"))
  })
}

test "history lists the sheets" with scenarios {
  with_tool(() => {
    for command in [first_agreement, good_trip] { _ = output_of(command) }
    _ = output_of(agree(boat: "Ndar"))
    _ = output_of("pay Jamm Awa 1000 --date 2020-03-09")
    _ = output_of("write-off Jamm Awa --trip 2 --date 2020-04-01")
    expect output_of("history Jamm") == """
      Sheet 1: Jamm, agreement from 2020-03-01
      Sheet 2: Jamm, trip of 2020-03-03, with 3 aboard
      Sheet 4: Jamm, payment of 2020-03-09, 1 000 F from Awa
      Sheet 5: Jamm, write-off of 2020-04-01, Awa's debt for sheet 2

      """
    expect output_of("history JAMM") == output_of("history Jamm")
    expect output_of("history").lines().size == 5
    expect_refused("history Jam", says.no_boat("Jam"))
  })
}

test "a sheet says the same when it's printed again" with scenarios {
  with_tool(() => {
    commands: List<Text> = [
      first_agreement,
      good_trip,
      bad_trip,
      "pay Jamm Awa 500 --date 2020-03-09",
    ]
    printed = commands.map(command => output_of(command))
    for at, first_time in printed { expect output_of("sheet {at + 1}") == first_time }
    expect_refused("sheet 5", says.no_sheet(5))
  })
}
