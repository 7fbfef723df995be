// Entering a trip, and its sheet.
import server/scenarios
import ../main { expect_refused, output_of, with_tool }
import ../says
import ./commands { agree, bad_trip, first_agreement, good_trip }

test "a bad trip's loss is carried forward, and a good trip pays a part of it" with scenarios {
  with_tool(() => {
    _ = output_of(first_agreement)
    expect output_of(bad_trip).contains("  Loss carried forward ........................ 30 000 F")
    expect output_of(good_trip) == """
      Sheet 3: Jamm, trip of 2020-03-03
      Aboard: Moussa, Ibou, Pape

      Sales
        Fatou paid ................................. 127 000 F
        Awa will pay later .......................... 90 000 F

      Costs for the catch to pay
        Fuel ........................................ 40 000 F
        Food ......................................... 5 000 F
        Ice .......................................... 2 000 F

      Cash received ................................ 127 000 F
        To this trip's costs ........................ 47 000 F
        To the loss of 2020-03-02, sheet 2 .......... 20 000 F
        To shares ................................... 60 000 F
      Old losses could take up to 25% of 80 000 F.

      Shared out .................................... 60 000 F
        The net, 1/3 ................................ 20 000 F
        The engine, 1 part ........................... 7 250 F
        The canoe, 1 part ............................ 7 250 F
        Moussa, 2 parts ............................. 14 525 F
        Ibou, 1 part ................................. 7 250 F
        Pape, 0.5 parts .............................. 3 625 F
        Remainder, kept in the box ..................... 100 F

      Still open on this trip
        Awa owes .................................... 90 000 F

      Jamm, all trips together
        Losses carried forward ...................... 10 000 F
        Expected from buyers ........................ 90 000 F
        Remainders in the box .......................... 100 F

      """
  })
}

test "a sheet shows the catch's part of the food, and leaves out gear with no share"
    with scenarios {
  with_tool(() => {
    _ = output_of(agree(date: "2020-03-01", engine: "1part", canoe: "1part", food: "1/2"))
    printed = output_of(good_trip)
    expect printed.contains("  Food, 1/2 of 5 000 F ......................... 2 500 F")
    expect not printed.contains("The net")
  })
}

test "a long crew list is wrapped" with scenarios {
  with_tool(() => {
    _ = output_of(first_agreement)
    printed = output_of("{bad_trip} --crew 'Ndèye Fall, Abdoulaye Diop' --crew Souleymane")
    expect printed.contains("Cheikh, Ndèye Fall,\n  Abdoulaye Diop, Souleymane\n")
  })
}

test "a trip whose money can't be shared or added up is refused" with scenarios {
  with_tool(() => {
    _ = output_of(agree(date: none, net: "1/3", recovery: "0%"))
    trip = "trip Jamm --fuel 1 --food 0 --crew Ibou"
    expect_refused("{trip}:0", says.no_parts)
    for flag in ["--cost", "--cash", "--credit"] {
      expect_refused("{trip} {flag} Awa={Int.max_value()}", says.too_much_money)
    }
  })
}

test "a trip with a mistake in it is refused" with scenarios {
  with_tool(() => {
    expect_refused(bad_trip, says.no_book("catch.book"), exit_code: 3)
    _ = output_of(first_agreement)
    expect_refused(bad_trip.replace("Jamm", "Jam"), says.no_boat("Jam"))

    expect_refused(bad_trip.replace("03-02", "02-02"), says.no_agreement("2020-02-02"))

    expect_refused("{bad_trip} --crew ibou", says.aboard_twice("ibou"))

    expect_refused("trip Jamm --fuel 0 --food 0", says.no_crew)
    expect_refused(bad_trip.replace("2020", "2920"), says.still_to_come("2920-03-02", "2027-03-01"))
  })
}
