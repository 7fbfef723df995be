// Each of these starts from a saved book, and checks every sheet of the days that follow.
import server/scenarios
import ../golden
import ../main { expect_refused, output_of, warned_output_of, with_tool }
import ../says
import ./commands { agree, plain_trip }

test "an older book goes on with advances, absences and a handover" with scenarios {
  with_tool(() => {
    scenarios.write_file("catch.book", golden.before_accounts)
    command = agree(date: "2026-03-03", net: "1/3", engine: "1part", coin: "25", advances: "25%")
    expect output_of(command) == """
      Sheet 3: Jamm, agreement from 2026-03-03

      First the catch pays
        Of the fuel ..................................... 100%
        Of the food ..................................... 100%
        Of other costs .................................. 100%

      Of what's left
        Old losses take at most .......................... 25%

      The rest is shared
        The net, off the top ............................. 1/3
        The canoe, off the top ............................ 0%
        The engine, beside the crew ................... 1 part
        The crew .............................. by their parts
        Shares are paid in steps of ..................... 25 F
        Advances take at most ............................ 25%

      """
    expect output_of("advance Jamm Ibou 5000 --date 2026-03-04") == """
      Sheet 4: Jamm, advance of 2026-03-04
      Advanced to Ibou ............................... 5 000 F

      Open accounts
        Ibou has to repay ............................ 5 000 F

      Jamm, all trips together
        Losses carried forward ........................... 0 F
        Expected from buyers ........................ 20 500 F
        Remainders in the box ............................ 0 F
        Advances to be repaid ........................ 5 000 F

      """
    trip = "trip Jamm --date 2026-03-05 --crew Moussa:2,Ibou,Cheikh --fuel 12000 --food 0"
      + " --cash Fatou=50000 --credit Awa=30000 --away Cheikh"
    expect output_of(trip) == """
      Sheet 5: Jamm, trip of 2026-03-05
      Aboard: Moussa, Ibou, Cheikh

      Sales
        Fatou paid .................................. 50 000 F
        Awa will pay later .......................... 30 000 F

      Costs for the catch to pay
        Fuel ........................................ 12 000 F
        Food ............................................. 0 F

      Cash received ................................. 50 000 F
        To this trip's costs ........................ 12 000 F
        To shares ................................... 38 000 F

      Shared out .................................... 38 000 F
        The net, 1/3 ................................ 12 650 F
        The engine, 1 part ........................... 5 050 F
        Moussa, 2 parts ............................. 10 125 F
        Ibou, 1 part ................................. 5 050 F
        Cheikh, 1 part ............................... 5 050 F
        Remainder, kept in the box ...................... 75 F

      Still open on this trip
        Awa owes .................................... 30 000 F

      Shares of Ibou ................................. 5 050 F
        To repay advances ............................ 1 250 F
        Held in the box .................................. 0 F
        Handed over .................................. 3 800 F

      Shares of Cheikh ............................... 5 050 F
        To repay advances ................................ 0 F
        Held in the box .............................. 5 050 F
        Handed over ...................................... 0 F

      Repaid to the owner ............................ 1 250 F

      Jamm, all trips together
        Losses carried forward ........................... 0 F
        Expected from buyers ........................ 50 500 F
        Remainders in the box ........................... 75 F
        Held for fishers ............................. 5 050 F
        Advances to be repaid ........................ 3 750 F

      """
    expect output_of("pay Jamm Awa 50500 --date 2026-03-10 --away Pape,Ibou") == """
      Sheet 6: Jamm, payment of 2026-03-10
      Awa paid ...................................... 50 500 F

      For the trip of 2026-03-02, sheet 2
      Aboard: Moussa, Ibou, Pape

      Cash received ................................. 20 500 F
        To this trip's costs ............................. 0 F
        To shares ................................... 20 500 F

      Shared out .................................... 20 500 F
        The net, 1/3 ................................. 6 800 F
        The engine, 1 part ........................... 2 700 F
        Moussa, 2 parts .............................. 5 400 F
        Ibou, 1 part ................................. 2 700 F
        Pape, 1 part ................................. 2 700 F
        Remainder, kept in the box ..................... 200 F

      For the trip of 2026-03-05, sheet 5
      Aboard: Moussa, Ibou, Cheikh

      Cash received ................................. 30 000 F
        To this trip's costs ............................. 0 F
        To shares ................................... 30 000 F

      Remainder from before ............................. 75 F
      Shared out .................................... 30 075 F
        The net, 1/3 ................................ 10 000 F
        The engine, 1 part ........................... 4 000 F
        Moussa, 2 parts .............................. 8 000 F
        Ibou, 1 part ................................. 4 000 F
        Cheikh, 1 part ............................... 4 000 F
        Remainder, kept in the box ...................... 75 F

      Shares of Ibou ................................. 6 700 F
        To repay advances ............................ 2 300 F
        Held in the box .............................. 4 400 F
        Handed over ...................................... 0 F

      Shares of Pape ................................. 2 700 F
        To repay advances ................................ 0 F
        Held in the box .............................. 2 700 F
        Handed over ...................................... 0 F

      Repaid to the owner ............................ 2 300 F

      Jamm, all trips together
        Losses carried forward ........................... 0 F
        Expected from buyers ............................. 0 F
        Remainders in the box .......................... 275 F
        Held for fishers ............................ 12 150 F
        Advances to be repaid ........................ 1 450 F

      """
    expect output_of("hand-over Jamm Ibou 3000 --date 2026-03-12") == """
      Sheet 7: Jamm, handover of 2026-03-12
      Handed over to Ibou ............................ 3 000 F

      Open accounts
        Held for Ibou ................................ 1 400 F
        Ibou has to repay ............................ 1 450 F

      Jamm, all trips together
        Losses carried forward ........................... 0 F
        Expected from buyers ............................. 0 F
        Remainders in the box .......................... 275 F
        Held for fishers ............................. 9 150 F
        Advances to be repaid ........................ 1 450 F

      """
    expect_refused(
      "repay Jamm Ibou 1451 --date 2026-03-12",
      says.more_than_advanced("Ibou", 1451, owed: 1450, date: "2026-03-12"),
    )

    expect output_of("account Jamm ibou") == """
      Jamm: the account of Ibou

      Shares of Ibou ................................ 13 750 F
        To repay advances ............................ 3 550 F
        Held in the box .............................. 1 400 F
        Handed over .................................. 8 800 F

      Advanced to Ibou ............................... 5 000 F
        Repaid from shares ........................... 3 550 F
        Repaid in cash ................................... 0 F
        Still to repay ............................... 1 450 F

      """
    expect output_of("status Jamm") == """
      Jamm: 2 trips

      Open accounts
        Held for Ibou ................................ 1 400 F
        Ibou has to repay ............................ 1 450 F
        Held for Pape ................................ 2 700 F
        Held for Cheikh .............................. 5 050 F

      Jamm, all trips together
        Losses carried forward ........................... 0 F
        Expected from buyers ............................. 0 F
        Remainders in the box .......................... 275 F
        Held for fishers ............................. 9 150 F
        Advances to be repaid ........................ 1 450 F

      """
  })
}

test "an older book goes on with upkeep, a cancellation and a trip that's entered late"
    with scenarios {
  with_tool(() => {
    scenarios.write_file("catch.book", golden.before_upkeep)
    first = output_of("upkeep Jamm --date 2026-03-06")
    expect first == """
      Sheet 9: Jamm, upkeep of 2026-03-06
      Remainders spent on upkeep ....................... 500 F

      Jamm, all trips together
        Losses carried forward ...................... 15 000 F
        Expected from buyers ............................. 0 F
        Remainders in the box .......................... 200 F
        Spent on upkeep ................................ 500 F
        Held for fishers ............................ 11 100 F

      """
    expect_refused("upkeep Jamm --date 2026-03-07", says.no_remainders("2026-03-07"))
    expect output_of("upkeep jamm --date 2026-03-08") == """
      Sheet 10: Jamm, upkeep of 2026-03-08
      Remainders spent on upkeep ....................... 200 F

      Jamm, all trips together
        Losses carried forward ...................... 15 000 F
        Expected from buyers ............................. 0 F
        Remainders in the box ............................ 0 F
        Spent on upkeep ................................ 700 F
        Held for fishers ............................ 11 100 F

      """
    expect output_of("cancel Jamm 10") == """
      Sheet 11: Jamm, cancellation of sheet 10
      That was the upkeep of 2026-03-08.
      Any money that was handed out by it has to come back.

      Jamm, all trips together
        Losses carried forward ...................... 15 000 F
        Expected from buyers ............................. 0 F
        Remainders in the box .......................... 200 F
        Spent on upkeep ................................ 500 F
        Held for fishers ............................ 11 100 F

      """
    late_trip = "trip Jamm --date 2026-03-03 --crew Moussa:2,Ibou,Cheikh"
      + " --fuel 10000 --food 0 --cash Fatou=20000"
    expect output_of(late_trip) == """
      Sheet 12: Jamm, trip of 2026-03-03
      Aboard: Moussa, Ibou, Cheikh

      Sales
        Fatou paid .................................. 20 000 F

      Costs for the catch to pay
        Fuel ........................................ 10 000 F
        Food ............................................. 0 F

      Cash received ................................. 20 000 F
        To this trip's costs ........................ 10 000 F
        To shares ................................... 10 000 F

      Shared out .................................... 10 000 F
        The net, 1/3 ................................. 3 300 F
        The engine, 1 part ........................... 1 100 F
        The canoe, 1 part ............................ 1 100 F
        Moussa, 2 parts .............................. 2 200 F
        Ibou, 1 part ................................. 1 100 F
        Cheikh, 1 part ............................... 1 100 F
        Remainder, kept in the box ..................... 100 F

      Jamm, all trips together
        Losses carried forward ...................... 15 000 F
        Expected from buyers ............................. 0 F
        Remainders in the box .......................... 300 F
        Spent on upkeep ................................ 500 F
        Held for fishers ............................ 11 100 F

      """
    expect output_of("sheet 9") == first
    expect output_of("upkeep Jamm --date 2026-03-10 --dry-run") == """
      TRIAL ONLY: nothing was saved.

      Sheet 13: Jamm, upkeep of 2026-03-10
      Remainders spent on upkeep ....................... 300 F

      Jamm, all trips together
        Losses carried forward ...................... 15 000 F
        Expected from buyers ............................. 0 F
        Remainders in the box ............................ 0 F
        Spent on upkeep ................................ 800 F
        Held for fishers ............................ 11 100 F

      """
    expect output_of("status") == """
      Jamm: 5 trips

      Trip of 2026-03-09, sheet 6
        Loss carried forward ........................ 15 000 F

      Open accounts
        Held for Pape ............................... 11 100 F

      Jamm, all trips together
        Losses carried forward ...................... 15 000 F
        Expected from buyers ............................. 0 F
        Remainders in the box .......................... 300 F
        Spent on upkeep ................................ 500 F
        Held for fishers ............................ 11 100 F

      Ndar: 1 trip

      Ndar, all trips together
        Losses carried forward ........................... 0 F
        Expected from buyers ............................. 0 F
        Remainders in the box ........................... 25 F

      """
  })
}

test "an older book goes on with a refund, both warnings and a refused agreement" with scenarios {
  with_tool(() => {
    scenarios.write_file("catch.book", golden.before_warnings)
    canceled = output_of("cancel Jamm 7")
    expect canceled == """
      Sheet 8: Jamm, cancellation of sheet 7
      That was the repayment of 2026-03-05, 5 000 F from Ibou.
      The 5 000 F has to go back to Ibou.

      Jamm, all trips together
        Losses carried forward ........................... 0 F
        Expected from buyers ......................... 9 000 F
        Remainders in the box ............................ 0 F
        Advances to be repaid ........................ 8 000 F

      """
    paid = warned_output_of("pay Jamm Awa 4000 --date 2026-03-06", says.still_owes("Awa", 6000))
    expect paid == """
      Sheet 9: Jamm, payment of 2026-03-06
      Awa paid ....................................... 4 000 F

      For the trip of 2026-03-04, sheet 4
      Aboard: Pape

      Cash received .................................. 4 000 F
        To this trip's costs ............................. 0 F
        To shares .................................... 4 000 F

      Shared out ..................................... 4 000 F
        Pape, 1 part ................................. 4 000 F
        Remainder, kept in the box ....................... 0 F

      Still open on this trip
        Awa owes ..................................... 5 000 F

      Jamm, all trips together
        Losses carried forward ........................... 0 F
        Expected from buyers ......................... 5 000 F
        Remainders in the box ............................ 0 F
        Advances to be repaid ........................ 8 000 F

      """
    expect_refused(
      agree(date: "2026-04-12", net: "20%", recovery: "30%"),
      says.asks_for_advances("10%"),
    )

    warning = says.takes_over(5, "2026-12-04")
    printed = warned_output_of(
      agree(date: "2026-04-12", net: "20%", recovery: "30%", advances: "50%"),
      warning,
    )
    expect printed == """
      Sheet 10: Jamm, agreement from 2026-04-12

      First the catch pays
        Of the fuel ..................................... 100%
        Of the food ..................................... 100%
        Of other costs .................................. 100%

      Of what's left
        Old losses take at most .......................... 30%

      The rest is shared
        The net, off the top ............................. 20%
        The engine, off the top ........................... 0%
        The canoe, off the top ............................ 0%
        The crew .............................. by their parts
        Shares are paid in steps of ...................... 1 F
        Advances take at most ............................ 50%

      """
    trial = warned_output_of("{agree(date: "2026-05-01", net: "20%")} --dry-run", warning)
    expect trial == """
      TRIAL ONLY: nothing was saved.

      Sheet 11: Jamm, agreement from 2026-05-01

      First the catch pays
        Of the fuel ..................................... 100%
        Of the food ..................................... 100%
        Of other costs .................................. 100%

      Of what's left
        Old losses take at most .......................... 25%

      The rest is shared
        The net, off the top ............................. 20%
        The engine, off the top ........................... 0%
        The canoe, off the top ............................ 0%
        The crew .............................. by their parts
        Shares are paid in steps of ...................... 1 F

      """
    expect output_of("sheet 8") == canceled
  })
}

test "a book goes on with a write-off, a good trip and a repayment" with scenarios {
  with_tool(() => {
    scenarios.write_file("catch.book", golden.with_loss_debt_and_advance)
    expect output_of("write-off Jamm awa --trip 2 --date 2026-03-04") == """
      Sheet 4: Jamm, write-off of 2026-03-04
      No longer expected from Awa ................... 10 000 F
      For the trip of 2026-03-02, sheet 2

      Still open on this trip
        Loss carried forward ........................ 16 000 F
        Awa owes, written off ....................... 10 000 F

      Jamm, all trips together
        Losses carried forward ...................... 16 000 F
        Expected from buyers ............................. 0 F
        Remainders in the box ............................ 0 F
        Advances to be repaid ........................ 5 000 F

      """
    trip = "trip Jamm --date 2026-03-05 --crew Moussa:2,Ibou,Pape:0.5 --fuel 10000 --food 3001"
      + " --cost Ice=1500 --cash Fatou=53010"
    expect output_of(trip) == """
      Sheet 5: Jamm, trip of 2026-03-05
      Aboard: Moussa, Ibou, Pape

      Sales
        Fatou paid .................................. 53 010 F

      Costs for the catch to pay
        Fuel ........................................ 10 000 F
        Food, 50% of 3 001 F ......................... 1 500 F
        Ice .......................................... 1 500 F

      Cash received ................................. 53 010 F
        To this trip's costs ........................ 13 000 F
        To the loss of 2026-03-02, sheet 2 .......... 10 002 F
        To shares ................................... 30 008 F
      Old losses could take up to 25% of 40 010 F.

      Shared out .................................... 30 008 F
        The net, 20% ................................. 6 000 F
        The engine, 1 part ........................... 5 325 F
        Moussa, 2 parts ............................. 10 650 F
        Ibou, 1 part ................................. 5 325 F
        Pape, 0.5 parts .............................. 2 650 F
        Remainder, kept in the box ...................... 58 F

      Shares of Ibou ................................. 5 325 F
        To repay advances .............................. 525 F
        Held in the box .................................. 0 F
        Handed over .................................. 4 800 F

      Repaid to the owner .............................. 525 F

      Jamm, all trips together
        Losses carried forward ....................... 5 998 F
        Expected from buyers ............................. 0 F
        Remainders in the box ........................... 58 F
        Advances to be repaid ........................ 4 475 F

      """
    expect output_of("repay Jamm ibou 1000 --date 2026-03-06") == """
      Sheet 6: Jamm, repayment of 2026-03-06
      Repaid by Ibou ................................. 1 000 F

      Open accounts
        Ibou has to repay ............................ 3 475 F

      Jamm, all trips together
        Losses carried forward ....................... 5 998 F
        Expected from buyers ............................. 0 F
        Remainders in the box ........................... 58 F
        Advances to be repaid ........................ 3 475 F

      """
    expect_refused("cancel Jamm 5", says.not_the_latest(6))

    // This also leaves nothing for the crew.
    expect_refused(
      agree(date: "2026-03-07", net: "50%", engine: "25%", canoe: "25%"),
      says.asks_for_advances("10%"),
    )

    // This also has a twin of Pape.
    expect_refused(
      plain_trip(7, "--crew Moussa,Pàpe --cash Fatou=1000 --away Samba"),
      says.no_fisher("Samba"),
    )

    expect output_of("history JAMM") == """
      Sheet 1: Jamm, agreement from 2026-03-01
      Sheet 2: Jamm, trip of 2026-03-02, with 2 aboard
      Sheet 3: Jamm, advance of 2026-03-03, 5 000 F to Ibou
      Sheet 4: Jamm, write-off of 2026-03-04, awa's debt for sheet 2
      Sheet 5: Jamm, trip of 2026-03-05, with 3 aboard
      Sheet 6: Jamm, repayment of 2026-03-06, 1 000 F from ibou

      """
  })
}
