// Fishers' accounts: shares, advances, repayments, and money that's held.
import server/scenarios { run_command }
import ../golden
import ../main { expect_refused, output_of, with_tool }
import ../model { rows_of }
import ../says
import ./commands { agree, enter_first_week, plain_trip, repaid_by }

test "an account adds up a fisher's shares from the standing sheets" with scenarios {
  with_tool(() => {
    _ = output_of(agree(net: "50%"))
    _ = output_of(plain_trip(5, "--crew Moussa:2,Ibou --cash Fatou=600 --credit Awa=6000"))
    _ = output_of(plain_trip(2, "--crew IBOU --cash Fatou=40"))
    _ = output_of("pay Jamm Awa 6000")
    _ = output_of(plain_trip(6, "--crew Ibou,Pape --cash Fatou=80000"))
    _ = output_of("cancel Jamm 5")
    expect output_of("account jamm ibou").starts_with("""
      Jamm: the account of Ibou

      Shares of Ibou ................................. 1 120 F
        To repay advances ................................ 0 F
        Held in the box .................................. 0 F
        Handed over .................................. 1 120 F

      """)
  })
}

test "only a boat's own fishers have an account with it" with scenarios {
  with_tool(() => {
    enter_first_week()
    _ = output_of("cancel Jamm 5")
    _ = output_of(agree(boat: "Ndar"))
    for who in ["Samba", "Awa", "The net", "Ìbou"] {
      expect_refused("account Jamm '{who}'", says.no_fisher(who))
    }

    expect_refused("account Ndar Ibou", says.no_fisher("Ibou"))
    expect_refused("account Jam Ibou", says.no_boat("Jam"))
  })
}

test "an advance opens an account, and is no cost or loss" with scenarios {
  with_tool(() => {
    _ = output_of(agree())
    _ = output_of(plain_trip(2, "--crew Moussa,Ibou"))
    _ = output_of("advance Jamm Samba 700 --date 2026-02-01")
    expect output_of("advance Jamm IBOU 5000 --date 2026-03-04") == """
      Sheet 4: Jamm, advance of 2026-03-04
      Advanced to Ibou ............................... 5 000 F

      Open accounts
        Ibou has to repay ............................ 5 000 F

      Jamm, all trips together
        Losses carried forward ........................... 0 F
        Expected from buyers ............................. 0 F
        Remainders in the box ............................ 0 F
        Advances to be repaid ........................ 5 700 F

      """
    expect output_of("status").starts_with("""
      Jamm: 1 trip

      Open accounts
        Ibou has to repay ............................ 5 000 F
        Samba has to repay ............................. 700 F

      Jamm, all trips together
      """)
    expect output_of("account Jamm Samba").ends_with("""
      Advanced to Samba ................................ 700 F
        Repaid from shares ............................... 0 F
        Repaid in cash ................................... 0 F
        Still to repay ................................. 700 F

      """)
  })
}

test "an advance is more than nothing, and counts toward the boat's amounts" with scenarios {
  with_tool(() => {
    _ = output_of(agree())
    expect_refused("advance Jamm Ibou 0", says.empty_transfer)
    _ = output_of(plain_trip(2, "--crew Ibou --cash Fatou=1"))
    _ = output_of("advance Jamm Pape {Int.max_value() - 1}")
    for command in ["advance Jamm Ibou 1", "trip Jamm --crew Ibou --fuel 1 --food 0"] {
      expect_refused(command, says.too_much_money)
    }
  })
}

test "a share repays advances up to its portion, or what's owed to the franc" with scenarios {
  with_tool(() => {
    _ = output_of(agree(coin: "100"))
    _ = output_of("advance Jamm Pape 123 --date 2026-03-02")
    _ = output_of("advance Jamm Ibou 5000 --date 2026-03-02")
    expect output_of(plain_trip(2, "--crew IBOU,Moussa,Pape --cash Fatou=2100")).contains("""
        Remainder, kept in the box ....................... 0 F

      Shares of Ibou ................................... 700 F
        To repay advances .............................. 300 F
        Held in the box .................................. 0 F
        Handed over .................................... 400 F

      Shares of Pape ................................... 700 F
        To repay advances .............................. 123 F
        Held in the box .................................. 0 F
        Handed over .................................... 577 F

      Repaid to the owner .............................. 423 F

      Jamm, all trips together
      """)
  })
}

test "a sheet only repays advances up to its own day, oldest first" with scenarios {
  with_tool(() => {
    _ = output_of(agree())
    _ = output_of("advance Jamm Ibou 1000 --date 2026-03-08")
    _ = output_of("advance Jamm Ibou 300 --date 2026-03-04")
    expect repaid_by(plain_trip(3, "--crew Ibou --cash Fatou=9000 --credit Awa=9000")) == 0
    expect repaid_by("pay Jamm Awa 400 --date 2026-03-09") == 200
    expect repaid_by(plain_trip(4, "--crew Ibou --cash Fatou=9000")) == 100
    expect repaid_by("pay Jamm Awa 4000 --date 2026-03-07") == 0
    expect repaid_by("pay Jamm Awa 4000 --date 2026-03-08") == 1000
  })
}

// Pape is named first, though his only share comes after Ibou's.
test "a payment's blocks add up its trips, each by its own agreement" with scenarios {
  with_tool(() => {
    _ = output_of(agree(advances: "0%"))
    for who in ["Ibou", "Pape"] { _ = output_of("advance Jamm {who} 9000 --date 2026-03-01") }
    _ = output_of(plain_trip(2, "--crew Pape:0,Ibou --credit Awa=1000"))
    _ = output_of(agree(coin: "50", advances: "1/3"))
    for on in [3, 4] {
      _ = output_of(plain_trip(on, "--crew Ibou,Pape --credit Awa=800"))
    }

    _ = output_of(agree(advances: "100%"))
    expect output_of("pay Jamm Awa 2600").contains("""
      Shares of Pape ................................... 800 F
        To repay advances .............................. 200 F
        Held in the box .................................. 0 F
        Handed over .................................... 600 F

      Shares of Ibou ................................. 1 800 F
        To repay advances .............................. 200 F
      """)
  })
}

test "cash repays no more than is owed for advances up to its day" with scenarios {
  with_tool(() => {
    _ = output_of(agree())
    _ = output_of("advance Jamm Ibou 1000 --date 2026-03-08")
    _ = output_of("advance Jamm Ibou 300 --date 2026-03-04")
    _ = output_of("repay Jamm Ibou 200 --date 2026-03-09")
    expect_refused(
      "repay Jamm Ibou 101 --date 2026-03-07",
      says.more_than_advanced("Ibou", 101, owed: 100, date: "2026-03-07"),
    )

    expect_refused("repay Jamm Ibou 0", says.empty_transfer)
    expect_refused("repay Jamm 'Ibou 2' 5", says.no_fisher("Ibou 2"))
    expect output_of("repay Jamm ibou 1100 --date 2026-03-08") == """
      Sheet 5: Jamm, repayment of 2026-03-08
      Repaid by Ibou ................................. 1 100 F

      Jamm, all trips together
        Losses carried forward ........................... 0 F
        Expected from buyers ............................. 0 F
        Remainders in the box ............................ 0 F

      """
    expect rows_of(output_of("account Jamm Ibou")).has(("Repaid in cash", 1300))
  })
}

test "what's left of an absent fisher's share is held, and never repays an advance" with scenarios {
  with_tool(() => {
    _ = output_of(agree())
    _ = output_of("advance Jamm Ibou 900 --date 2026-03-01")
    landed = output_of(plain_trip(2, "--crew Pape,Ibou,Moussa --cash Fatou=3000 --away ibou,Pape"))
    expect landed.contains("""
      Shares of Pape ................................. 1 000 F
        To repay advances ................................ 0 F
        Held in the box .............................. 1 000 F
        Handed over ...................................... 0 F

      Shares of Ibou ................................. 1 000 F
        To repay advances .............................. 500 F
        Held in the box ................................ 500 F
        Handed over ...................................... 0 F

      Repaid to the owner .............................. 500 F

      """)
    _ = output_of("advance Jamm Pape 70 --date 2026-03-01")
    expect repaid_by(plain_trip(3, "--crew Ibou --cash Fatou=20")) == 10
    expect output_of("status Jamm") == """
      Jamm: 2 trips

      Open accounts
        Held for Ibou .................................. 500 F
        Ibou has to repay .............................. 390 F
        Held for Pape ................................ 1 000 F
        Pape has to repay ............................... 70 F

      Jamm, all trips together
        Losses carried forward ........................... 0 F
        Expected from buyers ............................. 0 F
        Remainders in the box ............................ 0 F
        Held for fishers ............................. 1 500 F
        Advances to be repaid .......................... 460 F

      """
  })
}

test "any of the boat's fishers can be away, even twice or with nothing, and nobody else"
    with scenarios {
  command = each(
    "pay Jamm N’Diaye 8000 --dry-run",
    "trip Jamm --crew Samba --fuel 0 --food 0 --cash Awa=4000 --dry-run",
  )
  with_tool(() => {
    scenarios.write_file("catch.book", golden.with_twins)
    expect output_of("{command} --away Moussa,Sérigne") == output_of(command)

    who = if command.starts_with("pay") { "Pape 0.5" } else { "Samba" }
    once = output_of("{command} --away '{who}'")
    expect rows_of(once).has(("Held for fishers", 4000)) and not once.contains("to the owner")
    expect output_of("{command} --away '{who}, Ibou, {who}' --away '{who}'") == once

    expect_refused("{command} --away Ibou,Awa", says.no_fisher("Awa"))
    expect run_command("{command} --away Ibou,").exit_code == 2
  })
}

test "held money is handed over on any day, to an older book's fisher too" with scenarios {
  with_tool(() => {
    scenarios.write_file("catch.book", golden.with_twins)
    _ = output_of("pay Jamm N’Diaye 8000 --date 2026-03-15 --away 'Pape 0.5'")
    expect_refused(
      "hand-over Jamm 'Pape 0.5' 4001",
      says.more_than_held("Pape 0.5", 4001, held: 4000),
    )

    expect_refused("hand-over Jamm Pape 1", says.more_than_held("Pape", 1, held: 0))
    expect_refused("hand-over Jamm Awa 1", says.no_fisher("Awa"))
    expect_refused("hand-over Jamm 'Pape 0.5' 0", says.empty_transfer)
    expect_refused(
      "repay Jamm 'Pape 0.5' 1 --date 2026-03-15",
      says.more_than_advanced("Pape 0.5", 1, owed: 0, date: "2026-03-15"),
    )

    expect output_of("hand-over Jamm 'pape 0.5' 4000 --date 2020-01-01").starts_with("""
      Sheet 9: Jamm, handover of 2020-01-01
      Handed over to Pape 0.5 ........................ 4 000 F

      Jamm, all trips together
      """)
    expect rows_of(output_of("account Jamm 'Pape 0.5'")).has(("Handed over", 4000))
  })
}
