// What an earlier version saved prints the same, and its debts can be paid.
import server/scenarios
import ../golden
import ../main { output_of, warned_output_of, with_tool }
import ../says
import ./commands { plain_trip }

test "a book from an earlier version prints the sheets that it always did" with scenarios {
  (saved, sheets) = each(
    (golden.first_version, golden.first_version_sheets),
    (golden.with_twins, golden.with_twins_sheets),
    (golden.with_skipped_debt, golden.with_skipped_debt_sheets),
  )
  with_tool(() => {
    scenarios.write_file("catch.book", saved)
    var printed = ""
    for number in 1..=saved.count(byte => byte == '\n') { printed.add(output_of("sheet {number}")) }

    expect sheets.utf8() == printed
  })
}

test "a book with twins, bare parts and an early payment can have all of its debts paid"
    with scenarios {
  with_tool(() => {
    scenarios.write_file("catch.book", golden.with_twins)
    expect output_of("pay Jamm N’Diaye 8000 --date 2026-03-15") == """
      Sheet 8: Jamm, payment of 2026-03-15
      N’Diaye paid ................................... 8 000 F

      For the trip of 2026-03-12, sheet 7
      Aboard: Serigne, Pape 0.5

      Cash received .................................. 8 000 F
        To this trip's costs ............................. 0 F
        To shares .................................... 8 000 F

      Shared out ..................................... 8 000 F
        Serigne, 1 part .............................. 4 000 F
        Pape 0.5, 1 part ............................. 4 000 F
        Remainder, kept in the box ....................... 0 F

      Jamm, all trips together
        Losses carried forward ........................... 0 F
        Expected from buyers ........................ 12 000 F
        Remainders in the box ............................ 0 F

      """
    expect output_of(`pay Jamm "N'Diaye" 9000`).contains("sheet 6\nAboard: Moussa, Sérigne\n")
    expect warned_output_of("pay Jamm Awa 3000", says.still_owes("Awa", 6000))
      .contains("sheet 3\nAboard: Pape, Cheikh\n")
    expect output_of("pay Jamm Awa 6000 --trip 2").contains("sheet 2\nAboard: Moussa, Ibou\n")
    expect not output_of("status").contains("owes")
  })
}

test "a book with a skipped debt and reset advances can have its debts paid too" with scenarios {
  with_tool(() => {
    scenarios.write_file("catch.book", golden.with_skipped_debt)
    expect output_of("pay Jamm Awa 6000 --trip 2 --date 2026-03-06") == """
      Sheet 10: Jamm, payment of 2026-03-06
      Awa paid ....................................... 6 000 F

      For the trip of 2026-03-02, sheet 2
      Aboard: Ibou

      Cash received .................................. 6 000 F
        To this trip's costs ............................. 0 F
        To shares .................................... 6 000 F

      Shared out ..................................... 6 000 F
        Ibou, 1 part ................................. 6 000 F
        Remainder, kept in the box ....................... 0 F

      Shares of Ibou ................................. 6 000 F
        To repay advances .............................. 600 F
        Held in the box .................................. 0 F
        Handed over .................................. 5 400 F

      Repaid to the owner .............................. 600 F

      Jamm, all trips together
        Losses carried forward ........................... 0 F
        Expected from buyers ......................... 3 000 F
        Remainders in the box ............................ 0 F
        Advances to be repaid ........................ 7 400 F

      """
    expect output_of("pay Jamm Awa 3000").contains("sheet 4\nAboard: Pape\n")
    expect not output_of("status").contains("owes")
  })
}

test "the twins that a book already has can sail and buy again" with scenarios {
  with_tool(() => {
    scenarios.write_file("catch.book", golden.with_twins)
    printed = output_of(plain_trip(16, "--crew 'Sérigne,Serigne,Pape (2)' --cash N’Diaye=9000"))
    expect printed.contains("""
        Sérigne, 1 part .............................. 3 000 F
        Serigne, 1 part .............................. 3 000 F
        Pape (2), 1 part ............................. 3 000 F
      """)
  })
}
