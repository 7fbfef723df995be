// Spending the remainders on the boat.
import server/scenarios
import ../main { expect_refused, output_of, with_tool }
import ../model { rows_of }
import ../says
import ./commands { agree, plain_trip }

test "upkeep needs a boat, and remainders from its day or before" with scenarios {
  with_tool(() => {
    _ = output_of(agree())
    expect_refused("upkeep Ndar", says.no_boat("Ndar"))
    expect_refused("upkeep Jamm --date 2026-03-02", says.no_remainders("2026-03-02"))

    _ = output_of(plain_trip(3, "--crew Ibou,Pape --cash Fatou=101"))
    expect_refused("upkeep Jamm --date 2026-03-02 --dry-run", says.no_remainders("2026-03-02"))
    expect rows_of(output_of("upkeep Jamm --date 2026-03-03")) == [
      ("Remainders spent on upkeep", 1),
      ("Losses carried forward", 0),
      ("Expected from buyers", 0),
      ("Remainders in the box", 0),
      ("Spent on upkeep", 1),
    ]
    expect_refused("upkeep Jamm --date 2026-03-03", says.no_remainders("2026-03-03"))
  })
}

test "upkeep leaves a remainder that late money could turn into shares" with scenarios {
  is_written_off = each(false, true)
  with_tool(() => {
    _ = output_of(agree(coin: "100"))
    _ = output_of(plain_trip(2, "--crew Moussa,Ibou,Pape --cash Fatou=250 --credit Awa=60"))
    _ = output_of(plain_trip(2, "--crew Samba --cash Fatou=130"))
    if is_written_off { _ = output_of("write-off Jamm Awa --trip 2") }

    upkeep = "upkeep Jamm --date 2026-03-03"
    spent = rows_of(output_of(upkeep))
    expect spent[0] == ("Remainders spent on upkeep", 30)
    expect spent.has(("Remainders in the box", 250))
    expect_refused(upkeep, says.remainders_wait("2026-03-03", kept: 250))

    paid = rows_of(output_of("pay Jamm Awa 60 --trip 2 --date 2026-03-09"))
    expect paid.has(("Remainder from before", 250))
    for who in ["Moussa", "Ibou", "Pape"] { expect paid.has(("{who}, 1 part", 100)) }

    // It goes by the remainders as they stand, though the payment is from after its day.
    expect rows_of(output_of(upkeep))[0] == ("Remainders spent on upkeep", 10)
  })
}
