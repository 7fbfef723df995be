import ./samples { hand, terms }

test "the net's third comes off the top, and the rest goes by parts" {
  split = terms("1/3", "1part", "1part").split([hand("Moussa", "2"), hand("Ibou")])
  expect split.shares(150_000) == [50_000, 20_000, 20_000, 40_000, 20_000]
}

test "the crew has what the gear's percentages leave" {
  split = terms("20%", "17.5%", "12.5%").split([hand("Moussa"), hand("Pape", "0.25")])
  expect split.shares(100_000) == [20_000, 17_500, 12_500, 40_000, 10_000]
}

test "a boat with no net gives it nothing" {
  split = terms("0%", "1part", "1part").split([hand("Moussa"), hand("Ibou")])
  expect split.shares(100) == [0, 25, 25, 25, 25]
}

test "the gear can't take everything" {
  expect terms("1/3", "1/3", "1/3").split([hand("Ibou")]) fails :nothing_for_the_crew
  expect terms("60%", "60%", "1part").split([hand("Ibou")]) fails :nothing_for_the_crew
}

test "the gear can take all but the least that can be left" {
  expect terms("999/1000", "0parts", "0parts").split([hand("Ibou")]).shares(1000) == [999, 0, 0, 1]
}

test "somebody has to have a part" {
  expect terms("1/3", "10%", "10%").split([hand("Ibou", "0")]) fails :no_parts
}

test "more parts than can be counted are refused" {
  crowd = List.filled(100_000, hand("Ibou", "1000"))
  expect terms("1/1000", "1/1000", "1/1000").split(crowd) fails :too_many_parts
}

test "a stake reads back as it's printed" (given: Stake) { expect Stake.read("{given}") == given }

test "a stake has to say whether it's a portion or parts" {
  expect Stake.read(each("1", "0.5", "parts", "1/2part")) is none
}

test "a share repays the agreed portion, or else a half, rounded down to the coin" {
  plain = Agreement { ..terms("0%", "0%", "0%"), coin: 25 }
  expect plain.repayment_limit(5075) == 2525 and plain.repayment_limit(25) == 0
  expect Agreement { ..plain, advances: samples.portion("25%") }.repayment_limit(5050) == 1250
  expect Agreement { ..plain, advances: samples.portion("0%") }.repayment_limit(5050) == 0
  expect Agreement { ..plain, advances: samples.portion("100%") }.repayment_limit(5050) == 5050
}
