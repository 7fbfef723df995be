import ./samples { day, item, landing, portion, terms }

fn trip_costing(fuel: Francs, credit: Francs = 0) -> Trip {
  Trip(2, terms("0%", "1part", "1part"), landing(1, fuel, credit: credit))
}

test "the agreement says how much of the fuel and food the catch pays for" {
  agreement = Agreement {
    ..terms("0%", "1part", "1part"),
    fuel: portion("1/3"),
    food: portion("0%"),
  }

  landed = Landing { ..landing(1, 1000), food: 500, other_costs: [item("ice", 40)] }
  expect Trip(2, agreement, landed).costs == 333 + 40
}

test "cash covers the trip's costs before anything is shared" {
  var trip = trip_costing(1000)
  first = trip.receive(600, [])
  expect first.to_costs == 600 and first.payouts == [0, 0, 0, 0, 0] and trip.uncovered() == 400

  second = trip.receive(803, [])
  expect second.to_costs == 400 and second.payouts == [0, 100, 100, 100, 100]
  expect second.remainder == 3

  third = trip.receive(1, [])
  expect third.old_remainder == 3 and third.payouts == [0, 1, 1, 1, 1] and third.remainder == 0
}

test "old losses may only take their portion of what's above the costs" {
  var trip = trip_costing(1000)
  expect trip.recovery_limit(1000) == 0
  expect trip.recovery_limit(1403) == 100

  receipt = trip.receive(1400, [Recovery { sheet: 1, date: day(1), amount: 100 }])
  expect receipt.profit == 400 and receipt.payouts == [0, 75, 75, 75, 75]
  expect trip.recovery_limit(400) == 100
}

test "costs that a buyer's money will cover aren't a loss" {
  expect trip_costing(1000, credit: 1500).loss() == 0
  expect trip_costing(1000, credit: 300).loss() == 700
}

test "a buyer's sales on one trip are one debt" {
  landed = Landing { ..landing(1, 0), credit: [item("Awa", 300), item("AWA", 200)] }
  var trip = Trip(2, terms("0%", "1part", "1part"), landed)
  expect trip.debts.size == 1 and trip.owed_by("awa") == 500
  trip.reduce_debt("awa", 500)
  expect trip.debts.is_empty()
}

test "writing off a debt turns the costs that waited for it into a loss" {
  var trip = trip_costing(1000, credit: 1500)
  expect trip.write_off("fatou", day(9)) is none
  expect trip.write_off("awa", day(9))?.amount == 1500
  expect trip.loss() == 1000 and trip.write_off("awa", day(9)) is none
}

test "a buyer who pays after all doesn't pay the recovered costs again" {
  var trip = trip_costing(1000, credit: 1400)
  _ = trip.write_off("awa", day(9))
  trip.recover(800)
  receipt = trip.receive(1400, [])
  expect receipt.to_costs == 200 and receipt.profit == 400
  expect receipt.payouts == [0, 300, 300, 300, 300]
}
