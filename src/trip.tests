import ./samples { day, item, landing, portion, terms }

fn trip_costing(fuel: Francs, credit: Francs = 0) -> Trip {
  Trip(2, terms("0%", "1part", "1part"), landing(1, fuel, credit: credit))
}

test "the agreement says how much of the fuel and food the catch pays for" {
  agreed = Agreement { ..terms("0%", "1part", "1part"), fuel: portion("1/3"), food: portion("0%") }
  landed = Landing { ..landing(1, 1000), food: 500, other_costs: [item("ice", 40)] }
  expect Trip(2, agreed, landed).costs == 333 + 40
}

test "cash covers the trip's costs before anything is shared" {
  var trip = trip_costing(1000)
  first = trip.receive(600, [])
  expect first.to_costs == 600 and first.payouts == [0, 0, 0, 0, 0] and trip.uncovered() == 400

  second = trip.receive(803, [])
  expect second.to_costs == 400 and second.payouts == [0, 100, 100, 100, 100]
  expect second.remainder == 3

  third = trip.receive(1, [])
  expect third.old_remainder == 3 and third.payouts == [0, 1, 1, 1, 1] and third.remainder == 0
}

test "old losses may only take their portion of what's above the costs" {
  var trip = trip_costing(1000)
  expect trip.recovery_limit(1000) == 0
  expect trip.recovery_limit(1403) == 100

  receipt = trip.receive(1400, [Recovery { sheet: 1, date: day(1), amount: 100 }])
  expect receipt.profit == 400 and receipt.payouts == [0, 75, 75, 75, 75]
  expect trip.recovery_limit(400) == 100
}
