import ./samples { day, hand, item, landing, name, terms }

// The net has nothing, and the engine, the canoe, Moussa and Ibou each have a part.
fn jamm(recovery: Str = "25%") -> Boat {
  var boat = Boat(name("Jamm"))
  boat.agree(1, Dated { date: day(1), agreement: terms("0%", "1part", "1part", recovery) })
  boat
}

fn recovered(receipt: Receipt) -> List<(Int, Int)> {
  receipt.recoveries.map(paid => (paid.sheet, Int(paid.amount)))
}

test "good trips pay old losses, oldest first, up to the agreed portion" {
  var boat = jamm()
  _ = boat.land(2, landing(1, fuel: 1000, cash: 700))
  _ = boat.land(3, landing(2, fuel: 1000))
  expect boat.losses() == 1300

  good = boat.land(4, landing(3, fuel: 1000, cash: 3000))
  expect recovered(good) == [(2, 300), (3, 200)] and good.payouts == [0, 375, 375, 375, 375]

  better = boat.land(5, landing(4, fuel: 1000, cash: 9000))
  expect recovered(better) == [(3, 800)] and better.payouts == [0, 1800, 1800, 1800, 1800]
  expect boat.losses() == 0
}

test "a trip that only breaks even pays no old loss" {
  var boat = jamm("100%")
  _ = boat.land(2, landing(1, fuel: 1000))
  expect recovered(boat.land(3, landing(2, fuel: 1000, cash: 1000))) == []
}

test "a trip that's entered late pays no loss from after its day" {
  var boat = jamm()
  _ = boat.land(2, landing(9, fuel: 1000))
  expect recovered(boat.land(3, landing(8, fuel: 0, cash: 400))) == []
  expect recovered(boat.land(4, landing(9, fuel: 0, cash: 400))) == [(2, 100)]
}

test "a trip goes by the agreement of its day" {
  var boat = jamm()
  boat.agree(2, Dated { date: day(20), agreement: terms("20%", "0%", "0%") })
  boat.agree(3, Dated { date: day(10), agreement: terms("90%", "0%", "0%") })
  boat.agree(4, Dated { date: day(10), agreement: terms("10%", "0%", "0%") })
  expect boat.land(5, landing(9, fuel: 0, cash: 100)).payouts == [0, 25, 25, 25, 25]
  expect boat.land(6, landing(10, fuel: 0, cash: 100)).payouts == [10, 0, 0, 45, 45]
  expect boat.land(7, landing(20, fuel: 0, cash: 100)).payouts == [20, 0, 0, 40, 40]
}

test "a trip needs an agreement, and a crew with nobody in it twice" {
  var boat = jamm(), unagreed = Boat(name("Ndar"))
  expect unagreed.land(2, landing(1, 0)) fails Refusal.no_agreement_yet(day(1))
  expect boat.land(2, Landing { ..landing(1, 0), crew: [] }) fails Refusal.no_crew
  expect boat.land(2, Landing {
    ..landing(1, 0),
    crew: [hand("Ibou"), hand("IBOU")],
  }) fails Refusal.aboard_twice(name("IBOU"))
}

test "money that can't be added up is refused" {
  var boat = jamm()
  most = Int.max_value()
  twice = Landing { ..landing(1, 0), cash: [item("Awa", most), item("Fatou", 1)] }
  expect boat.land(2, twice) fails Refusal.too_much_money
  _ = boat.land(2, landing(1, fuel: most))
  expect boat.land(3, landing(1, fuel: 1)) fails Refusal.too_much_money
}

fn awa_pays(amount: Francs, on: Int = 28, trip: Int? = none) -> Payment {
  Payment { date: day(on), buyer: name("awa"), amount, trip }
}

test "late money goes to those who were aboard, under the agreement they had" {
  var boat = jamm()
  _ = boat.land(2, landing(1, fuel: 0, credit: 400))
  boat.agree(3, Dated { date: day(1), agreement: terms("50%", "0%", "0%") })
  _ = boat.land(4, Landing { ..landing(2, fuel: 0, credit: 400), crew: [hand("Pape")] })

  [first, second] = boat.collect(awa_pays(600)) else panic("it pays for two trips")
  expect first.terms.crew == [hand("Moussa"), hand("Ibou")]
  expect first.payouts == [0, 100, 100, 100, 100]
  expect second.terms.crew == [hand("Pape")] and second.payouts == [100, 0, 0, 100]
}

test "the next crew doesn't pay costs that are waiting for a buyer" {
  var boat = jamm()
  _ = boat.land(2, landing(1, fuel: 1000, credit: 1400))
  expect recovered(boat.land(3, landing(2, fuel: 0, cash: 4000))) == []

  receipt = boat.collect(awa_pays(1400))[0]
  expect receipt.to_costs == 1000 and receipt.payouts == [0, 100, 100, 100, 100]
}

test "late money pays earlier losses by its own trip's portion, and never later ones" {
  var boat = jamm("10%")
  _ = boat.land(2, landing(1, fuel: 500))
  _ = boat.land(3, landing(2, fuel: 0, credit: 9000))
  boat.agree(4, Dated { date: day(3), agreement: terms("0%", "1part", "1part", "100%") })
  _ = boat.land(5, landing(3, fuel: 700))
  expect recovered(boat.collect(awa_pays(1000))[0]) == [(2, 100)]
  expect recovered(boat.collect(awa_pays(8000))[0]) == [(2, 400)]
  expect boat.losses() == 700
}

test "a payment for many trips comes off each debt, and off nobody else's" {
  var boat = jamm()
  for on in 1..=5 {
    credit: List<trip.Item> = [item("Awa", 100), item("Fatou", 7)]
    _ = boat.land(on + 1, Landing { ..landing(on, fuel: 0), credit })
  }

  expect boat.collect(awa_pays(350)).map(receipt => receipt.amount) == [100, 100, 100, 50]
  expect boat.trips.map(each_trip => each_trip.owed_by("awa")) == [0, 0, 0, 50, 100]
  expect boat.trips.all(each_trip => each_trip.owed_by("fatou") == 7)
  expect boat.collect(awa_pays(151)) fails Refusal.more_than_owed(_, 150)
}

test "a payment can name its trip" {
  var boat = jamm()
  _ = boat.land(2, landing(1, fuel: 0, credit: 400))
  _ = boat.land(3, landing(2, fuel: 0, credit: 400))
  expect boat.collect(awa_pays(100, trip: 3)).map(receipt => receipt.terms.sheet) == [3]
  expect boat.collect(awa_pays(301, trip: 3)) fails Refusal.more_than_owed(_, 300)
  expect boat.collect(awa_pays(1, trip: 1)) fails Refusal.no_such_trip(1)
}

test "a buyer can't pay more than is owed, or before the trip" {
  var boat = jamm()
  _ = boat.land(2, landing(5, fuel: 0, credit: 400))
  expect boat.collect(awa_pays(401)) fails Refusal.more_than_owed(_, 400)
  expect boat.collect(awa_pays(400, on: 4)) fails Refusal.more_than_owed(_, 0)
  expect boat.collect(awa_pays(0)) fails Refusal.empty_payment
  expect boat.collect(awa_pays(400, on: 5))[0].amount == 400
}

test "a debt that's written off is carried forward, and only paid by naming its trip" {
  var boat = jamm()
  _ = boat.land(2, landing(1, fuel: 1000, credit: 1400))
  expect boat.write_off(2, name("Awa"), day(9)).amount == 1400 and boat.losses() == 1000
  expect boat.write_off(2, name("Awa"), day(9)) fails Refusal.nothing_to_write_off(_, 2)
  expect boat.collect(awa_pays(600)) fails Refusal.more_than_owed(_, 0)
  expect boat.collect(awa_pays(600, trip: 2))[0].to_costs == 600 and boat.losses() == 400
}

test "upkeep goes by the trips' dates, and one that's entered afterward waits for the next" {
  var boat = jamm()
  _ = boat.land(2, landing(9, fuel: 0, cash: 401))
  _ = boat.land(3, landing(5, fuel: 0, cash: 402))
  expect boat.spend_remainders(day(4)) fails Refusal.no_remainders(_, 0)
  expect boat.spend_remainders(day(5)) == 2 and boat.remainders() == 1

  _ = boat.land(5, landing(1, fuel: 0, cash: 403))
  expect boat.remainders() == 4 and boat.spent_on_upkeep() == 2
  expect boat.spend_remainders(day(9)) == 4
  expect boat.remainders() == 0 and boat.spent_on_upkeep() == 6 and boat.losses() == 0
}

test "a remainder waits for the last franc of the last buyer" {
  var boat = jamm()
  _ = boat.land(2, Landing { ..landing(1, fuel: 0), credit: [item("Awa", 401), item("Fatou", 1)] })
  _ = boat.collect(awa_pays(401))
  expect boat.spend_remainders(day(28)) fails Refusal.no_remainders(_, 1)

  _ = boat.collect(Payment { ..awa_pays(1), buyer: name("Fatou") })
  expect boat.spend_remainders(day(28)) == 2
}
