import ./samples { day, hand, item, landing, name, terms }

// The net has nothing, and the engine, the canoe, Moussa and Ibou each have a part.
fn jamm(recovery: Str = "25%") -> Boat {
  var boat = Boat(name("Jamm"))
  boat.agree(Dated { date: day(1), agreement: terms("0%", "1part", "1part", recovery) })
  boat
}

fn recovered(receipt: Receipt) -> List<(Int, Int)> {
  receipt.recoveries.map(paid => (paid.sheet, Int(paid.amount)))
}

test "good trips pay old losses, oldest first, up to the agreed portion" {
  var boat = jamm()
  _ = boat.land(2, landing(1, fuel: 1000, cash: 700))
  _ = boat.land(3, landing(2, fuel: 1000))
  expect boat.losses() == 1300

  good = boat.land(4, landing(3, fuel: 1000, cash: 3000))
  expect recovered(good) == [(2, 300), (3, 200)] and good.payouts == [0, 375, 375, 375, 375]

  better = boat.land(5, landing(4, fuel: 1000, cash: 9000))
  expect recovered(better) == [(3, 800)] and better.payouts == [0, 1800, 1800, 1800, 1800]
  expect boat.losses() == 0
}

test "a trip that only breaks even pays no old loss" {
  var boat = jamm("100%")
  _ = boat.land(2, landing(1, fuel: 1000))
  expect recovered(boat.land(3, landing(2, fuel: 1000, cash: 1000))) == []
}

test "a trip that's entered late pays no loss from after its day" {
  var boat = jamm()
  _ = boat.land(2, landing(9, fuel: 1000))
  expect recovered(boat.land(3, landing(8, fuel: 0, cash: 400))) == []
  expect recovered(boat.land(4, landing(9, fuel: 0, cash: 400))) == [(2, 100)]
}

test "a trip goes by the agreement of its day" {
  var boat = jamm()
  boat.agree(Dated { date: day(20), agreement: terms("20%", "0%", "0%") })
  boat.agree(Dated { date: day(10), agreement: terms("90%", "0%", "0%") })
  boat.agree(Dated { date: day(10), agreement: terms("10%", "0%", "0%") })
  expect boat.land(5, landing(9, fuel: 0, cash: 100)).payouts == [0, 25, 25, 25, 25]
  expect boat.land(6, landing(10, fuel: 0, cash: 100)).payouts == [10, 0, 0, 45, 45]
  expect boat.land(7, landing(20, fuel: 0, cash: 100)).payouts == [20, 0, 0, 40, 40]
}

test "a trip needs an agreement, and a crew with nobody in it twice" {
  var boat = jamm(), unagreed = Boat(name("Ndar"))
  expect unagreed.land(2, landing(1, 0)) fails Refusal.no_agreement_yet(day(1))
  expect boat.land(2, Landing { ..landing(1, 0), crew: [] }) fails Refusal.no_crew
  expect boat.land(2, Landing {
    ..landing(1, 0),
    crew: [hand("Ibou"), hand("IBOU")],
  }) fails Refusal.aboard_twice(name("IBOU"))
}

test "money that can't be added up is refused" {
  var boat = jamm()
  most = Int.max_value()
  twice = Landing { ..landing(1, 0), cash: [item("Awa", most), item("Fatou", 1)] }
  expect boat.land(2, twice) fails Refusal.too_much_money
  _ = boat.land(2, landing(1, fuel: most))
  expect boat.land(3, landing(1, fuel: 1)) fails Refusal.too_much_money
}
