// Entering a trip on the day that it lands.
part of boat

// Enters a trip, and divides the cash that it brought in.
pub fn Boat.land(edit self, sheet: Int, landing: Landing) -> Receipt {
  claim if fails { identical(self, old self) }
  claim succeeds
    == ((old self).agreement_on(landing.date) is some(in_force)
      and is_a_crew(landing.crew)
      and in_force.dated.agreement.split(landing.crew) succeeds
      and old @turnover + all_amounts(landing) <= Int.max_value())
  claim if succeeds {
    result.amount == landing.cash.sum(sale => sale.amount)
      and result.terms.crew == landing.crew
      and @agreement_on(landing.date)?.dated.agreement == result.terms.agreement
  }

  claim if succeeds { received(@trips) == received(old @trips) + result.amount }
  claim if succeeds { @turnover == old @turnover + all_amounts(landing) }

  // The new trip goes after those of its day or before, and only they are paid by it.
  claim if succeeds {
    opened = Trip(sheet, result.terms.agreement, landing)
    @trips.size == (old @trips).size + 1 and any at, trip in @trips {
      result.tells_of(opened, trip)
        and identical(trip.terms, opened.terms)
        and identical(trip.debts, opened.debts)
        and trip.costs == opened.costs
        and every i, before in old @trips {
          if before.terms.date <= landing.date {
            i < at and @trips[i].differs_only_in_recovered(before)
          } else {
            i >= at and identical(@trips[i + 1], before)
          }
        }
    }
  }

  in_force = @agreement_on(landing.date) else fail Refusal.no_agreement_yet(landing.date)
  check_crew(landing.crew)
  turnover = add_amounts(@turnover, landing) else fail Refusal.too_much_money
  landed = Trip(sheet, in_force.dated.agreement, landing)

  at = @trips.partition_point(trip => trip.terms.date <= landing.date)
  @turnover = turnover
  @trips.insert(at, landed)
  divide(edit @trips, at, landing.cash.sum(sale => sale.amount))
}

spec fn is_a_crew(crew: [agreement.Hand]) -> Bool {
  crew.size > 0 and every at, hand in crew {
    every other in 0..at { crew[other].name.key() != hand.name.key() }
  }
}

spec fn all_amounts(landing: Landing) -> Int {
  items = landing.other_costs + landing.cash + landing.credit
  landing.fuel + landing.food + items.sum(item => item.amount)
}

fn check_crew(crew: [agreement.Hand]) {
  claim succeeds == is_a_crew(crew)

  if crew.is_empty() { fail Refusal.no_crew }
  var seen = Set<Text>()
  for hand in crew {
    if not seen.add(hand.name.key()) { fail Refusal.aboard_twice(hand.name) }
  }
}

fn add_amounts(start: Francs, landing: Landing) -> Francs? {
  claim (result is none) == (start + all_amounts(landing) > Int.max_value())
  claim if result is some(sum) { sum == start + all_amounts(landing) }

  var total = try (try start.checked_add(landing.fuel)).checked_add(landing.food)
  for item in landing.other_costs + landing.cash + landing.credit {
    total = try total.checked_add(item.amount)
  }

  total
}
