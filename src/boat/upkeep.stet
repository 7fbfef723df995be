// The remainders in the box, and spending them on the boat.
part of boat

pub fn Boat.remainders(self) -> Francs { @trips.sum(trip => trip.remainder) }
pub fn Boat.spent_on_upkeep(self) -> Francs { @trips.sum(trip => trip.to_upkeep) }

// Takes the spare remainders of the trips up to this day out of the box. Returns their total.
pub fn Boat.spend_remainders(edit self, date: time.Date) -> Francs {
  spec spare = (old @trips).sum(trip => spare_on(trip, date))
  claim if fails { identical(self, old self) }
  claim succeeds == (spare > 0)
  claim if succeeds { result == spare }

  // The box falls by exactly what's spent.
  claim if succeeds {
    @remainders() == (old self).remainders() - result
      and @spent_on_upkeep() == (old self).spent_on_upkeep() + result
  }

  // No cost, loss, debt, share or account changes.
  claim identical(self, Boat { ..old self, trips: @trips }) and @trips.size == (old @trips).size
  claim if succeeds {
    every at, trip in @trips {
      trip.has_spent((old @trips)[at], spare_on((old @trips)[at], date))
    }
  }

  amount = @trips.sum(trip => if trip.terms.date <= date { trip.spare_remainder() } else { 0 })
  if amount == 0 {
    waiting = @trips.sum(trip => if trip.terms.date <= date { trip.remainder } else { 0 })
    fail Refusal.no_remainders(date, waiting)
  }

  for edit trip in @trips {
    if trip.terms.date <= date { trip.spend_remainder() }
  }

  amount
}

// What an upkeep of this day takes from a trip.
spec fn spare_on(trip: Trip, date: time.Date) -> Int {
  if trip.terms.date <= date and trip.debts.size == 0 { trip.remainder } else { 0 }
}
