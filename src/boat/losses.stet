// How good trips pay for bad ones.
part of boat

// Divides cash that `trips[at]` earned. All cash goes through here, whether it's on time or late.
fn divide(edit trips: List<Trip>, at: Size, amount: Francs) -> Receipt {
  require at < trips.size
  proved require trips[at].to_upkeep == 0

  claim trips.size == old trips.size
  claim result.amount == amount and identical(result.terms, (old trips)[at].terms)
  claim result.recoveries.sum(paid => paid.amount)
    == min((old trips)[at].recovery_limit(amount), shortfall((old trips)[..at]))
  claim received(trips) == received(old trips) + amount
  claim trips.sum(trip => trip.to_old_losses) - trips.sum(trip => trip.recovered)
    == (old trips).sum(trip => trip.to_old_losses) - (old trips).sum(trip => trip.recovered)

  claim result.tells_of((old trips)[at], trips[at]) and trips[at].costs == (old trips)[at].costs
  claim every other, trip in trips {
    identical(trip.terms, (old trips)[other].terms)
      and identical(trip.debts, (old trips)[other].debts)
  }

  // The oldest losses are paid first.
  claim every other in 0..at {
    left = (old trips)[at].recovery_limit(amount) - shortfall((old trips)[..other])
    trips[other].recovered - (old trips)[other].recovered
      == min((old trips)[other].shortfall(), max(left, 0))
  }

  // No other trip's crew gets any of it, and no later trip is touched.
  claim every other in 0..at { trips[other].differs_only_in_recovered((old trips)[other]) }
  claim every other in at + 1..trips.size { identical(trips[other], (old trips)[other]) }

  limit = trips[at].recovery_limit(amount)
  recoveries = recover_losses(edit trips, at, limit)
  trips[at].receive(amount, recoveries)
}

spec fn received(trips: [Trip]) -> Int { trips.sum(trip => trip.received) }
spec fn shortfall(trips: [Trip]) -> Int { trips.sum(trip => trip.shortfall()) }

// Pays up to `limit` toward the losses of the first `count` trips, oldest first.
fn recover_losses(edit trips: List<Trip>, count: Size, limit: Francs) -> List<Recovery> {
  require count <= trips.size

  claim trips.size == old trips.size
  claim result.sum(paid => paid.amount) == min(limit, shortfall((old trips)[..count]))
  claim trips.sum(trip => trip.recovered)
    == (old trips).sum(trip => trip.recovered) + result.sum(paid => paid.amount)
  claim every at, trip in trips { trip.differs_only_in_recovered((old trips)[at]) }
  claim every at in count..trips.size { identical(trips[at], (old trips)[at]) }

  // A loss is only paid once all the older ones are cleared, and never by more than it is.
  claim every at in 0..count {
    before = (old trips)[at]
    trips[at].recovered - before.recovered
      == min(before.shortfall(), max(limit - shortfall((old trips)[..at]), 0))
  }

  // Each recovery names the trip that it was credited to.
  claim every paid in result {
    any at in 0..count {
      paid.sheet == trips[at].terms.sheet
        and paid.date == trips[at].terms.date
        and paid.amount == trips[at].recovered - (old trips)[at].recovered
    }
  }

  var recoveries = List<Recovery>(), left = limit
  for at in 0..count {
    if left == 0 { break }
    amount = min(trips[at].loss(), left)
    if amount == 0 { continue }
    trips[at].recover(amount)
    left -= amount
    recoveries.push(Recovery { sheet: trips[at].terms.sheet, date: trips[at].terms.date, amount })
  }

  recoveries
}

// The losses that the boat carries forward.
pub fn Boat.losses(self) -> Francs { @trips.sum(trip => trip.loss()) }
