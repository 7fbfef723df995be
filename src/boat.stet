// One boat's agreements and trips, and how good trips pay for bad ones.
import time
import ./agreement { Agreement }
import ./trip { Landing, Receipt, Recovery, Trip }
import ./units { Francs, Name }

// An agreement, and the first day whose trips it governs.
pub data Dated { date: time.Date, agreement: Agreement }

pub type Refusal = no_agreement_yet(time.Date) | no_crew | aboard_twice(Name) | too_much_money

pub type Boat {
  pub readonly name: Name,
  pub readonly agreements: List<Dated> = [],  // In the order they were entered.
  pub readonly trips: List<Trip> = [],  // By date, and within a day in the order they were entered.

  // All the costs and sales ever entered. While this fits in an Int, so does every other total.
  turnover: Francs = 0,
}
  // Every franc that's taken for old losses pays an earlier trip's costs.
  claim @trips.sum(trip => trip.to_old_losses) == @trips.sum(trip => trip.recovered)

pub fn Boat.new(name: Name) -> Boat { Boat { name } }

// A new agreement leaves the trips that were already entered as they are.
pub fn Boat.agree(edit self, dated: Dated) {
  claim identical(@trips, old @trips)

  if not dated.agreement.leaves_something_for_the_crew() {
    fail agreement.Unshareable.nothing_for_the_crew
  }

  @agreements.push(dated)
}

// The agreement that began most recently. Of two from the same day, the later entry counts.
pub fn Boat.agreement_on(self, date: time.Date) -> Dated? {
  @agreements.filter(dated => dated.date <= date).sorted_by(dated => dated.date).last()
}

// Enters a trip, and divides the cash that it brought in.
pub fn Boat.land(edit self, sheet: Int, landing: Landing) -> Receipt {
  claim if fails { identical(self, old self) }
  claim if succeeds {
    result.amount == landing.cash.sum(sale => sale.amount)
      and result.terms.crew == landing.crew
      and @agreement_on(landing.date)?.agreement == result.terms.agreement
  }

  claim if succeeds { received(@trips) == received(old @trips) + result.amount }

  dated = @agreement_on(landing.date) else fail Refusal.no_agreement_yet(landing.date)
  check_crew(landing.crew)
  turnover = add_amounts(@turnover, landing) else fail Refusal.too_much_money
  landed = Trip(sheet, dated.agreement, landing)

  at = @trips.partition_point(trip => trip.terms.date <= landing.date)
  @turnover = turnover
  @trips.insert(at, landed)
  divide(edit @trips, at, landing.cash.sum(sale => sale.amount))
}

spec fn received(trips: [Trip]) -> Int { trips.sum(trip => trip.received) }
spec fn shortfall(trips: [Trip]) -> Int { trips.sum(trip => trip.shortfall()) }

fn check_crew(crew: [agreement.Hand]) {
  if crew.is_empty() { fail Refusal.no_crew }
  var seen = Set<Text>()
  for hand in crew {
    if not seen.add(hand.name.key()) { fail Refusal.aboard_twice(hand.name) }
  }
}

fn add_amounts(start: Francs, landing: Landing) -> Francs? {
  var total = try (try start.checked_add(landing.fuel)).checked_add(landing.food)
  for item in landing.other_costs + landing.cash + landing.credit {
    total = try total.checked_add(item.amount)
  }

  total
}

// Divides cash that `trips[at]` earned. All cash goes through here, whether it's on time or late.
fn divide(edit trips: List<Trip>, at: Size, amount: Francs) -> Receipt {
  require at < trips.size

  claim trips.size == old trips.size
  claim result.amount == amount and identical(result.terms, (old trips)[at].terms)
  claim result.recoveries.sum(paid => paid.amount)
    == min((old trips)[at].recovery_limit(amount), shortfall((old trips)[..at]))
  claim received(trips) == received(old trips) + amount
  claim trips.sum(trip => trip.to_old_losses) - trips.sum(trip => trip.recovered)
    == (old trips).sum(trip => trip.to_old_losses) - (old trips).sum(trip => trip.recovered)

  // No other trip's crew gets any of it, and no later trip is touched.
  claim every other in 0..at { trips[other].pot == (old trips)[other].pot }
  claim every other in at + 1..trips.size { identical(trips[other], (old trips)[other]) }

  limit = trips[at].recovery_limit(amount)
  recoveries = recover_losses(edit trips, at, limit)
  trips[at].receive(amount, recoveries)
}

// Pays up to `limit` toward the losses of the first `count` trips, oldest first.
fn recover_losses(edit trips: List<Trip>, count: Size, limit: Francs) -> List<Recovery> {
  require count <= trips.size

  claim trips.size == old trips.size
  claim result.sum(paid => paid.amount) == min(limit, shortfall((old trips)[..count]))
  claim trips.sum(trip => trip.recovered)
    == (old trips).sum(trip => trip.recovered) + result.sum(paid => paid.amount)
  claim every at, trip in trips { trip.differs_only_in_recovered((old trips)[at]) }
  claim every at in count..trips.size { identical(trips[at], (old trips)[at]) }

  var recoveries = List<Recovery>(), left = limit
  for at in 0..count {
    if left == 0 { break }
    amount = min(trips[at].loss(), left)
    if amount == 0 { continue }
    trips[at].recover(amount)
    left -= amount
    recoveries.push(Recovery { sheet: trips[at].terms.sheet, date: trips[at].terms.date, amount })
  }

  recoveries
}

// The losses that the boat carries forward.
pub fn Boat.losses(self) -> Francs { @trips.sum(trip => trip.loss()) }
