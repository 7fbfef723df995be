// Which of a buyer's debts a payment goes to, and how much goes to each. Nothing here moves money.
part of boat

// The debts that a payment may go to.
spec fn payable(trips: [Trip], payment: Payment, buyer_key: Str) -> Int {
  trips.sum(trip => payable_on(trip, payment, buyer_key))
}

spec fn payable_on(trip: Trip, payment: Payment, buyer_key: Str) -> Int {
  claim result >= 0

  debt = trip.debts.get(buyer_key) else return 0
  is_meant =
    payment.trip == trip.terms.sheet or (payment.trip is none and not debt.is_written_off())
  if is_meant and trip.terms.date <= payment.date { debt.amount } else { 0 }
}

// What's left of a payment after the older trips have had theirs, up to this trip's debt.
spec fn part_for(trips: [Trip], at: Int, payment: Payment, buyer_key: Str) -> Int {
  require 0 <= at < trips.size

  left = max(payment.amount - payable(trips[..at], payment, buyer_key), 0)
  min(left, payable_on(trips[at], payment, buyer_key))
}

// The part of a payment that's for `trips[at]`.
data Instalment { at: Size, amount: Francs }

spec fn planned(plan: [Instalment], at: Int) -> Int {
  plan.sum(step => if step.at == at { step.amount } else { 0 })
}

fn plan_payment(trips: [Trip], payment: Payment) -> List<Instalment> {
  spec buyer = payment.buyer.key()
  claim succeeds == (payment.amount <= payable(trips, payment, buyer))
  claim if succeeds { result.sum(step => step.amount) == payment.amount }
  claim if succeeds {
    every at in 0..trips.size { planned(result, at) == part_for(trips, at, payment, buyer) }
  }

  claim if succeeds {
    every step in result {
      step.at < trips.size and 0 < step.amount <= trips[step.at].owed_by(buyer)
    }
  }

  claim if succeeds {
    every i in 0..result.size {
      every j in 0..i { result[j].at < result[i].at }
    }
  }

  buyer_key = payment.buyer.key()
  var plan = List<Instalment>(), left = payment.amount
  for at, trip in trips {
    invariant left == max(payment.amount - payable(trips[..at], payment, buyer), 0)

    // The prover can find this one, but only by a search that doesn't always succeed.
    invariant plan.sum(step => step.amount) + left == payment.amount
    invariant every step in plan { step.at < at }
    invariant every done in 0..at { planned(plan, done) == part_for(trips, done, payment, buyer) }
    invariant every later in at..trips.size { planned(plan, later) == 0 }

    debt = trip.debts.get(buyer_key) else continue
    amount = min(debt.amount, left)
    if amount == 0 or not payment.is_for(trip.terms, debt) { continue }
    plan.push(Instalment { at, amount })
    left -= amount
  }

  if left > 0 { fail Refusal.more_than_owed(payment, payment.amount - left) }
  plan
}

// A debt that was written off is only paid by naming its trip, so that it doesn't swallow what the
// buyer pays for newer fish.
fn Payment.is_for(self, terms: Terms, debt: Debt) -> Bool {
  if terms.date > @date { return false }
  if @trip is some(sheet) { sheet == terms.sheet } else { not debt.is_written_off() }
}

// What the buyer owes for trips up to a payment's day, but could only have paid by naming the trip.
pub fn Boat.passed_over_by(self, payment: Payment) -> Francs {
  spec buyer = payment.buyer.key()
  claim if payment.trip is not none { result == 0 }

  // Every franc that's owed by that day is either open to the payment, or counted here.
  claim if payment.trip is none {
    payable(@trips, payment, buyer) + result
      == @trips.sum(trip => if trip.terms.date <= payment.date { trip.owed_by(buyer) } else { 0 })
  }

  if payment.trip is not none { return 0 }
  buyer_key = payment.buyer.key()
  @trips.sum(trip => {
    debt = trip.debts.get(buyer_key) else return 0
    if debt.is_written_off() and trip.terms.date <= payment.date { debt.amount } else { 0 }
  })
}
