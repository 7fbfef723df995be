// What becomes of a buyer's debt: it's paid late, or written off.
part of boat

// Takes a buyer's late money. There's a receipt for each trip that it pays for.
pub fn Boat.collect(edit self, payment: Payment) -> List<Receipt> {
  spec buyer = payment.buyer.key()
  claim succeeds == (0 < payment.amount <= payable(old @trips, payment, buyer))
  claim if fails { identical(self, old self) }
  claim never uses Trip.write_off

  // Each trip is paid its part, oldest first.
  claim if succeeds {
    @trips.size == (old @trips).size and every at, trip in @trips {
      was_paid(trip, (old @trips)[at], buyer, part_for(old @trips, at, payment, buyer))
    }
  }

  // Just the payment comes off the buyer's debts, reaches the trips, and is on the receipts.
  claim if succeeds {
    owed(@trips, buyer) == owed(old @trips, buyer) - payment.amount
      and received(@trips) == received(old @trips) + payment.amount
      and result.sum(receipt => receipt.amount) == payment.amount
  }

  // Each receipt tells of what happened to one trip.
  claim if succeeds {
    every receipt in result {
      any at in 0..@trips.size { receipt.tells_of((old @trips)[at], @trips[at]) }
    }
  }

  if payment.amount == 0 { fail Refusal.empty_payment }
  if payment.trip is some(sheet) { _ = @position_of(sheet) }
  plan = plan_payment(@trips, payment)

  buyer_key = payment.buyer.key()
  var receipts = List<Receipt>()
  for done, step in plan {
    invariant @trips.size == (old @trips).size and receipts.size == done
    invariant every at, trip in @trips {
      was_paid(trip, (old @trips)[at], buyer, planned(plan[..done], at))
    }

    invariant every i in done..plan.size { identical(@trips[plan[i].at], (old @trips)[plan[i].at]) }
    invariant every i, receipt in receipts {
      receipt.tells_of((old @trips)[plan[i].at], @trips[plan[i].at])
    }

    invariant owed(@trips, buyer) == owed(old @trips, buyer) - plan[..done].sum(paid => paid.amount)

    // The prover can find this one, but only by its longer search.
    invariant received(@trips) == received(old @trips) + plan[..done].sum(paid => paid.amount)

    @trips[step.at].reduce_debt(buyer_key, step.amount)
    receipts.push(divide(edit @trips, step.at, step.amount))
  }

  receipts
}

// This much has come off one buyer's debt and been received, and no more than that was shared. What
// they still owe stays written off, or expected, as it was. No other debt has changed.
spec fn was_paid(trip: Trip, before: Trip, buyer_key: Str, amount: Int) -> Bool {
  identical(trip.terms, before.terms)
    and trip.owed_by(buyer_key) == before.owed_by(buyer_key) - amount
    and trip.received == before.received + amount
    and 0 <= trip.pot - before.pot <= amount
    and trip.keeps_write_off_of(before, buyer_key)
    and trip.has_debts_of(before, but_for: buyer_key)
}

spec fn owed(trips: [Trip], buyer_key: Str) -> Int { trips.sum(trip => trip.owed_by(buyer_key)) }

// Stops expecting what a buyer owes for one trip, and returns that debt.
pub fn Boat.write_off(edit self, sheet: Int, buyer: Name, date: time.Date) -> Debt {
  claim if fails { identical(self, old self) }

  // It's accepted whenever the trip is this boat's, and something is still expected of the buyer.
  claim succeeds
    == ((old @trips).last_where(trip => trip.terms.sheet == sheet) is some(named)
      and named.debts.get(buyer.key())?.is_written_off() == false)

  // It marks that one debt with its date, and moves no money.
  claim if succeeds { result.written_off_on == date }
  claim if succeeds {
    @trips.size == (old @trips).size and any at, trip in @trips {
      before = (old @trips)[at]
      trip.terms.sheet == sheet
        and trip.has_written_off(before, buyer.key(), result)
        and every other, same in @trips { other == at or identical(same, (old @trips)[other]) }
    }
  }

  at = @position_of(sheet)
  @trips[at].write_off(buyer.key(), date) else fail Refusal.nothing_to_write_off(buyer, sheet)
}
