// What becomes of a buyer's debt: it's paid late, or written off.
part of boat

// Takes a buyer's late money. There's a receipt for each trip that it pays for.
pub fn Boat.collect(edit self, payment: Payment) -> List<Receipt> {
  claim if fails { identical(self, old self) }
  spec buyer = payment.buyer.key()
  claim succeeds == (0 < payment.amount <= payable(old @trips, payment, buyer))
  claim if succeeds { result.sum(receipt => receipt.amount) == payment.amount }

  // The buyer's debts fall by exactly the payment, and nobody else's change.
  claim @trips.size == (old @trips).size
  claim if succeeds {
    owed(@trips, buyer) == owed(old @trips, buyer) - payment.amount
  }

  claim every at, trip in @trips { trip.has_debts_of((old @trips)[at], but_for: buyer) }
  claim never uses Trip.write_off
  claim every at, trip in @trips { trip.keeps_write_off_of((old @trips)[at], buyer) }

  // Each trip receives what comes off its debt, and the oldest debts are paid first.
  claim if succeeds {
    every at, trip in @trips {
      before = (old @trips)[at]
      part = part_for(old @trips, at, payment, buyer)
      trip.owed_by(buyer) == before.owed_by(buyer) - part
        and trip.received == before.received + part
    }
  }

  claim if succeeds { received(@trips) == received(old @trips) + payment.amount }

  // A trip that isn't paid for has nothing more to share.
  claim every at, trip in @trips {
    before = (old @trips)[at]
    identical(trip.terms, before.terms)
      and 0 <= trip.pot - before.pot <= trip.received - before.received
  }

  // Each receipt tells of what happened to one trip's account.
  claim if succeeds {
    every receipt in result {
      any at in 0..@trips.size { receipt.tells_of((old @trips)[at], @trips[at]) }
    }
  }

  // Each receipt is shared on the terms of a trip whose fish the buyer hadn't paid for.
  claim if succeeds {
    every receipt in result {
      any trip in old @trips {
        identical(receipt.terms, trip.terms) and receipt.amount <= trip.owed_by(payment.buyer.key())
      }
    }
  }

  if payment.amount == 0 { fail Refusal.empty_payment }
  if payment.trip is some(sheet) { _ = @position_of(sheet) }
  plan = plan_payment(@trips, payment)

  buyer_key = payment.buyer.key()
  var receipts = List<Receipt>()
  for done, step in plan {
    invariant @trips.size == (old @trips).size and receipts.size == done
    invariant every at, trip in @trips {
      before = (old @trips)[at]
      identical(trip.terms, before.terms)
        and 0 <= trip.pot - before.pot <= trip.received - before.received
    }

    invariant every i in done..plan.size { identical(@trips[plan[i].at], (old @trips)[plan[i].at]) }
    invariant every i, receipt in receipts {
      receipt.tells_of((old @trips)[plan[i].at], @trips[plan[i].at])
    }

    // Of all the debts, only this buyer's amounts change, and they fall by what's planned.
    invariant every at, trip in @trips { trip.has_debts_of((old @trips)[at], but_for: buyer) }
    invariant every at, trip in @trips {
      trip.owed_by(buyer) == (old @trips)[at].owed_by(buyer) - planned(plan[..done], at)
    }

    invariant every at, trip in @trips {
      trip.received == (old @trips)[at].received + planned(plan[..done], at)
    }

    invariant owed(@trips, buyer) == owed(old @trips, buyer) - plan[..done].sum(paid => paid.amount)

    // A debt that's paid in part stays written off, or expected, as it was.
    invariant every at, trip in @trips { trip.keeps_write_off_of((old @trips)[at], buyer) }

    // The prover can find this one, but only by its longer search.
    invariant received(@trips) == received(old @trips) + plan[..done].sum(paid => paid.amount)

    @trips[step.at].reduce_debt(buyer_key, step.amount)
    receipts.push(divide(edit @trips, step.at, step.amount))
  }

  receipts
}

spec fn owed(trips: [Trip], buyer_key: Str) -> Int { trips.sum(trip => trip.owed_by(buyer_key)) }

// Stops expecting what a buyer owes for one trip, and returns that debt.
pub fn Boat.write_off(edit self, sheet: Int, buyer: Name, date: time.Date) -> Debt {
  claim if fails { identical(self, old self) }

  // It's accepted whenever the trip is this boat's, and something is still expected of the buyer.
  claim succeeds
    == ((old @trips).last_where(trip => trip.terms.sheet == sheet) is some(named)
      and named.debts.get(buyer.key())?.is_written_off() == false)

  // It marks that one debt with its date, and moves no money.
  claim if succeeds { result.written_off_on == date }
  claim if succeeds {
    @trips.size == (old @trips).size and any at, trip in @trips {
      before = (old @trips)[at]
      trip.terms.sheet == sheet
        and trip.has_written_off(before, buyer.key(), result)
        and every other, same in @trips { other == at or identical(same, (old @trips)[other]) }
    }
  }

  at = @position_of(sheet)
  @trips[at].write_off(buyer.key(), date) else fail Refusal.nothing_to_write_off(buyer, sheet)
}
