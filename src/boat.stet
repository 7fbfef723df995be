// One boat's agreements, trips and fishers. This file has the rules that they always meet, and each
// of its parts has one job.
part boat/agreements, boat/landings, boat/debts, boat/payment_plan, boat/losses
part boat/upkeep, boat/fishers

import time
import ./account {
  Account, Advance, Shares, due, earnings_from, is_paid_off, repayable, shares_in, was_aboard,
}
import ./agreement { Agreement }
import ./trip { Debt, Landing, Receipt, Recovery, Terms, Trip }
import ./units { Francs, Name }

// An agreement, and the first day whose trips it governs.
pub data Dated { date: time.Date, agreement: Agreement }

// One of a boat's agreements has the number of the sheet that entered it.
pub data NumberedAgreement { sheet: Int, dated: Dated }

// A buyer's late money. With no `trip`, it goes to the buyer's oldest debts first.
pub data Payment {
  date: time.Date,
  buyer: Name,
  amount: Francs,
  trip: Int?,
  away: List<Name> = [],  // The fishers who aren't there to take their shares.
}

// Cash that's given to one fisher, or that he pays back.
pub data Transfer { date: time.Date, fisher: Name, amount: Francs }

// Why a boat can't take an entry. These rules judge saved entries too, whenever they're replayed,
// so making one stricter could stop an older book. A new rule belongs in src/book/new_entry.stet.
pub type Refusal =
  | no_agreement_yet(time.Date)
  | no_crew
  | aboard_twice(Name)
  | too_much_money
  | no_such_trip(Int)
  | empty_payment
  | more_than_owed(payment: Payment, owed: Francs)
  | nothing_to_write_off(buyer: Name, trip: Int)
  | no_such_fisher(Name)
  | empty_transfer
  | more_than_advanced(repayment: Transfer, owed: Francs)
  | more_than_held(handover: Transfer, held: Francs)
  | no_remainders(date: time.Date, waiting: Francs)

pub type Boat {
  pub readonly name: Name,
  pub readonly agreements: List<NumberedAgreement> = [],  // In the order they were entered.
  pub readonly trips: List<Trip> = [],  // By date, and within a day in the order they were entered.

  // By the key of each fisher's name, in the order they were first entered.
  pub readonly accounts: Map<Text, Account> = Map(),

  // All the costs, sales and advances. While this fits in an Int, so does every other total.
  turnover: Francs = 0,
}
  // Every franc that's taken for old losses pays an earlier trip's costs.
  claim @trips.sum(trip => trip.to_old_losses) == @trips.sum(trip => trip.recovered)

  // A trip's place in the list is what makes another's loss an old one.
  claim every at, trip in @trips {
    every earlier in 0..at { @trips[earlier].terms.date <= trip.terms.date }
  }

  // No method drops a trip, changes its crew or agreement, or takes back what it has shared.
  claim every method {
    every before in old @trips {
      any trip in @trips {
        identical(trip.terms, before.terms) and trip.pot >= before.pot
      }
    }
  }

pub fn Boat.new(name: Name) -> Boat { Boat { name } }

// It's an agreement that starts a boat.
pub fn Boat.is_new(self) -> Bool { @agreements.is_empty() }

// Where the trip with this sheet number is in `trips`.
fn Boat.position_of(self, sheet: Int) -> Size {
  @trips.find_last_where(trip => trip.terms.sheet == sheet) else fail Refusal.no_such_trip(sheet)
}

// The trip that one of this boat's own sheets speaks of.
pub fn Boat.trip_of(self, sheet: Int) -> read Trip {
  claim result.terms.sheet == sheet and any trip in @trips { identical(trip, result) }

  @trips[@position_of(sheet) catch _ { panic("a sheet's trips are its boat's") }]
}
