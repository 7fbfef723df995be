// One trip's figures: what it cost, what it has received, and where that went.
import time
import ./agreement { Agreement, Gear, Hand }
import ./split { Split }
import ./units { Francs, Name }

// A sale to a buyer, or a cost such as ice.
pub data Item { name: Name, amount: Francs }

// What the bookkeeper enters when a boat lands.
pub data Landing {
  date: time.Date,
  crew: List<Hand>,
  fuel: Francs,
  food: Francs,
  other_costs: List<Item>,
  cash: List<Item>,       // Sales that were paid on the spot.
  credit: List<Item>,     // Sales that are still to be paid.
  away: List<Name> = [],  // The fishers who aren't there to take their shares.
}

pub fn Landing.crew_names(self) -> List<Name> { @crew.map(hand => hand.name) }
pub fn Landing.buyers(self) -> List<Name> { (@cash + @credit).map(sale => sale.name) }

// What is fixed on the day of a trip, and decides how all of its money is shared.
pub data Terms {
  sheet: Int,  // The number of the trip's sheet, which identifies it.
  date: time.Date,
  agreement: Agreement,
  crew: List<Hand>,
  split: Split,
}

// What a buyer still owes for one trip's fish. If it's written off, nobody expects it any more.
pub data Debt { buyer: Name, amount: Francs, written_off_on: time.Date? = none }

pub fn Debt.is_written_off(self) -> Bool { @written_off_on is not none }

// An earlier trip's loss, and how much of it was just paid.
pub data Recovery { sheet: Int, date: time.Date, amount: Francs }

// Where some cash went. This is what a sheet prints.
pub type Receipt {
  pub readonly terms: Frozen<Terms>,
  pub readonly amount: Francs,
  pub readonly old_remainder: Francs,
  pub readonly to_costs: Francs,
  pub readonly profit: Francs,  // The part of the amount that's above the trip's costs.
  pub readonly recoveries: List<Recovery>,
  pub readonly payouts: List<Francs>,  // In the order of `Agreement.stakes`.
  pub readonly remainder: Francs,
}
  // Every franc goes to an expense, a share or the remainder.
  claim @amount + @old_remainder
    == @to_costs + @recoveries.sum(paid => paid.amount) + @payouts.sum() + @remainder

// What it gives to `terms.crew[at]`, who comes after the gear.
pub fn Receipt.crew_share(self, at: Size) -> Francs { @payouts[Gear.all.size + at] }

// The receipt is for the cash that took a trip from `before` to `after`, and hands each
// holder what their share has grown by, on that trip's own terms.
pub spec fn Receipt.tells_of(self, before: Trip, after: Trip) -> Bool {
  split = before.terms.split
  identical(@terms, before.terms)
    and @amount == after.received - before.received
    and @to_costs == after.to_costs - before.to_costs
    and @recoveries.sum(paid => paid.amount) == after.to_old_losses - before.to_old_losses
    and before.pot <= after.pot
    and @payouts.size == split.weights.size
    and every at, weight in split.weights {
      @payouts[at] == split.due(weight, after.pot) - split.due(weight, before.pot)
    }
}

pub type Trip {
  pub readonly terms: Frozen<Terms>,
  pub readonly costs: Francs,
  pub readonly received: Francs = 0,
  pub readonly to_costs: Francs = 0,
  pub readonly to_old_losses: Francs = 0,
  pub readonly pot: Francs = 0,
  pub readonly remainder: Francs = 0,   // What's still in the box, of the pot.
  pub readonly to_upkeep: Francs = 0,   // The remainder, once it's spent.
  pub readonly recovered: Francs = 0,   // What later trips have paid of this one's costs.
  pub readonly debts: Map<Text, Debt>,  // By the key of the buyer's name.
}
  claim @received == @to_costs + @to_old_losses + @pot

  // What hasn't been handed out of the pot is in the box, or was spent on upkeep.
  claim @remainder + @to_upkeep == @terms.split.remainder(@pot)

  // Upkeep never has money that a buyer's payment could still turn into somebody's share.
  claim @to_upkeep == 0 or @debts.is_empty()

  // No cost is paid twice.
  claim @to_costs + @recovered <= @costs

  // The trip's own costs come first.
  claim @to_costs == @received or @to_costs + @recovered == @costs

  // Over all of its payments, old losses take at most the agreed portion of the trip's profit.
  claim @to_old_losses * @terms.agreement.recovery.denominator
    <= max(@received - @costs, 0) * @terms.agreement.recovery.numerator

  claim every method { identical(@terms, old @terms) and @costs == old @costs }

// A trip that has just landed. Its cash is still to be received.
pub fn Trip.new(sheet: Int, agreement: Agreement, landing: Landing) -> Trip {
  claim if succeeds {
    result.terms.agreement == agreement
      and result.terms.crew == landing.crew
      and result.terms.split == agreement.split(landing.crew)
  }

  claim if succeeds {
    result.terms.sheet == sheet and result.terms.date == landing.date
  }

  claim if succeeds {
    result.received == 0 and result.recovered == 0 and result.to_upkeep == 0
  }

  // The catch pays the agreed portions of the fuel and the food, and all of the other costs.
  claim if succeeds {
    result.costs
      == landing.fuel * agreement.fuel.numerator / agreement.fuel.denominator
        + landing.food * agreement.food.numerator / agreement.food.denominator
        + landing.other_costs.sum(cost => cost.amount)
  }

  // Each buyer owes just what they took on credit, and all of it is expected.
  claim if succeeds {
    every buyer_key: Text {
      result.owed_by(buyer_key) == bought_by(landing.credit, buyer_key)
    }
  }

  claim if succeeds {
    every _, debt in result.debts { not debt.is_written_off() }
  }

  split = agreement.split(landing.crew)
  terms = Terms { sheet, date: landing.date, agreement, crew: landing.crew, split }
  costs = agreement.fuel_cost(landing.fuel)
    + agreement.food_cost(landing.food)
    + landing.other_costs.sum(cost => cost.amount)

  var debts = Map<Text, Debt>()
  for at, sale in landing.credit {
    invariant every _, debt in debts { not debt.is_written_off() }
    invariant every buyer_key: Text {
      (debts.get(buyer_key)?.amount else 0) == bought_by(landing.credit[..at], buyer_key)
    }

    if sale.amount == 0 { continue }
    edit debt = debts.get_or_insert(sale.name.key(), Debt { buyer: sale.name, amount: 0 })
    debt.amount += sale.amount
  }

  Trip { terms: Frozen.of(terms), costs, debts }
}

spec fn bought_by(sales: [Item], buyer_key: Str) -> Int {
  sales.sum(sale => if sale.name.key() == buyer_key { sale.amount } else { 0 })
}

pub fn Trip.uncovered(self) -> Francs { @costs - @to_costs - @recovered }

// What buyers owe, and are expected to pay.
pub fn Trip.expected(self) -> Francs {
  claim result == @debts.values().sum(debt => if debt.is_written_off() { 0 } else { debt.amount })

  var total: Francs = 0
  for _, debt in @debts {
    if not debt.is_written_off() { total += debt.amount }
  }

  total
}

// The costs that the trip's own sales will never cover. Only these are carried forward, so that no
// later crew pays a cost for which a buyer's money is on its way.
pub spec fn Trip.shortfall(self) -> Int {
  expected = @debts.values().sum(debt => if debt.is_written_off() { 0 } else { debt.amount })
  max(@costs - @to_costs - @recovered - expected, 0)
}

pub fn Trip.loss(self) -> Francs {
  claim result == @shortfall()

  if @uncovered() == 0 { 0 } else { max(@uncovered() - @expected(), 0) }
}

pub spec fn Trip.differs_only_in_recovered(self, before: Trip) -> Bool {
  identical(self, Trip { ..before, recovered: @recovered })
}

// Pays some of this trip's loss with a later trip's cash.
pub fn Trip.recover(edit self, amount: Francs) {
  proved require amount <= @loss()

  claim @recovered == old @recovered + amount and @differs_only_in_recovered(old self)

  @recovered += amount
}

pub fn Trip.owed_by(self, buyer_key: Str) -> Francs { @debts.get(buyer_key)?.amount else 0 }

// Every buyer but one owes just what they did before.
pub spec fn Trip.has_debts_of(self, before: Trip, but_for: Str) -> Bool {
  every buyer_key: Text {
    buyer_key == but_for or @debts.get(buyer_key) == before.debts.get(buyer_key)
  }
}

// Whatever the buyer still owes was owed before, and is written off just as it was then.
pub spec fn Trip.keeps_write_off_of(self, before: Trip, buyer_key: Str) -> Bool {
  debt = @debts.get(buyer_key) else return true
  before.debts.get(buyer_key) is some(earlier) and debt.written_off_on == earlier.written_off_on
}

// Takes a payment off a buyer's debt. The cash is still to be received.
pub fn Trip.reduce_debt(edit self, buyer_key: Str, amount: Francs) {
  proved require 0 < amount <= @owed_by(buyer_key)

  claim never panics
  claim @owed_by(buyer_key) == (old self).owed_by(buyer_key) - amount
  claim @has_debts_of(old self, but_for: buyer_key)
  claim @keeps_write_off_of(old self, buyer_key)
  claim identical(self, Trip { ..old self, debts: @debts })

  edit debt = @debts.get(buyer_key) else panic("the buyer owes something")
  debt.amount -= amount
  if debt.amount == 0 { _ = @debts.swap_remove(buyer_key) }
}

// All that has changed is that this buyer's debt, which is still owed in full, is written off.
pub spec fn Trip.has_written_off(self, before: Trip, buyer_key: Str, debt: Debt) -> Bool {
  identical(self, Trip { ..before, debts: @debts })
    and @has_debts_of(before, but_for: buyer_key)
    and @debts.get(buyer_key) == debt
    and debt.is_written_off()
    and debt.amount == before.owed_by(buyer_key)
}

// Stops expecting a buyer's money. Returns the debt, or none if nothing was expected of them.
pub fn Trip.write_off(edit self, buyer_key: Str, date: time.Date) -> Debt? {
  claim identical(self, Trip { ..old self, debts: @debts })
  claim (result is not none) == ((old @debts).get(buyer_key)?.is_written_off() == false)
  claim if result is some(debt) {
    @has_written_off(old self, buyer_key, debt) and debt.written_off_on == date
  } else {
    identical(self, old self)
  }

  edit debt = try @debts.get(buyer_key)
  if debt.is_written_off() { return none }
  debt.written_off_on = date
  debt
}

// How much of this new cash would be above the trip's own costs.
pub fn Trip.profit_from(self, amount: Francs) -> Francs {
  max(amount - max(@costs - @received, 0), 0)
}

// The most that old losses may take from this new cash.
pub fn Trip.recovery_limit(self, amount: Francs) -> Francs {
  claim result
    == (max(@received + amount - @costs, 0) - max(@received - @costs, 0))
      * @terms.agreement.recovery.numerator / @terms.agreement.recovery.denominator

  @terms.agreement.recovery.of_francs(@profit_from(amount))
}

// Takes in cash that this trip earned, of which `recoveries` have gone to earlier trips.
pub fn Trip.receive(edit self, amount: Francs, take recoveries: List<Recovery>) -> Receipt {
  proved require recoveries.sum(paid => paid.amount) <= @recovery_limit(amount)
  proved require @to_upkeep == 0

  claim @received == old @received + amount and @recovered == old @recovered
  claim @to_costs == old @to_costs + min(amount, (old self).uncovered())
  claim identical(@debts, old @debts) and @to_upkeep == 0

  // The receipt says what happened. So however late the cash is, it's shared on this trip's terms.
  claim result.tells_of(old self, self)

  // These are the receipt's other figures.
  claim result.recoveries == old recoveries
  claim result.profit == max(@received - @costs, 0) - max(old @received - @costs, 0)
  claim result.old_remainder == old @remainder and result.remainder == @remainder

  to_costs = min(amount, @uncovered())
  to_old_losses = recoveries.sum(paid => paid.amount)
  pot = @pot + (amount - to_costs - to_old_losses)
  receipt = Receipt {
    terms: @terms,
    amount,
    old_remainder: @remainder,
    to_costs,
    profit: @profit_from(amount),
    recoveries,
    payouts: @terms.split.payouts(@pot, pot),
    remainder: @terms.split.remainder(pot),
  }

  @received += amount
  @to_costs += to_costs
  @to_old_losses += to_old_losses
  @pot = pot
  @remainder = receipt.remainder
  receipt
}

// A remainder is shared again with the trip's next money, and without it somebody could fall a
// whole coin short. So it waits while there's any debt, since even a written-off one may be paid.
pub fn Trip.spare_remainder(self) -> Francs {
  if @debts.is_empty() { @remainder } else { 0 }
}

// All that has changed is that this much of the remainder has gone to upkeep.
pub spec fn Trip.has_spent(self, before: Trip, amount: Int) -> Bool {
  identical(self, Trip { ..before, remainder: @remainder, to_upkeep: @to_upkeep })
    and @remainder == before.remainder - amount
    and @to_upkeep == before.to_upkeep + amount
}

pub fn Trip.spend_remainder(edit self) {
  claim @has_spent(old self, (old self).spare_remainder())

  amount = @spare_remainder()
  @remainder -= amount
  @to_upkeep += amount
}
