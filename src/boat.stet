// One boat's agreements, trips and fishers, and how good trips pay for bad ones.
import time
import ./account {
  Account, Advance, Shares, due, earnings_from, is_paid_off, repayable, shares_in, was_aboard,
}
import ./agreement { Agreement }
import ./trip { Debt, Landing, Receipt, Recovery, Terms, Trip }
import ./units { Francs, Name }

// An agreement, and the first day whose trips it governs.
pub data Dated { date: time.Date, agreement: Agreement }

// The same, with the number of its sheet.
pub data Agreed { sheet: Int, date: time.Date, agreement: Agreement }

// A buyer's late money. With no `trip`, it goes to the buyer's oldest debts first.
pub data Payment {
  date: time.Date,
  buyer: Name,
  amount: Francs,
  trip: Int?,
  away: List<Name> = [],  // The fishers who aren't there to take their shares.
}

// Cash that's given to one fisher, or that he pays back.
pub data Transfer { date: time.Date, fisher: Name, amount: Francs }

// Why a boat can't take an entry. These rules judge saved entries too, whenever they're replayed,
// so making one stricter could stop an older book. A new rule belongs in src/book/new_entry.stet.
pub type Refusal =
  | no_agreement_yet(time.Date)
  | no_crew
  | aboard_twice(Name)
  | too_much_money
  | no_such_trip(Int)
  | empty_payment
  | more_than_owed(payment: Payment, owed: Francs)
  | nothing_to_write_off(buyer: Name, trip: Int)
  | no_such_fisher(Name)
  | empty_transfer
  | more_than_advanced(repayment: Transfer, owed: Francs)
  | more_than_held(handover: Transfer, held: Francs)
  | no_remainders(date: time.Date, waiting: Francs)

pub type Boat {
  pub readonly name: Name,
  pub readonly agreements: List<Agreed> = [],  // In the order they were entered.
  pub readonly trips: List<Trip> = [],  // By date, and within a day in the order they were entered.

  // By the key of each fisher's name, in the order they were first entered.
  pub readonly accounts: Map<Text, Account> = Map(),

  // All the costs, sales and advances. While this fits in an Int, so does every other total.
  turnover: Francs = 0,
}
  // Every franc that's taken for old losses pays an earlier trip's costs.
  claim @trips.sum(trip => trip.to_old_losses) == @trips.sum(trip => trip.recovered)

  // A trip's place in the list is what makes another's loss an old one.
  claim every at, trip in @trips {
    every earlier in 0..at { @trips[earlier].terms.date <= trip.terms.date }
  }

  // No method drops a trip, changes its crew or agreement, or takes back what it has shared.
  claim every method {
    every before in old @trips {
      any trip in @trips {
        identical(trip.terms, before.terms) and trip.pot >= before.pot
      }
    }
  }

pub fn Boat.new(name: Name) -> Boat { Boat { name } }

// It's an agreement that starts a boat.
pub fn Boat.is_new(self) -> Bool { @agreements.is_empty() }

// A new agreement leaves the trips that were already entered as they are.
pub fn Boat.agree(edit self, sheet: Int, dated: Dated) {
  spec agreed = Agreed { sheet, date: dated.date, agreement: dated.agreement }
  claim identical(@trips, old @trips)
  claim @agreements == if succeeds { old @agreements + [agreed] } else { old @agreements }

  if not dated.agreement.leaves_something_for_the_crew() {
    fail agreement.Unshareable.nothing_for_the_crew
  }

  @agreements.push(Agreed { sheet, date: dated.date, agreement: dated.agreement })
}

// The agreement that began most recently. Of two from the same day, the later entry counts.
pub fn Boat.agreement_on(self, date: time.Date) -> Agreed? {
  claim (result is none) == every dated in @agreements { dated.date > date }
  claim if result is some(found) {
    found.date <= date and any at, dated in @agreements {
      dated == found and every other_at, other in @agreements {
        other.date > date
          or other.date < found.date
          or (other.date == found.date and other_at <= at)
      }
    }
  }

  var latest: Size? = none
  for at, dated in @agreements {
    if dated.date > date { continue }
    if latest is some(other) and @agreements[other].date > dated.date { continue }
    latest = at
  }

  @agreements[try latest]
}

// The agreement that will take over from the one in force on this day.
pub fn Boat.agreement_after(self, date: time.Date) -> Agreed? {
  claim (result is none) == every agreed in @agreements { agreed.date <= date }
  claim if result is some(next) { next.date > date and @agreement_on(next.date) == next }

  // No other takes over before it.
  claim every day: time.Date {
    if date <= day and (if result is some(next) { day < next.date }) {
      @agreement_on(day) == @agreement_on(date)
    }
  }

  later = @agreements.filter(agreed => agreed.date > date)
  @agreement_on((try later.min_by(agreed => agreed.date)).date)
}

// Enters a trip, and divides the cash that it brought in.
pub fn Boat.land(edit self, sheet: Int, landing: Landing) -> Receipt {
  claim if fails { identical(self, old self) }
  claim succeeds
    == ((old self).agreement_on(landing.date) is some(dated)
      and is_a_crew(landing.crew)
      and dated.agreement.split(landing.crew) succeeds
      and old @turnover + all_amounts(landing) <= Int.max_value())
  claim if succeeds {
    result.amount == landing.cash.sum(sale => sale.amount)
      and result.terms.crew == landing.crew
      and @agreement_on(landing.date)?.agreement == result.terms.agreement
  }

  claim if succeeds { received(@trips) == received(old @trips) + result.amount }
  claim if succeeds { @turnover == old @turnover + all_amounts(landing) }

  // The trip gets a new account, after those of its day or before, and only they are paid by it.
  claim if succeeds {
    opened = Trip(sheet, result.terms.agreement, landing)
    @trips.size == (old @trips).size + 1 and any at, trip in @trips {
      result.tells_of(opened, trip)
        and identical(trip.terms, opened.terms)
        and identical(trip.debts, opened.debts)
        and trip.costs == opened.costs
        and every i, before in old @trips {
          if before.terms.date <= landing.date {
            i < at and @trips[i].differs_only_in_recovered(before)
          } else {
            i >= at and identical(@trips[i + 1], before)
          }
        }
    }
  }

  dated = @agreement_on(landing.date) else fail Refusal.no_agreement_yet(landing.date)
  check_crew(landing.crew)
  turnover = add_amounts(@turnover, landing) else fail Refusal.too_much_money
  landed = Trip(sheet, dated.agreement, landing)

  at = @trips.partition_point(trip => trip.terms.date <= landing.date)
  @turnover = turnover
  @trips.insert(at, landed)
  divide(edit @trips, at, landing.cash.sum(sale => sale.amount))
}

spec fn received(trips: [Trip]) -> Int { trips.sum(trip => trip.received) }
spec fn shortfall(trips: [Trip]) -> Int { trips.sum(trip => trip.shortfall()) }

spec fn is_a_crew(crew: [agreement.Hand]) -> Bool {
  crew.size > 0 and every at, hand in crew {
    every other in 0..at { crew[other].name.key() != hand.name.key() }
  }
}

spec fn all_amounts(landing: Landing) -> Int {
  items = landing.other_costs + landing.cash + landing.credit
  landing.fuel + landing.food + items.sum(item => item.amount)
}

fn check_crew(crew: [agreement.Hand]) {
  claim succeeds == is_a_crew(crew)

  if crew.is_empty() { fail Refusal.no_crew }
  var seen = Set<Text>()
  for hand in crew {
    if not seen.add(hand.name.key()) { fail Refusal.aboard_twice(hand.name) }
  }
}

fn add_amounts(start: Francs, landing: Landing) -> Francs? {
  claim (result is none) == (start + all_amounts(landing) > Int.max_value())
  claim if result is some(sum) { sum == start + all_amounts(landing) }

  var total = try (try start.checked_add(landing.fuel)).checked_add(landing.food)
  for item in landing.other_costs + landing.cash + landing.credit {
    total = try total.checked_add(item.amount)
  }

  total
}

// Takes a buyer's late money. There's a receipt for each trip that it pays for.
pub fn Boat.collect(edit self, payment: Payment) -> List<Receipt> {
  claim if fails { identical(self, old self) }
  spec buyer = payment.buyer.key()
  claim succeeds == (0 < payment.amount <= payable(old @trips, payment, buyer))
  claim if succeeds { result.sum(receipt => receipt.amount) == payment.amount }

  // The buyer's debts fall by exactly the payment, and nobody else's change.
  claim @trips.size == (old @trips).size
  claim if succeeds {
    owed(@trips, buyer) == owed(old @trips, buyer) - payment.amount
  }

  claim every at, trip in @trips { trip.has_debts_of((old @trips)[at], but_for: buyer) }
  claim never uses Trip.write_off
  claim every at, trip in @trips { trip.keeps_write_off_of((old @trips)[at], buyer) }

  // Each trip receives what comes off its debt, and the oldest debts are paid first.
  claim if succeeds {
    every at, trip in @trips {
      before = (old @trips)[at]
      part = part_for(old @trips, at, payment, buyer)
      trip.owed_by(buyer) == before.owed_by(buyer) - part
        and trip.received == before.received + part
    }
  }

  claim if succeeds { received(@trips) == received(old @trips) + payment.amount }

  // A trip that isn't paid for has nothing more to share.
  claim every at, trip in @trips {
    before = (old @trips)[at]
    identical(trip.terms, before.terms)
      and 0 <= trip.pot - before.pot <= trip.received - before.received
  }

  // Each receipt tells of what happened to one trip's account.
  claim if succeeds {
    every receipt in result {
      any at in 0..@trips.size { receipt.tells_of((old @trips)[at], @trips[at]) }
    }
  }

  // Each receipt is shared on the terms of a trip whose fish the buyer hadn't paid for.
  claim if succeeds {
    every receipt in result {
      any trip in old @trips {
        identical(receipt.terms, trip.terms) and receipt.amount <= trip.owed_by(payment.buyer.key())
      }
    }
  }

  if payment.amount == 0 { fail Refusal.empty_payment }
  if payment.trip is some(sheet) { _ = @position_of(sheet) }
  plan = plan_payment(@trips, payment)

  buyer_key = payment.buyer.key()
  var receipts = List<Receipt>()
  for done, step in plan {
    invariant @trips.size == (old @trips).size and receipts.size == done
    invariant every at, trip in @trips {
      before = (old @trips)[at]
      identical(trip.terms, before.terms)
        and 0 <= trip.pot - before.pot <= trip.received - before.received
    }

    invariant every i in done..plan.size { identical(@trips[plan[i].at], (old @trips)[plan[i].at]) }
    invariant every i, receipt in receipts {
      receipt.tells_of((old @trips)[plan[i].at], @trips[plan[i].at])
    }

    // Of all the debts, only this buyer's amounts change, and they fall by what's planned.
    invariant every at, trip in @trips { trip.has_debts_of((old @trips)[at], but_for: buyer) }
    invariant every at, trip in @trips {
      trip.owed_by(buyer) == (old @trips)[at].owed_by(buyer) - planned(plan[..done], at)
    }

    invariant every at, trip in @trips {
      trip.received == (old @trips)[at].received + planned(plan[..done], at)
    }

    invariant owed(@trips, buyer) == owed(old @trips, buyer) - plan[..done].sum(paid => paid.amount)

    // A debt that's paid in part stays written off, or expected, as it was.
    invariant every at, trip in @trips { trip.keeps_write_off_of((old @trips)[at], buyer) }

    // The prover can find this one, but only by its longer search.
    invariant received(@trips) == received(old @trips) + plan[..done].sum(paid => paid.amount)

    @trips[step.at].reduce_debt(buyer_key, step.amount)
    receipts.push(divide(edit @trips, step.at, step.amount))
  }

  receipts
}

spec fn owed(trips: [Trip], buyer_key: Str) -> Int { trips.sum(trip => trip.owed_by(buyer_key)) }

// The debts that a payment may go to.
spec fn payable(trips: [Trip], payment: Payment, buyer_key: Str) -> Int {
  trips.sum(trip => payable_on(trip, payment, buyer_key))
}

spec fn payable_on(trip: Trip, payment: Payment, buyer_key: Str) -> Int {
  claim result >= 0

  debt = trip.debts.get(buyer_key) else return 0
  is_meant =
    payment.trip == trip.terms.sheet or (payment.trip is none and not debt.is_written_off())
  if is_meant and trip.terms.date <= payment.date { debt.amount } else { 0 }
}

// What's left of a payment after the older trips have had theirs, up to this trip's debt.
spec fn part_for(trips: [Trip], at: Int, payment: Payment, buyer_key: Str) -> Int {
  require 0 <= at < trips.size

  left = max(payment.amount - payable(trips[..at], payment, buyer_key), 0)
  min(left, payable_on(trips[at], payment, buyer_key))
}

// The part of a payment that's for `trips[at]`.
data Instalment { at: Size, amount: Francs }

spec fn planned(plan: [Instalment], at: Int) -> Int {
  plan.sum(step => if step.at == at { step.amount } else { 0 })
}

fn plan_payment(trips: [Trip], payment: Payment) -> List<Instalment> {
  spec buyer = payment.buyer.key()
  claim succeeds == (payment.amount <= payable(trips, payment, buyer))
  claim if succeeds { result.sum(step => step.amount) == payment.amount }
  claim if succeeds {
    every at in 0..trips.size { planned(result, at) == part_for(trips, at, payment, buyer) }
  }

  claim if succeeds {
    every step in result {
      step.at < trips.size and 0 < step.amount <= trips[step.at].owed_by(payment.buyer.key())
    }
  }

  claim if succeeds {
    every i in 0..result.size {
      every j in 0..i { result[j].at < result[i].at }
    }
  }

  buyer_key = payment.buyer.key()
  var plan = List<Instalment>(), left = payment.amount
  for at, trip in trips {
    invariant left == max(payment.amount - payable(trips[..at], payment, buyer), 0)

    // The prover can find this one, but only by a search that doesn't always succeed.
    invariant plan.sum(step => step.amount) + left == payment.amount
    invariant every step in plan { step.at < at }
    invariant every done in 0..at { planned(plan, done) == part_for(trips, done, payment, buyer) }
    invariant every later in at..trips.size { planned(plan, later) == 0 }

    debt = trip.debts.get(buyer_key) else continue
    amount = min(debt.amount, left)
    if amount == 0 or not payment.is_for(trip.terms, debt) { continue }
    plan.push(Instalment { at, amount })
    left -= amount
  }

  if left > 0 { fail Refusal.more_than_owed(payment, payment.amount - left) }
  plan
}

// A debt that was written off is only paid by naming its trip, so that it doesn't swallow what the
// buyer pays for newer fish.
fn Payment.is_for(self, terms: Terms, debt: Debt) -> Bool {
  if terms.date > @date { return false }
  if @trip is some(sheet) { sheet == terms.sheet } else { not debt.is_written_off() }
}

// What the buyer owes for trips up to a payment's day, but could only have paid by naming the trip.
pub fn Boat.passed_over_by(self, payment: Payment) -> Francs {
  spec buyer = payment.buyer.key()
  claim if payment.trip is not none { result == 0 }

  // Every franc that's owed by that day is either open to the payment, or counted here.
  claim if payment.trip is none {
    payable(@trips, payment, buyer) + result
      == @trips.sum(trip => if trip.terms.date <= payment.date { trip.owed_by(buyer) } else { 0 })
  }

  if payment.trip is not none { return 0 }
  buyer_key = payment.buyer.key()
  @trips.sum(trip => {
    debt = trip.debts.get(buyer_key) else return 0
    if debt.is_written_off() and trip.terms.date <= payment.date { debt.amount } else { 0 }
  })
}

// Stops expecting what a buyer owes for one trip, and returns that debt.
pub fn Boat.write_off(edit self, sheet: Int, buyer: Name, date: time.Date) -> Debt {
  claim if fails { identical(self, old self) }

  // It's accepted whenever the trip is this boat's, and something is still expected of the buyer.
  claim succeeds
    == ((old @trips).last_where(trip => trip.terms.sheet == sheet) is some(named)
      and named.debts.get(buyer.key())?.is_written_off() == false)

  // It marks that one debt with its date, and moves no money.
  claim if succeeds { result.written_off_on == date }
  claim if succeeds {
    @trips.size == (old @trips).size and any at, trip in @trips {
      before = (old @trips)[at]
      trip.terms.sheet == sheet
        and trip.has_written_off(before, buyer.key(), result)
        and every other, same in @trips { other == at or identical(same, (old @trips)[other]) }
    }
  }

  at = @position_of(sheet)
  @trips[at].write_off(buyer.key(), date) else fail Refusal.nothing_to_write_off(buyer, sheet)
}

// Where the trip with this sheet number is in `trips`.
fn Boat.position_of(self, sheet: Int) -> Size {
  @trips.find_last_where(trip => trip.terms.sheet == sheet) else fail Refusal.no_such_trip(sheet)
}

// The trip that one of this boat's own sheets speaks of.
pub fn Boat.trip_of(self, sheet: Int) -> read Trip {
  claim result.terms.sheet == sheet and any trip in @trips { identical(trip, result) }

  @trips[@position_of(sheet) catch _ { panic("a sheet's trips are its boat's") }]
}

// Divides cash that `trips[at]` earned. All cash goes through here, whether it's on time or late.
fn divide(edit trips: List<Trip>, at: Size, amount: Francs) -> Receipt {
  require at < trips.size
  proved require trips[at].to_upkeep == 0

  claim trips.size == old trips.size
  claim result.amount == amount and identical(result.terms, (old trips)[at].terms)
  claim result.recoveries.sum(paid => paid.amount)
    == min((old trips)[at].recovery_limit(amount), shortfall((old trips)[..at]))
  claim received(trips) == received(old trips) + amount
  claim trips.sum(trip => trip.to_old_losses) - trips.sum(trip => trip.recovered)
    == (old trips).sum(trip => trip.to_old_losses) - (old trips).sum(trip => trip.recovered)

  claim result.tells_of((old trips)[at], trips[at]) and trips[at].costs == (old trips)[at].costs
  claim every other, trip in trips {
    identical(trip.terms, (old trips)[other].terms)
      and identical(trip.debts, (old trips)[other].debts)
  }

  // The oldest losses are paid first.
  claim every other in 0..at {
    left = (old trips)[at].recovery_limit(amount) - shortfall((old trips)[..other])
    trips[other].recovered - (old trips)[other].recovered
      == min((old trips)[other].shortfall(), max(left, 0))
  }

  // No other trip's crew gets any of it, and no later trip is touched.
  claim every other in 0..at { trips[other].differs_only_in_recovered((old trips)[other]) }
  claim every other in at + 1..trips.size { identical(trips[other], (old trips)[other]) }

  limit = trips[at].recovery_limit(amount)
  recoveries = recover_losses(edit trips, at, limit)
  trips[at].receive(amount, recoveries)
}

// Pays up to `limit` toward the losses of the first `count` trips, oldest first.
fn recover_losses(edit trips: List<Trip>, count: Size, limit: Francs) -> List<Recovery> {
  require count <= trips.size

  claim trips.size == old trips.size
  claim result.sum(paid => paid.amount) == min(limit, shortfall((old trips)[..count]))
  claim trips.sum(trip => trip.recovered)
    == (old trips).sum(trip => trip.recovered) + result.sum(paid => paid.amount)
  claim every at, trip in trips { trip.differs_only_in_recovered((old trips)[at]) }
  claim every at in count..trips.size { identical(trips[at], (old trips)[at]) }

  // A loss is only paid once all the older ones are cleared, and never by more than it is.
  claim every at in 0..count {
    before = (old trips)[at]
    trips[at].recovered - before.recovered
      == min(before.shortfall(), max(limit - shortfall((old trips)[..at]), 0))
  }

  // Each recovery names the trip that it was credited to.
  claim every paid in result {
    any at in 0..count {
      paid.sheet == trips[at].terms.sheet
        and paid.date == trips[at].terms.date
        and paid.amount == trips[at].recovered - (old trips)[at].recovered
    }
  }

  var recoveries = List<Recovery>(), left = limit
  for at in 0..count {
    if left == 0 { break }
    amount = min(trips[at].loss(), left)
    if amount == 0 { continue }
    trips[at].recover(amount)
    left -= amount
    recoveries.push(Recovery { sheet: trips[at].terms.sheet, date: trips[at].terms.date, amount })
  }

  recoveries
}

// The losses that the boat carries forward.
pub fn Boat.losses(self) -> Francs { @trips.sum(trip => trip.loss()) }

pub fn Boat.remainders(self) -> Francs { @trips.sum(trip => trip.remainder) }
pub fn Boat.spent_on_upkeep(self) -> Francs { @trips.sum(trip => trip.to_upkeep) }

// Takes the spare remainders of the trips up to this day out of the box. Returns their total.
pub fn Boat.spend_remainders(edit self, date: time.Date) -> Francs {
  spec spare = (old @trips).sum(trip => spare_on(trip, date))
  claim if fails { identical(self, old self) }
  claim succeeds == (spare > 0)
  claim if succeeds { result == spare }

  // The box falls by exactly what's spent.
  claim if succeeds {
    @remainders() == (old self).remainders() - result
      and @spent_on_upkeep() == (old self).spent_on_upkeep() + result
  }

  // No cost, loss, debt, share or account changes.
  claim identical(self, Boat { ..old self, trips: @trips }) and @trips.size == (old @trips).size
  claim if succeeds {
    every at, trip in @trips {
      trip.has_spent((old @trips)[at], spare_on((old @trips)[at], date))
    }
  }

  amount = @trips.sum(trip => if trip.terms.date <= date { trip.spare_remainder() } else { 0 })
  if amount == 0 {
    waiting = @trips.sum(trip => if trip.terms.date <= date { trip.remainder } else { 0 })
    fail Refusal.no_remainders(date, waiting)
  }

  for edit trip in @trips {
    if trip.terms.date <= date { trip.spend_remainder() }
  }

  amount
}

// What an upkeep of this day takes from a trip.
spec fn spare_on(trip: Trip, date: time.Date) -> Int {
  if trip.terms.date <= date and trip.debts.size == 0 { trip.remainder } else { 0 }
}

pub fn Boat.fishers(self) -> List<Name> { @accounts.map((_, account) => account.name) }

pub fn Boat.account_of(self, fisher: Name) -> read Account {
  @accounts.get(fisher.key()) else fail Refusal.no_such_fisher(fisher)
}

// Someone with no account has had no shares and no advances.
spec fn Boat.shares_of(self, key: Str) -> Shares { @accounts.get(key)?.shares else Shares {} }
spec fn Boat.advanced_to(self, key: Str) -> Int { @accounts.get(key)?.advanced else 0 }

spec fn Boat.advances_of(self, key: Str) -> [Advance] {
  account = @accounts.get(key) else return []
  account.advances
}

// No trip and no other fisher's account has changed.
spec fn Boat.differs_only_for(self, before: Boat, fisher: Name) -> Bool {
  identical(@trips, before.trips) and every key: Text {
    key == fisher.key() or identical(@accounts.get(key), before.accounts.get(key))
  }
}

// One fisher's shares from these receipts are in his account, and `told` is what the sheet says.
pub spec fn Boat.has_settled(
  self,
  before: Boat,
  key: Str,
  receipts: [Receipt],
  day: time.Date,
  away: [Name],
  told: Shares?,
) -> Bool {
  amount = shares_in(receipts, key)
  repaid = min(repayable(receipts, key), due(before.advances_of(key), day))
  held = if any fisher in away { fisher.key() == key } { amount - repaid } else { 0 }
  (had, has) = (before.shares_of(key), @shares_of(key))
  has.amount == had.amount + amount
    and has.repaid == had.repaid + repaid
    and has.held == had.held + held
    and @advanced_to(key) == before.advanced_to(key)
    and is_paid_off(@advances_of(key), before.advances_of(key), repaid)
    and (told is not none) == (repaid + held > 0)
    and if told is some(shares) {
      shares.amount == amount
        and shares.repaid == repaid
        and shares.held == held
        and shares.handed_over == amount - repaid - held
    }
}

// Puts the crews' shares from one sheet's receipts into their accounts. Returns the shares that
// weren't simply handed over, by the key of their fisher's name.
pub fn Boat.settle(
  edit self,
  receipts: [Receipt],
  day: time.Date,
  away: [Name],
) -> Map<Text, Shares> {
  claim if fails { identical(self, old self) }
  claim identical(self, Boat { ..old self, accounts: @accounts })

  // Only the boat's fishers can be away, and that includes the crew of the trip being entered.
  claim succeeds == every fisher in away {
    (old @accounts).has(fisher.key()) or earnings_from(receipts).has(fisher.key())
  }

  // Everyone who was aboard has an account, and no other is opened.
  claim if succeeds {
    every key: Text {
      @accounts.has(key) == ((old @accounts).has(key) or was_aboard(receipts, key))
    }
  }

  claim if succeeds {
    every key: Text {
      @has_settled(old self, key, receipts, day, away, result.get(key))
    }
  }

  earnings = earnings_from(receipts)
  var away_keys = Set<Text>()
  for at, fisher in away {
    invariant every i in 0..at { @accounts.has(away[i].key()) or earnings.has(away[i].key()) }
    invariant every key: Text {
      away_keys.has(key) == any i in 0..at { away[i].key() == key }
    }

    key = fisher.key()
    if not @accounts.has(key) and not earnings.has(key) { fail Refusal.no_such_fisher(fisher) }
    away_keys.add(key)
  }

  var withheld = Map<Text, Shares>()
  for key, earned in earnings {
    invariant every other: Text {
      if earnings.has(other) and not _rest.has(other) {
        @accounts.has(other)
          and @has_settled(old self, other, receipts, day, away, withheld.get(other))
      } else {
        identical(@accounts.get(other), (old @accounts).get(other)) and not withheld.has(other)
      }
    }

    edit account = @accounts.get_or_insert_by(key, () => Account(earned.fisher))
    shares = account.settle(earned, day, is_away: away_keys.has(key))
    if shares.handed_over < shares.amount { withheld[key] = shares }
  }

  withheld
}

// Lends the owner's own money, so no trip has any part in it. The fisher may be new to the boat.
pub fn Boat.lend(edit self, advance: Transfer) {
  spec key = advance.fisher.key()
  claim if fails { identical(self, old self) }
  claim succeeds == (0 < advance.amount <= Int.max_value() - old @turnover)
  claim @differs_only_for(old self, advance.fisher) and @shares_of(key) == (old self).shares_of(key)
  claim if succeeds {
    @turnover == old @turnover + advance.amount
      and @advanced_to(key) == (old self).advanced_to(key) + advance.amount
  }

  claim if succeeds {
    every day: time.Date {
      due(@advances_of(key), day)
        == due((old self).advances_of(key), day)
          + if advance.date <= day { advance.amount } else { 0 }
    }
  }

  if advance.amount == 0 { fail Refusal.empty_transfer }
  @turnover = @turnover.checked_add(advance.amount) else fail Refusal.too_much_money
  edit account = @accounts.get_or_insert(advance.fisher.key(), Account(advance.fisher))
  account.lend(advance.date, advance.amount)
}

// Takes cash from a fisher for his advances.
pub fn Boat.repay(edit self, repayment: Transfer) {
  spec key = repayment.fisher.key()
  spec most = due((old self).advances_of(key), repayment.date)
  claim if fails { identical(self, old self) }
  claim succeeds == (0 < repayment.amount <= most)
  claim if fails Refusal.more_than_advanced(_, told) { told == most }
  claim @differs_only_for(old self, repayment.fisher)
  claim @shares_of(key) == (old self).shares_of(key)
    and @advanced_to(key) == (old self).advanced_to(key)
  claim if succeeds {
    is_paid_off(@advances_of(key), (old self).advances_of(key), repayment.amount)
  }

  if repayment.amount == 0 { fail Refusal.empty_transfer }
  edit account =
    @accounts.get(repayment.fisher.key()) else fail Refusal.no_such_fisher(repayment.fisher)
  owed = account.owed_on(repayment.date)
  if repayment.amount > owed { fail Refusal.more_than_advanced(repayment, owed) }
  account.repay(repayment.date, repayment.amount)
}

// Gives a fisher money that was held for him.
pub fn Boat.hand_over(edit self, handover: Transfer) {
  spec key = handover.fisher.key()
  spec had = (old self).shares_of(key)
  claim if fails { identical(self, old self) }
  claim succeeds == (0 < handover.amount <= had.held)
  claim if fails Refusal.more_than_held(_, told) { told == had.held }
  claim @differs_only_for(old self, handover.fisher)
  claim @advances_of(key) == (old self).advances_of(key)
    and @advanced_to(key) == (old self).advanced_to(key)
  claim if succeeds {
    has = @shares_of(key)
    has.held == had.held - handover.amount
      and has.handed_over == had.handed_over + handover.amount
      and has.amount == had.amount
  }

  if handover.amount == 0 { fail Refusal.empty_transfer }
  edit account =
    @accounts.get(handover.fisher.key()) else fail Refusal.no_such_fisher(handover.fisher)
  held = account.shares.held
  if handover.amount > held { fail Refusal.more_than_held(handover, held) }
  account.hand_over(handover.amount)
}
