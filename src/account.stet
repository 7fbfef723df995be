// One fisher's account with a boat: his shares, and what he was advanced against them.
import time
import ./trip { Receipt }
import ./units { Francs, Name }

// What one sheet gives a fisher, from all of its trips.
pub data Earnings { fisher: Name, amount: Francs = 0, repayment_limit: Francs = 0 }

// A fisher's share of a receipt, if he's among the first `count` of its crew.
spec fn share_in(receipt: Receipt, key: Str, count: Int) -> Int {
  range_list(0, count).sum(at => share_at(receipt, key, at))
}

spec fn repayable_in(receipt: Receipt, key: Str, count: Int) -> Int {
  range_list(0, count).sum(at => receipt.terms.agreement.repayable(share_at(receipt, key, at)))
}

// The crew's payouts come after the net's, the engine's and the canoe's. This counts those three
// for itself, so that it checks `Receipt.crew_share`.
spec fn share_at(receipt: Receipt, key: Str, at: Int) -> Int {
  hand = receipt.terms.crew.get(at) else return 0
  if hand.name.key() == key { receipt.payouts.get(3 + at) else 0 } else { 0 }
}

pub spec fn shares_in(receipts: [Receipt], key: Str) -> Int {
  receipts.sum(receipt => share_in(receipt, key, receipt.terms.crew.size))
}

pub spec fn was_aboard(receipts: [Receipt], key: Str) -> Bool {
  any receipt in receipts {
    any hand in receipt.terms.crew { hand.name.key() == key }
  }
}

// Each share goes by its own trip's agreement, and is rounded by itself.
pub spec fn repayable(receipts: [Receipt], key: Str) -> Int {
  receipts.sum(receipt => repayable_in(receipt, key, receipt.terms.crew.size))
}

// By the key of each fisher's name, in the order that the receipts first name them.
pub fn earnings_from(receipts: [Receipt]) -> Map<Text, Earnings> {
  claim every key: Text { (result.get(key)?.amount else 0) == shares_in(receipts, key) }
  claim every key: Text {
    (result.get(key)?.repayment_limit else 0) == repayable(receipts, key)
  }

  claim every key: Text { result.has(key) == was_aboard(receipts, key) }
  claim every _, earned in result { earned.repayment_limit <= earned.amount }

  var by_fisher = Map<Text, Earnings>()
  for done, receipt in receipts {
    invariant every key: Text { by_fisher.has(key) == was_aboard(receipts[..done], key) }
    invariant every key: Text {
      (by_fisher.get(key)?.amount else 0) == shares_in(receipts[..done], key)
    }

    invariant every key: Text {
      (by_fisher.get(key)?.repayment_limit else 0) == repayable(receipts[..done], key)
    }

    for at, hand in receipt.terms.crew {
      invariant every key: Text {
        by_fisher.has(key)
          == (was_aboard(receipts[..done], key)
            or any i in 0..at { receipt.terms.crew[i].name.key() == key })
      }

      invariant every key: Text {
        (by_fisher.get(key)?.amount else 0)
          == shares_in(receipts[..done], key) + share_in(receipt, key, at)
      }

      invariant every key: Text {
        (by_fisher.get(key)?.repayment_limit else 0)
          == repayable(receipts[..done], key) + repayable_in(receipt, key, at)
      }

      edit earned =
        by_fisher.get_or_insert_by(hand.name.key(), () => Earnings { fisher: hand.name })
      share = receipt.crew_share(at)
      earned.amount += share
      earned.repayment_limit += receipt.terms.agreement.repayment_limit(share)
    }
  }

  by_fisher
}

// Some of a fisher's shares, and where they went.
pub data Shares {
  amount: Francs = 0,
  repaid: Francs = 0,
  held: Francs = 0,
  handed_over: Francs = 0,
}

fn Shares.plus(self, more: Shares) -> Shares {
  Shares {
    amount: @amount + more.amount,
    repaid: @repaid + more.repaid,
    held: @held + more.held,
    handed_over: @handed_over + more.handed_over,
  }
}

// What's still to be repaid of the money that the owner lent on one day.
pub data Advance { date: time.Date, unpaid: Francs }

pub type Account {
  pub readonly name: Name,  // As it's spelled on his first standing sheet.
  pub readonly shares: Shares = Shares {},
  pub readonly advanced: Francs = 0,
  pub readonly repaid_in_cash: Francs = 0,
  pub readonly advances: List<Advance> = [],  // Oldest first, until they're repaid.
}
  // Every franc of his shares is handed to him, is held for him, or repays his own advances.
  claim @shares.amount == @shares.handed_over + @shares.held + @shares.repaid

  // He never repays more than he was advanced, and owes just the rest.
  claim @advanced == @shares.repaid + @repaid_in_cash + @advances.sum(advance => advance.unpaid)

  claim is_oldest_first(@advances)

spec fn is_oldest_first(advances: [Advance]) -> Bool {
  every at, advance in advances {
    every earlier in 0..at { advances[earlier].date <= advance.date }
  }
}

// What's unpaid of the advances that were made by `day`.
pub spec fn due(advances: [Advance], day: time.Date) -> Int {
  advances.sum(advance => if advance.date <= day { advance.unpaid } else { 0 })
}

// The amount came off the oldest advances.
pub spec fn is_paid_off(after: [Advance], before: [Advance], amount: Int) -> Bool {
  every day: time.Date { due(after, day) == max(due(before, day) - amount, 0) }
}

pub fn Account.new(name: Name) -> Account { Account { name } }

pub fn Account.owed(self) -> Francs { @advances.sum(advance => advance.unpaid) }

pub fn Account.lend(edit self, date: time.Date, amount: Francs) {
  claim identical(self, Account {
    ..old self,
    advanced: old @advanced + amount,
    advances: @advances,
  })

  claim every day: time.Date {
    due(@advances, day) == due(old @advances, day) + if date <= day { amount } else { 0 }
  }

  at = @advances.partition_point(advance => advance.date <= date)
  @advances.insert(at, Advance { date, unpaid: amount })
  @advanced += amount
}

// What a repayment on this day can go to.
pub fn Account.owed_on(self, day: time.Date) -> Francs {
  claim result == due(@advances, day)

  @advances.sum(advance => if advance.date <= day { advance.unpaid } else { 0 })
}

pub fn Account.repay(edit self, day: time.Date, amount: Francs) {
  proved require amount <= due(@advances, day)

  claim @shares == old @shares and @advanced == old @advanced
  claim is_paid_off(@advances, old @advances, amount)

  @repaid_in_cash += pay_off(edit @advances, day, amount)
}

pub fn Account.hand_over(edit self, amount: Francs) {
  proved require amount <= @shares.held

  claim @shares.held == old @shares.held - amount
  claim @shares.handed_over == old @shares.handed_over + amount
  claim identical(self, Account { ..old self, shares: @shares })

  @shares = Shares {
    ..@shares,
    held: @shares.held - amount,
    handed_over: @shares.handed_over + amount,
  }
}

// Takes in what a sheet of this day gives him, and says where it went.
pub fn Account.settle(edit self, earned: Earnings, day: time.Date, is_away: Bool) -> Shares {
  proved require earned.repayment_limit <= earned.amount

  claim result.amount == earned.amount
  claim result.repaid == min(earned.repayment_limit, due(old @advances, day))
  claim result.held == if is_away { result.amount - result.repaid } else { 0 }
  claim result.handed_over == result.amount - result.repaid - result.held
  claim @shares == (old @shares).plus(result)
  claim @advanced == old @advanced and @repaid_in_cash == old @repaid_in_cash
  claim is_paid_off(@advances, old @advances, result.repaid)

  repaid = pay_off(edit @advances, day, earned.repayment_limit)
  left = earned.amount - repaid
  held = if is_away { left } else { 0 }
  settled = Shares { amount: earned.amount, repaid, held, handed_over: left - held }
  @shares = @shares.plus(settled)
  settled
}

// Pays up to `limit` toward the advances that were made by `day`, oldest first. Returns what it
// paid.
fn pay_off(edit advances: List<Advance>, day: time.Date, limit: Francs) -> Francs {
  proved require is_oldest_first(advances)

  claim result == min(limit, due(old advances, day))
  claim is_paid_off(advances, old advances, result) and is_oldest_first(advances)
  claim advances.sum(advance => advance.unpaid)
    == (old advances).sum(advance => advance.unpaid) - result

  var left = limit
  for edit advance in advances {
    if left == 0 or advance.date > day { break }
    paid = min(advance.unpaid, left)
    advance.unpaid -= paid
    left -= paid
  }

  advances.retain(advance => advance.unpaid > 0)
  limit - left
}
