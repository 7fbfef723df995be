// One fisher's account with a boat: his shares, and what he was advanced against them.
import time
import ./trip { Receipt }
import ./units { Francs, Name }

// What one sheet gives a fisher, from all of its trips.
pub data Earnings { fisher: Name, amount: Francs = 0, repayment_limit: Francs = 0 }

// By the key of each fisher's name, in the order that the receipts first name them.
pub fn earnings_from(receipts: [Receipt]) -> Map<Text, Earnings> {
  var by_fisher = Map<Text, Earnings>()
  for receipt in receipts {
    for at, hand in receipt.terms.crew {
      edit earned =
        by_fisher.get_or_insert_by(hand.name.key(), () => Earnings { fisher: hand.name })
      share = receipt.crew_share(at)
      earned.amount += share
      earned.repayment_limit += receipt.terms.agreement.repayment_limit(share)
    }
  }

  by_fisher
}

// Some of a fisher's shares, and where they went.
pub data Shares {
  amount: Francs = 0,
  repaid: Francs = 0,
  held: Francs = 0,
  handed_over: Francs = 0,
}

fn Shares.plus(self, more: Shares) -> Shares {
  Shares {
    amount: @amount + more.amount,
    repaid: @repaid + more.repaid,
    held: @held + more.held,
    handed_over: @handed_over + more.handed_over,
  }
}

// What's still to be repaid of the money that the owner lent on one day.
pub data Advance { date: time.Date, unpaid: Francs }

pub type Account {
  pub readonly name: Name,  // As it's spelled on his first standing sheet.
  pub readonly shares: Shares = Shares {},
  pub readonly advanced: Francs = 0,
  pub readonly repaid_in_cash: Francs = 0,
  pub readonly advances: List<Advance> = [],  // Oldest first, until they're repaid.
}

pub fn Account.new(name: Name) -> Account { Account { name } }

pub fn Account.owed(self) -> Francs { @advances.sum(advance => advance.unpaid) }

pub fn Account.lend(edit self, date: time.Date, amount: Francs) {
  at = @advances.partition_point(advance => advance.date <= date)
  @advances.insert(at, Advance { date, unpaid: amount })
  @advanced += amount
}

// What a repayment on this day can go to.
pub fn Account.owed_on(self, day: time.Date) -> Francs {
  @advances.sum(advance => if advance.date <= day { advance.unpaid } else { 0 })
}

pub fn Account.repay(edit self, day: time.Date, amount: Francs) {
  proved require amount <= @owed_on(day)

  @repaid_in_cash += pay_off(edit @advances, day, amount)
}

pub fn Account.hand_over(edit self, amount: Francs) {
  proved require amount <= @shares.held

  @shares = Shares {
    ..@shares,
    held: @shares.held - amount,
    handed_over: @shares.handed_over + amount,
  }
}

// Takes in what a sheet of this day gives him, and says where it went.
pub fn Account.settle(edit self, earned: Earnings, day: time.Date, is_away: Bool) -> Shares {
  repaid = pay_off(edit @advances, day, earned.repayment_limit)
  left = earned.amount - repaid
  held = if is_away { left } else { 0 }
  settled = Shares { amount: earned.amount, repaid, held, handed_over: left - held }
  @shares = @shares.plus(settled)
  settled
}

// Pays up to `limit` toward the advances that were made by `day`, oldest first. Returns what it
// paid.
fn pay_off(edit advances: List<Advance>, day: time.Date, limit: Francs) -> Francs {
  var left = limit
  for edit advance in advances {
    if left == 0 or advance.date > day { break }
    paid = min(advance.unpaid, left)
    advance.unpaid -= paid
    left -= paid
  }

  advances.retain(advance => advance.unpaid > 0)
  limit - left
}
