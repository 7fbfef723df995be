// One fisher's account with a boat: his shares, and what he was advanced against them.
import time
import ./trip { Receipt }
import ./units { Francs, Name }

// What one sheet gives a fisher, from all of its trips.
pub data Earnings { fisher: Name, amount: Francs = 0 }

// By the key of each fisher's name, in the order that the receipts first name them.
pub fn earnings(receipts: [Receipt]) -> Map<Text, Earnings> {
  var by_fisher = Map<Text, Earnings>()
  for receipt in receipts {
    for at, hand in receipt.terms.crew {
      edit earned =
        by_fisher.get_or_insert_by(hand.name.key(), () => Earnings { fisher: hand.name })
      earned.amount += receipt.crew_share(at)
    }
  }

  by_fisher
}

// Some of a fisher's shares, and where they went.
pub data Shares {
  amount: Francs = 0,
  repaid: Francs = 0,
  held: Francs = 0,
  handed_over: Francs = 0,
}

// What's still to be repaid of the money that the owner lent on one day.
pub data Advance { date: time.Date, unpaid: Francs }

pub type Account {
  pub readonly name: Name,  // As it's spelled on his first standing sheet.
  pub readonly shares: Shares = Shares {},
  pub readonly advanced: Francs = 0,
  pub readonly repaid_in_cash: Francs = 0,
  pub readonly advances: List<Advance> = [],  // Oldest first, until they're repaid.
}

pub fn Account.new(name: Name) -> Account { Account { name } }

pub fn Account.owed(self) -> Francs { @advances.sum(advance => advance.unpaid) }

pub fn Account.lend(edit self, date: time.Date, amount: Francs) {
  at = @advances.partition_point(advance => advance.date <= date)
  @advances.insert(at, Advance { date, unpaid: amount })
  @advanced += amount
}

// Takes in what a sheet gives him.
pub fn Account.settle(edit self, earned: Earnings) {
  @shares.amount += earned.amount
  @shares.handed_over += earned.amount
}
