// The fishers' accounts: their shares, advances, repayments and handovers.
part of boat

pub fn Boat.fishers(self) -> List<Name> { @accounts.map((_, account) => account.name) }

pub fn Boat.account_of(self, fisher: Name) -> read Account {
  @accounts.get(fisher.key()) else fail Refusal.no_such_fisher(fisher)
}

// Someone with no account has had no shares and no advances.
spec fn Boat.shares_of(self, key: Str) -> Shares { @accounts.get(key)?.shares else Shares {} }
spec fn Boat.advanced_to(self, key: Str) -> Int { @accounts.get(key)?.advanced else 0 }

spec fn Boat.advances_of(self, key: Str) -> [Advance] {
  account = @accounts.get(key) else return []
  account.advances
}

// No trip and no other fisher's account has changed.
spec fn Boat.differs_only_for(self, before: Boat, fisher: Name) -> Bool {
  identical(@trips, before.trips) and every key: Text {
    key == fisher.key() or identical(@accounts.get(key), before.accounts.get(key))
  }
}

// One fisher's shares from these receipts are in his account, and `told` is what the sheet says.
pub spec fn Boat.has_settled(
  self,
  before: Boat,
  key: Str,
  receipts: [Receipt],
  day: time.Date,
  away: [Name],
  told: Shares?,
) -> Bool {
  amount = shares_in(receipts, key)
  repaid = min(repayable(receipts, key), due(before.advances_of(key), day))
  held = if any fisher in away { fisher.key() == key } { amount - repaid } else { 0 }
  (had, has) = (before.shares_of(key), @shares_of(key))
  has.amount == had.amount + amount
    and has.repaid == had.repaid + repaid
    and has.held == had.held + held
    and @advanced_to(key) == before.advanced_to(key)
    and is_paid_off(@advances_of(key), before.advances_of(key), repaid)
    and (told is not none) == (repaid + held > 0)
    and if told is some(shares) {
      shares.amount == amount
        and shares.repaid == repaid
        and shares.held == held
        and shares.handed_over == amount - repaid - held
    }
}

// Puts the crews' shares from one sheet's receipts into their accounts. Returns the shares that
// weren't simply handed over, by the key of their fisher's name.
pub fn Boat.settle(
  edit self,
  receipts: [Receipt],
  day: time.Date,
  away: [Name],
) -> Map<Text, Shares> {
  claim if fails { identical(self, old self) }
  claim identical(self, Boat { ..old self, accounts: @accounts })

  // Only the boat's fishers can be away, and that includes the crew of the trip being entered.
  claim succeeds == every fisher in away {
    (old @accounts).has(fisher.key()) or earnings_from(receipts).has(fisher.key())
  }

  // Everyone who was aboard has an account, and no other is opened.
  claim if succeeds {
    every key: Text {
      @accounts.has(key) == ((old @accounts).has(key) or was_aboard(receipts, key))
    }
  }

  claim if succeeds {
    every key: Text {
      @has_settled(old self, key, receipts, day, away, result.get(key))
    }
  }

  earnings = earnings_from(receipts)
  var away_keys = Set<Text>()
  for at, fisher in away {
    invariant every i in 0..at { @accounts.has(away[i].key()) or earnings.has(away[i].key()) }
    invariant every key: Text {
      away_keys.has(key) == any i in 0..at { away[i].key() == key }
    }

    key = fisher.key()
    if not @accounts.has(key) and not earnings.has(key) { fail Refusal.no_such_fisher(fisher) }
    away_keys.add(key)
  }

  var withheld = Map<Text, Shares>()
  for key, earned in earnings {
    invariant every other: Text {
      if earnings.has(other) and not _rest.has(other) {
        @accounts.has(other)
          and @has_settled(old self, other, receipts, day, away, withheld.get(other))
      } else {
        identical(@accounts.get(other), (old @accounts).get(other)) and not withheld.has(other)
      }
    }

    edit account = @accounts.get_or_insert_by(key, () => Account(earned.fisher))
    shares = account.settle(earned, day, is_away: away_keys.has(key))
    if shares.handed_over < shares.amount { withheld[key] = shares }
  }

  withheld
}

// Lends the owner's own money, so no trip has any part in it. The fisher may be new to the boat.
pub fn Boat.lend(edit self, advance: Transfer) {
  spec key = advance.fisher.key()
  claim if fails { identical(self, old self) }
  claim succeeds == (0 < advance.amount <= Int.max_value() - old @turnover)
  claim @differs_only_for(old self, advance.fisher) and @shares_of(key) == (old self).shares_of(key)
  claim if succeeds {
    @turnover == old @turnover + advance.amount
      and @advanced_to(key) == (old self).advanced_to(key) + advance.amount
  }

  claim if succeeds {
    every day: time.Date {
      due(@advances_of(key), day)
        == due((old self).advances_of(key), day)
          + if advance.date <= day { advance.amount } else { 0 }
    }
  }

  if advance.amount == 0 { fail Refusal.empty_transfer }
  @turnover = @turnover.checked_add(advance.amount) else fail Refusal.too_much_money
  edit account = @accounts.get_or_insert(advance.fisher.key(), Account(advance.fisher))
  account.lend(advance.date, advance.amount)
}

// Takes cash from a fisher for his advances.
pub fn Boat.repay(edit self, repayment: Transfer) {
  spec key = repayment.fisher.key()
  spec most = due((old self).advances_of(key), repayment.date)
  claim if fails { identical(self, old self) }
  claim succeeds == (0 < repayment.amount <= most)
  claim if fails Refusal.more_than_advanced(_, told) { told == most }
  claim @differs_only_for(old self, repayment.fisher)
  claim @shares_of(key) == (old self).shares_of(key)
    and @advanced_to(key) == (old self).advanced_to(key)
  claim if succeeds {
    is_paid_off(@advances_of(key), (old self).advances_of(key), repayment.amount)
  }

  if repayment.amount == 0 { fail Refusal.empty_transfer }
  edit account =
    @accounts.get(repayment.fisher.key()) else fail Refusal.no_such_fisher(repayment.fisher)
  owed = account.owed_on(repayment.date)
  if repayment.amount > owed { fail Refusal.more_than_advanced(repayment, owed) }
  account.repay(repayment.date, repayment.amount)
}

// Gives a fisher money that was held for him.
pub fn Boat.hand_over(edit self, handover: Transfer) {
  spec key = handover.fisher.key()
  spec had = (old self).shares_of(key)
  claim if fails { identical(self, old self) }
  claim succeeds == (0 < handover.amount <= had.held)
  claim if fails Refusal.more_than_held(_, told) { told == had.held }
  claim @differs_only_for(old self, handover.fisher)
  claim @advances_of(key) == (old self).advances_of(key)
    and @advanced_to(key) == (old self).advanced_to(key)
  claim if succeeds {
    has = @shares_of(key)
    has.held == had.held - handover.amount
      and has.handed_over == had.handed_over + handover.amount
      and has.amount == had.amount
  }

  if handover.amount == 0 { fail Refusal.empty_transfer }
  edit account =
    @accounts.get(handover.fisher.key()) else fail Refusal.no_such_fisher(handover.fisher)
  held = account.shares.held
  if handover.amount > held { fail Refusal.more_than_held(handover, held) }
  account.hand_over(handover.amount)
}
