fn split_by(weights: List<Weight>, coin: Coin) -> Split {
  Split { weights, whole: weights.sum(), coin }
}

test "shares are rounded down to the coin, and the rest is the remainder" {
  split = split_by([2, 1, 1], 25)
  expect split.shares(1090) == [525, 250, 250]
  expect split.remainder(1090) == 65
}

test "equal weights get equal shares, whoever is listed first" {
  expect split_by([1, 1, 1], 1).shares(101) == [33, 33, 33]
}

test "a later payment hands over the remainder too" {
  split = split_by([1, 1, 1], 25)
  expect split.payouts(0, 100) == [25, 25, 25]
  expect split.payouts(100, 150) == [25, 25, 25]
  expect split.remainder(150) == 0
}

test "paying a little at a time gives everyone what one payment would" (payments: List<u8>) {
  split = split_by([10, 2, 1, 0], 25)
  var pot = 0, handed: List<Francs> = [0, 0, 0, 0]
  for payment in payments {
    for at, payout in split.payouts(pot, pot + payment) { handed[at] += payout }
    pot += payment
  }

  expect handed == split.shares(pot)
}

test "the largest pot doesn't overflow" {
  expect split_by([1 << 61, 1 << 61], 1).remainder(Int.max_value()) == 1
}
