// Divides a trip's pot, which is all of its money that has gone to shares so far.
//
// Shares are always worked out from the whole pot, and a payment hands over what each has grown by.
// Rounding each payment by itself would shortchange the small shares whenever a buyer pays a little
// at a time.
import ./units { Francs }

// The smallest amount that's handed over, in francs.
pub type Coin = Int where it >= 1

pub type Weight = Int where it >= 0

// Each holder's part of the pot is their weight out of `whole`.
pub data Split { weights: List<Weight>, whole: Int, coin: Coin }
  where whole >= 1 and whole == weights.sum()

// A holder's exact part of the pot, rounded down to whole coins.
pub spec fn Split.due(self, weight: Int, pot: Int) -> Int { pot * weight / @whole / @coin * @coin }

// What each holder has been given in all, in the order of the weights.
pub fn Split.shares(self, pot: Francs) -> List<Francs> {
  claim result.size == @weights.size
  claim every at, weight in @weights { result[at] == @due(weight, pot) }

  // No more is handed over than the pot holds.
  claim result.sum() <= pot

  // Nobody gets more than their exact part, or falls a whole coin short of it.
  claim every at, weight in @weights {
    result[at] * @whole <= pot * weight < (result[at] + @coin) * @whole
  }

  var shares = List<Francs>()
  for at, weight in @weights {
    invariant shares.sum() * @whole <= pot * @weights[..at].sum()

    exact = pot.mul_div(weight, @whole, :floor) else panic("a share is at most the pot")
    shares.push(exact / @coin * @coin)
  }

  shares
}

// What's left in the pot because it's too little to divide.
pub fn Split.remainder(self, pot: Francs) -> Francs {
  claim result + @shares(pot).sum() == pot

  pot - @shares(pot).sum()
}

// What to hand to each holder when the pot grows.
pub fn Split.payouts(self, before: Francs, after: Francs) -> List<Francs> {
  proved require before <= after

  claim never panics
  claim result.size == @weights.size
  claim every at, weight in @weights { result[at] == @due(weight, after) - @due(weight, before) }

  // The new money and the old remainder are all handed over, or kept as the new remainder.
  claim result.sum() + @remainder(after) == after - before + @remainder(before)

  (had, has) = (@shares(before), @shares(after))
  var payouts = List<Francs>()
  for at in 0..has.size { payouts.push(has[at] - had[at]) }

  payouts
}
