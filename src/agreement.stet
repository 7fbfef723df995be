// A boat's agreement, and the weights that it gives to the gear and to a crew.
import ./split { Coin, Split, Weight }
import ./units { Francs, Name, Parts, Portion }

// In any list of those who share in a trip, the gear comes first, in this order, and then the crew.
pub type Gear = net | engine | canoe

// What a piece of gear earns. Portions come off the top, and what's left is divided by parts, among
// the crew and any gear that counts as so many fishers.
pub type Stake = portion(Portion) | parts(Parts)

pub Stake is Shown {
  fn text(self) -> Text {
    match self {
      :portion(portion) => "{portion}"
      :parts(parts) => if parts == units.one_part { "1 part" } else { "{parts} parts" }
    }
  }
}

pub Stake is FromText {
  misfit = "must be a portion, such as 20% or 1/3, or parts, such as 1part or 2.5parts"

  fn read(text: Str) -> Stake? {
    if (text.strip_suffix("parts") else text.strip_suffix("part")) is some(number) {
      return :parts(try Parts.read(number.trim()))
    }

    :portion(try Portion.read(text))
  }
}

// Someone who was aboard.
pub data Hand { name: Name, parts: Parts }

pub data Agreement {
  fuel: Portion,  // How much of the fuel the catch pays for. The rest is settled outside the book.
  food: Portion,  // The same, for food.
  recovery: Portion,  // The most that old losses may take of a trip's cash above its own costs.
  net: Stake,
  engine: Stake,
  canoe: Stake,
  coin: Coin,
  advances: Portion? = none,  // The most that advances take of a share, if it was given.
}

// The most that advances take of a share, if the agreement doesn't say.
pub const default_for_advances = Portion { numerator: 1, denominator: 2 }

pub type Unshareable = nothing_for_the_crew | no_parts | too_many_parts

// What the catch has to pay of a trip's fuel and food.
pub fn Agreement.fuel_cost(self, spent: Francs) -> Francs { @fuel.of_francs(spent) }
pub fn Agreement.food_cost(self, spent: Francs) -> Francs { @food.of_francs(spent) }

// The most that a fisher's new share repays of his advances.
pub fn Agreement.repayment_limit(self, share: Francs) -> Francs {
  claim result == @repayable(share) and result <= share

  // No share gives up more than the agreed portion, or a whole coin less.
  claim if @advances is some(portion) {
    result * portion.denominator
      <= share * portion.numerator
      < (result + @coin) * portion.denominator
  } else {
    result * 2 <= share < (result + @coin) * 2
  }

  portion = @advances else default_for_advances
  portion.of_francs(share) / @coin * @coin
}

pub spec fn Agreement.repayable(self, share: Int) -> Int { @for_advances(share) / @coin * @coin }

// The agreed portion of a share, or else a half, before it's rounded to the coin. Like the claims
// above, it has its own half, so that it checks `default_for_advances`.
pub spec fn Agreement.for_advances(self, share: Int) -> Int {
  if @advances is some(portion) {
    share * portion.numerator / portion.denominator
  } else {
    share / 2
  }
}

pub fn Agreement.stake_of(self, gear: Gear) -> Stake {
  match gear {
    :net => @net
    :engine => @engine
    :canoe => @canoe
  }
}

// Everyone who shares in a trip: the gear, and then the crew as it's listed.
pub fn Agreement.stakes(self, crew: [Hand]) -> List<Stake> {
  // These spell out the three pieces of gear, so that they check `Gear` and don't just repeat it.
  claim result.size == 3 + crew.size
  claim result[0] == @net and result[1] == @engine and result[2] == @canoe
  claim every at, hand in crew { result[3 + at] == :parts(hand.parts) }

  var stakes = List<Stake>()
  stakes.reserve(Gear.all.size + crew.size)
  for gear in Gear.all { stakes.push(@stake_of(gear)) }
  for hand in crew { stakes.push(:parts(hand.parts)) }
  stakes
}

fn Stake.numerator(self) -> Int {
  if self is :portion(portion) { portion.numerator } else { 0 }
}

fn Stake.denominator(self) -> units.Denominator {
  if self is :portion(portion) { portion.denominator } else { 1 }
}

fn Stake.hundredths(self) -> units.Hundredths {
  if self is :parts(parts) { parts.hundredths } else { 0 }
}

// The fraction of the pot that's left after the gear's portions, as (numerator, denominator).
fn Agreement.left_for_parts(self) -> (Int, Int) {
  (net, engine, canoe) = (@net.denominator(), @engine.denominator(), @canoe.denominator())
  common = net * engine * canoe
  taken = @net.numerator() * engine * canoe
    + @engine.numerator() * net * canoe
    + @canoe.numerator() * net * engine
  (common - taken, common)
}

pub fn Agreement.leaves_something_for_the_crew(self) -> Bool { @left_for_parts().0 > 0 }

// Gives each of `stakes(crew)` a weight. The weights are exact, so shares are rounded only once.
pub fn Agreement.split(self, crew: [Hand]) -> Split {
  claim if succeeds {
    result.coin == @coin and result.weights.size == 3 + crew.size
  }

  // Gear with a portion gets exactly that portion.
  claim if succeeds {
    every at, stake in @stakes(crew) {
      if stake is :portion(portion) {
        result.weights[at] * portion.denominator == result.whole * portion.numerator
      }
    }
  }

  // Every part is worth the same, whoever holds it.
  claim if succeeds {
    every at, stake in @stakes(crew) {
      if stake is :parts(parts) { result.weights[at] == @left_for_parts().0 * parts.hundredths }
    }
  }

  if not @leaves_something_for_the_crew() { fail Unshareable.nothing_for_the_crew }
  (left, common) = @left_for_parts()
  stakes = @stakes(crew)
  all_parts = stakes.sum(stake => stake.hundredths())
  if all_parts == 0 { fail Unshareable.no_parts }
  whole = common.checked_mul(all_parts) else fail Unshareable.too_many_parts
  Split { weights: stakes.map(stake => stake.weight(whole, left)), whole, coin: @coin }
}

fn Stake.weight(self, whole: Int, per_hundredth: Int) -> Weight {
  require whole % @denominator() == 0

  claim if self is :portion(portion) { result * portion.denominator == whole * portion.numerator }

  match self {
    :portion(portion) => whole / portion.denominator * portion.numerator
    :parts(parts) => per_hundredth * parts.hundredths
  }
}
