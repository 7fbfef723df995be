// Short ways to write the values that tests need.
import time
import ./agreement { Agreement, Hand, Stake }
import ./trip { Item, Landing }
import ./units { Francs, Name, Parts, Portion }

pub fn name(text: Str) -> Name { Name.read(text) else panic("that's a name") }
pub fn portion(text: Str) -> Portion { Portion.read(text) else panic("that's a portion") }
pub fn stake(text: Str) -> Stake { Stake.read(text) else panic("that's a stake") }

pub fn hand(who: Str, parts: Str = "1") -> Hand {
  Hand { name: name(who), parts: Parts.read(parts) else panic("those are parts") }
}

pub fn terms(net: Str, engine: Str, canoe: Str, recovery: Str = "25%") -> Agreement {
  Agreement {
    fuel: units.everything,
    food: units.everything,
    recovery: portion(recovery),
    net: stake(net),
    engine: stake(engine),
    canoe: stake(canoe),
    coin: 1,
  }
}

pub fn day(number: Int) -> time.Date { time.Date.of(2026, 3, number) else panic("that's a date") }
pub fn item(what: Str, amount: Francs) -> Item { Item { name: name(what), amount } }

// A trip by Moussa and Ibou, whose only cost is fuel. Fatou pays on the spot, and Awa later.
pub fn landing(on: Int, fuel: Francs, cash: Francs = 0, credit: Francs = 0) -> Landing {
  Landing {
    date: day(on),
    crew: [hand("Moussa"), hand("Ibou")],
    fuel,
    food: 0,
    other_costs: [],
    cash: [item("Fatou", cash)],
    credit: [item("Awa", credit)],
  }
}
