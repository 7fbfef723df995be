// Short ways to write the values that tests need.
import ./agreement { Agreement, Hand, Stake }
import ./units { Name, Parts, Portion }

pub fn name(text: Str) -> Name { Name.read(text) else panic("that's a name") }
pub fn portion(text: Str) -> Portion { Portion.read(text) else panic("that's a portion") }
pub fn stake(text: Str) -> Stake { Stake.read(text) else panic("that's a stake") }

pub fn hand(who: Str, parts: Str = "1") -> Hand {
  Hand { name: name(who), parts: Parts.read(parts) else panic("those are parts") }
}

pub fn terms(net: Str, engine: Str, canoe: Str, recovery: Str = "25%") -> Agreement {
  Agreement {
    fuel: units.everything,
    food: units.everything,
    recovery: portion(recovery),
    net: stake(net),
    engine: stake(engine),
    canoe: stake(canoe),
    coin: 1,
  }
}
