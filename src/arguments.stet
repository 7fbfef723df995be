// The command line. The comments beside its fields and cases are what --help prints.
import cli
import time
import unicode
import ./agreement { Agreement, Hand, Stake }
import ./boat { Dated, Payment }
import ./book { Action, WriteOff }
import ./split { Coin }
import ./trip { Item, Landing }
import ./units { Francs, Name, Parts, Portion }

// Shares out each fishing trip's money, and prints a sheet to read aloud.
pub data Arguments {
  book: cli.File?,  // the cooperative's book (catch.book unless given)
  dry_run: Bool,    // print the sheet, but save nothing
  command: Command,
}

pub Arguments is cli.Cli { command as "COMMAND" }

pub type Command =
  | agree(boat: Name, Agree)  // start a boat, or give it a new agreement
  | trip(boat: Name, NewTrip)  // enter a trip, and share out its cash
  | pay(boat: Name, buyer: Name, francs: Amount, Pay)  // share out a buyer's late money
  | write_off(boat: Name, buyer: Name, GiveUp)  // stop expecting what a buyer owes for a trip
  | advance(boat: Name, name: FisherName, francs: Amount, When)  // lend money to a fisher
  | repay(boat: Name, name: Name, francs: Amount, When)  // take cash back for a fisher's advances
  | hand_over(boat: Name, name: Name, francs: Amount, When)  // give out a fisher's held money
  | upkeep(boat: Name, When)  // spend the remainders of paid-up trips, up to --date, on the boat
  | cancel(boat: Name, sheet: Int)  // take back a boat's latest sheet, if it was a mistake
  | status(boat: Name?)  // print the losses and debts that are open, for one boat or all
  | account(boat: Name, name: Name)  // print a fisher's shares and advances
  | history(boat: Name?)  // list the sheets, of one boat or all
  | sheet(number: Int)  // print a sheet again

pub data Agree {
  net: Stake,  // what the net earns: a portion (1/3, 20%) or parts (2parts)
  engine: Stake,  // what the engine earns
  canoe: Stake,  // what the canoe earns
  recovery: Portion,  // the most that old losses take of a trip's cash above its costs
  fuel: Portion = units.everything,  // how much of the fuel the catch pays for
  food: Portion = units.everything,  // how much of the food the catch pays for
  coin: CoinSize = CoinSize { francs: 1 },  // shares are rounded down to a multiple of this
  advances: Portion?,  // the most that advances take of a fisher's share (1/2 unless given)
  date: time.Date?,  // the first day that it applies (today unless given)
}

pub Agree is cli.Cli {
  net as "--net STAKE",
  engine as "--engine STAKE",
  canoe as "--canoe STAKE",
  recovery as "--recovery PORTION",
  fuel as "--fuel PORTION",
  food as "--food PORTION",
  coin as "--coin FRANCS",
  advances as "--advances PORTION"
}

pub fn Agree.action(self, date: time.Date) -> Action {
  agreement = Agreement {
    fuel: @fuel,
    food: @food,
    recovery: @recovery,
    net: @net,
    engine: @engine,
    canoe: @canoe,
    coin: @coin.francs,
    advances: @advances,
  }

  :agreement(Dated { date, agreement })
}

pub data NewTrip {
  crew: List<CrewList>,  // who was aboard, with one part each unless given: Moussa:2,Ibou,Pape:0.5
  fuel: Amount,  // what the fuel cost
  food: Amount,  // what the food cost
  cost: List<NamedAmount>,  // another cost, such as ice=2000
  cash: List<NamedAmount>,  // what a buyer paid on the spot
  credit: List<NamedAmount>,  // what a buyer will pay later, on top of any cash
  away: List<NameList>,  // fishers whose shares are held in the box: Ibou,Pape
  date: time.Date?,  // the day that the boat landed (today unless given)
}

pub NewTrip is cli.Cli {
  crew as "--crew NAMES",
  fuel as "--fuel FRANCS",
  food as "--food FRANCS",
  cost as "--cost WHAT=FRANCS",
  cash as "--cash BUYER=FRANCS",
  credit as "--credit BUYER=FRANCS",
  away as "--away NAMES"
}

pub fn NewTrip.action(self, date: time.Date) -> Action {
  :trip(Landing {
    date,
    crew: @crew.flat_map(listed => listed.hands),
    fuel: @fuel.francs,
    food: @food.francs,
    other_costs: @cost.map(given => given.item),
    cash: @cash.map(given => given.item),
    credit: @credit.map(given => given.item),
    away: @away.flat_map(listed => listed.names),
  })
}

pub data Pay {
  trip: Int?,            // the sheet of the trip that it's for (the oldest debts unless given)
  away: List<NameList>,  // fishers whose shares are held in the box: Ibou,Pape
  date: time.Date?,      // the day that it was paid (today unless given)
}

pub Pay is cli.Cli { trip as "--trip SHEET", away as "--away NAMES" }

pub fn Pay.action(self, buyer: Name, amount: Amount, date: time.Date) -> Action {
  away = @away.flat_map(listed => listed.names)
  :payment(Payment { date, buyer, amount: amount.francs, trip: @trip, away })
}

pub data GiveUp {
  trip: Int,         // the sheet of the trip
  date: time.Date?,  // the day that it was decided (today unless given)
}

pub GiveUp is cli.Cli { trip as "--trip SHEET" }

pub fn GiveUp.action(self, buyer: Name, date: time.Date) -> Action {
  :write_off(WriteOff { date, buyer, trip: @trip })
}

pub data When {
  date: time.Date?,  // the day that the money changed hands (today unless given)
}

pub When is cli.Cli

pub data Amount { francs: Francs }

pub Amount is Shown {
  fn text(self) -> Text { "{@francs}" }
}

pub Amount is FromText {
  misfit = "must be whole francs, such as 40000"

  fn read(text: Str) -> Amount? { Amount { francs: try units.read_francs(text) } }
}

pub data CoinSize { francs: Coin }

pub CoinSize is Shown {
  fn text(self) -> Text { "{@francs}" }
}

pub CoinSize is FromText {
  misfit = "must be whole francs, and at least 1"

  fn read(text: Str) -> CoinSize? {
    CoinSize { francs: try Coin.of(try units.read_francs(text)) }
  }
}

pub data NamedAmount { item: Item }

pub NamedAmount is Shown {
  fn text(self) -> Text { "{@item.name}={@item.amount}" }
}

pub NamedAmount is FromText {
  misfit = "must be a name and whole francs, such as Awa=40000"

  fn read(text: Str) -> NamedAmount? {
    (name, amount) = text.cut('=')
    NamedAmount {
      item: Item { name: try Name.read(name), amount: try units.read_francs(try amount) },
    }
  }
}

pub data NameList { names: List<Name> }

pub NameList is Shown {
  fn text(self) -> Text { @names.map(name => "{name}").join(",") }
}

pub NameList is FromText {
  misfit = "must be names with commas between them, such as Ibou,Pape"

  fn read(text: Str) -> NameList? {
    var names = List<Name>()
    for spelling in text.split(',') { names.push(try Name.read(spelling)) }

    NameList { names }
  }
}

pub data CrewList { hands: List<Hand> }

pub CrewList is Shown {
  fn text(self) -> Text { @hands.map(hand => "{hand.name}:{hand.parts}").join(",") }
}

pub CrewList is FromText {
  misfit = "must be plain names with commas between them and any parts, such as Moussa:1.5,Ibou"

  fn read(text: Str) -> CrewList? {
    var hands = List<Hand>()
    for listed in text.split(',') {
      (spelling, number) = listed.cut(':')
      name = (try FisherName.read(spelling)).name
      parts = if number is some(given) { try Parts.read(given.trim()) } else { units.one_part }
      hands.push(Hand { name, parts })
    }

    CrewList { hands }
  }
}

// A name that may bring a new fisher into the book.
pub data FisherName { name: Name }

pub FisherName is Shown {
  fn text(self) -> Text { "{@name}" }
}

pub FisherName is FromText {
  misfit = "must be a plain name, as in a crew list, such as Ibou or Ibou (2)"

  fn read(text: Str) -> FisherName? {
    if not is_one_person(unicode.trim(text)) { return none }
    FisherName { name: try Name.read(text) }
  }
}

// Whatever passes for a name gets a share. So this says what a name is made of, and anything else
// is a slip: stray parts as in "Pape:0,5" or "Pape 0.5", or two people as in "Pape;Ibou".
fn is_one_person(spelling: Str) -> Bool {
  first = spelling.chars.first() else return false
  unicode.is_letter(first)
    and spelling.chars.all(c => belongs_in_a_name(c))
    and not unicode.words(spelling).any(word => begins_like_a_number(word))
}

fn begins_like_a_number(word: Str) -> Bool {
  word.chars.first() is some(c) and (unicode.is_digit(c) or c == '.')
}

fn belongs_in_a_name(c: Char) -> Bool {
  unicode.is_letter(c)
    or unicode.category(c) is :nonspacing_mark | :spacing_mark | :decimal_number | :space_separator
    or c is '\'' | '’' | '-' | '.' | '(' | ')'
}
