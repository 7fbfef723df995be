// Every message that the tests and the model expect. They're typed out here, and not taken from
// src/messages.stet, so that a slip there shows.

pub fn francs(amount: Int) -> Text { "{amount.with_commas().replace(",", " ")} F" }

// The book, and what's in it.
pub fn no_book(path: Str) -> Text { "\"{path}\": no such file or folder" }
pub fn damaged(line: Int, why: Str) -> Text { "line {line} of the book is damaged: {why}" }

pub fn no_boat(boat: Str) -> Text {
  "the book has no boat named {boat}; a boat starts with agree"
}

pub fn no_sheet(sheet: Int) -> Text { "the book has no sheet {sheet}" }

pub fn not_the_latest(latest: Int) -> Text {
  "only the boat's latest sheet can be canceled, which is {latest}"
}

// Agreements and trips.
pub const nothing_for_the_crew =
  "the net, the engine and the canoe would leave nothing for the crew"

pub const no_parts = "nobody has a part, so the money can't be shared"
pub const no_crew = "a trip needs a crew; list it with --crew"
pub const too_much_money = "the boat's amounts are too large to add up"

pub fn no_agreement(date: Str) -> Text {
  "the boat had no agreement on {date}; enter one with agree --date"
}

pub fn aboard_twice(fisher: Str) -> Text {
  "{fisher} is in the crew twice; tell two people apart by their names"
}

// Payments and write-offs.
pub const empty_payment = "a payment can't be 0 F"
pub fn no_trip(sheet: Int) -> Text { "sheet {sheet} isn't one of this boat's trips" }

pub fn more_than_owed(buyer: Str, amount: Int, owed: Int, date: Str, trip: Int? = none) -> Text {
  trips = if trip is some(sheet) { "sheet {sheet}" } else { "trips not written off" }
  "{buyer} can't pay {francs(amount)}: {francs(owed)} is still owed"
    + " for fish sold by {date}, on {trips}"
}

pub fn nothing_to_write_off(buyer: Str, trip: Int) -> Text {
  "nothing is expected from {buyer} for sheet {trip}"
}

// Fishers' accounts.
pub const empty_transfer = "the amount can't be 0 F"
pub fn no_fisher(fisher: Str) -> Text { "{fisher} isn't one of this boat's fishers" }

pub fn more_than_advanced(fisher: Str, amount: Int, owed: Int, date: Str) -> Text {
  "{fisher} can't repay {francs(amount)}: {francs(owed)} is still owed for advances made by {date}"
}

pub fn more_than_held(fisher: Str, amount: Int, held: Int) -> Text {
  "{fisher} can't be handed {francs(amount)}: {francs(held)} is held in the box"
}

// Upkeep.
pub fn no_remainders(date: Str) -> Text {
  "there are no remainders to spend from trips up to {date}"
}

pub fn remainders_wait(date: Str, kept: Int) -> Text {
  "{no_remainders(date)}; {francs(kept)} is kept for trips that buyers still owe for,"
    + " even if written off"
}

// What only a new entry is refused for.
pub fn still_to_come(date: Str, today: Str) -> Text { "{date} is still to come; today is {today}" }

pub fn asks_for_advances(portion: Str) -> Text {
  "the agreement in force on that day lets advances take at most {portion};"
    + " give --advances to keep that portion or to change it"
}

pub fn asks_for_the_trip(buyer: Str, trip: Int, paid_on: Str) -> Text {
  "{buyer}'s debt for sheet {trip} was written off after {paid_on};"
    + " give --trip to say which trip the payment is for"
}

pub fn invisible_character(name: Str) -> Text {
  "the name {name} has an invisible character in it; type it again"
}

pub fn twins(typed: Str, other: Str) -> Text {
  "{typed} looks like {other}; spell them the same, or tell them apart by another name"
}

pub fn before_its_trip(landed: Str) -> Text {
  "a write-off can't be dated before its trip, which was on {landed}"
}

// Warnings.
pub fn still_owes(buyer: Str, amount: Int) -> Text {
  "{buyer} still owes {francs(amount)} that was written off;"
    + " paying a written-off debt needs --trip"
}

pub fn takes_over(sheet: Int, date: Str) -> Text {
  "the agreement on sheet {sheet} takes over from this one on {date};"
    + " if that's a slip, enter the right agreement for that date too"
}

// What a cancellation asks for.
pub const comes_back = "Any money that was handed out by it has to come back."

pub fn goes_back(amount: Int, fisher: Str) -> Text {
  "The {francs(amount)} has to go back to {fisher}."
}
