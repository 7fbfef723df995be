// Says why an entry was refused or may be a slip, and what to do about it.
import ./agreement { Unshareable }
import ./boat { Refusal }
import ./book { BadReference, Damaged, Slip, Warning }
import ./sheet { francs }

pub fn refusal(reason: Refusal) -> Text {
  match reason {
    :no_agreement_yet(date) => "the boat had no agreement on {date}; enter one with agree --date"
    :no_crew => "a trip needs a crew; list it with --crew"
    :aboard_twice(name) => "{name} is in the crew twice; tell two people apart by their names"
    :too_much_money => "the boat's amounts are too large to add up"
    :no_such_trip(number) => "sheet {number} isn't one of this boat's trips"
    :empty_payment => "a payment can't be 0 F"
    :more_than_owed(payment, owed) => {
      which = if payment.trip is some(number) { "sheet {number}" } else { "trips not written off" }
      "{payment.buyer} can't pay {francs(payment.amount)}: {francs(owed)} is still owed"
        + " for fish sold by {payment.date}, on {which}"
    }
    :nothing_to_write_off(buyer, number) => "nothing is expected from {buyer} for sheet {number}"
    :no_such_fisher(name) => "{name} isn't one of this boat's fishers"
    :empty_transfer => "the amount can't be 0 F"
    :more_than_advanced(cash, owed) =>
      "{cash.fisher} can't repay {francs(cash.amount)}: {francs(owed)} is still owed"
        + " for advances made by {cash.date}"
    :more_than_held(cash, held) =>
      "{cash.fisher} can't be handed {francs(cash.amount)}: {francs(held)} is held in the box"
    :no_remainders(date, waiting) => {
      refused = "there are no remainders to spend from trips up to {date}"
      if waiting == 0 { return refused }
      "{refused}; {francs(waiting)} is kept for trips that buyers still owe for,"
        + " even if written off"
    }
  }
}

pub table unshareable(reason: Unshareable) -> Str {
  :nothing_for_the_crew => "the net, the engine and the canoe would leave nothing for the crew"
  :no_parts             => "nobody has a part, so the money can't be shared"
  :too_many_parts       => "there are too many parts to add up"
}

pub fn bad_reference(reason: BadReference) -> Text {
  match reason {
    :no_such_boat(name) => "the book has no boat named {name}; a boat starts with agree"
    :no_such_sheet(number) => "the book has no sheet {number}"
    :not_the_latest(latest) => "only the boat's latest sheet can be canceled, which is {latest}"
  }
}

pub fn slip(reason: Slip) -> Text {
  match reason {
    :advances_left_out(in_force) =>
      "the agreement in force on that day lets advances take at most {in_force};"
        + " give --advances to keep that portion or to change it"
    :written_off_later(payment, number) =>
      "{payment.buyer}'s debt for sheet {number} was written off after {payment.date};"
        + " give --trip to say which trip the payment is for"
    :invisible_character(name) =>
      "the name {name.as_it_looks()} has an invisible character in it; type it again"
    :twins(twins) => "{twins.typed} looks like {twins.other};"
      + " spell them the same, or tell them apart by another name"
    :before_its_trip(landed) => "a write-off can't be dated before its trip, which was on {landed}"
  }
}

pub fn warning(reason: Warning) -> Text {
  match reason {
    :written_off_debts(buyer, total) => "{buyer} still owes {francs(total)} that was written off;"
      + " paying a written-off debt needs --trip"
    :later_agreement(next) =>
      "the agreement on sheet {next.sheet} takes over from this one on {next.dated.date};"
        + " if that's a slip, enter the right agreement for that date too"
  }
}

pub fn damaged(damage: Damaged) -> Text {
  "line {damage.line} of the book is damaged: {damage.why}"
}
