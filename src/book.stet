// The cooperative's book: a numbered list of what the bookkeeper entered, one line of JSON each.
//
// Only what was entered is saved. Every figure is worked out again by replaying a boat's entries,
// so a change to the rules would change old sheets too, and has to come as a new kind of entry or a
// new term of the agreement.
//
// This file reads and replays the book. Adding to it is in book/new_entry.stet.
part book/new_entry

import json { Json }
import time
import ./account { Shares }
import ./agreement { Unshareable, default_for_advances }
import ./boat { Boat, Dated, NumberedAgreement, Payment, Refusal, Transfer }
import ./trip { Debt, Landing, Receipt, Trip }
import ./twins { Twins }
import ./units { Francs, Name, Portion }

pub data WriteOff { date: time.Date, buyer: Name, trip: Int }
pub data Upkeep { date: time.Date }

pub type Action =
  | agreement(Dated)
  | trip(Landing)
  | payment(Payment)
  | write_off(WriteOff)
  | cancel(Int)
  | advance(Transfer)
  | repayment(Transfer)
  | handover(Transfer)
  | upkeep(Upkeep)

// An entry has its sheet's number, so that a line that goes missing is noticed.
pub data Entry {
  sheet: Int,
  boat: Name,
  action: Action,

  // It cancels a repayment, and its sheet says that the cash goes back to the fisher. An older
  // book's sheet didn't say so, and has to stay as it was read aloud.
  says_refund: Bool = false,
}

Entry is Json {
  is_saved = true
  omits_defaults = true
}

// An action, and what came of it.
pub type Outcome =
  | agreed(Dated)
  | landed(Landing, Receipt, withheld: Map<Text, Shares>)
  | paid(Payment, List<Receipt>, withheld: Map<Text, Shares>)
  | written_off(WriteOff, Debt)
  | canceled(sheet: Int, Action, Undoing)
  | advanced(Transfer)
  | repaid(Transfer)
  | handed_over(Transfer)
  | spent(Upkeep, Francs)

// What a cancellation asks to be done with the cash that its sheet moved.
pub type Undoing = no_cash | comes_back | refund(Transfer)

// All that a sheet says. `boat` is as it stood just afterward.
pub data Sheet { number: Int, boat: Boat, outcome: Outcome, canceled_by: Int? = none }

// A command names a boat or a sheet that the book doesn't have, or that can't be canceled.
pub type BadReference = no_such_boat(Name) | no_such_sheet(Int) | not_the_latest(latest: Int)

// The saved book has a line that this program wouldn't have written.
pub data Damaged { line: Int, why: Text }

pub type Book { pub readonly entries: List<Entry> = [] }
  claim every at, entry in @entries { entry.sheet == at + 1 }
  claim cancels_only_the_latest(@entries)

pub fn Book.read(saved: [u8]) -> Book {
  var entries = List<Entry>(), rest = saved
  while not rest.is_empty() {
    (text, after) = rest.cut('\n')
    rest = after else []
    line = entries.size + 1
    entry = json.decode_saved<Entry>(text) catch e { fail Damaged { line, why: "{e}" } }
    if entry.sheet != line { fail Damaged { line, why: "it's numbered {entry.sheet}" } }
    entries.push(entry)
  }

  // This refuses a cancellation that doesn't fit, which would mark a good sheet as canceled.
  _ = sheets_by_boat(entries)
  Book { entries }
}

// A saved sheet, as it was when it was entered.
pub fn Book.sheet(self, number: Int) -> Sheet {
  if not (1 <= number <= @entries.size) { fail BadReference.no_such_sheet(number) }
  saved = @entries[number - 1]
  sheet = @sheet_for(saved, @boat_before(saved)) catch e {
    match e {
      Damaged(damage) => fail damage
      else => fail breaks_the_rules(number)
    }
  }

  Sheet {
    ..sheet,
    canceled_by: @entries.first_where(entry => entry.action == :cancel(number))?.sheet,
  }
}

// A boat as it stands now.
pub fn Book.boat(self, name: Name) -> Boat {
  boats = sheets_by_boat(@entries)
  @replay(boats.get(name.key()) else []) else fail BadReference.no_such_boat(name)
}

// Visits the named boat, or else every boat.
pub fn Book.each_boat(self, only: Name?, visit: fn(Boat)) {
  if only is some(name) { return visit(@boat(name)) }
  for _, sheets in sheets_by_boat(@entries) {
    if @replay(sheets) is some(boat) { visit(boat) }
  }
}

// The named boat's entries, or else all of them.
pub fn Book.history(self, only: Name?) -> List<Entry> {
  name = only else return @entries
  key = name.key()
  entries = @entries.filter(entry => entry.boat.key() == key)
  if entries.is_empty() { fail BadReference.no_such_boat(name) }
  entries
}

// The boat that an entry starts from. For a cancellation, it's without the sheet that's canceled.
fn Book.boat_before(self, entry: Entry) -> Boat {
  boats = sheets_by_boat(@entries[..entry.sheet - 1])
  earlier: [Int] = boats.get(entry.boat.key()) else []
  if earlier.is_empty() and entry.action is not :agreement(_) {
    fail BadReference.no_such_boat(entry.boat)
  }

  // Later sheets were worked out from earlier ones, so only a boat's latest can be taken back.
  if entry.action is :cancel(number) {
    latest = earlier[earlier.size - 1]
    if number != latest { fail BadReference.not_the_latest(latest) }
    return @replay(earlier[..earlier.size - 1]) else Boat(entry.boat)
  }

  @replay(earlier) else Boat(entry.boat)
}

// Works out an entry's sheet from `boat_before(entry)`.
fn Book.sheet_for(self, entry: Entry, take boat: Boat) -> Sheet {
  claim if succeeds { result.number == entry.sheet }

  outcome: Outcome = if entry.action is :cancel(number) {
    canceled = @entries[number - 1].action
    :canceled(number, canceled, entry.undoing_of(canceled))
  } else {
    apply(edit boat, entry)
  }

  Sheet { number: entry.sheet, boat, outcome }
}

fn Entry.undoing_of(self, canceled: Action) -> Undoing {
  match canceled {
    :agreement(_) | :write_off(_) | :cancel(_) => :no_cash
    :trip(_) | :payment(_) | :advance(_) | :handover(_) | :upkeep(_) => :comes_back
    :repayment(cash) if @says_refund => :refund(cash)

    // Only an older cancellation gets here. It asked for the cash the wrong way, and still does.
    :repayment(_) => :comes_back
  }
}

// The numbers of the sheets that still stand, by the key of their boat's name. Cancellations are
// left out, with what they canceled.
fn sheets_by_boat(entries: [Entry]) -> Map<Text, List<Int>> {
  claim succeeds == cancels_only_the_latest(entries)
  claim if succeeds {
    every key: Text { (result.get(key) else []) == standing(entries, key) }
  }

  var boats = Map<Text, List<Int>>()
  for at, entry in entries {
    invariant cancels_only_the_latest(entries[..at])
    invariant every key: Text { (boats.get(key) else []) == standing(entries[..at], key) }

    edit sheets = boats.get_or_insert(entry.boat.key(), [])
    if entry.action is :cancel(number) {
      if sheets.pop() != number { fail breaks_the_rules(entry.sheet) }
    } else {
      sheets.push(entry.sheet)
    }
  }

  boats
}

// One boat's sheets that still stand. Other boats' entries make no difference.
spec fn standing(entries: [Entry], boat_key: Str) -> [Int] {
  entry = entries.last() else return []
  earlier = standing(entries[..entries.size - 1], boat_key)
  if entry.boat.key() != boat_key { return earlier }
  if entry.action is :cancel(_) {
    earlier[..max(earlier.size - 1, 0)]
  } else {
    earlier + [entry.sheet]
  }
}

spec fn cancels_only_the_latest(entries: [Entry]) -> Bool {
  every at, entry in entries {
    if entry.action is :cancel(number) {
      standing(entries[..at], entry.boat.key()).last() == number
    }
  }
}

// The boat that these sheets leave, if there are any. Its name is spelled as on the first of them.
fn Book.replay(self, sheets: [Int]) -> Boat? {
  var boat = Boat(@entries[(try sheets.first()) - 1].boat)
  for number in sheets {
    _ = apply(edit boat, @entries[number - 1]) catch _ { fail breaks_the_rules(number) }
  }

  boat
}

fn breaks_the_rules(line: Int) -> Damaged {
  Damaged { line, why: "it doesn't fit the lines before it" }
}

fn apply(edit boat: Boat, entry: Entry) -> Outcome fails Refusal | Unshareable {
  // Whenever money is shared, on the day or late, the shares go into the fishers' accounts.
  claim if succeeds and entry.action is :trip(landing) {
    result is :landed(_, receipt, withheld) and every key: Text {
      boat.has_settled(old boat, key, [receipt], landing.date, landing.away, withheld.get(key))
    }
  }

  claim if succeeds and entry.action is :payment(payment) {
    result is :paid(_, receipts, withheld) and every key: Text {
      boat.has_settled(old boat, key, receipts, payment.date, payment.away, withheld.get(key))
    }
  }

  // The remainders in the box fall by exactly what an upkeep's sheet says was spent.
  claim if succeeds and entry.action is :upkeep(_) {
    result is :spent(_, amount)
      and boat.remainders() == (old boat).remainders() - amount
      and boat.spent_on_upkeep() == (old boat).spent_on_upkeep() + amount
  }

  match entry.action {
    :agreement(dated) => {
      boat.agree(entry.sheet, dated)
      :agreed(dated)
    }
    :trip(landing) => {
      receipt = boat.land(entry.sheet, landing)
      withheld = boat.settle([receipt], landing.date, landing.away)
      :landed(landing, receipt, withheld)
    }
    :payment(payment) => {
      receipts = boat.collect(payment)
      withheld = boat.settle(receipts, payment.date, payment.away)
      :paid(payment, receipts, withheld)
    }
    :write_off(asked) => :written_off(asked, boat.write_off(asked.trip, asked.buyer, asked.date))
    :advance(advance) => {
      boat.lend(advance)
      :advanced(advance)
    }
    :repayment(repayment) => {
      boat.repay(repayment)
      :repaid(repayment)
    }
    :handover(handover) => {
      boat.hand_over(handover)
      :handed_over(handover)
    }
    :upkeep(upkeep) => :spent(upkeep, boat.spend_remainders(upkeep.date))
    :cancel(_) => panic("a cancellation isn't replayed")
  }
}
