// The cooperative's book: a numbered list of what the bookkeeper entered, one line of JSON each.
//
// Only what was entered is saved. Every figure is worked out again by replaying a boat's entries,
// so a change to the rules would change old sheets too, and has to come as a new kind of entry or a
// new term of the agreement.
import json { Json }
import time
import ./account { Shares }
import ./agreement { Unshareable }
import ./boat { Agreed, Boat, Dated, Payment, Refusal, Transfer }
import ./trip { Debt, Landing, Receipt }
import ./twins { Twins }
import ./units { Francs, Name }

pub data WriteOff { date: time.Date, buyer: Name, trip: Int }
pub data Upkeep { date: time.Date }

pub type Action =
  | agreement(Dated)
  | trip(Landing)
  | payment(Payment)
  | write_off(WriteOff)
  | cancel(Int)
  | advance(Transfer)
  | repayment(Transfer)
  | handover(Transfer)
  | upkeep(Upkeep)

// An entry has its sheet's number, so that a line that goes missing is noticed.
pub data Entry {
  sheet: Int,
  boat: Name,
  action: Action,

  // It cancels a repayment, and its sheet says that the cash goes back to the fisher. An older
  // book's sheet didn't say so, and has to stay as it was read aloud.
  says_refund: Bool = false,
}

Entry is Json {
  is_saved = true
  omits_defaults = true
}

// An action, and what came of it.
pub type Outcome =
  | agreed(Dated)
  | landed(Landing, Receipt, withheld: Map<Text, Shares>)
  | paid(Payment, List<Receipt>, withheld: Map<Text, Shares>)
  | written_off(WriteOff, Debt)
  | canceled(Entry, says_refund: Bool)
  | advanced(Transfer)
  | repaid(Transfer)
  | handed_over(Transfer)
  | spent(Upkeep, Francs)

// All that a sheet says. `boat` is as it stood just afterward.
pub data Sheet { number: Int, boat: Boat, outcome: Outcome, canceled_by: Int? = none }

// Why an entry that was accepted may not do what was meant. It's no part of the sheet or the book.
pub type Warning = written_off_debts(buyer: Name, total: Francs) | later_agreement(Agreed)

pub fn Sheet.warning(self) -> Warning? {
  match @outcome {
    :agreed(dated) => some(:later_agreement(try @boat.agreement_after(dated.date)))
    :paid(payment, _, _) => {
      total = @boat.passed_over_by(payment)
      if total > 0 { some(:written_off_debts(payment.buyer, total)) } else { none }
    }
    else => none
  }
}

pub type Mistake =
  | no_such_boat(Name)
  | no_such_sheet(Int)
  | not_the_latest(latest: Int)
  | invisible_character(Name)
  | twins(Twins)
  | before_its_trip(landed: time.Date)

// The saved book has a line that this program wouldn't have written.
pub data Damaged { line: Int, why: Text }

pub type Book { pub readonly entries: List<Entry> = [] }
  claim every at, entry in @entries { entry.sheet == at + 1 }
  claim cancels_only_the_latest(@entries)

pub fn Book.read(saved: [u8]) -> Book {
  var entries = List<Entry>(), rest = saved
  while not rest.is_empty() {
    (text, after) = rest.cut('\n')
    rest = after else []
    line = entries.size + 1
    entry = json.decode_saved<Entry>(text) catch e { fail Damaged { line, why: "{e}" } }
    if entry.sheet != line { fail Damaged { line, why: "it's numbered {entry.sheet}" } }
    entries.push(entry)
  }

  // This refuses a cancellation that doesn't fit, which would mark a good sheet as canceled.
  _ = sheets_by_boat(entries)
  Book { entries }
}

// Returns the saved book with one more entry, and that entry's sheet.
pub fn add_entry(saved: [u8], boat: Name, action: Action) -> (List<u8>, Sheet) {
  // What's already in the book is never changed.
  claim if succeeds { result.0.starts_with(saved) }

  // It ends with this entry's line, under the number and with the wording that are on the sheet.
  claim if succeeds {
    says_refund = result.1.outcome is :canceled(_, true)
    line = json.encode(Entry { sheet: result.1.number, boat, action, says_refund })
    result.0.ends_with("{line}\n")
  }

  // Only a boat's latest sheet is ever canceled.
  claim if succeeds and action is :cancel(number) {
    standing(Book.read(saved).entries, boat.key()).last() == number
  }

  // No debt is given up before the day of the trip that made it.
  claim if succeeds and result.1.outcome is :written_off(asked, _) {
    any trip in result.1.boat.trips {
      trip.terms.sheet == asked.trip and trip.terms.date <= asked.date
    }
  }

  // A payment that names no trip never passes over a debt that was still expected on its day.
  claim if succeeds and action is :payment(payment) and payment.trip is none {
    every trip in result.1.boat.trips {
      if trip.debts.get(payment.buyer.key())?.written_off_on is some(given_up) {
        payment.date < trip.terms.date or given_up <= payment.date
      }
    }
  }

  // An agreement that says nothing of advances leaves them the portion that they had on its day.
  claim if succeeds and action is :agreement(dated) and dated.agreement.advances is none {
    earlier = Book.read(saved).boat_before(Entry { sheet: result.1.number, boat, action })
    if earlier.agreement_on(dated.date) is some(in_force) {
      every share: Francs {
        dated.agreement.for_advances(share) == in_force.agreement.for_advances(share)
      }
    }
  }

  book = Book.read(saved)
  is_refund = action is :cancel(number) and book.is_repayment(number)
  entry = Entry { sheet: book.entries.size + 1, boat, action, says_refund: is_refund }
  before = book.boat_before(entry)
  if action is :agreement(dated) { before.check_new_agreement(dated) }

  // This comes before the payment is tried, so that the answer is the same whatever its amount.
  if action is :payment(payment) { before.check_new_payment(payment) }
  known_fishers = before.fishers()
  sheet = book.sheet_for(entry, before)
  book.check_new(sheet, known_fishers)

  var longer = copy saved
  if not saved.is_empty() and not saved.ends_with("\n") { longer.push('\n') }
  longer.extend("{json.encode(entry)}\n")
  (longer, sheet)
}

fn Book.is_repayment(self, number: Int) -> Bool {
  1 <= number <= @entries.size and @entries[number - 1].action is :repayment(_)
}

// The rules that only a new entry has to meet. An older book may break them, and is still read.
fn Book.check_new(self, sheet: Sheet, known_fishers: [Name]) {
  match sheet.outcome {
    :agreed(_) if sheet.boat.agreements.size == 1 => {
      check_visible(sheet.boat.name)
      check_twins(@boat_names(), [sheet.boat.name])
    }
    :landed(landing, _, _) => {
      for hand in landing.crew { check_visible(hand.name) }
      for item in landing.other_costs + landing.cash + landing.credit { check_visible(item.name) }
      check_twins(known_fishers, landing.crew_names())
      check_twins(@landings(sheet.boat.name).flat_map(trip => trip.buyers()), landing.buyers())
    }
    :advanced(advance) => {
      check_visible(advance.fisher)
      check_twins(known_fishers, [advance.fisher])
    }
    :written_off(asked, _) => {
      landed = sheet.boat.trip_of(asked.trip).terms.date
      if asked.date < landed { fail Mistake.before_its_trip(landed) }
    }
    else => {}
  }
}

// Otherwise the name wouldn't match the one that it looks like.
fn check_visible(name: Name) {
  if name.as_it_looks() != name.spelling { fail Mistake.invisible_character(name) }
}

fn check_twins(known: [Name], typed: [Name]) {
  if twins.find(known, typed) is some(found) { fail Mistake.twins(found) }
}

// The boats that have a standing sheet. None is replayed, so one's damage doesn't stop another.
fn Book.boat_names(self) -> List<Name> {
  sheets_by_boat(@entries).filter_map((_, sheets) => @entries[(try sheets.first()) - 1].boat)
}

// What was entered for each of a boat's standing trips.
fn Book.landings(self, boat: Name) -> List<Landing> {
  boats = sheets_by_boat(@entries)
  sheets: [Int] = boats.get(boat.key()) else []
  sheets.filter_map(number => if @entries[number - 1].action is :trip(landing) {
    some(landing)
  } else {
    none
  })
}

// A saved sheet, as it was when it was entered.
pub fn Book.sheet(self, number: Int) -> Sheet {
  if not (1 <= number <= @entries.size) { fail Mistake.no_such_sheet(number) }
  saved = @entries[number - 1]
  sheet = @sheet_for(saved, @boat_before(saved)) catch e {
    match e {
      Damaged(damage) => fail damage
      else => fail breaks_the_rules(number)
    }
  }

  Sheet {
    ..sheet,
    canceled_by: @entries.first_where(entry => entry.action == :cancel(number))?.sheet,
  }
}

// A boat as it stands now.
pub fn Book.boat(self, name: Name) -> Boat {
  boats = sheets_by_boat(@entries)
  @replay(boats.get(name.key()) else []) else fail Mistake.no_such_boat(name)
}

// Visits the named boat, or else every boat.
pub fn Book.each_boat(self, only: Name?, visit: fn(Boat)) {
  if only is some(name) { return visit(@boat(name)) }
  for _, sheets in sheets_by_boat(@entries) {
    if @replay(sheets) is some(boat) { visit(boat) }
  }
}

// The named boat's entries, or else all of them.
pub fn Book.history(self, only: Name?) -> List<Entry> {
  name = only else return @entries
  key = name.key()
  entries = @entries.filter(entry => entry.boat.key() == key)
  if entries.is_empty() { fail Mistake.no_such_boat(name) }
  entries
}

// The boat that an entry starts from. For a cancellation, it's without the sheet that's canceled.
fn Book.boat_before(self, entry: Entry) -> Boat {
  boats = sheets_by_boat(@entries[..entry.sheet - 1])
  earlier: [Int] = boats.get(entry.boat.key()) else []
  if earlier.is_empty() and entry.action is not :agreement(_) {
    fail Mistake.no_such_boat(entry.boat)
  }

  // Later sheets were worked out from earlier ones, so only a boat's latest can be taken back.
  if entry.action is :cancel(number) {
    latest = earlier[earlier.size - 1]
    if number != latest { fail Mistake.not_the_latest(latest) }
    return @replay(earlier[..earlier.size - 1]) else Boat(entry.boat)
  }

  @replay(earlier) else Boat(entry.boat)
}

// Works out an entry's sheet from `boat_before(entry)`.
fn Book.sheet_for(self, entry: Entry, take boat: Boat) -> Sheet {
  claim if succeeds { result.number == entry.sheet }

  outcome: Outcome = if entry.action is :cancel(number) {
    :canceled(@entries[number - 1], entry.says_refund)
  } else {
    apply(edit boat, entry)
  }

  Sheet { number: entry.sheet, boat, outcome }
}

// The numbers of the sheets that still stand, by the key of their boat's name. Cancellations are
// left out, with what they canceled.
fn sheets_by_boat(entries: [Entry]) -> Map<Text, List<Int>> {
  claim succeeds == cancels_only_the_latest(entries)
  claim if succeeds {
    every key: Text { (result.get(key) else []) == standing(entries, key) }
  }

  var boats = Map<Text, List<Int>>()
  for at, entry in entries {
    invariant cancels_only_the_latest(entries[..at])
    invariant every key: Text { (boats.get(key) else []) == standing(entries[..at], key) }

    edit sheets = boats.get_or_insert(entry.boat.key(), [])
    if entry.action is :cancel(number) {
      if sheets.pop() != number { fail breaks_the_rules(entry.sheet) }
    } else {
      sheets.push(entry.sheet)
    }
  }

  boats
}

// One boat's sheets that still stand. Other boats' entries make no difference.
spec fn standing(entries: [Entry], boat_key: Str) -> [Int] {
  entry = entries.last() else return []
  earlier = standing(entries[..entries.size - 1], boat_key)
  if entry.boat.key() != boat_key { return earlier }
  if entry.action is :cancel(_) {
    earlier[..max(earlier.size - 1, 0)]
  } else {
    earlier + [entry.sheet]
  }
}

spec fn cancels_only_the_latest(entries: [Entry]) -> Bool {
  every at, entry in entries {
    if entry.action is :cancel(number) {
      standing(entries[..at], entry.boat.key()).last() == number
    }
  }
}

// The boat that these sheets leave, if there are any. Its name is spelled as on the first of them.
fn Book.replay(self, sheets: [Int]) -> Boat? {
  var boat = Boat(@entries[(try sheets.first()) - 1].boat)
  for number in sheets {
    _ = apply(edit boat, @entries[number - 1]) catch _ { fail breaks_the_rules(number) }
  }

  boat
}

fn breaks_the_rules(line: Int) -> Damaged {
  Damaged { line, why: "it doesn't fit the lines before it" }
}

fn apply(edit boat: Boat, entry: Entry) -> Outcome fails Refusal | Unshareable {
  // Whenever money is shared, on the day or late, the shares go into the fishers' accounts.
  claim if succeeds and entry.action is :trip(landing) {
    result is :landed(_, receipt, withheld) and every key: Text {
      boat.has_settled(old boat, key, [receipt], landing.date, landing.away, withheld.get(key))
    }
  }

  claim if succeeds and entry.action is :payment(payment) {
    result is :paid(_, receipts, withheld) and every key: Text {
      boat.has_settled(old boat, key, receipts, payment.date, payment.away, withheld.get(key))
    }
  }

  // The remainders in the box fall by exactly what an upkeep's sheet says was spent.
  claim if succeeds and entry.action is :upkeep(_) {
    result is :spent(_, amount)
      and boat.remainders() == (old boat).remainders() - amount
      and boat.spent_on_upkeep() == (old boat).spent_on_upkeep() + amount
  }

  match entry.action {
    :agreement(dated) => {
      boat.agree(entry.sheet, dated)
      :agreed(dated)
    }
    :trip(landing) => {
      receipt = boat.land(entry.sheet, landing)
      withheld = boat.settle([receipt], landing.date, landing.away)
      :landed(landing, receipt, withheld)
    }
    :payment(payment) => {
      receipts = boat.collect(payment)
      withheld = boat.settle(receipts, payment.date, payment.away)
      :paid(payment, receipts, withheld)
    }
    :write_off(asked) => :written_off(asked, boat.write_off(asked.trip, asked.buyer, asked.date))
    :advance(advance) => {
      boat.lend(advance)
      :advanced(advance)
    }
    :repayment(repayment) => {
      boat.repay(repayment)
      :repaid(repayment)
    }
    :handover(handover) => {
      boat.hand_over(handover)
      :handed_over(handover)
    }
    :upkeep(upkeep) => :spent(upkeep, boat.spend_remainders(upkeep.date))
    :cancel(_) => panic("a cancellation isn't replayed")
  }
}
