// Adds an entry to the book, by the rules and with the warnings that only a new entry gets.
//
// Two more such rules come first, before the book is read. src/arguments.stet says what a fisher's
// name is made of, and src/main.stet refuses a date that's still to come.
part of book

// Why a new entry is refused, though its boat could take it. Unlike a `Refusal`, a slip is never
// looked for in a saved entry, so an older book that has one is still read.
pub type Slip =
  | advances_left_out(in_force: Portion)
  | written_off_later(payment: Payment, trip: Int)
  | invisible_character(Name)
  | twins(Twins)
  | before_its_trip(landed: time.Date)

// Returns the saved book with one more entry, and that entry's sheet.
pub fn add_entry(saved: [u8], boat: Name, action: Action) -> (List<u8>, Sheet) {
  // What's already in the book is never changed.
  claim if succeeds { result.0.starts_with(saved) }

  // It ends with this entry's line, under the number and with the wording that are on the sheet.
  claim if succeeds {
    says_refund = result.1.outcome is :canceled(_, _, :refund(_))
    line = json.encode(Entry { sheet: result.1.number, boat, action, says_refund })
    result.0.ends_with("{line}\n")
  }

  // Only a boat's latest sheet is ever canceled.
  claim if succeeds and action is :cancel(number) {
    standing(Book.read(saved).entries, boat.key()).last() == number
  }

  // No debt is given up before the day of the trip that made it.
  claim if succeeds and result.1.outcome is :written_off(asked, _) {
    any trip in result.1.boat.trips {
      trip.terms.sheet == asked.trip and trip.terms.date <= asked.date
    }
  }

  // A payment that names no trip never passes over a debt that was still expected on its day.
  claim if succeeds and action is :payment(payment) and payment.trip is none {
    every trip in result.1.boat.trips {
      if trip.debts.get(payment.buyer.key())?.written_off_on is some(given_up) {
        payment.date < trip.terms.date or given_up <= payment.date
      }
    }
  }

  // An agreement that says nothing of advances leaves them the portion that they had on its day.
  claim if succeeds and action is :agreement(dated) and dated.agreement.advances is none {
    earlier = Book.read(saved).boat_before(Entry { sheet: result.1.number, boat, action })
    if earlier.agreement_on(dated.date) is some(in_force) {
      every share: Francs {
        dated.agreement.for_advances(share) == in_force.dated.agreement.for_advances(share)
      }
    }
  }

  book = Book.read(saved)
  is_refund = action is :cancel(number) and book.is_repayment(number)
  entry = Entry { sheet: book.entries.size + 1, boat, action, says_refund: is_refund }
  sheet = book.judge_new(entry)

  var longer = copy saved
  if not saved.is_empty() and not saved.ends_with("\n") { longer.push('\n') }
  longer.extend("{json.encode(entry)}\n")
  (longer, sheet)
}

fn Book.is_repayment(self, number: Int) -> Bool {
  1 <= number <= @entries.size and @entries[number - 1].action is :repayment(_)
}

// Works out a new entry's sheet, or refuses it for the first of these steps that it fails.
fn Book.judge_new(self, entry: Entry) -> Sheet {
  // 1. Any entry has to name a boat that's in the book, or start one (`BadReference`).
  before = @boat_before(entry)

  // 2. These slips come before the boat's own rules. So a payment, for one, is asked for its trip
  // whatever its amount.
  match entry.action {
    :agreement(dated) => check_advances_left_out(before, dated)
    :payment(payment) => check_written_off_later(before, payment)
    else => {}
  }

  // Step 3 makes the entry's own names known to the boat, so step 4 needs these from before it.
  // Keeping all of `before` instead would copy every trip.
  is_new_boat = before.is_new()
  known_fishers = before.fishers()

  // 3. Any entry has to meet the boat's own rules (`Refusal` and `Unshareable`).
  sheet = @sheet_for(entry, before)

  // 4. These slips are only looked for in an entry that the boat has taken.
  match entry.action {
    :agreement(_) if is_new_boat => {
      check_visible(sheet.boat.name)
      check_twins(@boat_names(), [sheet.boat.name])
    }
    :trip(landing) => {
      for hand in landing.crew { check_visible(hand.name) }
      for item in landing.other_costs + landing.cash + landing.credit { check_visible(item.name) }
      check_twins(known_fishers, landing.crew_names())
      check_twins(@landings(sheet.boat.name).flat_map(trip => trip.buyers()), landing.buyers())
    }
    :advance(advance) => {
      check_visible(advance.fisher)
      check_twins(known_fishers, [advance.fisher])
    }
    :write_off(asked) => check_write_off_date(sheet.boat, asked)
    else => {}
  }

  sheet
}

// With no portion for advances, an agreement gives them the default, and its sheet doesn't say so.
fn check_advances_left_out(boat: Boat, dated: Dated) {
  // It's only refused if it would change what some share repays.
  claim succeeds
    == (dated.agreement.advances is not none
      or if boat.agreement_on(dated.date) is some(in_force) {
        every share: Francs {
          dated.agreement.for_advances(share) == in_force.dated.agreement.for_advances(share)
        }
      })

  claim if fails Slip.advances_left_out(told) {
    boat.agreement_on(dated.date)?.dated.agreement.advances == told
  }

  if dated.agreement.advances is not none { return }
  portion = boat.agreement_on(dated.date)?.dated.agreement.advances else return
  if portion.is_as_much_as(default_for_advances) { return }

  // Both portions of this share are whole francs, so rounding can't hide the difference.
  spec share = 2 * portion.denominator
  prove boat.agreement_on(dated.date) is some(in_force)
    and dated.agreement.for_advances(share) != in_force.dated.agreement.for_advances(share)

  fail Slip.advances_left_out(portion)
}

// A payment from before a write-off may have been for that debt, so it has to name its trip.
fn check_written_off_later(boat: Boat, payment: Payment) {
  claim fails == (payment.trip is none and any trip in boat.trips { was_expected(trip, payment) })

  // The refusal names the oldest such trip.
  claim if fails Slip.written_off_later(_, sheet) {
    any at, trip in boat.trips {
      trip.terms.sheet == sheet
        and was_expected(trip, payment)
        and every older in 0..at { not was_expected(boat.trips[older], payment) }
    }
  }

  if payment.trip is not none { return }
  buyer_key = payment.buyer.key()
  for trip in boat.trips {
    written_off_on = trip.debts.get(buyer_key)?.written_off_on else continue
    if trip.terms.date <= payment.date < written_off_on {
      fail Slip.written_off_later(payment, trip.terms.sheet)
    }
  }
}

// The buyer still has a debt for this trip, which is written off but wasn't on the payment's day.
spec fn was_expected(trip: Trip, payment: Payment) -> Bool {
  debt = trip.debts.get(payment.buyer.key()) else return false
  debt.written_off_on is some(day) and day > payment.date and trip.terms.date <= payment.date
}

fn check_write_off_date(boat: Boat, asked: WriteOff) {
  landed = boat.trip_of(asked.trip).terms.date
  if asked.date < landed { fail Slip.before_its_trip(landed) }
}

// Otherwise the name wouldn't match the one that it looks like.
fn check_visible(name: Name) {
  if name.as_it_looks() != name.spelling { fail Slip.invisible_character(name) }
}

fn check_twins(known: [Name], typed: [Name]) {
  if twins.find(known, typed) is some(found) { fail Slip.twins(found) }
}

// The boats that have a standing sheet. None is replayed, so one's damage doesn't stop another.
fn Book.boat_names(self) -> List<Name> {
  sheets_by_boat(@entries).filter_map((_, sheets) => @entries[(try sheets.first()) - 1].boat)
}

// What was entered for each of a boat's standing trips.
fn Book.landings(self, boat: Name) -> List<Landing> {
  boats = sheets_by_boat(@entries)
  sheets: [Int] = boats.get(boat.key()) else []
  sheets.filter_map(number => if @entries[number - 1].action is :trip(landing) {
    some(landing)
  } else {
    none
  })
}

// Why an entry that was accepted may not do what was meant. It's no part of the sheet or the book.
pub type Warning =
  | written_off_debts(buyer: Name, total: Francs)
  | later_agreement(NumberedAgreement)

pub fn Sheet.warning(self) -> Warning? {
  match @outcome {
    :agreed(dated) => some(:later_agreement(try @boat.agreement_after(dated.date)))
    :paid(payment, _, _) => {
      total = @boat.passed_over_by(payment)
      if total > 0 { some(:written_off_debts(payment.buyer, total)) } else { none }
    }
    else => none
  }
}
