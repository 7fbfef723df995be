// catchshare: shares out each fishing trip's money. This is the only module that uses ports.
import cli
import io
import system
import time
import ./agreement { Unshareable }
import ./arguments { Amount, Arguments, When }
import ./boat { Refusal, Transfer }
import ./book { Action, BadReference, Book, Damaged, Slip, Upkeep, Warning }
import ./messages
import ./sheet
import ./trip
import ./units { Name }

// There's one way to change the book, so the rules on `enter` cover every command.
claim never uses files except [files.read, enter]

// And there's one way to divide cash, so the rules on `divide` cover every franc.
claim never uses trip.Trip.receive except [boat.divide]
claim never uses trip.Trip.recover except [boat.divide]

// Likewise, there's one way to spend a remainder.
claim never uses trip.Trip.spend_remainder except [boat.Boat.spend_remainders]

// Nothing but an agreement is entered with a date that's still to come.
claim before enter(_, _, action, _) {
  if day_it_happened(action) is some(date) {
    any today() returned now { date <= now }
  }
}

spec fn day_it_happened(action: Action) -> time.Date? {
  match action {
    :trip(landing) => landing.date
    :payment(payment) => payment.date
    :write_off(asked) => asked.date
    :advance(cash) | :repayment(cash) | :handover(cash) => cash.date
    :upkeep(upkeep) => upkeep.date
    :agreement(_) | :cancel(_) => none
  }
}

// The entry was saved, so it mustn't be entered again.
data SheetLost { number: Int, cause: io.Error }

// A save that fails at its last step may still have reached the book.
data SaveFailed { cause: io.Error }

data FutureDate { date: time.Date }

// Senegal keeps UTC all year.
fn today() -> time.Date { time.date(Clock.now()) }

// For a command that saves nothing. It ends quietly if the reader goes away, as after `| head`.
fn print(text: Str) { io.with_stdout(add => add(text)) }

fn warn(warning: Warning?) {
  reason = warning else return
  Log.line("catchshare: warning: {system.unquoted_line(messages.warning(reason))}")
}

// Only an agreement may start a book. For anything else, a missing book means a wrong folder.
fn saved_or_new(saved: [u8]?, path: Path, action: Action) -> [u8] {
  saved else if action is :agreement(_) { [] } else { fail io.error(path, :missing) }
}

// Adds an entry to the book and prints its sheet. The sheet comes last, so that nobody hands out
// money that the book doesn't know about.
fn enter(path: Path, boat: Name, action: Action, is_dry_run: Bool) {
  claim never uses files except [files.read, io.update]
  claim if is_dry_run { io.update never called }
  claim io.update.calls.size <= 1

  // A real entry only succeeds if it was saved, and nothing is printed until then.
  claim if succeeds and not is_dry_run { io.update returned _ }
  claim never uses Stdout except [print, io.write_stdout]
  claim before print(_) { is_dry_run }
  claim before io.write_stdout(_) { io.update returned _ }
  claim before warn(_) { is_dry_run or io.update returned _ }

  if is_dry_run {
    saved: List<u8>? = io.read(path) catch io.Error { reason: :missing, .. } { none }
    (_, trial) = book.add_entry(saved_or_new(saved, path, action), boat, action)
    print("TRIAL ONLY: nothing was saved.\n\n{sheet.sheet_text(trial)}")
    return warn(trial.warning())
  }

  var number = 0, text = "", warning: Warning? = none
  io.update(path, saved => {
    claim if succeeds and saved is some(before) { result.starts_with(before) }
    claim if succeeds {
      result == book.add_entry(saved_or_new(saved, path, action), boat, action).0
    }

    (longer, entered) = book.add_entry(saved_or_new(saved, path, action), boat, action)
    (number, text, warning) = (entered.number, sheet.sheet_text(entered), entered.warning())
    longer
  }) catch io.Error(cause) {
    if cause.reason is :missing { fail cause }
    fail SaveFailed { cause }
  }

  // A lost sheet can be printed again, but its warning can't.
  io.write_stdout(text) catch cause {
    warn(warning)
    fail SheetLost { number, cause }
  }

  warn(warning)
}

// A mistyped year would put a trip after all the others, where none of them could pay its loss.
fn day_so_far(given: time.Date?) -> time.Date {
  date = given else today()
  if date > today() { fail FutureDate { date } }
  date
}

fn transfer(fisher: Name, amount: Amount, when: When) -> Transfer {
  Transfer { date: day_so_far(when.date), fisher, amount: amount.francs }
}

fn read_book(path: Path) -> Book { Book.read(io.read(path)) }

fn run(given: Arguments) {
  path: Path = given.book?.path() else "catch.book"
  (boat, action) = match given.command {
    :agree(boat, options) => (boat, options.action(options.date else today()))
    :trip(boat, options) => (boat, options.action(day_so_far(options.date)))
    :pay(boat, buyer, amount, options) =>
      (boat, options.action(buyer, amount, day_so_far(options.date)))
    :write_off(boat, buyer, options) => (boat, options.action(buyer, day_so_far(options.date)))
    :advance(boat, fisher, amount, when) =>
      (boat, Action.advance(transfer(fisher.name, amount, when)))
    :repay(boat, fisher, amount, when) => (boat, Action.repayment(transfer(fisher, amount, when)))
    :hand_over(boat, fisher, amount, when) =>
      (boat, Action.handover(transfer(fisher, amount, when)))
    :upkeep(boat, when) => (boat, Action.upkeep(Upkeep { date: day_so_far(when.date) }))
    :cancel(boat, number) => (boat, Action.cancel(number))
    :status(boat) => {
      var pages = List<Text>()
      read_book(path).each_boat(boat, found => pages.push(sheet.status_text(found)))
      return print(pages.join("\n"))
    }
    :account(boat, fisher) => {
      found = read_book(path).boat(boat)
      return print(sheet.account_text(found.name, found.account_of(fisher)))
    }
    :history(boat) => return print(sheet.history_text(read_book(path).history(boat)))
    :sheet(number) => return print(sheet.sheet_text(read_book(path).sheet(number)))
  }

  enter(path, boat, action, given.dry_run)
}

fn report(exit_code: u8, message: Str) -> u8 {
  io.report(exit_code, "catchshare: {system.unquoted_line(message)}")
}

fn main() -> u8 {
  given = cli.read<Arguments>("catchshare", reject_repeats: true) catch e { return cli.report(e) }
  run(given) catch failure {
    return match failure {
      Refusal(reason) => report(1, messages.refusal(reason))
      Unshareable(reason) => report(1, messages.unshareable(reason))
      BadReference(reason) => report(1, messages.bad_reference(reason))
      Slip(reason) => report(1, messages.slip(reason))
      FutureDate(future) => report(1, "{future.date} is still to come; today is {today()}")
      Damaged(damage) => report(3, messages.damaged(damage))
      io.Error(cause) => report(3, "{cause}")
      SaveFailed(save) => report(3, "{save.cause}; look at the history before entering it again")
      SheetLost(lost) => report(4, "sheet {lost.number} was saved, but not printed: {lost.cause}")
    }
  }

  0
}
