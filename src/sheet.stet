// Words the sheets. They're read aloud, so each line says one thing, with at most one amount.
import unicode
import ./account { Account, Shares }
import ./agreement { Agreement, Gear }
import ./boat { Boat, Transfer }
import ./book { Action, Entry, Sheet }
import ./trip { Landing, Receipt, Terms, Trip }
import ./units { Francs, Name, Portion }

const width = 56

// Commas are decimal marks in Senegal, so spaces set off the thousands.
pub fn francs(amount: Int) -> Text { "{amount.with_commas().replace(",", " ")} F" }

type Page { text: Text = "" }

fn Page.line(edit self, words: Str) { @text.add("{words}\n") }

// Starts a new part of the page.
fn Page.heading(edit self, words: Str) { @line("\n{words}") }

// Dots lead the eye from the words to their value. A long name is never cut.
fn Page.row(edit self, words: Str, value: Str) {
  dots = max(width - unicode.display_width(words) - value.size - 2, 2)
  @line("{words} {".".repeat(dots)} {value}")
}

fn Page.money(edit self, words: Str, amount: Int) { @row(words, francs(amount)) }

fn Page.money_if_any(edit self, words: Str, amount: Int) {
  if amount > 0 { @money(words, amount) }
}

pub fn sheet_text(sheet: Sheet) -> Text {
  var page = Page {}
  if sheet.canceled_by is some(later) { page.line("CANCELED by sheet {later}.\n") }
  title = "Sheet {sheet.number}: {sheet.boat.name}"
  match sheet.outcome {
    :agreed(dated) => {
      page.line("{title}, agreement from {dated.date}")
      page.agreement(dated.agreement)
    }
    :landed(landing, receipt, withheld) => {
      page.line("{title}, trip of {landing.date}")
      page.crew(receipt.terms)
      page.sales_and_costs(landing, receipt.terms.agreement)
      page.line("")
      page.receipt(receipt)
      page.still_open(sheet.boat, sheet.number)
      page.withheld(sheet.boat, withheld)
      page.totals(sheet.boat)
    }
    :paid(payment, receipts, withheld) => {
      page.line("{title}, payment of {payment.date}")
      page.money("{payment.buyer} paid", payment.amount)
      for receipt in receipts {
        page.heading("For the trip of {receipt.terms.date}, sheet {receipt.terms.sheet}")
        page.crew(receipt.terms)
        page.line("")
        page.receipt(receipt)
        page.still_open(sheet.boat, receipt.terms.sheet)
      }

      page.withheld(sheet.boat, withheld)
      page.totals(sheet.boat)
    }
    :written_off(asked, debt) => {
      page.line("{title}, write-off of {asked.date}")
      page.money("No longer expected from {debt.buyer}", debt.amount)
      page.line("For the trip of {sheet.boat.trip_of(asked.trip).terms.date}, sheet {asked.trip}")
      page.still_open(sheet.boat, asked.trip)
      page.totals(sheet.boat)
    }
    :advanced(advance) => {
      page.line("{title}, advance of {advance.date}")
      page.transfer("Advanced to", advance, sheet.boat)
    }
    :repaid(repayment) => {
      page.line("{title}, repayment of {repayment.date}")
      page.transfer("Repaid by", repayment, sheet.boat)
    }
    :handed_over(handover) => {
      page.line("{title}, handover of {handover.date}")
      page.transfer("Handed over to", handover, sheet.boat)
    }
    :spent(upkeep, amount) => {
      page.line("{title}, upkeep of {upkeep.date}")
      page.money("Remainders spent on upkeep", amount)
      page.totals(sheet.boat)
    }
    :canceled(number, action, undoing) => {
      page.line("{title}, cancellation of sheet {number}")
      page.line("That was the {describe(action)}.")
      match undoing {
        :no_cash => {}
        :comes_back => page.line("Any money that was handed out by it has to come back.")
        :refund(cash) => page.line("The {francs(cash.amount)} has to go back to {cash.fisher}.")
      }

      page.totals(sheet.boat)
    }
  }

  page.text
}

pub fn status_text(boat: Boat) -> Text {
  var page = Page {}
  page.line("{boat.name}: {boat.trips.size.with_noun("trip", "trips")}")
  for trip in boat.trips {
    if not is_open(trip) { continue }
    page.heading("Trip of {trip.terms.date}, sheet {trip.terms.sheet}")
    page.open_items(trip)
  }

  page.open_accounts(boat.accounts.values())
  page.totals(boat)
  page.text
}

pub fn account_text(boat: Name, account: Account) -> Text {
  var page = Page {}
  page.line("{boat}: the account of {account.name}")
  page.shares_of(account.name, account.shares)
  page.line("")
  page.money("Advanced to {account.name}", account.advanced)
  page.money("  Repaid from shares", account.shares.repaid)
  page.money("  Repaid in cash", account.repaid_in_cash)
  page.money("  Still to repay", account.owed())
  page.text
}

pub fn history_text(entries: [Entry]) -> Text {
  var canceled = Set<Int>(), page = Page {}
  for entry in entries {
    if entry.action is :cancel(number) { canceled.add(number) }
  }

  for entry in entries {
    mark = if canceled.has(entry.sheet) { " (canceled)" } else { "" }
    page.line("Sheet {entry.sheet}: {entry.boat}, {describe(entry.action)}{mark}")
  }

  page.text
}

fn describe(action: Action) -> Text {
  match action {
    :agreement(dated) => "agreement from {dated.date}"
    :trip(landing) => "trip of {landing.date}, with {landing.crew.size} aboard"
    :payment(payment) => "payment of {payment.date}, {francs(payment.amount)} from {payment.buyer}"
    :write_off(asked) => "write-off of {asked.date}, {asked.buyer}'s debt for sheet {asked.trip}"
    :advance(cash) => "advance of {cash.date}, {francs(cash.amount)} to {cash.fisher}"
    :repayment(cash) => "repayment of {cash.date}, {francs(cash.amount)} from {cash.fisher}"
    :handover(cash) => "handover of {cash.date}, {francs(cash.amount)} to {cash.fisher}"
    :upkeep(upkeep) => "upkeep of {upkeep.date}"
    :cancel(number) => "cancellation of sheet {number}"
  }
}

table gear_words(gear: Gear) -> Str {
  :net    => "The net"
  :engine => "The engine"
  :canoe  => "The canoe"
}

fn Page.agreement(edit self, agreement: Agreement) {
  @heading("First the catch pays")
  @row("  Of the fuel", "{agreement.fuel}")
  @row("  Of the food", "{agreement.food}")
  @row("  Of other costs", "{units.everything}")
  @heading("Of what's left")
  @row("  Old losses take at most", "{agreement.recovery}")
  @heading("The rest is shared")
  for gear in Gear.all {
    stake = agreement.stake_of(gear)
    if stake is :portion(_) { @row("  {gear_words(gear)}, off the top", "{stake}") }
  }

  for gear in Gear.all {
    stake = agreement.stake_of(gear)
    if stake is :parts(_) { @row("  {gear_words(gear)}, beside the crew", "{stake}") }
  }

  @row("  The crew", "by their parts")
  @row("  Shares are paid in steps of", francs(agreement.coin))
  if agreement.advances is some(portion) { @row("  Advances take at most", "{portion}") }
}

fn Page.crew(edit self, terms: Terms) {
  var line = "Aboard:"
  for at, hand in terms.crew {
    word = " {hand.name}{if at + 1 < terms.crew.size { "," } else { "" }}"
    if at > 0 and unicode.display_width(line + word) > width {
      @line(line)
      line = " "
    }

    line.add(word)
  }

  @line(line)
}

fn Page.sales_and_costs(edit self, landing: Landing, agreement: Agreement) {
  @heading(
    if landing.cash.is_empty() and landing.credit.is_empty() {
      "Nothing was sold."
    } else {
      "Sales"
    }
  )
  for sale in landing.cash { @money("  {sale.name} paid", sale.amount) }
  for sale in landing.credit { @money("  {sale.name} will pay later", sale.amount) }

  @heading("Costs for the catch to pay")
  @money(cost_words("Fuel", agreement.fuel, landing.fuel), agreement.fuel_cost(landing.fuel))
  @money(cost_words("Food", agreement.food, landing.food), agreement.food_cost(landing.food))
  for cost in landing.other_costs { @money("  {cost.name}", cost.amount) }
}

fn cost_words(what: Str, portion: Portion, spent: Francs) -> Text {
  is_all = portion.numerator == portion.denominator
  if is_all { "  {what}" } else { "  {what}, {portion} of {francs(spent)}" }
}

// The amounts under each heading add up to the heading's own.
fn Page.receipt(edit self, receipt: Receipt) {
  @money("Cash received", receipt.amount)
  @money("  To this trip's costs", receipt.to_costs)
  for paid in receipt.recoveries {
    @money("  To the loss of {paid.date}, sheet {paid.sheet}", paid.amount)
  }

  to_shares = receipt.amount - receipt.to_costs - receipt.recoveries.sum(paid => paid.amount)
  @money("  To shares", to_shares)
  if not receipt.recoveries.is_empty() {
    limit = receipt.terms.agreement.recovery
    @line("Old losses could take up to {limit} of {francs(receipt.profit)}.")
  }

  if to_shares > 0 { @shares(receipt, to_shares) }
}

fn Page.shares(edit self, receipt: Receipt, new_money: Int) {
  @line("")
  @money_if_any("Remainder from before", receipt.old_remainder)
  @money("Shared out", new_money + receipt.old_remainder)

  crew = receipt.terms.crew
  holders = Gear.all.map(gear => "{gear_words(gear)}") + crew.map(hand => "{hand.name}")
  for at, stake in receipt.terms.agreement.stakes(crew) {
    is_gear_without_a_share = at < Gear.all.size and receipt.terms.split.weights[at] == 0
    if not is_gear_without_a_share { @money("  {holders[at]}, {stake}", receipt.payouts[at]) }
  }

  @money("  Remainder, kept in the box", receipt.remainder)
}

fn Page.shares_of(edit self, fisher: Name, shares: Shares) {
  @line("")
  @money("Shares of {fisher}", shares.amount)
  @money("  To repay advances", shares.repaid)
  @money("  Held in the box", shares.held)
  @money("  Handed over", shares.handed_over)
}

fn Page.withheld(edit self, boat: Boat, by_fisher: Map<Text, Shares>) {
  for key, shares in by_fisher { @shares_of(boat.accounts[key].name, shares) }
  repaid = by_fisher.values().sum(shares => shares.repaid)
  if repaid > 0 {
    @line("")
    @money("Repaid to the owner", repaid)
  }
}

fn Page.transfer(edit self, words: Str, transfer: Transfer, boat: Boat) {
  account = boat.account_of(transfer.fisher) catch _ { panic("a sheet's fishers are its boat's") }
  @money("{words} {account.name}", transfer.amount)
  @open_accounts([account])
  @totals(boat)
}

fn Page.open_accounts(edit self, accounts: [Account]) {
  if accounts.any(account => account.shares.held > 0 or account.owed() > 0) {
    @heading("Open accounts")
  }

  for account in accounts {
    @money_if_any("  Held for {account.name}", account.shares.held)
    @money_if_any("  {account.name} has to repay", account.owed())
  }
}

fn is_open(trip: Trip) -> Bool { trip.uncovered() > 0 or not trip.debts.is_empty() }

fn Page.still_open(edit self, boat: Boat, trip_sheet: Int) {
  trip = boat.trip_of(trip_sheet)
  if not is_open(trip) { return }
  @heading("Still open on this trip")
  @open_items(trip)
}

fn Page.open_items(edit self, trip: Trip) {
  @money_if_any("  Loss carried forward", trip.loss())
  @money_if_any("  Costs waiting for buyers", trip.uncovered() - trip.loss())
  for _, debt in trip.debts {
    @money(
      "  {debt.buyer} owes{if debt.is_written_off() { ", written off" } else { "" }}",
      debt.amount,
    )
  }
}

fn Page.totals(edit self, boat: Boat) {
  @heading("{boat.name}, all trips together")
  @money("  Losses carried forward", boat.losses())
  @money("  Expected from buyers", boat.trips.sum(trip => trip.expected()))
  @money("  Remainders in the box", boat.remainders())
  @money_if_any("  Spent on upkeep", boat.spent_on_upkeep())
  accounts = boat.accounts.values()
  @money_if_any("  Held for fishers", accounts.sum(account => account.shares.held))
  @money_if_any("  Advances to be repaid", accounts.sum(account => account.owed()))
}
