// A plain model of the rules, which says what each sheet of a generated season should print. It
// uses none of the program's arithmetic.
import random { Rng }
import ./agreement { Agreement }
import ./boat { Dated, Payment, Transfer }
import ./book { Action, Upkeep, WriteOff }
import ./samples { day, hand, item, name, portion, stake }
import ./says
import ./trip { Landing }

pub type Small = Int where 0 <= it <= 9
pub type Day = Int where 1 <= it <= 4

// The day of a step that has none. It's later than any Day, so it comes after every trip.
const last_day = 9

pub type Buyer = awa | fatou
pub type Hull = jamm | ndar

// Gear takes sixths off the top, or halves of a part.
pub table Gear  | text: Str   | sixths: Int | halves: Int {
  nothing       | "0%"        | 0           | 0
  sixth         | "1/6"       | 1           | 0
  part          | "1 part"    | 0           | 2
  part_and_half | "1.5 parts" | 0           | 3
}

pub table Fisher | parts: Str | halves: Int {
  moussa         | "2"        | 4
  ibou           | "1"        | 2
  pape           | "0.5"      | 1
}

pub data Deal {
  net: Gear,
  engine: Gear,
  canoe: Gear,
  ninths: Small,
  half_fuel: Bool,
  coin_size: Small,
  advance_ninths: Small?,
}

// From 1 F to 28 F, so that some coins leave no remainder and others a large one.
fn Deal.coin(self) -> Int { @coin_size * 3 + 1 }

pub data Outing {
  on: Day,
  ashore: Fisher?,
  fuel: Small,
  cash: Small,
  awa: Small,
  fatou: Small,
  away: List<Fisher>,
}

// A payment is of a fixed sum, or is measured against all that's due on its day.
pub type Sum = fixed(Small) | all_but_a_franc | all | a_franc_too_much

// A trip is chosen by its place among the boat's, and a sheet by how far back it is in the book.
pub type Target = trip(Small) | sheets_back(Small)

// A payment or a write-off with no day is on `last_day`.
pub type Step =
  | agree(Day, Deal)
  | sail(Outing)
  | pay(Buyer, Sum, on: Day?, Target?, away: List<Fisher>)
  | write_off(Buyer, on: Day?, Target)
  | advance(Fisher, Small, on: Day)
  | repay(Fisher, Sum, on: Day)
  | hand_over(Fisher, Sum, on: Day)
  | upkeep(Day)
  | cancel_latest
  | cancel(Target)

fn Sum.against(self, due: Int) -> Int {
  match self {
    :fixed(units) => units * 41
    :all_but_a_franc => max(due - 1, 0)
    :all => due
    :a_franc_too_much => due + 1
  }
}

data ModelTrip {
  sheet: Int,
  on: Int,
  deal: Deal,
  crew: List<Fisher>,
  costs: Int,
  uncovered: Int,
  owed: Map<Buyer, Int>,
  written_off: Map<Buyer, Int> = Map(),  // The day of each write-off.
  received: Int = 0,
  pot: Int = 0,
  handed: Map<Text, Int> = Map(),
}

fn ModelTrip.owes(self, buyer: Buyer) -> Int { @owed.get(buyer) else panic("both are listed") }

fn ModelTrip.expected(self) -> Int {
  Buyer.all.sum(buyer => if @written_off.has(buyer) { 0 } else { @owes(buyer) })
}

fn ModelTrip.loss(self) -> Int { max(@uncovered - @expected(), 0) }
fn ModelTrip.remainder(self) -> Int { @pot - @handed.values().sum() }

// A line of a sheet, as its words and its amount, which is 0 if it has none.
pub type Row = (Text, Int)

fn ModelTrip.aboard(self) -> Row {
  ("Aboard: {@crew.map(fisher => "{fisher.name}").join(", ")}", 0)
}

fn ModelTrip.heading(self, start: Str) -> Row { ("{start} of {day(@on)}, sheet {@sheet}", 0) }

fn ModelTrip.open_items(self) -> List<Row> {
  var rows: List<Row> = [
    ("Loss carried forward", @loss()),
    ("Costs waiting for buyers", @uncovered - @loss()),
  ]
  for buyer in Buyer.all {
    mark = if @written_off.has(buyer) { ", written off" } else { "" }
    rows.push(("{buyer.name} owes{mark}", @owes(buyer)))
  }

  rows.filter(row => row.1 > 0)
}

// Hands over what each holder is due from the whole pot, less what they've had.
fn ModelTrip.share_out(edit self, edit rows: List<Row>) {
  var holders: List<(Text, Int, Int)> = []
  gear: List<(Text, Gear)> = [("net", @deal.net), ("engine", @deal.engine), ("canoe", @deal.canoe)]
  for (what, has) in gear {
    if has != :nothing {
      holders.push(("The {what}, {has.text}", has.sixths, has.halves))
    }
  }

  for fisher in @crew {
    noun = if fisher.halves == 2 { "part" } else { "parts" }
    holders.push(("{fisher.name}, {fisher.parts} {noun}", 0, fisher.halves))
  }

  (left, all_halves, coin) = (6 - holders.sum(h => h.1), holders.sum(h => h.2), @deal.coin())
  for (who, sixths, halves) in holders {
    exact = if sixths > 0 { @pot * sixths / 6 } else { @pot * left * halves / (6 * all_halves) }
    due = exact - exact % coin
    rows.push((who, due - (@handed.get(who) else 0)))
    @handed[who] = due
  }

  rows.push(("Remainder, kept in the box", @remainder()))
}

// What became of one fisher's share of one trip's cash.
data Share { fisher: Fisher, amount: Int, repaid: Int, held: Int }

data Loan { fisher: Fisher, on: Int, amount: Int, unpaid: Int }

data ModelDeal { sheet: Int, from: Int, deal: Deal }

data Model {
  deals: List<ModelDeal> = [],
  trips: List<ModelTrip> = [],
  fishers: List<Fisher> = [],  // As they were first entered.
  shares: List<Share> = [],
  loans: List<Loan> = [],
  handovers: List<(Fisher, Int)> = [],
  upkeeps: List<Int> = [],
}

fn Model.owed(self, fisher: Fisher, on: Int = last_day) -> Int {
  @loans.filter(loan => loan.fisher == fisher and loan.on <= on).sum(loan => loan.unpaid)
}

fn Model.held(self, fisher: Fisher) -> Int {
  @shares.filter(share => share.fisher == fisher).sum(share => share.held)
    - @handovers.filter(handover => handover.0 == fisher).sum(handover => handover.1)
}

fn Model.pay_back(edit self, fisher: Fisher, on: Int, amount: Int) {
  var left = amount
  for lent_on in 1..=on {
    for edit loan in @loans {
      if loan.fisher != fisher or loan.on != lent_on { continue }
      paid = min(loan.unpaid, left)
      (loan.unpaid, left) = (loan.unpaid - paid, left - paid)
    }
  }
}

// Settles the shares in the rows of one trip's receipt, on a sheet of this day.
fn Model.settle(edit self, at: Int, rows: [Row], on: Int, away: [Fisher]) -> List<Share> {
  (trip, first) = (copy @trips[at], @shares.size)
  for fisher in trip.crew {
    amount = total_of(rows, ["{fisher.name},"])
    exact = if trip.deal.advance_ninths is some(ninths) { amount * ninths / 9 } else { amount / 2 }
    repaid = min(exact - exact % trip.deal.coin(), @owed(fisher, on))
    @pay_back(fisher, on, repaid)
    @shares.push(Share {
      fisher,
      amount,
      repaid,
      held: if away.has(fisher) { amount - repaid } else { 0 },
    })
  }

  copy @shares[first..]
}

fn block(fisher: Fisher, amount: Int, repaid: Int, held: Int) -> List<Row> {
  [
    ("Shares of {fisher.name}", amount),
    ("To repay advances", repaid),
    ("Held in the box", held),
    ("Handed over", amount - repaid - held),
  ]
}

// What a sheet says of all the shares on it.
fn blocks(shares: [Share]) -> List<Row> {
  var rows = List<Row>()
  for fisher, own in shares.group_by(share => share.fisher) {
    (repaid, held) = (own.sum(share => share.repaid), own.sum(share => share.held))
    if repaid + held > 0 {
      rows.append(block(fisher, own.sum(share => share.amount), repaid, held))
    }
  }

  rows + unless_zero([("Repaid to the owner", shares.sum(share => share.repaid))])
}

fn unless_zero(rows: List<Row>) -> List<Row> { rows.filter(row => row.1 != 0) }

fn Model.open_account(self, fisher: Fisher) -> List<Row> {
  unless_zero([
    ("Held for {fisher.name}", @held(fisher)),
    ("{fisher.name} has to repay", @owed(fisher)),
  ])
}

fn Model.account(self, fisher: Fisher) -> List<Row> {
  own = @shares.filter(share => share.fisher == fisher)
  repaid = own.sum(share => share.repaid)
  lent = @loans.filter(loan => loan.fisher == fisher).sum(loan => loan.amount)
  loans: List<Row> = [
    ("Advanced to {fisher.name}", lent),
    ("Repaid from shares", repaid),
    ("Repaid in cash", lent - repaid - @owed(fisher)),
    ("Still to repay", @owed(fisher)),
  ]
  block(fisher, own.sum(share => share.amount), repaid, @held(fisher)) + loans
}

fn Model.oldest_first(self) -> List<Int> {
  List.filled_by(@trips.size, at => Int(at)).sorted_by(at => (@trips[at].on, at))
}

fn Model.receive(edit self, at: Int, amount: Int, edit rows: List<Row>) {
  trip = copy @trips[at]
  to_costs = min(amount, trip.uncovered)
  rows.append([("Cash received", amount), ("To this trip's costs", to_costs)])

  profit = max(trip.received + amount - trip.costs, 0) - max(trip.received - trip.costs, 0)
  var allowed = profit * trip.deal.ninths / 9, left = amount - to_costs
  for earlier in @oldest_first() {
    if earlier == at { break }
    paid = min(@trips[earlier].loss(), allowed)
    if paid > 0 { rows.push((@trips[earlier].heading("To the loss").0, paid)) }

    @trips[earlier].uncovered -= paid
    (allowed, left) = (allowed - paid, left - paid)
  }

  rows.push(("To shares", left))
  if left < amount - to_costs {
    rows.push(("Old losses could take up to {trip.deal.ninths}/9", profit))
  }

  @trips[at].uncovered -= to_costs
  @trips[at].received += amount
  @trips[at].pot += left
  if left > 0 {
    if trip.remainder() > 0 { rows.push(("Remainder from before", trip.remainder())) }
    rows.push(("Shared out", left + trip.remainder()))
    @trips[at].share_out(edit rows)
  }
}

fn Model.deal_on(self, on: Int) -> ModelDeal? {
  var in_force: ModelDeal? = none
  for entered in @deals {
    if (in_force?.from else 0) <= entered.from <= on { in_force = entered }
  }

  in_force
}

// These return the action to enter, and the rows that it should print, or none if it's refused.
fn Model.agree(edit self, sheet: Int, on: Int, deal: Deal) -> (Action, List<Row>?) {
  // No number of ninths is a half.
  is_allowed = deal.advance_ninths is not none or @deal_on(on)?.deal.advance_ninths is none
  @deals.push(ModelDeal { sheet, from: on, deal })
  agreement = Agreement {
    fuel: portion(if deal.half_fuel { "50%" } else { "100%" }),
    food: portion("100%"),
    recovery: portion("{deal.ninths}/9"),
    net: stake(deal.net.text),
    engine: stake(deal.engine.text),
    canoe: stake(deal.canoe.text),
    coin: deal.coin(),
    advances: deal.advance_ninths.map(ninths => portion("{ninths}/9")),
  }

  rows: List<Row> = [("Shares are paid in steps of", Int(agreement.coin))]
  (:agreement(Dated { date: day(on), agreement }), if is_allowed { some(rows) } else { none })
}

fn Model.sail(edit self, sheet: Int, outing: Outing) -> (Action, List<Row>?) {
  crew = Fisher.all.filter(fisher => outing.ashore != fisher)
  (fuel, cash) = (outing.fuel * 101, outing.cash * 173)
  landing = Landing {
    date: day(outing.on),
    crew: crew.map(fisher => hand(fisher.name, fisher.parts)),
    fuel,
    food: 70,
    other_costs: [item("ice", 9)],
    cash: [item("fatou", cash)],
    credit: [item("awa", outing.awa * 67), item("fatou", outing.fatou * 67)],
    away: outing.away.map(fisher => name(fisher.name)),
  }

  for fisher in crew { _ = @fishers.push_unique(fisher) }
  if not outing.away.all(fisher => @fishers.has(fisher)) { return (:trip(landing), none) }

  deal = @deal_on(outing.on)?.deal else return (:trip(landing), none)
  fuel_row: Row = if deal.half_fuel { ("Fuel, 50% of {fuel} F", fuel / 2) } else { ("Fuel", fuel) }
  costs = fuel_row.1 + 70 + 9
  owed = Map.of_pairs([(Buyer.awa, outing.awa * 67), (Buyer.fatou, outing.fatou * 67)])
  @trips.push(ModelTrip { sheet, on: outing.on, deal, crew, costs, uncovered: costs, owed })

  at = @trips.size - 1
  var rows: List<Row> = [
    @trips[at].aboard(),
    ("fatou paid", cash),
    ("awa will pay later", outing.awa * 67),
    ("fatou will pay later", outing.fatou * 67),
    fuel_row,
    ("Food", 70),
    ("ice", 9),
  ]
  @receive(at, cash, edit rows)
  shares = @settle(at, rows, outing.on, outing.away)
  (:trip(landing), some(rows + @trips[at].open_items() + blocks(shares)))
}

// `next` is the number that the book's next sheet will have.
fn Model.sheet_of(self, target: Target, next: Int) -> Int {
  match target {
    :trip(place) => if @trips.is_empty() { 1 } else { @trips[place % @trips.size].sheet }
    :sheets_back(count) => next - count
  }
}

fn ModelTrip.due(self, buyer: Buyer, on: Int, trip: Int?) -> Int {
  is_meant = if trip is none { not @written_off.has(buyer) } else { trip == @sheet }
  if is_meant and on >= @on { @owes(buyer) } else { 0 }
}

fn Model.pay(
  edit self,
  buyer: Buyer,
  sum: Sum,
  on: Int,
  trip: Int?,
  away: [Fisher],
) -> (Action, List<Row>?) {
  due = @trips.sum(each_trip => each_trip.due(buyer, on, trip))
  amount = sum.against(due)
  is_unclear = trip is none
    and @trips.any(
      each_trip => each_trip.owes(buyer) > 0
        and each_trip.on <= on < (each_trip.written_off.get(buyer) else 0)
    )

  var receipts = List<(Int, List<Row>)>(), shares = List<Share>(), left = amount
  for at in @oldest_first() {
    paid = min(@trips[at].due(buyer, on, trip), left)
    if paid == 0 { continue }
    @trips[at].owed[buyer] = @trips[at].owes(buyer) - paid
    left -= paid
    var receipt: List<Row> = [@trips[at].heading("For the trip"), @trips[at].aboard()]
    @receive(at, paid, edit receipt)
    shares.append(@settle(at, receipt, on, away))
    receipts.push((at, receipt))
  }

  // What's still open is told as the whole payment leaves it, since it may pay that trip's loss.
  var rows: List<Row> = [("{buyer.name} paid", amount)]
  for (at, receipt) in receipts { rows.append(receipt + @trips[at].open_items()) }

  names = away.map(fisher => name(fisher.name))
  payment = Payment { date: day(on), buyer: name(buyer.name), amount, trip, away: names }
  is_allowed =
    amount > 0 and left == 0 and not is_unclear and away.all(fisher => @fishers.has(fisher))
  (:payment(payment), if is_allowed { some(rows + blocks(shares)) } else { none })
}

fn Model.write_off(edit self, buyer: Buyer, on: Int, sheet: Int) -> (Action, List<Row>?) {
  action = Action.write_off(WriteOff { date: day(on), buyer: name(buyer.name), trip: sheet })
  at = @trips.find_where(trip => trip.sheet == sheet) else return (action, none)
  is_allowed =
    on >= @trips[at].on and @trips[at].owes(buyer) > 0 and not @trips[at].written_off.has(buyer)
  if is_allowed { @trips[at].written_off[buyer] = on }
  rows: List<Row> = [
    ("No longer expected from {buyer.name}", @trips[at].owes(buyer)),
    @trips[at].heading("For the trip"),
  ]
  (action, if is_allowed { some(rows + @trips[at].open_items()) } else { none })
}

fn transfer(fisher: Fisher, amount: Int, on: Int) -> Transfer {
  Transfer { date: day(on), fisher: name(fisher.name), amount }
}

// The rows of a fisher's own sheet, unless its amount is nothing or above `most`.
fn Model.own_sheet(self, words: Str, fisher: Fisher, amount: Int, most: Int) -> List<Row>? {
  if not (0 < amount <= most) { return none }
  unless_zero([("{words} {fisher.name}", amount)]) + @open_account(fisher)
}

fn Model.advance(edit self, fisher: Fisher, amount: Int, on: Int) -> (Action, List<Row>?) {
  _ = @fishers.push_unique(fisher)
  @loans.push(Loan { fisher, on, amount, unpaid: amount })
  most = if @deals.is_empty() { 0 } else { amount }  // Only an agreement starts a boat.
  (:advance(transfer(fisher, amount, on)), @own_sheet("Advanced to", fisher, amount, most))
}

fn Model.repay(edit self, fisher: Fisher, sum: Sum, on: Int) -> (Action, List<Row>?) {
  most = @owed(fisher, on)
  amount = sum.against(most)
  @pay_back(fisher, on, amount)
  (:repayment(transfer(fisher, amount, on)), @own_sheet("Repaid by", fisher, amount, most))
}

fn Model.hand_over(edit self, fisher: Fisher, sum: Sum, on: Int) -> (Action, List<Row>?) {
  most = @held(fisher)
  amount = sum.against(most)
  @handovers.push((fisher, amount))
  (:handover(transfer(fisher, amount, on)), @own_sheet("Handed over to", fisher, amount, most))
}

// A trip that can still be paid for keeps its remainder.
fn Model.upkeep(edit self, on: Int) -> (Action, List<Row>?) {
  var amount = 0
  for edit trip in @trips {
    if trip.on > on or Buyer.all.any(buyer => trip.owes(buyer) > 0) { continue }
    taken = trip.remainder()
    trip.handed.get_or_insert("upkeep", 0) += taken
    amount += taken
  }

  @upkeeps.push(amount)
  rows: List<Row> = [("Remainders spent on upkeep", amount)]
  (:upkeep(Upkeep { date: day(on) }), if amount > 0 { some(rows) } else { none })
}

fn Model.in_the_box(self) -> Int { @trips.sum(trip => trip.remainder()) }

fn Model.totals(self) -> List<Row> {
  of_trips: List<Row> = [
    ("Losses carried forward", @trips.sum(trip => trip.loss())),
    ("Expected from buyers", @trips.sum(trip => trip.expected())),
    ("Remainders in the box", @in_the_box()),
  ]
  of_trips + unless_zero([
    ("Spent on upkeep", @upkeeps.sum()),
    ("Held for fishers", @fishers.sum(fisher => @held(fisher))),
    ("Advances to be repaid", @fishers.sum(fisher => @owed(fisher))),
  ])
}

fn Model.status(self) -> List<Row> {
  var rows = List<Row>()
  for at in @oldest_first() {
    open = @trips[at].open_items()
    if not open.is_empty() { rows.append([@trips[at].heading("Trip")] + open) }
  }

  rows + @fishers.flat_map(fisher => @open_account(fisher)) + @totals()
}

// Reads back every amount on a sheet, and the lines that say which trip and crew it's for, and
// which way money has to go back.
pub fn rows_of(printed: Str) -> List<Row> {
  var rows = List<Row>()
  for line in printed.lines() {
    if ["Aboard:", "For the trip", "Trip of"].any(start => line.starts_with(start)) {
      rows.push((line, 0))
    }

    if ["come back", "go back"].any(words => line.contains(words)) { rows.push((line, 0)) }

    (words, some(value)) =
      line.cut_text(if line.starts_with("Old losses could") { " of " } else { " .." }) else continue
    digits = value.replace(".", "").replace(" ", "")
    if digits.strip_suffix("F") is some(amount) {
      rows.push((words.trim(), amount.to_int() else panic("that's an amount")))
    }
  }

  rows
}

// What the sheets have said so far, added up.
fn total_of(rows: [Row], starts: [Str]) -> Int {
  rows.sum(row => if starts.any(start => row.0.starts_with(start)) { row.1 } else { 0 })
}

// A sheet that hasn't been canceled, with its boat's model from just before it.
data Standing { number: Int, hull: Hull, rows: List<Row>, before: Model }

// What its cancellation has to say, so that cash goes the other way than its own rows sent it.
fn Standing.undoing(self) -> List<Row> {
  if @rows[0].0.strip_prefix("Repaid by ") is some(fisher) {
    return [(says.goes_back(@rows[0].1, fisher), 0)]
  }

  given_out = ["Cash received", "Advanced to", "Handed over to", "Remainders spent"]
  if not @rows.any(row => given_out.any(start => row.0.starts_with(start))) { return [] }
  [(says.comes_back, 0)]
}

// Each boat has a model to itself, so that nothing of one can reach the other.
pub type Cooperative {
  boats: List<Model> = [Model {}, Model {}],
  standing: List<Standing> = [],
  sheets: Int = 0,
}

// Takes a step, unless it's refused. Its rows end with the boat's totals, if the sheet has those.
pub fn Cooperative.take_step(edit self, hull: Hull, step: Step) -> (Action, List<Row>?) {
  (number, before) = (@sheets + 1, copy @boats[Int(hull)])
  latest = @standing.last_where(stands => stands.hull == hull)?.number
  var next = copy before
  (action, expected) = match step {
    :agree(on, deal) => next.agree(number, on, deal)
    :sail(outing) => next.sail(number, outing)
    :pay(buyer, sum, on, target, away) => next.pay(
      buyer,
      sum,
      on.map(given => Int(given)) else last_day,
      target.map(given => before.sheet_of(given, number)),
      away,
    )
    :write_off(buyer, on, target) => next.write_off(
      buyer,
      on.map(given => Int(given)) else last_day,
      before.sheet_of(target, number),
    )
    :advance(fisher, size, on) => next.advance(fisher, size * 59, on)
    :repay(fisher, sum, on) => next.repay(fisher, sum, on)
    :hand_over(fisher, sum, on) => next.hand_over(fisher, sum, on)
    :upkeep(on) => next.upkeep(on)
    :cancel_latest => (Action.cancel(latest else 0), some(List<Row>()))
    :cancel(target) => (Action.cancel(before.sheet_of(target, number)), some(List<Row>()))
  }

  var rows = expected else return (action, none)
  if action is :cancel(canceled) {
    if canceled != latest { return (action, none) }
    at = @standing.find_where(stands => stands.number == canceled) else panic("the latest stands")
    undone = @standing.remove(at)
    (next, rows) = (undone.before, undone.undoing())
  } else {
    @standing.push(Standing { number, hull, rows, before })
  }

  @sheets = number
  @boats[Int(hull)] = next
  (action, some(if step is :agree(_, _) { rows } else { rows + next.totals() }))
}

pub fn Cooperative.new() -> Cooperative { Cooperative {} }

// What the bookkeeper should be told of the step that was just accepted, if anything.
pub fn Cooperative.warning(self, hull: Hull, step: Step) -> Text? {
  boat = @boats[Int(hull)]
  match step {
    // This is all that the buyer could have paid by naming a trip, and couldn't without.
    :pay(buyer, _, given, none, _) => {
      on = given.map(number => Int(number)) else last_day
      amount = boat.trips.sum(trip => trip.due(buyer, on, trip.sheet) - trip.due(buyer, on, none))
      if amount > 0 { some(says.still_owes(buyer.name, amount)) } else { none }
    }

    // This is the first day on which a trip would go by another agreement.
    :agree(on, _) => {
      for later in Int(on)..=last_day {
        in_force = boat.deal_on(later) else panic("the new one has begun")
        if in_force.sheet != @sheets { return says.takes_over(in_force.sheet, "{day(later)}") }
      }

      none
    }
    else => none
  }
}

// What status should print, or none if the boat has no sheet that stands.
pub fn Cooperative.status(self, hull: Hull) -> List<Row>? {
  if @standing.any(stands => stands.hull == hull) { @boats[Int(hull)].status() } else { none }
}

// What account should print, or none if he isn't one of the boat's fishers.
pub fn Cooperative.account(self, hull: Hull, fisher: Fisher) -> List<Row>? {
  boat = @boats[Int(hull)]
  if boat.fishers.has(fisher) { boat.account(fisher) } else { none }
}

pub fn Cooperative.accounts_for_every_franc(self, hull: Hull) -> Bool {
  rows = @standing.filter(stands => stands.hull == hull).flat_map(stands => stands.rows)
  spent = total_of(rows, ["To this", "To the loss", "The ", "moussa,", "ibou,", "pape,"])
  upkeep = total_of(rows, ["Remainders spent"])
  total_of(rows, ["Cash received"]) == spent + upkeep + @boats[Int(hull)].in_the_box()
}

fn pick<T: Copy>(edit rng: Rng, choices: [T]) -> T {
  rng.choice(choices) else panic("there are some")
}

// Generated lists are mostly short, and seldom build up the debts and losses that a payment has to
// find its way through. This season is long, and has more trips than anything else.
pub fn long_season(seed: u64) -> List<(Hull, Step)> {
  var rng = random.new(seed), steps = List<(Hull, Step)>()
  for at in 0..60 {
    hull = if at < 2 { Hull.all[at] } else if rng.chance(0.75) { Hull.jamm } else { Hull.ndar }
    if at < 2 {
      steps.push((hull, :agree(1 + at, any_deal(edit rng))))
      continue
    }

    steps.push((hull, any_trip_or_debt_step(edit rng)))
    if rng.chance(0.7) { steps.push((hull, any_account_or_upkeep_step(edit rng))) }
  }

  steps
}

fn any_deal(edit rng: Rng) -> Deal {
  Deal {
    net: pick(edit rng, Gear.all),
    engine: pick(edit rng, Gear.all),
    canoe: pick(edit rng, Gear.all),
    ninths: rng.below(10),
    half_fuel: rng.chance(0.5),
    coin_size: rng.below(10),
    advance_ninths: if rng.chance(0.7) { some(rng.below(10)) } else { none },
  }
}

fn any_sum(edit rng: Rng) -> Sum {
  sums: List<Sum> = [:fixed(rng.below(10)), :all_but_a_franc, :all, :a_franc_too_much]
  pick(edit rng, sums)
}

fn any_away(edit rng: Rng) -> List<Fisher> { Fisher.all.filter(_ => rng.chance(0.2)) }

// These have cancellations of their own, or they'd use up the few that a season has.
fn any_account_or_upkeep_step(edit rng: Rng) -> Step {
  (on, fisher) = (rng.between(1, 4), pick(edit rng, Fisher.all))
  match rng.below(7) {
    0 => :repay(fisher, any_sum(edit rng), on)
    1 => :hand_over(fisher, any_sum(edit rng), on)
    2 => :cancel_latest
    3 | 4 => :upkeep(on)
    else => :advance(fisher, rng.below(10), on)
  }
}

// A few of these are agreements or cancellations.
fn any_trip_or_debt_step(edit rng: Rng) -> Step {
  (on, buyer) = (rng.between(1, 4), pick(edit rng, Buyer.all))
  target = if rng.chance(0.8) { Target.trip(rng.below(10)) } else { :sheets_back(rng.below(10)) }
  match rng.below(20) {
    0 => :agree(on, any_deal(edit rng))
    1 => :cancel_latest
    2 => :cancel(target)
    3 => :write_off(buyer, some(on), target)
    4 => :write_off(buyer, none, target)
    5..=10 => {
      trip = if rng.chance(0.3) { some(target) } else { none }
      :pay(buyer, any_sum(edit rng), some(on), trip, any_away(edit rng))
    }
    else => :sail(Outing {
      on,
      ashore: if rng.chance(0.7) { rng.choice(Fisher.all) } else { none },
      fuel: rng.below(10),
      cash: rng.below(10) * rng.below(2),
      awa: rng.below(10),
      fatou: rng.below(4),
      away: any_away(edit rng),
    })
  }
}
