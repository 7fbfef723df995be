// Compares the printed sheets with a plain model of the rules, over generated seasons. The model
// uses none of the program's arithmetic.
import ./boat { Payment }
import ./book { Book, WriteOff }
import ./samples { day, hand, item, name, portion, stake }

type Small = Int where 0 <= it <= 9
type Day = Int where 1 <= it <= 4
type Buyer = awa | fatou

// Gear takes sixths off the top, or halves of a part.
table Gear      | text: Str  | sixths: Int | halves: Int {
  nothing       | "0%"       | 0           | 0
  sixth         | "1/6"      | 1           | 0
  part          | "1part"    | 0           | 2
  part_and_half | "1.5parts" | 0           | 3
}

table Fisher | parts: Str | halves: Int {
  moussa     | "2"        | 4
  ibou       | "1"        | 2
  pape       | "0.5"      | 1
}

data Deal { net: Gear, engine: Gear, canoe: Gear, ninths: Small, half_fuel: Bool, coin: Small }
data Outing { on: Day, ashore: Fisher?, fuel: Small, cash: Small, awa: Small, fatou: Small }

// A trip is chosen by its place among those entered.
type Step =
  | agree(Day, Deal)
  | sail(Outing)
  | pay(Buyer, amount: Small, trip: Small?)
  | write_off(Buyer, trip: Small)
  | cancel

data ModelTrip {
  sheet: Int,
  on: Int,
  deal: Deal,
  crew: List<Fisher>,
  costs: Int,
  uncovered: Int,
  owed: Map<Buyer, Int>,
  written_off: Set<Buyer> = Set(),
  received: Int = 0,
  pot: Int = 0,
  handed: Map<Text, Int> = Map(),
}

fn ModelTrip.owes(self, buyer: Buyer) -> Int { @owed.get(buyer) else panic("both are listed") }

fn ModelTrip.expected(self) -> Int {
  Buyer.all.sum(buyer => if @written_off.has(buyer) { 0 } else { @owes(buyer) })
}

fn ModelTrip.loss(self) -> Int { max(@uncovered - @expected(), 0) }
fn ModelTrip.remainder(self) -> Int { @pot - @handed.values().sum() }

// A line of a sheet, as the words before any comma and the amount.
type Row = (Text, Int)

// Hands over what each holder is due from the whole pot, less what they've had.
fn ModelTrip.share_out(edit self, edit rows: List<Row>) {
  var holders: List<(Text, Int, Int)> = []
  gear: List<(Text, Gear)> = [("net", @deal.net), ("engine", @deal.engine), ("canoe", @deal.canoe)]
  for (what, has) in gear {
    if has != :nothing { holders.push(("The {what}", has.sixths, has.halves)) }
  }

  for fisher in @crew { holders.push((fisher.name, 0, fisher.halves)) }

  (left, all_halves, coin) = (6 - holders.sum(h => h.1), holders.sum(h => h.2), @deal.coin * 3 + 1)
  for (who, sixths, halves) in holders {
    exact = if sixths > 0 { @pot * sixths / 6 } else { @pot * left * halves / (6 * all_halves) }
    due = exact - exact % coin
    rows.push((who, due - (@handed.get(who) else 0)))
    @handed[who] = due
  }

  rows.push(("Remainder", @remainder()))
}

data Model { deals: List<(Int, Deal)> = [], trips: List<ModelTrip> = [] }

fn Model.oldest_first(self) -> List<Int> {
  List.filled_by(@trips.size, at => Int(at)).sorted_by(at => (@trips[at].on, at))
}

fn Model.receive(edit self, at: Int, amount: Int, edit rows: List<Row>) {
  trip = copy @trips[at]
  to_costs = min(amount, trip.uncovered)
  rows.append([("Cash received", amount), ("To this trip's costs", to_costs)])

  profit = max(trip.received + amount - trip.costs, 0) - max(trip.received - trip.costs, 0)
  var allowed = profit * trip.deal.ninths / 9, left = amount - to_costs
  for earlier in @oldest_first() {
    if earlier == at { break }
    paid = min(@trips[earlier].loss(), allowed)
    if paid > 0 {
      rows.push(("To the loss of {day(@trips[earlier].on)}", paid))
    }

    @trips[earlier].uncovered -= paid
    (allowed, left) = (allowed - paid, left - paid)
  }

  rows.push(("To shares", left))
  @trips[at].uncovered -= to_costs
  @trips[at].received += amount
  @trips[at].pot += left
  if left > 0 {
    rows.push(("Shared out", left + trip.remainder()))
    @trips[at].share_out(edit rows)
  }
}

// These return the action to enter, and the rows that it should print, or none if it's refused.
fn Model.agree(edit self, on: Int, deal: Deal) -> (Action, List<Row>?) {
  @deals.push((on, deal))
  agreement = Agreement {
    fuel: portion(if deal.half_fuel { "50%" } else { "100%" }),
    food: portion("100%"),
    recovery: portion("{deal.ninths}/9"),
    net: stake(deal.net.text),
    engine: stake(deal.engine.text),
    canoe: stake(deal.canoe.text),
    coin: deal.coin * 3 + 1,
  }

  (:agreement(Dated { date: day(on), agreement }), some([]))
}

fn Model.sail(edit self, sheet: Int, outing: Outing) -> (Action, List<Row>?) {
  crew = Fisher.all.filter(fisher => outing.ashore != fisher)
  (fuel, cash) = (outing.fuel * 101, outing.cash * 173)
  landing = Landing {
    date: day(outing.on),
    crew: crew.map(fisher => hand(fisher.name, fisher.parts)),
    fuel,
    food: 70,
    other_costs: [item("ice", 9)],
    cash: [item("fatou", cash)],
    credit: [item("awa", outing.awa * 67), item("fatou", outing.fatou * 67)],
  }

  var in_force: (Int, Deal)? = none
  for (from, deal) in @deals {
    if (in_force?.0 else 0) <= from <= outing.on { in_force = (from, deal) }
  }

  (_, deal) = in_force else return (:trip(landing), none)
  costs = (if deal.half_fuel { fuel / 2 } else { fuel }) + 70 + 9
  owed = Map.of_pairs([(Buyer.awa, outing.awa * 67), (Buyer.fatou, outing.fatou * 67)])
  @trips.push(ModelTrip { sheet, on: outing.on, deal, crew, costs, uncovered: costs, owed })

  var rows = List<Row>()
  @receive(@trips.size - 1, cash, edit rows)
  (:trip(landing), some(rows))
}

fn Model.sheet_of(self, place: Int) -> Int {
  if @trips.is_empty() { 1 } else { @trips[place % @trips.size].sheet }
}

fn Model.pay(edit self, buyer: Buyer, amount: Francs, trip: Int?) -> (Action, List<Row>?) {
  var rows = List<Row>(), left: Int = amount
  for at in @oldest_first() {
    is_meant = if trip is none {
      not @trips[at].written_off.has(buyer)
    } else {
      trip == @trips[at].sheet
    }

    paid = if is_meant { min(@trips[at].owes(buyer), left) } else { 0 }
    if paid == 0 { continue }
    @trips[at].owed[buyer] = @trips[at].owes(buyer) - paid
    left -= paid
    @receive(at, paid, edit rows)
  }

  payment = Payment { date: day(9), buyer: name(buyer.name), amount, trip }
  (:payment(payment), if amount > 0 and left == 0 { some(rows) } else { none })
}

fn Model.write_off(edit self, buyer: Buyer, sheet: Int) -> (Action, List<Row>?) {
  action = Action.write_off(WriteOff { date: day(9), buyer: name(buyer.name), trip: sheet })
  at = @trips.find_where(trip => trip.sheet == sheet) else return (action, none)
  is_allowed = @trips[at].owes(buyer) > 0 and @trips[at].written_off.add(buyer)
  (action, if is_allowed { some([]) } else { none })
}

fn Model.totals(self) -> List<Row> {
  [
    ("Losses carried forward", @trips.sum(trip => trip.loss())),
    ("Expected from buyers", @trips.sum(trip => trip.expected())),
    ("Remainders in the box", @trips.sum(trip => trip.remainder())),
  ]
}

// Reads back the parts of a sheet that say where cash went, and the boat's totals.
fn rows_of(printed: Str) -> List<Row> {
  var rows = List<Row>(), is_wanted = false
  for line in printed.lines() {
    if not line.starts_with(" ") {
      is_wanted = ["Cash received", "Shared out", "Jamm, all"].any(start => line.starts_with(start))
    }

    (words, some(after_dots)) = line.cut_text(" ..") else continue
    if not is_wanted { continue }
    amount = after_dots.replace(".", "").replace(" ", "").trim_suffix("F").to_int()
    rows.push((words.trim().cut(',').0, amount else panic("that's an amount")))
  }

  rows
}

// What the sheets have said so far, added up.
fn total_of(rows: [Row], starts: [Str]) -> Int {
  rows.sum(row => if starts.any(start => row.0.starts_with(start)) { row.1 } else { 0 })
}

test "the sheets match a plain model, and account for every franc" (
  first: Deal,
  steps: List<Step>,
) {
  var saved = List<u8>(), model = Model {}, printed = List<Text>()

  // For each sheet that stands: its number, its rows, and the model from before it.
  var standing = List<(Int, List<Row>, Model)>()
  opening: List<Step> = [:agree(2, first)]
  for step in opening + steps {
    number = printed.size + 1
    var next = copy model
    (action, expected) = match step {
      :agree(on, deal) => next.agree(on, deal)
      :sail(outing) => next.sail(number, outing)
      :pay(buyer, amount, trip) => next.pay(buyer, amount * 41, trip.map(at => model.sheet_of(at)))
      :write_off(buyer, trip) => next.write_off(buyer, model.sheet_of(trip))
      :cancel => {
        if standing.size < 2 { continue }
        (latest, _, before) = standing.pop() else panic("there are two")
        next = before
        (Action.cancel(latest), some(List<Row>()))
      }
    }

    (longer, sheet) = book.add_entry(saved, name("Jamm"), action) catch _ {
      expect expected is none
      continue
    }

    rows = expected else panic("the model refuses this")
    printed.push(sheet_text(sheet))
    if step is not :agree(_, _) { expect rows_of(printed[number - 1]) == rows + next.totals() }
    if step is not :cancel { standing.push((number, rows, model)) }
    (saved, model) = (longer, next)

    all_rows = standing.flat_map(stands => stands.1)
    spent = total_of(all_rows, ["To this", "To the loss", "The ", "moussa", "ibou", "pape"])
    expect total_of(all_rows, ["Cash received"]) == spent + model.totals()[2].1
  }

  final_book = Book.read(saved)
  for at, text in printed { expect sheet_text(final_book.sheet(at + 1)).ends_with(text) }
}
