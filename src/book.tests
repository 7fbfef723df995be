import random
import tasks
import unicode
import ./messages
import ./samples { day, landing, name, terms }
import ./says

fn agreement_action() -> Action {
  :agreement(Dated { date: day(1), agreement: terms("1/3", "1part", "1part") })
}

fn payment_action(amount: units.Francs) -> Action {
  :payment(Payment { date: day(9), buyer: name("Awa"), amount, trip: none })
}

fn enter(edit saved: List<u8>, boat: Str, action: Action) -> Sheet {
  (longer, sheet) = add_entry(saved, name(boat), action)
  saved = longer
  sheet
}

// Jamm has a loss of 300, and Awa owes it 100 more.
fn sample_book() -> List<u8> {
  var saved = List<u8>()
  _ = enter(edit saved, "Jamm", agreement_action())
  _ = enter(edit saved, "Jamm", :trip(landing(2, fuel: 1000, cash: 500, credit: 200)))
  _ = enter(edit saved, "JAMM", payment_action(100))
  saved
}

test "the book remembers a boat's losses, and keeps them from other boats" {
  var saved = sample_book()
  _ = enter(edit saved, "Ndar", agreement_action())
  expect enter(edit saved, "Ndar", :trip(landing(3, fuel: 0, cash: 400))).boat.losses() == 0

  sheet = enter(edit saved, "jamm", :trip(landing(3, fuel: 0, cash: 400)))
  expect sheet.number == 6 and sheet.boat.name == name("Jamm") and sheet.boat.losses() == 200
}

test "an old sheet shows the boat as it stood then" {
  var saved = sample_book()
  _ = enter(edit saved, "Jamm", :write_off(WriteOff { date: day(9), buyer: name("Awa"), trip: 2 }))
  book = Book.read(saved)
  expect book.sheet(3).boat.losses() == 300 and book.sheet(4).boat.losses() == 400
  expect book.sheet(each(Int.min_value(), 0, 5)) fails BadReference.no_such_sheet(_)
}

test "an older book's write-off from before its trip still stands" {
  var saved = sample_book()
  early = Action.write_off(WriteOff { date: day(1), buyer: name("Awa"), trip: 2 })
  saved.extend(json.encode(Entry { sheet: 4, boat: name("Jamm"), action: early }))
  expect Book.read(saved).sheet(4).boat.losses() == 400
  expect enter(edit saved, "Jamm", agreement_action()).boat.losses() == 400
}

test "any name and any terms that can be typed are read back from the book" (
  typed: Text,
  agreement: agreement.Agreement,
  date: time.Date,
) {
  spelling = "{typed}{each("a", "\u{200b}a")}"
  boat = Name.read(spelling) else return
  if not agreement.leaves_something_for_the_crew() { return }
  action = Action.agreement(Dated { date, agreement })
  entry = Entry { sheet: 1, boat, action }
  if spelling.chars.any(c => unicode.is_default_ignorable(c)) {
    // Only an older book has such a name.
    expect add_entry([], boat, action) fails Slip.invisible_character(_)
    expect Book.read(json.encode(entry)).entries == [entry]
  } else {
    expect Book.read(add_entry([], boat, action).0).entries == [entry]
  }
}

test "a sheet that the book doesn't have can't be canceled" {
  action = Action.cancel(each(Int.min_value(), 0, 4, Int.max_value()))
  expect add_entry(sample_book(), name("Jamm"), action) fails BadReference.not_the_latest(3)
}

test "only an agreement starts a boat" {
  expect add_entry(sample_book(), name("Jam"), payment_action(1)) fails BadReference.no_such_boat(_)
}

test "a book whose last line has lost its newline can be added to" {
  var saved = sample_book()
  _ = saved.pop()
  _ = enter(edit saved, "Jamm", payment_action(1))
  expect Book.read(saved).entries.size == 4
}

test "a line that's missing, repeated, cut short or impossible is noticed" {
  text = sample_book().into_text() else panic("the book is text")
  lines = text.lines()
  expect Book.read("{lines[0]}\n{lines[2]}\n") fails Damaged { line: 2, .. }
  expect Book.read("{text}{lines[2]}\n") fails Damaged { line: 4, .. }
  expect Book.read(text.bytes[..text.size - 5]) fails Damaged { line: 3, .. }

  overpaid = text.replace(`"amount":100`, `"amount":900`)
  expect Book.read(overpaid).sheet(3) fails Damaged { line: 3, .. }
  expect add_entry(overpaid, name("Jamm"), payment_action(1)) fails Damaged { line: 3, .. }
}

test "a damaged book never makes the program panic or hang" (position: u16, new_byte: u8?) {
  var saved = sample_book()
  at = Int(position) % saved.size
  if new_byte is some(byte) { saved[at] = byte } else { saved.truncate(at) }
  tasks.isolated(limits: tasks.Limits { cpu: :total(1s), memory: 1 << 28 }, () => {
    _ = add_entry(saved, name("Jamm"), payment_action(1)) catch _ {}
  })
}

type Role = boat | fisher | cash_buyer | credit_buyer | cost

// An entry for the sample book, which brings a name into it.
fn entry_naming(role: Role, who: Name) -> Entry {
  (plain, items) = (landing(3, fuel: 0), List.filled(1, trip.Item { name: who, amount: 5 }))
  landed = match role {
    :boat => return Entry { sheet: 4, boat: who, action: agreement_action() }
    :fisher => Landing { ..plain, crew: [agreement.Hand { name: who, parts: units.one_part }] }
    :cash_buyer => Landing { ..plain, cash: items }
    :credit_buyer => Landing { ..plain, credit: items }
    :cost => Landing { ..plain, other_costs: items }
  }

  Entry { sheet: 4, boat: name("Jamm"), action: :trip(landed) }
}

// The first and the last of each run of characters that Unicode says are invisible.
fn invisible_chars() -> List<Char> {
  codes = unicode.property_ranges("Default_Ignorable_Code_Point") else panic("that's a property")
  codes.map(code => Char.of(u32(code)) else panic("that's a character"))
}

test "no name gets into the book that only looks like another" (role: Role, place: u8) {
  var typed = "Jamm"
  typed.insert(Int(place) % 5, "{each(invisible_chars())}")
  twin = Name.read(typed) else return
  entry = entry_naming(role, twin)
  expect add_entry(sample_book(), entry.boat, entry.action) fails Slip.invisible_character(twin)
}

test "names that can be seen get in, in any script" {
  entry = entry_naming(each(Role.all), name(each("Nde\u{300}ye Fall", "N’Diaye", "Ŋom", "مُحَمَّد")))
  expect add_entry(sample_book(), entry.boat, entry.action).1.number == 4
}

test "an older book's invisible names can still be read, paid and agreed with" {
  (boat, buyer) = ("Jamm\u{200b}", "\u{feff}Awa")
  text = sample_book().into_text() else panic("the book is text")
  var saved = text.replace("Jamm", boat).replace("JAMM", boat).replace("Awa", buyer).into_bytes()
  payment = Payment { date: day(9), buyer: name(buyer), amount: 100, trip: none }
  expect enter(edit saved, boat, :payment(payment)).boat.trips[0].debts.is_empty()
  expect enter(edit saved, boat, agreement_action()).boat.agreements.size == 2
}

// Spellings with the same `person` are one name, and different names of one `family` are twins.
table Spelling | text: Str            | person: Int | family: Int {
  straight     | "N'Diaye"            | 1           | 1
  capitals     | "N'DIAYE"            | 1           | 1
  curly        | "N’Diaye"            | 2           | 1
  bare         | "Ndiaye"             | 3           | 1
  two_words    | "N' Diaye"           | 4           | 2
  grave        | "Ndèye Fall"         | 5           | 3
  loose_grave  | "nde\u{300}ye  fall" | 5           | 3
  acute        | "NDÉYE FALL"         | 6           | 3
  unaccented   | "Ndeye Fall"         | 7           | 3
  stray_mark   | "Ndeye ' Fall’"      | 8           | 3
  hyphen       | "Ndeye-Fall"         | 9           | 4
  tilde        | "Ñing Françoise"     | 10          | 5
  no_tilde     | "Ning Francoise"     | 11          | 5
  eng          | "Ŋing Francoise"     | 12          | 6
  vowel_marks  | "مُحَمَّد"               | 13          | 7
  no_vowels    | "محمد"               | 14          | 7
}

fn Spelling.as_name(self) -> Name { name(@text) }

fn Spelling.is_twin_of(self, other: Spelling) -> Bool {
  @family == other.family and @person != other.person
}

// The names on a sheet. A sheet with no crew is an agreement.
data Names {
  boat: Spelling,
  crew: List<Spelling> = [],
  cash: List<Spelling> = [],
  credit: List<Spelling> = [],
  costs: List<Spelling> = [],
}

fn Names.buyers(self) -> List<Spelling> { @cash + @credit }

fn Names.action(self) -> Action {
  if @crew.is_empty() { return agreement_action() }
  :trip(Landing {
    ..landing(2, fuel: 0),
    crew: @crew.map(who => samples.hand(who.text)),
    cash: @cash.map(who => samples.item(who.text, 5)),
    credit: @credit.map(who => samples.item(who.text, Int(who) % 2)),
    other_costs: @costs.map(what => samples.item(what.text, 1)),
  })
}

// Each name that's new, beside each of its twins.
fn twins_among(known: List<Spelling>, typed: List<Spelling>) -> List<(Name, Name)> {
  typed
    .filter(one => not known.any(other => other.person == one.person))
    .flat_map(
      one => (known + typed)
        .filter(other => one.is_twin_of(other))
        .map(other => (one.as_name(), other.as_name()))
    )
}

// The pairs for which a new sheet should be refused, given those that stand.
fn Names.twins(self, sheets: List<Names>) -> List<(Name, Name)> {
  own = sheets.filter(sheet => sheet.boat.person == @boat.person)
  twins_among(sheets.map(sheet => sheet.boat), [@boat])
    + twins_among(own.flat_map(sheet => sheet.crew), @crew)
    + twins_among(own.flat_map(sheet => sheet.buyers()), @buyers())
}

fn some_of(edit rng: random.Rng, pool: [Spelling], chance: F64) -> List<Spelling> {
  var chosen = pool.filter(_ => rng.chance(chance))
  rng.shuffle(edit chosen)
  chosen
}

// Adds a line as an earlier version would have, whatever twins it has.
fn add_old_line(edit saved: List<u8>, boat: Name, action: Action) {
  entry = Entry { sheet: saved.count(byte => byte == '\n') + 1, boat, action }
  saved.extend("{json.encode(entry)}\n")
}

test "a sheet is refused just when it brings in a twin, whatever the book has" (seed: u64) {
  var rng = random.new(seed), saved = List<u8>(), stand = List<(Int, Names)>()
  start = rng.below(Spelling.all.size - 3)
  pool = Spelling.all[start..start + 4]
  for _ in 0..40 {
    boat = rng.choice(pool) else panic("there are four")
    latest = stand.find_last_where(((_, sheet)) => sheet.boat.person == boat.person)
    if latest is some(at) and rng.chance(0.4) {
      _ = enter(edit saved, boat.text, :cancel(stand.remove(at).0))
      continue
    }

    var names = Names { boat }
    if latest is not none {
      for who in some_of(edit rng, pool, 0.3) {
        if not names.crew.any(aboard => aboard.person == who.person) { names.crew.push(who) }
      }
    }

    if not names.crew.is_empty() {
      names.cash = some_of(edit rng, pool, 0.2)
      names.credit = some_of(edit rng, pool, 0.2)
      names.costs = some_of(edit rng, pool, 0.5)
    }

    pairs = names.twins(stand.map(((_, sheet)) => sheet))
    (longer, _) = add_entry(saved, boat.as_name(), names.action()) catch refusal {
      expect refusal is Slip(reason) and names_one_of(messages.slip(reason), pairs)
      if rng.chance(0.8) { continue }
      add_old_line(edit saved, boat.as_name(), names.action())
      stand.push((Book.read(saved).entries.size, names))
      continue
    }

    expect pairs.is_empty()
    saved = longer
    stand.push((Book.read(saved).entries.size, names))
  }

  book = Book.read(saved)
  for entry in book.entries { expect book.sheet(entry.sheet).number == entry.sheet }
}

fn names_one_of(message: Str, pairs: [(Name, Name)]) -> Bool {
  pairs.any(((typed, other)) => message == says.twins("{typed}", "{other}"))
}

// That name can't be on a new trip, so as a twin it would leave no way to spell Awa.
test "an older book's name with an invisible mark isn't a twin of the plain one" {
  text = sample_book().into_text() else panic("the book is text")
  var saved = text.replace("Awa", "Awa\u{fe0f}").into_bytes()
  expect enter(edit saved, "Jamm", :trip(landing(3, fuel: 0, credit: 5))).number == 4
}
