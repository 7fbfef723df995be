// The commands, and the books to start from, that several scenes share.
import ../main { output_of }
import ../model { rows_of }
import ../samples

// The command for an agreement. Unless it's told otherwise, the crew has all that's shared. A term
// that's none is left off the command line.
pub fn agree(
  boat: Str = "Jamm",
  date: Str? = "2026-03-01",
  net: Str = "0%",
  engine: Str = "0%",
  canoe: Str = "0%",
  recovery: Str = "25%",
  fuel: Str? = none,
  food: Str? = none,
  coin: Str? = none,
  advances: Str? = none,
) -> Text {
  "agree {boat} --net '{net}' --engine '{engine}' --canoe '{canoe}' --recovery {recovery}"
    + option("--fuel", fuel)
    + option("--food", food)
    + option("--coin", coin)
    + option("--advances", advances)
    + option("--date", date)
}

fn option(name: Str, value: Str?) -> Text { value.map(given => " {name} '{given}'") else "" }

pub fn plain_trip(on: Int, options: Str) -> Text {
  "trip Jamm --date {samples.day(on)} --fuel 0 --food 0 {options}"
}

pub const first_agreement =
  agree(date: "2020-03-01", net: "1/3", engine: "1part", canoe: "1part", coin: "25")

pub const bad_trip = "trip Jamm --date 2020-03-02 --crew Moussa:2,Ibou,Cheikh"
  + " --fuel 40000 --food 5000 --cash Fatou=15000"

pub const good_trip = "trip Jamm --date 2020-03-03 --crew Moussa:2,Ibou,Pape:0.5"
  + " --fuel 40000 --food 5000 --cost Ice=2000 --cash Fatou=127000 --credit Awa=90000"

// Five sheets. Awa owes 90 000 F for sheet 3, and 50 000 F for sheet 5, whose crew and agreement
// are new.
pub fn enter_first_week() {
  for command in [first_agreement, bad_trip, good_trip] { _ = output_of(command) }
  _ = output_of(
    agree(date: "2020-03-04", net: "50%", engine: "1part", canoe: "1part", recovery: "100%")
  )
  _ = output_of("trip Jamm --date 2020-03-04 --crew Samba --fuel 30000 --food 0 --credit Awa=50000")
}

// The first week, and two more sheets, after which Ibou owes 6 000 F and Pape has 5 000 F held.
// His trip is paid up, and leaves a remainder of 1 F.
pub fn enter_open_accounts() {
  enter_first_week()
  _ = output_of("advance Jamm Ibou 6000 --date 2020-03-04")
  _ = output_of(
    "trip Jamm --date 2020-03-04 --crew Pape --fuel 0 --food 0 --cash Fatou=40001 --away Pape"
  )
}

pub fn repaid_by(command: Str) -> Int {
  rows_of(output_of(command)).sum(row => if row.0 == "Repaid to the owner" { row.1 } else { 0 })
}
