// Compares the printed sheets with a plain model of the rules, over generated seasons.
import ./book { Book }
import ./messages
import ./model { Cooperative, Deal, Fisher, Hull, Step, long_season, rows_of }
import ./samples { name }

// Enters the steps in a book, and returns the sheets that it printed.
fn check_season(steps: [(Hull, Step)]) -> List<Text> {
  var saved = List<u8>(), cooperative = Cooperative(), printed = List<Text>()
  for (hull, step) in steps {
    (action, expected) = cooperative.take_step(hull, step)
    (longer, sheet) = book.add_entry(saved, name(hull.name), action) catch _ {
      expect expected is none
      continue
    }

    saved = longer
    printed.push(sheet_text(sheet))
    expect expected == rows_of(printed[printed.size - 1])
    warning = sheet.warning().map(reason => messages.warning(reason))
    expect warning == cooperative.warning(hull, step)
    expect cooperative.accounts_for_every_franc(hull)
  }

  final_book = Book.read(saved)
  for at, text in printed { expect sheet_text(final_book.sheet(at + 1)).ends_with(text) }
  for hull in Hull.all {
    expected = cooperative.status(hull) else continue
    final_book.each_boat(name(hull.name), found => {
      expect rows_of(status_text(found)) == expected
      for fisher in Fisher.all {
        rows = found.accounts.get(fisher.name).map(own => rows_of(account_text(found.name, own)))
        expect rows == cooperative.account(hull, fisher)
      }
    })
  }

  printed
}

test "the sheets match a plain model, and account for every franc" (
  jamm: Deal,
  ndar: Deal,
  steps: List<(Hull, Step)>,
) {
  opening: List<(Hull, Step)> = [(:jamm, :agree(2, jamm)), (:ndar, :agree(1, ndar))]
  _ = check_season(opening + steps)
}

test "long seasons match the model too" (seed: u64) { _ = check_season(long_season(seed)) }

test "long seasons reach the cases that short ones miss" {
  printed = List.filled_by(12, seed => u64(seed)).flat_map(seed => check_season(long_season(seed)))
  expect printed.any(text => text.count("For the trip of") >= 4)
  expect printed.any(text => text.count("To the loss of") >= 2 and text.contains("payment of"))
  expect printed.any(
    text => text.contains("payment of 2026-03-02") and text.contains("trip of 2026-03-02")
  )
  expect printed.any(text => text.contains("ndar, payment of"))
  expect printed.any(text => text.contains("That was the payment"))
  expect printed.any(text => text.count("Shared out") >= 2 and text.contains("Repaid to the owner"))
  expect printed.any(text => text.contains("payment of") and text.count("Shares of") >= 2)
  expect printed.any(text => text.contains("Remainder from before") and text.contains("on upkeep"))
  expect printed.any(text => text.contains("That was the repayment"))
  for words in ["Repaid by", "Handed over to", "That was the advance", "That was the upkeep"] {
    expect printed.any(text => text.contains(words))
  }
}
