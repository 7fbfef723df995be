// Words the sheets. They're read aloud, so each line says one thing, with at most one amount.
import unicode
import ./agreement { Stake }
import ./boat { Dated }
import ./book { Sheet }
import ./units

const width = 56

// Commas are decimal marks in Senegal, so spaces set off the thousands.
pub fn francs(amount: Int) -> Text { "{amount.with_commas().replace(",", " ")} F" }

type Page { text: Text = "" }

fn Page.line(edit self, words: Str) { @text.add("{words}\n") }

// Starts a new part of the page.
fn Page.heading(edit self, words: Str) { @line("\n{words}") }

// Dots lead the eye from the words to their value. A long name is never cut.
fn Page.row(edit self, words: Str, value: Str) {
  dots = max(width - unicode.display_width(words) - value.size - 2, 2)
  @line("{words} {".".repeat(dots)} {value}")
}

pub fn sheet_text(sheet: Sheet) -> Text {
  var page = Page {}
  title = "Sheet {sheet.number}: {sheet.boat.name}"
  match sheet.outcome {
    :agreed(dated) => {
      page.line("{title}, agreement from {dated.date}")
      page.agreement(dated)
    }
    else => page.line(title)
  }

  page.text
}

fn Page.agreement(edit self, dated: Dated) {
  agreed = dated.agreement
  @heading("First the catch pays")
  @row("  Of the fuel", "{agreed.fuel}")
  @row("  Of the food", "{agreed.food}")
  @row("  Of other costs", "{units.everything}")
  @heading("Of what's left")
  @row("  Old losses take at most", "{agreed.recovery}")
  @heading("The rest is shared")
  gear: List<(Text, Stake)> = [
    ("net", agreed.net),
    ("engine", agreed.engine),
    ("canoe", agreed.canoe),
  ]
  for (what, stake) in gear {
    if stake is :portion(_) { @row("  The {what}, off the top", "{stake}") }
  }

  for (what, stake) in gear {
    if stake is :parts(_) { @row("  The {what}, beside the crew", "{stake}") }
  }

  @row("  The crew", "by their parts")
  @row("  Shares are paid in steps of", francs(agreed.coin))
}
