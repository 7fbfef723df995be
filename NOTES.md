# Notes

## Open questions for the owner
None.

## Rules that must always hold
1. Every franc received goes to an expense, a share or a recorded remainder, which is in the box or was spent on upkeep.
2. Late money is shared under the crew list and the agreement of the trip that earned it.
3. Recovering old losses never takes more than the agreed portion of a good trip.
4. No expense is paid twice, and no buyer pays more than was owed.
5. Nobody's share is taken back, and rounding costs nobody a whole coin on a trip, however many payments it takes.
6. A sheet that was read aloud stays in the book, and says the same whenever it's printed again.
7. A book that an earlier version could open still opens, prints the same sheets, and can have its debts paid. So a rule that's added later only judges new entries.
8. Every franc of a fisher's shares is handed to him, is held for him, or repays his own advances.
9. Nobody repays more than he was advanced, and no share gives up more than the agreed portion.
10. The remainders in the box fall by exactly what an upkeep sheet says was spent.
11. A warning never changes where money goes, or what's saved.

## Other rules that a user would notice
- Costs aren't a loss while a buyer still owes enough to cover them. Only what the trip's own sales can't cover is carried forward. If the debt is written off, those costs become a loss.
- "The agreed portion of a good trip" is a portion of the cash that the trip has received above its own costs, and not of its sales.
- Late money pays old losses too, by the portion of the trip that earned it, and only for trips before that one.
- A loss belongs to the boat. A new hand helps to pay for a bad trip that he wasn't on, and no boat pays for another.
- A written-off debt that's paid after all, with `--trip`, goes to those who were aboard its trip, even if that trip lost money. Later crews who covered the loss aren't paid back.
- Remainders stay recorded under their trip until an upkeep spends them. It takes those of the trips that are already entered, are dated on or before its day, and have no debt left. A debt counts as paid once the payment is entered, whatever its date. An upkeep with nothing to take is refused.
- A trip with any debt, however small, keeps its remainder, since late money may turn it into shares (rule 5). A write-off doesn't free it, so the remainder of a trip with a discount stays in the box for good.
- Upkeep is never a trip's cost or a loss, and doesn't touch money that's held for fishers.
- The sheets are in English. All of their words are in src/sheet.stet.
- A trip or a payment that's entered twice counts twice, since a boat can land twice in a day. The bookkeeper has to notice, and cancel the second.
- An edit by hand is only noticed if it makes a line break a rule. A changed amount, or last lines that were cut off, change the figures with no warning.
- Today is the date in UTC, which is Senegal's. Only an agreement can be dated after it.
- A trip goes by the agreement that began most recently on or before its day. Of two from one day, the later entry counts. A trip from before the first agreement is refused.
- A new agreement takes nothing from the last one. Unless they're given again, the catch pays all of the fuel and food, the coin is 1 F, and advances take at most 1/2. But it's refused if it has no `--advances` and the agreement in force on its day, which may be from that same day, has any portion but a half. One that's dated before all the others never needs it.
- Trips are earlier by date, and within a day by the order of entry. A trip or an agreement that's entered late changes no sheet that was already printed.
- A payment is for one boat, and only for trips on or before its own date. A payment of nothing, or of more than is still owed when it's entered, is refused whole.
- A new payment with no `--trip` is refused, whatever its amount, if the buyer still owes a debt whose trip is on or before the payment's day, and whose standing write-off is dated after that day. The message names the oldest such trip's sheet.
- A warning names a buyer as the payment spelled it. An entry that was saved gets its warning even if its sheet couldn't be printed.
- A write-off covers all that one buyer still owes for one trip. For a discount, enter the payment and write off the rest. It can't be dated before its trip, and its date changes no figure.
- Each boat has an account for each of its fishers, and none for gear. Its fishers are those on its standing trips and advances, and on the trip being entered. `--away`, `repay`, `hand-over` and `account` take any of them, even an older book's `Ibou 2`, and refuse anyone else.
- An advance is the owner's own money, and is never a cost or a loss. It can be dated before the boat's first agreement.
- Each new share repays the `--advances` portion of itself, by its own trip's agreement and rounded down to that coin, or what the fisher owes if that's less. What he owes isn't rounded. An older agreement's portion is 1/2.
- A repayment, from shares or in cash, goes only to advances that are already entered and are dated on or before its sheet's day. For late money that's the day of the payment. They're repaid oldest first, by date.
- What's left of an absent fisher's shares is held in the box, and never repays an advance. `--away` only counts for its own sheet, and may name a fisher twice, or one who gets nothing.
- An advance, a repayment or a handover of 0 F is refused, and so is more than the fisher can repay on that day or has held. A handover's date changes no figure.
- Accounts, and the sheets of advances, repayments and handovers, spell a name as on its first standing sheet. History and cancellations spell it as it was typed, as they do a buyer's.
- Canceling an advance, a handover or an upkeep says that its money has to come back, as for a payment. A canceled upkeep's remainders are back in the box.
- Canceling a repayment says that its amount has to go back to the fisher. Such a cancellation that an earlier version saved still says that money has to come back, as it did when it was read aloud.
- Names match whatever their case and spacing, but accents count. They can't have a comma, a colon or an equals sign. A new boat, a new advance's fisher, and a new trip's crew, buyers and costs can't have an invisible character, such as a zero-width space.
- Two different names are twins if they'd match with their accents and apostrophes (' and ’) left out, like N'Diaye, N’Diaye and Ndiaye. An accent is any visible mark that Unicode sets on a letter, which includes Arabic's vowel marks. Ŋ is a letter of its own.
- A new trip or advance is refused if a name that's new to the boat is the twin of one on the boat's standing trips and advances, or on that trip. Fishers are compared with fishers, and buyers with buyers, whether cash or credit. Costs aren't compared. A name that the boat already has in that role is never refused as a twin.
- A new boat is refused if it's the twin of a boat with a standing sheet.
- A crew member's name begins with a letter, is on one line, and has only letters, digits, spaces, apostrophes, hyphens, points and parentheses. None of its words begins with a digit or a point. That goes for every new trip and advance, so an older book's `Ibou 2` needs a name such as `Ibou (2)` to sail again, borrows under that name, and still gets his late money. Nobody is in a crew twice.
- The gear's portions have to leave something over, and somebody has to have a part.
- Amounts are whole francs, and may have spaces between thousands. A boat's costs, sales and advances together have to fit in 63 bits.
- A percentage has at most one decimal, and a fraction's denominator is at most 1000. Parts run from 0 to 1000, with at most two decimals. These keep the arithmetic exact.
- Sheets are numbered across all boats. A canceled sheet keeps its number, and is marked when it's printed again.
- A book with a line that can't be read, is out of order, or cancels anything but its boat's latest sheet is refused by every command, and left as it is. Any other line that breaks a rule, such as a payment that wasn't owed, only stops the commands that work out that boat's figures from it.
