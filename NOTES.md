# Notes

## Open questions for the owner
None.

## Rules that must always hold
1. Every franc received goes to an expense, a share or a recorded remainder. A remainder is in the box or was spent on upkeep, and the box falls by exactly what an upkeep's sheet says was spent.
2. Late money is shared under the crew list and the agreement of the trip that earned it.
3. Recovering old losses never takes more than the agreed portion of a good trip.
4. No expense is paid twice, and no buyer pays more than was owed.
5. Nobody's share is taken back, and rounding costs nobody a whole coin on a trip, however many payments it takes.
6. Every franc of a fisher's shares is handed to him, is held for him, or repays his own advances. He never repays more than he was advanced, and no share gives up more than the agreed portion.
7. A sheet that was read aloud stays in the book, and says the same whenever any later version prints it. A book that once opened still opens, and can have its debts paid. So a rule that's added later only judges new entries.
8. A warning never changes where money goes, or what's saved.

## Other rules that a user would notice
These are the ones that neither SPEC.md nor README.md gives.

### Dates
- Today is the date in UTC, which is Senegal's.
- A trip goes by the agreement that began most recently on or before its day. Of two from one day, the later entry counts. A trip from before the first agreement is refused, but an advance isn't.
- Trips are earlier by date, and within a day by the order of entry.
- A payment, a repayment or an upkeep goes by all that's been entered so far. So a debt counts as paid once its payment is entered, whatever that payment's date, and an advance that's entered late isn't repaid by sheets that were already printed.
- The date of a write-off or a handover changes no figure.

### Money
- A loss belongs to the boat. A new hand helps to pay for a bad trip that he wasn't on, and no boat pays for another.
- A new agreement takes nothing from the last one. Unless they're given again, the catch pays all of the fuel and food, and the coin is 1 F.
- The gear's portions have to leave something over, and somebody has to have a part.
- A write-off covers all that one buyer still owes for one trip, so for a discount, enter the payment and write off the rest. If the debt is paid after all, it's shared with those who were aboard, even if their trip lost money.
- A repayment in cash goes to the oldest advances first, as a share does.
- Canceling a trip, a payment, an advance, a handover or an upkeep says that its money has to come back. Canceling a repayment says that its amount has to go back to the fisher.
- Amounts are whole francs, and may have spaces between thousands. A boat's costs, sales and advances together have to fit in 63 bits.
- A percentage has at most one decimal, and a fraction's denominator is at most 1000. Parts run from 0 to 1000, with at most two decimals. These keep the arithmetic exact.

### Names
- Names match whatever their case, and extra spaces around a word don't count. Accents count, and so does a missing space: `Pape(2)` isn't `Pape (2)`.
- No name can have a comma, a colon or an equals sign. A new boat, a new advance's fisher, and a new trip's crew, buyers and costs can't have an invisible character, such as a zero-width space.
- On a new trip or advance, a fisher's name begins with a letter, is on one line, and has only letters, digits, spaces, apostrophes, hyphens, points and parentheses. An older book's `Ibou 2` needs a name such as `Ibou (2)` to sail or borrow again. Nobody is in a crew twice.
- For twins, the apostrophes are ' and ’, and an accent is any visible mark that Unicode sets on a letter, which includes Arabic's vowel marks. Ŋ is a letter of its own.
- Twins are looked for on the standing sheets and the one being entered. Boats are compared with boats. Within a boat, fishers are compared with fishers, and buyers with buyers, whether cash or credit. Costs aren't compared, and a name that's already there in that role is never refused as a twin.
- A boat's fishers are those on its standing trips and advances, and on the trip being entered. Each has an account with that boat, and gear has none. `--away`, `repay`, `hand-over` and `account` take any of them, even an older book's `Ibou 2`, and refuse anyone else.
- `--away` may name a fisher twice, or one who gets nothing.
- Accounts, and the sheets of advances, repayments and handovers, spell a name as on its first standing sheet. History, cancellations and warnings spell it as it was typed.

### Sheets and the book
- The sheets are in English, and are numbered across all boats. A canceled sheet keeps its number, and is marked when it's printed again.
- An entry with two faults is refused for one of them. A missing `--advances` or `--trip` is reported before a fault in the terms or the amount, and a twin or an invisible character after it.
- An entry that was saved gets its warning even if its sheet couldn't be printed.
- A book with a line that can't be read, is out of order, or cancels anything but its boat's latest sheet is refused by every command, and left as it is. Any other line that breaks a rule, such as a payment that wasn't owed, only stops the commands that work out that boat's figures from it. An edit that breaks no rule, such as a changed amount or last lines that were cut off, changes the figures with no warning.
