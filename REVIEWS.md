# Reviews

The owner has answered every question in the two reviews of 2027-01-09. The bug in the one at 1cb2d4f is mended, with its questions 1, 2 and 5, and so is question 4 of the one at e9792dd. For all the others, the program stays as it is.

## 2027-01-09, at 1cb2d4f: one small bug, and no wrong figure

### What was tried
All of it was on the built program, where the review below didn't look.
- **Older books.** 100 random books were each handed up through five earlier versions, built from this history, to today's, with the slips that those versions allowed. All 14,083 sheets printed the same again, and their rows added up. All 3,017 open debts could be paid, and `upkeep` then emptied the box. Each of today's dry runs matched its real entry. Going back a version found the bug.
- **Interruptions.** 900 payments got a kill, a Ctrl-C or a hangup at a random moment. None left a broken book, or a sheet that wasn't saved. Also a save past the limit on a file's size, a command suspended during its turn, a hard link, a dangling link and a pipe as the book. Of 300 books replaced during a payment, one replacement was itself overwritten, as `stet doc io.update` warns.
- **What's typed and shown.** Options with no value, amounts and crews with no quotes, odd portions, names that look like a sheet's rows, another boat's sheet numbers, a boat canceled to nothing, time zones, and right-to-left text.
- **Many small payments.** With 20 payments on each good trip for eight years, a boat's commands take about 1 s. With 30 such boats (1.5 million sheets), `trip` takes 3.5 s and 750 MB, and `status` of all boats 18 s.

### Bugs
1. **Any new trip or payment stops the version before accounts from opening the book, though README.md says otherwise.** Nothing is lost, and today's version still reads it.
   - **Input.** With a build of 6f64a84, enter `agree Jamm --net 0% --engine 0% --canoe 0% --recovery 25%` and `trip Jamm --crew Ibou --fuel 0 --food 0 --credit Awa=6000`. With today's, enter `pay Jamm Awa 1000`. Then run `status` with 6f64a84.
   - **Right answer.** Awa owes 5 000 F. README.md's Limits only warn against going back once a book has `--away`, `--advances`, a fisher's own sheet or an upkeep, and this one has none.
   - **What it did.** Exit code 3, and "line 3 of the book is damaged". So do `history`, `sheet` and `cancel`, and canceling the payment with today's version doesn't help. The same line of README.md says that an earlier version ignores `--away` and `--advances`, but either one also makes it refuse the whole book.

### For the owner to decide
None of these is counted as a bug, since the program does what README.md or NOTES.md says, or the cause is outside it. Each could hurt a user, and the worst is first. The seven in the review below are still open.

1. **A written-off debt's money goes to another crew if `--trip` is forgotten.** Awa owes A's trip 6 000 F, which is written off, and B's trip 9 000 F. She brings the 6 000 F after all, and `pay Jamm Awa 6000` hands it all to B. That sheet doesn't mention the older debt. Should it, or should `--trip` be needed while a buyer has both kinds?
2. **A new agreement can raise what advances take, and its sheet doesn't say so.** After an agreement with `--advances 10%`, enter one that only means to change `--recovery`. A share of 20 000 F then repays 10 000 F, and not 2 000 F. The fuel, the food and the coin are reset too, but they have rows on the sheet. Should `agree` say when this portion changes?
3. **An amount after an Arabic name can be shown with its thousands swapped.** `advance Jamm موسى 5250` prints the right text, but Unicode's rules for right-to-left text lay it out as `Advanced to 250 5 ..... NAME F`. "Shares of" shows 127 500 F as `500 127`. This was seen through the FriBidi library, and not on a screen. It applies to terminals and editors that follow those rules. Should sheets guard against it, though old ones would gain invisible marks?
4. **An agreement or a trip that's entered late gives no warning of what it missed.** An agreement from 03-05 with `--net 50%` is entered after a trip of 03-10. That trip's later payment still gives the net nothing, though another trip of 03-10 gives it half. Likewise, a forgotten trip of 03-02 stays unpaid, while its buyer's payment of 03-06 has gone to a newer trip's crew. Should the late sheet name those sheets, so that they can be canceled?
5. **Canceling a repayment asks for the money the wrong way.** The sheet says that money handed out "has to come back", as the ticket asked. But the fisher paid it in, and he now owes the 5 000 F again. Should it say that his cash goes back to him?
6. **Parts with no colon still pass if there's no space.** `--crew Cheikh,Pape0.5` shares 9 000 F as 4 500 F each, and so do `Pape.5` and `Pape-0.5`. Should a point before a digit be refused in a name?
7. **An interrupted entry may be saved with nothing said.** In 26 of the 900 interruptions, the payment was in the book but no sheet or message was printed. Entering it again counts it twice. Should README.md say to look at `history` first?
8. **A book with two hard links becomes two books.** A payment through each name was accepted under the same sheet number, and neither book had the other's. Should such a book be refused?

## 2027-01-09, at e9792dd: no bug found

### What was tried
All of it was on the built program.
- **Money.** 300 random seasons of two boats, with every kind of entry, dates out of order and cancellations, against a new model in exact fractions. Which of the 36,000 commands were refused, the boats' totals and the fishers' shares all matched, and the 17,225 sheets printed the same again.
- **What's typed.** The edges of dates, amounts and sheet numbers, and names with odd spaces, accents, quotes, Arabic and bytes that aren't text.
- **The book.** One that's cut short, empty, doubled, has CR LF, is reached through a link or is some other file. Output that's closed, full or sent into the book. 90 payments at once through three paths to one book were all kept, and of 10 upkeeps at once, one got in.
- **Size.** On 543,000 sheets, `upkeep` takes 1 s and `status` 3 s.

### For the owner to decide
None of these is counted as a bug, since README.md or NOTES.md allows it. Each could hurt a user, and the worst is first.

1. **A discount keeps a trip's remainder from upkeep for good.** This is NOTES.md's open question, and departs from the ticket, which takes every remainder. With a 100 F coin, three hands, no costs and nothing for gear, Awa owes 30 255 F and pays 30 250 F, and the 5 F is written off. `upkeep` never takes the 250 F, though those 5 F couldn't change a share. If another trip has a remainder, upkeep takes that one, and its sheet doesn't say why 250 F is left. Should a write-off free it, or a debt that's too small to matter?
2. **A written-off debt that's paid after all leaves a later crew out of pocket.** A's trip costs 30 000 F and sells 30 000 F on credit, which is written off. B's trip pays that loss. When the buyer pays, A gets all 30 000 F as shares of a trip that only broke even, and B gets nothing back. Should that money repay the later trip first?
3. **Near spellings open a second account, whose shares don't repay the advance.** After an advance to `Pape (2)`, a trip with `Pape(2)` hands him his whole share, though NOTES.md says that names match whatever their spacing. So does `Nʼdiaye`, with the letter apostrophe U+02BC, after an advance to `N'Diaye`. And `--crew 'Pape (0.5)'` is a new fisher with a whole part. Should these be refused too?
4. **An agreement with a mistyped later date still takes effect after it's corrected.** Enter `--net 50% --date 2026-12-04`, and then what was meant, `--net 20% --date 2026-04-12`, with no `cancel`. A trip on 2026-12-05 gives the net 50%. Should `agree` say when an agreement with a later date is already in the book?
5. **A book that has lost its last lines gives no warning.** With a payment's line removed, the debt is owed again, and the next sheet reuses its number. Putting back an older copy would do the same. Is a printed sheet's number enough of a check?
6. **Small payments repay no advance.** With a 100 F coin and three hands, ten payments of 300 F hand A 1 000 F and repay none of his 5 000 F advance. One payment of 3 000 F would repay 500 F. Should the portion be rounded over the whole trip, as shares are?
7. **An upkeep or a handover can be dated before its money came in.** An upkeep of 2026-03-05 spent 250 F from a payment of 2026-03-20, and a handover dated 2020-01-01 gave out a share of that payment. The totals are right, but the dates wouldn't match a count of the box. Should those dates be refused?
