# Reviews

## 2027-01-09, at e9792dd: no bug found

### What was tried
All of it was on the built program.
- **Money.** 300 random seasons of two boats, with every kind of entry, dates out of order and cancellations, against a new model in exact fractions. Which of the 36,000 commands were refused, the boats' totals and the fishers' shares all matched, and the 17,225 sheets printed the same again.
- **What's typed.** The edges of dates, amounts and sheet numbers, and names with odd spaces, accents, quotes, Arabic and bytes that aren't text.
- **The book.** One that's cut short, empty, doubled, has CR LF, is reached through a link or is some other file. Output that's closed, full or sent into the book. 90 payments at once through three paths to one book were all kept, and of 10 upkeeps at once, one got in.
- **Size.** On 543,000 sheets, `upkeep` takes 1 s and `status` 3 s.

### For the owner to decide
None of these is counted as a bug, since README.md or NOTES.md allows it. Each could hurt a user, and the worst is first.

1. **A discount keeps a trip's remainder from upkeep for good.** This is NOTES.md's open question, and departs from the ticket, which takes every remainder. With a 100 F coin, three hands, no costs and nothing for gear, Awa owes 30 255 F and pays 30 250 F, and the 5 F is written off. `upkeep` never takes the 250 F, though those 5 F couldn't change a share. If another trip has a remainder, upkeep takes that one, and its sheet doesn't say why 250 F is left. Should a write-off free it, or a debt that's too small to matter?
2. **A written-off debt that's paid after all leaves a later crew out of pocket.** A's trip costs 30 000 F and sells 30 000 F on credit, which is written off. B's trip pays that loss. When the buyer pays, A gets all 30 000 F as shares of a trip that only broke even, and B gets nothing back. Should that money repay the later trip first?
3. **Near spellings open a second account, whose shares don't repay the advance.** After an advance to `Pape (2)`, a trip with `Pape(2)` hands him his whole share, though NOTES.md says that names match whatever their spacing. So does `Nʼdiaye`, with the letter apostrophe U+02BC, after an advance to `N'Diaye`. And `--crew 'Pape (0.5)'` is a new fisher with a whole part. Should these be refused too?
4. **An agreement with a mistyped later date still takes effect after it's corrected.** Enter `--net 50% --date 2026-12-04`, and then what was meant, `--net 20% --date 2026-04-12`, with no `cancel`. A trip on 2026-12-05 gives the net 50%. Should `agree` say when an agreement with a later date is already in the book?
5. **A book that has lost its last lines gives no warning.** With a payment's line removed, the debt is owed again, and the next sheet reuses its number. Putting back an older copy would do the same. Is a printed sheet's number enough of a check?
6. **Small payments repay no advance.** With a 100 F coin and three hands, ten payments of 300 F hand A 1 000 F and repay none of his 5 000 F advance. One payment of 3 000 F would repay 500 F. Should the portion be rounded over the whole trip, as shares are?
7. **An upkeep or a handover can be dated before its money came in.** An upkeep of 2026-03-05 spent 250 F from a payment of 2026-03-20, and a handover dated 2020-01-01 gave out a share of that payment. The totals are right, but the dates wouldn't match a count of the box. Should those dates be refused?
