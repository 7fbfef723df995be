// Books that earlier versions saved, and the sheets that they printed from some of them. Figures
// are replayed, so a change to a rule would rewrite what was read aloud. If a test of one fails,
// mend the code and leave the files in golden/ alone.

// Two boats, with every kind of entry that the first version had.
pub const first_version: [u8] = embed "golden/first_version.book"
pub const first_version_sheets: [u8] = embed "golden/first_version.sheets.txt"

// It has twins, parts with no colon, and a payment that's dated before a write-off but entered
// after it. It's from the last version that took those.
pub const with_twins: [u8] = embed "golden/twins_bare_parts_early_payment.book"
pub const with_twins_sheets: [u8] = embed "golden/twins_bare_parts_early_payment.sheets.txt"

// It has a payment that passed over a written-off debt, an agreement that put advances back to a
// half, and a canceled repayment in the old words. It's from the last version with no warnings.
pub const with_skipped_debt: [u8] = embed "golden/skipped_debt_reset_advances_old_refund.book"

pub const with_skipped_debt_sheets: [u8] =
  embed "golden/skipped_debt_reset_advances_old_refund.sheets.txt"

// An agreement and a trip from before fishers had accounts. Awa still owes 20 500 F.
pub const before_accounts: [u8] = embed "golden/before_accounts.book"

// Two boats from before upkeep. Jamm has 700 F of remainders, a loss, and money held for Pape.
pub const before_upkeep: [u8] = embed "golden/before_upkeep.book"

// Awa's debt for sheet 2 is written off, sheet 5 is an agreement from December, advances take 10%,
// and sheet 7 is a repayment.
pub const before_warnings: [u8] = embed "golden/before_warnings.book"

// Sheet 2 is a trip that lost money, and for which Awa owes 10 000 F. Ibou has an advance, and
// advances take 10%.
pub const with_loss_debt_and_advance: [u8] = embed "golden/loss_debt_and_advance.book"
