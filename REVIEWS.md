# Reviews

## 2027-01-07, at 00fb74f (after the premium)
**No bug found.**

### What I tried
- 10,000 random bills with reservations, cards, flat commitments and premiums, against an exact model
  written for this review. Every figure was within a cent, shuffling the rows changed nothing, and the
  bill was the same without the premium.
- 32,000 inputs with amounts from a billionth up to the size limit, at premiums up to 100. Each was
  refused as too large, or had the same bill as without the premium. None panicked.
- Odd premiums, numbers, hours and names: formulas, line breaks, `NA`, `#1`. Files with other
  encodings and line ends, stray quotes, or a repeated header. A link, a slow pipe, a full disk, and
  the report piped back in. Without a premium, odd names print as they did before that ticket.
- The library from another project: an empty ledger, refused input, tied teams, and adding usage
  after a statement.
- A month of a million rows: 2 seconds with four cards or 100,000 teams, and 6 to 8 with 20,000
  reservations.

### For the owner to decide
Each of these is documented or could be wanted, but could hurt someone.

1. **A repeated option drops the earlier one without a word.** Split example/usage.csv into its two
   hours, and pass `--usage first.csv --usage second.csv`. Only the second is billed, with exit code 0
   and no warning. The bill happens to be 19.60 still, but ads is missing, and data pays 10.00 and not
   8.50. The first file needn't even exist. `--premium` does the same. Should that be a wrong option?
2. **The premium's limit takes more than rule 6 needs.** NOTES.md asks whether a premium should stop
   at list price at all. It also stops for each family and region by itself, even within one
   commitment. Let fin pay 145 on a card with m5 at 50% and c5 at 5%, and let web run 100 of each, at
   list price. With `--premium 10` the ticket has web pay 159.50, well below the list price of 200. It
   pays 155.00, and fin earns 10.00 and not 14.50. The report doesn't say that a limit was reached.
3. **Usage that's doubled or cut short is billed without warning.** Rows add up, so the example's
   rows given twice make a bill of 39.60. With its last two bytes cut off, a quantity of 10 is read as
   1, and the bill is 15.60.
4. **Hundreds of cards take minutes.** A million rows over 2,000 families, lent 50 cards of 2,000 rows
   that one team bought, took 23 seconds, where README.md has 10. With 300 cards it took about 200,
   even when each fee was 0.01. Those 300 small commitments take 2 seconds if they name one card. The
   ticket for cards asked only for a few.
5. **A premium moves cents that it has no part in.** Let fin reserve two machines that list at 1.00
   for a fee of 1.008, let web borrow one, and let ads run 1.003 of another family at list price. fin's
   `wasted` is 0.51, but 0.50 with `--premium 10`, though the ticket says that it's as before. With a
   fee of 1.004, ads pays 1.01, but 1.00 with `--premium 1`, though it neither lends nor borrows.
6. **"Ties are settled by name" isn't alphabetical.** Three teams that each run 0.333 at list price
   give the odd cent to the first name. Three that borrow equal parts of a fee of 1.00 give it to the
   last.
7. **`--premium` accepts `1e1` and `10.0000000000`,** both as 10, though the ticket allows nine
   places. The CSV files refuse `1e3`.

## 2027-01-07, at 644b7be (a second look at the same code)
**No bug found.**

### What I tried
- 3,000 random bills against the programs built from before the premium (702ec80) and, for the half
  without cards, from before cards (225cbfb). Without `--premium`, each report was the same byte for
  byte. A million rows without cards took 1.0 seconds in all three.
- The same bills with commitments or usage rows split in two, teams renamed, and `units` scaled up or
  down by 1,000. No figure moved by more than a cent. Three hours billed one at a time added up to
  the three together, but for rounding.
- Cells that span lines or hold what looks like a row, headers that nearly match, thousands
  separators, exponents, time zones, leap seconds, and a period from the year 0 to 9999. Files given
  to the wrong option, and one replaced or rewritten while it was read. Each was billed rightly or
  refused, but see point 12.
- The library from another project: its example from before cards, a copied ledger, an id used again
  after a refusal, hours before 1970, and statements taken while a million rows were added.
- Other large shapes: a million prices (2 seconds), a million teams (3), 200,000 lenders with tied
  or sorted rates (1), and a million rows with 20,000 flat commitments (6), with a card for each of
  1,400 teams (7), or with 200 ignored columns (11).
- The gaps that README.md and NOTES.md name. Those that could hurt someone, and that the owner hasn't
  settled in a ticket, are below.

### For the owner to decide
These go on from the seven above. In the small examples a machine lists at 1.00, for one hour.

8. **A misspelled name moves money without a warning.** Let web pay 50 on a card with m5 at 50%, and
   run 100 of m5 in `west`. The bill is 50.00, but 150.00 if the card's row says `West`, though then
   no row of the card has a price. Or let web reserve 100 machines for 50, and let web and ads each
   run 100. With `--premium 10` web pays 50.00 and ads 100.00. If the reservation's team is `Web`,
   each pays 77.50, and `Web` is owed 5.00. Should standard error name such a card, or a team with no
   usage?
9. **Hours that are missing from the usage are billed as waste, without a warning.** Bill the
   example's two hours of usage with `--to 2027-01-01T00:00:00Z`. The bill is 5807.20, of which
   5791.20 is `wasted`. That's right if nothing ran, but an export that stopped early looks the same.
   Rows outside the period are counted on standard error, and hours without a row aren't.
10. **With many teams, the row of totals can be dollars out.** README.md says "several cents". Let
    1,000 teams each run 0.144, with no commitments. The totals are a `list_cost` of 140.00 and a
    `cost` of 144.00, as if the company paid over list price. Both are really 144.00.
11. **Very many flat commitments can add a cent to a long bill.** Let web have 1,000 of them, each
    with a fee of 1 at 40% off, and run 3,000 machines in every hour of 2026. The exact bill is
    20440000.00, and the program gives that for one commitment with a fee of 1,000. For the 1,000 it
    gives 20440000.01. NOTES.md's rules on rounding don't mention what a flat commitment covers.
12. **Ditto marks in an ignored column drop rows.** Give the usage a last column `note`, and three
    rows with quantities 1, 2 and 4, whose notes are `batch`, `"` and `"`. The bill is 3.00 and not
    7.00, with exit code 0. That's how CSV reads two bare quotes, and a spreadsheet would have
    escaped them, so it takes a file that was written by hand or by a careless script.
