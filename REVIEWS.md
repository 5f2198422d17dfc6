# Reviews

## 2027-01-07, at 00fb74f (after the premium)
**No bug found.**

### What I tried
- 10,000 random bills with reservations, cards, flat commitments and premiums, against an exact model
  written for this review. Every figure was within a cent, shuffling the rows changed nothing, and the
  bill was the same without the premium.
- 32,000 inputs with amounts from a billionth up to the size limit, at premiums up to 100. Each was
  refused as too large, or had the same bill as without the premium. None panicked.
- Odd premiums, numbers, hours and names: formulas, line breaks, `NA`, `#1`. Files with other
  encodings and line ends, stray quotes, or a repeated header. A link, a slow pipe, a full disk, and
  the report piped back in. Without a premium, odd names print as they did before that ticket.
- The library from another project: an empty ledger, refused input, tied teams, and adding usage
  after a statement.
- A month of a million rows: 2 seconds with four cards or 100,000 teams, and 6 to 8 with 20,000
  reservations.

### For the owner to decide
Each of these is documented or could be wanted, but could hurt someone.

1. **A repeated option drops the earlier one without a word.** Split example/usage.csv into its two
   hours, and pass `--usage first.csv --usage second.csv`. Only the second is billed, with exit code 0
   and no warning. The bill happens to be 19.60 still, but ads is missing, and data pays 10.00 and not
   8.50. The first file needn't even exist. `--premium` does the same. Should that be a wrong option?
2. **The premium's limit takes more than rule 6 needs.** NOTES.md asks whether a premium should stop
   at list price at all. It also stops for each family and region by itself, even within one
   commitment. Let fin pay 145 on a card with m5 at 50% and c5 at 5%, and let web run 100 of each, at
   list price. With `--premium 10` the ticket has web pay 159.50, well below the list price of 200. It
   pays 155.00, and fin earns 10.00 and not 14.50. The report doesn't say that a limit was reached.
3. **Usage that's doubled or cut short is billed without warning.** Rows add up, so the example's
   rows given twice make a bill of 39.60. With its last two bytes cut off, a quantity of 10 is read as
   1, and the bill is 15.60.
4. **Hundreds of cards take minutes.** A million rows over 2,000 families, lent 50 cards of 2,000 rows
   that one team bought, took 23 seconds, where README.md has 10. With 300 cards it took about 200,
   even when each fee was 0.01. Those 300 small commitments take 2 seconds if they name one card. The
   ticket for cards asked only for a few.
5. **A premium moves cents that it has no part in.** Let fin reserve two machines that list at 1.00
   for a fee of 1.008, let web borrow one, and let ads run 1.003 of another family at list price. fin's
   `wasted` is 0.51, but 0.50 with `--premium 10`, though the ticket says that it's as before. With a
   fee of 1.004, ads pays 1.01, but 1.00 with `--premium 1`, though it neither lends nor borrows.
6. **"Ties are settled by name" isn't alphabetical.** Three teams that each run 0.333 at list price
   give the odd cent to the first name. Three that borrow equal parts of a fee of 1.00 give it to the
   last.
7. **`--premium` accepts `1e1` and `10.0000000000`,** both as 10, though the ticket allows nine
   places. The CSV files refuse `1e3`.
