# Sharing prepaid computing discounts

When several teams share one hosting bill, and some of them have prepaid for capacity, someone has to
decide who gets each discount and who pays for what goes unused. This program does that. You give it
list prices, commitments and hourly usage, and it reports what each team owes, what it saved by
borrowing, and what it wasted. The teams' charges add up to the whole bill, to the cent. It's a
library, with a small command that drives it.

A *commitment* is a team's promise to pay a fee in every hour of a term, whether it runs anything or
not. There are two kinds.

- A *reservation* pays for a number of machines of one family, such as m5, in one region. It covers
  any sizes of that family, so a reservation for one machine can cover two that are half as large.
- A *spend commitment* pays for usage at a discount, until the hour's fee is gone. A fee of 3 at 25%
  off covers usage that lists at 4. It's *flat* if it has one discount for any usage, and otherwise
  it has a [rate card](#rate-cards).

In each hour a commitment first covers the usage of the team that bought it. What's left is lent to
other teams, who pay for the part that they use. The rest of the fee is the purchaser's waste, and
nothing carries over to the next hour.

## Billing a period
In example/, the team web has a reservation, data has a spend commitment, and ads has neither. From
this folder, build the command and bill their two hours of usage:

    stet build
    tmp/main --prices example/prices.csv --commitments example/commitments.csv \
      --usage example/usage.csv --from 2026-12-01T00:00:00Z --to 2026-12-01T02:00:00Z

    team         list_cost  on_demand   own  borrowed  wasted   cost  borrowed_savings
    ads               4.00       0.00  0.00      2.70    0.00   2.70              1.30
    data             10.00       4.00  4.50      0.00    0.00   8.50              0.00
    web               8.00       0.00  4.80      0.00    3.60   8.40              0.00
    (all teams)      22.00       4.00  9.30      2.70    3.60  19.60              1.30

Each row shows these figures for one team:

- `list_cost` is what all of its usage would cost at list price.
- `on_demand` is what it pays for usage that had no discount.
- `own` is what it pays for usage under its own commitments.
- `borrowed` is what it pays for usage under other teams' commitments.
- `wasted` is the part of its own fees that no usage paid for.
- `cost` is what it owes, which is the sum of the four figures before it.
- `borrowed_savings` is how far below list price its borrowed usage was.

Add `--csv` to print the teams' rows for a spreadsheet. The period includes `--from` and excludes
`--to`. Usage outside it is left out, and counted on standard error.

The exit code is 1 for a bad row, which is named by file and line, 2 for a wrong option or an
unreadable file, and 3 if the output couldn't be written. A closed pipe ends the command quietly, with
141. An option that takes a value can't be given twice, even with the same value, so put all of the
usage in one file.

## The input files
Each file is CSV with a header. Its columns may come in any order, and other columns are ignored.

| Option | Columns |
|-|-|
| `--prices` | `region`, `family`, `size`, `units`, `hourly_price` |
| `--usage` | `hour`, `team`, `region`, `family`, `size`, `quantity` |
| `--commitments` | `id`, `team`, `kind`, `start`, `end`, `hourly_fee`, `region`, `family`, `size`, `count`, `discount_percent` |

- A price's `units` converts between the sizes of a family: a machine of 8 units is worth two of 4.
- A usage row's `quantity` is in machine-hours. Rows for the same hour, team and machine add up.
- A commitment costs `hourly_fee` in every hour from `start` up to `end`. Spread any upfront payment
  over those hours.
- A commitment whose `kind` is `reservation` fills in `region`, `family`, `size` and `count`. It
  covers the units of that many machines.
- A commitment whose `kind` is `spend` leaves those empty, and fills in `discount_percent` if it's
  flat. A discount is at least 0 and below 100.
- Hours are RFC 3339 timestamps, on the hour in UTC. Numbers may have nine decimal places.
- Input is refused if fees and list costs together, or an hour's units, or all commitments' hourly
  capacity, would pass 9.2 billion.

## Rate cards
A rate card gives a spend commitment a discount for each family and region that it covers, in every
size. It covers nothing else. Usage on the card pays list price less its row's discount, out of the
hour's fee until that's gone. So a fee of 3 covers 6 at 50% off, or 3.75 at 20% off.

Add a `rate_card` column to the commitments, and name the card there in place of a
`discount_percent`. Then pass the cards' file as `--rates`. In example/card/, web pays 5.00 an hour on
this card:

    rate_card,region,family,discount_percent
    three-year,west,m5,50
    three-year,east,c5,20

This bills the same usage as before:

    tmp/main --prices example/prices.csv --commitments example/card/commitments.csv \
      --rates example/card/rates.csv --usage example/usage.csv \
      --from 2026-12-01T00:00:00Z --to 2026-12-01T02:00:00Z

    team         list_cost  on_demand   own  borrowed  wasted   cost  borrowed_savings
    ads               4.00       0.00  0.00      2.00    0.00   2.00              2.00
    data             10.00       5.00  0.00      4.00    0.00   9.00              1.00
    web               8.00       0.00  4.00      0.00    0.00   4.00              0.00
    (all teams)      22.00       5.00  4.00      6.00    0.00  15.00              3.00

In the first hour web draws 3.00, and the rest goes to ads's m5, whose discount is deeper than that
of data's c5. In the second web draws 1.00, and the other 4.00 cover 5.00 of data's c5.

The rows with one name make a card, which has at most one row for a region and family. A row needs no
price. A commitment needs its card only if it's in force during the period. For the limit of 9.2
billion, it counts as what its fee would cover at the card's deepest discount, even if that row has
no price.

## A premium for lenders
`--premium PERCENT` lets lenders earn something for carrying the risk of waste. A borrower pays that
much on top of the price of what it borrows, and each purchaser earns what's paid on its own
commitments. It's from 0 to 100, with up to nine decimal places. Here's the first example again:

    tmp/main --prices example/prices.csv --commitments example/commitments.csv \
      --usage example/usage.csv --from 2026-12-01T00:00:00Z --to 2026-12-01T02:00:00Z --premium 10

    team         list_cost  on_demand   own  borrowed  wasted   cost  borrowed_savings  premium_earned
    ads               4.00       0.00  0.00      2.97    0.00   2.97              1.03            0.00
    data             10.00       4.00  4.50      0.00    0.00   8.35              0.00            0.15
    web               8.00       0.00  4.80      0.00    3.60   8.28              0.00            0.12
    (all teams)      22.00       4.00  9.30      2.97    3.60  19.60              1.03            0.27

Here ads borrowed from data for 1.50 and from web for 1.20, and pays each 10% more. The premium is
part of `borrowed`, and comes out of `borrowed_savings`. A team's `cost` is its four parts less
its `premium_earned`, and may be below zero, as in -0.60. The whole bill and who gets each discount
don't change. Nor does `wasted`, though rounding may move any team's printed figures by a cent.

**A premium stops at list price,** for each commitment, family and region in each hour. What ads
borrows from each of those teams lists at 2.00. So with `--premium 50` it pays web 1.80, but data 2.00
and not 2.25. What a team saves on one row of a card makes no room for a premium on another.

## Warnings
Some input is valid, but may make the bill wrong. Each warning is one line on standard error, also
with `--csv`. It changes nothing in the report, and the exit code is still 0.

    discounts: hours with no usage rows: 742, the first 2026-12-01T02:00:00Z

An export may have stopped early, and the fees for those hours are billed as waste. A row with
quantity 0 is a row, so add one for an hour in which nothing ran.

    discounts: no row of rate card three-year has a price

The card can cover nothing, perhaps because it says `West` where the prices say `west`. There's a line
for each such card that a commitment in force during the period names, in name order. A price for any
size of a row's family and region counts.

    discounts: usage.csv:3: rows that span lines, starting with this one: 1

In CSV a quoted cell may span lines, so two ditto marks (`"`) in a column swallow the rows between
them, up to and including the second mark's. There's a line for each file in which any row spans
lines, even the header. It gives the line where the first begins, and how many there are.

**The warnings can't notice** an hour that's partly missing, doubled rows, a file cut off inside its
last number, a misspelled team, or one misspelled row on an otherwise good card.

## Who gets each discount
Each hour is settled by itself, in this order:

1. Each team's reservations cover its own usage.
2. Each team's commitments with cards cover its own usage, whatever it might later borrow.
3. Each team's flat commitments cover its own usage, starting with what would be left if the spare
   reservations were lent now.
4. Spare reservations are lent.
5. Spare commitments with cards are lent.
6. Spare flat commitments are lent.

At each step, teams that want more than there is get it in proportion to their uncovered usage, and
commitments that have more than is wanted give it in proportion to what they have spare. So all the
usage that they share takes the same mix of them. It pays each one the fee for the part that it took,
or that part's list price if that's lower. The rest of each fee is the purchaser's waste.

In steps 2 and 5, cards with fewer rows go first, counting every row. Among cards with equally many,
the deepest discount goes first, whichever card it's on, and then the card whose name sorts first.
What's shared in proportion there is one discount on one card: its usage by uncovered list cost, and
its commitments by unspent fee.

**A provider who applies every reservation first may invoice less than this bill.** Here a team's own
spend commitment goes before another team's spare reservation, and the order isn't a search for the
lowest bill. Say that A has a spend commitment and runs 100 of m5, C has a spare m5 reservation, and B
runs 100 of c5. Each commitment costs 50 and covers 100. Here the reservation is wasted, B pays list
price and the bill is 200. With every reservation first, it's 100.

## Rounding
Amounts are worked out in billionths of a dollar, and rounded to cents at the end.

- The teams whose costs are nearest to their next cent get the odd cents. Among teams with equal
  shares, the names decide who gets the odd cent, but it isn't always the first. If ads, data and web
  borrow equal parts of a fee of 1.00, web pays 0.34.
- The row of totals adds up the rounded figures, so it can be out by up to a cent for each team. Its
  `cost` is always the whole bill.
- What a flat commitment covers in an hour is rounded down to a billionth. So a year of 1,000 of them
  can add a cent to the bill.

## How long it takes
A month of a million usage rows takes under 3 seconds, also with a premium or four cards of 2,000
rows. A year of 12 million rows, without cards, takes 25 seconds and 1 GB of memory.

- Hundreds of large cards take minutes. That month takes 10 seconds or more with 50 cards of 2,000
  rows, and a million rows with 300 such cards took over two minutes.
- A premium can double the time if dozens of cards are lent to all of the usage.
- Each hour looks through all of the period's commitments, so a great many short ones are slow. It
  takes half a minute to bill 260,000 that last an hour each, over three years.

## The library
In your own project, run `stet add DIR acme/discounts`, with this folder as DIR and any scope for
acme, and write `import acme/discounts`. The file discounts.stet lists what that gives you.

Fill a `PriceList`, make a `Ledger` for a period, call `add_commitment` and `add_usage` in any order,
and then `statement`. Input that's refused fails with a `Problem` and changes nothing.
example/library.stet is a whole program:

    stet build example/library.stet -o tmp/library && tmp/library

For cards, `add` each `Rate` to a `RateCards`, pass that to `Ledger.new` after the prices, and give
each `CardCommitment` to `add_card_commitment`. A repeated rate or an unknown card fails with a
`CardProblem`.

For a premium of 10%, call `statement_with_premium(10)` in place of `statement`. Each row of its
`PremiumStatement` has `premium_earned` beside the `charge`.

## What's proved, and what's tested
The proofs run from the library's inputs to the statement that it returns. They show that no usage is
discounted twice, that nothing carries over to another hour, that a team's commitments serve it
first, and that the charges add up to the bill. They also show that the narrowest commitment goes
first, among a team's own and again among those that are lent.

Within those rules, the size of each team's share, and of any premium, is only tested, against a
plain model. The command is only tested too: its options, its reading of the files and its report.
`stet prove` checks the proofs, and `stet test --scripts` runs the tests. The details follow.

**What goes in** (src/prices.stet, src/cards.stet, src/holdings.stet and the ledger's `add_` methods)
- A usage row that's accepted is counted once, under its own hour, team, family and region. Its list
  cost is its price times its quantity, to the nearest billionth.
- A commitment that's accepted, and in force for some of the period, is held once, with its own team,
  term, fee, and capacity or card. Its fee is due for just the hours that its term shares with the
  period.
- A rate is refused just when its card already has a row for that region and family. The hours use
  each card's own discounts, and its full count of rows.
- Input that's refused changes nothing.

**Each hour** (src/rules.stet, and the types in src/coverage.stet)
- An hour that has usage is settled exactly once, with just its own usage and the full capacity of
  the commitments in force. None gives more than it has, so nothing carries over.
- No usage is discounted twice, or by more than the capacity that it took is worth. Covered usage
  never costs more than list price, taking a team's sizes of one family and region together.
- A reservation covers only its own family and region. What counts as a team's `own` is covered only
  by that team's commitments.
- A commitment with a card discounts only the usage on that card, and no hour draws more than its fee.
  That usage pays list price less its row's discount, rounded up to a billionth.
- No fee goes to a smaller discount while usage with a deeper one on that card pays list price, except
  that the purchaser's usage comes before other teams'.
- A commitment is lent only if its team's eligible usage is all covered by that team's own
  commitments. Usage borrows only if its team has itself used up every commitment that could cover it.
- Of the commitments that could cover some usage, the narrowest is used up first: reservations, then
  cards, then flat commitments. A card with fewer rows goes before one with more, and then the deeper
  discount goes first. This holds among a team's own commitments, and again among those that are lent.
- No commitment is left idle while usage that it could cover has no discount. That doesn't make the
  bill the lowest possible, as the example under "Who gets each discount" shows.
- In total, what usage pays toward fees is what comes off the purchasers' waste. The fee for idle
  capacity is always waste.

**The statement** (`Ledger.statement`)
- The bill is the fees in force plus the list cost of the usage that had no discount, to the nearest
  cent. The teams' charges add up to it, and each team's four parts to its charge.
- Each team is listed once. Its `list_cost` is that of all its own usage, and its `on_demand`, `own`,
  `borrowed` and `borrowed_savings` come from that usage alone. Its `wasted` is its own fees, less
  the part of them that usage paid.
- A team's `list_cost` and `borrowed_savings` are right to the nearest cent, and its other figures are
  less than a cent from their unrounded amounts. The totals add up those rounded figures, so any but
  `cost` can be out by up to a cent for each team.
- Apart from that part of a cent, no team is charged more waste than its own fees, or more in all
  than those fees and its usage at list price.

**With a premium** (`Ledger.statement_with_premium`, `only_moves_money` and src/premiums.stet)
- All of the above holds, except that `borrowed` includes the premium paid, `borrowed_savings` is
  that much lower, and a team's charge is its four parts less `premium_earned`.
- A premium only moves money between teams. It doesn't change the bill, which usage gets each
  discount, or a team's unrounded `on_demand`, `own` and `wasted`. This is proved between any two
  premiums above 0. That they match a premium of 0, or none, is only tested.
- Before rounding, borrowers pay as much premium in total as lenders earn.
- In each hour, what a team borrows for one family and region costs no more than list price, even
  with its premium. So usage that borrows nothing pays none.
- A team earns nothing unless it lent a commitment that has a fee. At 0, no team pays or earns any.

**Warnings** (`Period.hours_missing_from` and `unpriced_cards` in src/warnings.stet)
- Given the hours that have rows, the count of the period's other hours is exact, and so is the first.
  Collecting those hours from the file is only tested.
- A card is listed just when a commitment in force names it, and none of its rows is for a family
  and region that the price list knows. That it knows only those with a price is only tested, and so
  is listing each card once, in order.

**These things are only tested:**
- The command refuses a repeated option, reads the CSV files, leaves out usage that's outside the
  period, and prints the report.
- It finds rows that span lines and prints the warnings, which change nothing in the report.
- The totals of the teams' figures are right, in the report and in the library.
- Valid input is accepted, a repeated commitment id is refused, a card counts in the size limit at its
  deepest discount, and a refusal gives the right reason.
- The amounts are right within the rules above. That covers the proportions, which usage a flat
  commitment goes to first, that a reservation covers all the usage that it's worth, and the rate that
  usage pays without a card. Parts of that arithmetic are proved (`Demand.wanted`, `Demand.worth` and
  src/trades.stet), but not how they're put together.
- A borrower pays the given percentage as its premium, which stops at list price for each commitment
  by itself, and goes to the team that lent that commitment.
- The fee for one team's reservation never moves another team's waste, and only its purchaser pays for
  a fee above list price.
- Teams and cards are in name order, the right figures get the odd cents, and half a billionth is
  rounded the right way.
- The order of the input changes nothing, and sharing leaves no team worse off than it would be alone.

The tests compare whole statements with a plain model, both in cents and to a thousandth of a cent
before rounding. They use round and real prices, free reservations, fractional discounts, cards that
tie, premiums, and terms that outlast the period.

**Checked at run time.** The proofs are about calls that return. Arithmetic and indexes that aren't
proved to fit are checked as the program runs, and would stop it before it gave a wrong statement.
That accepted input never trips such a check is only tested, with the least and greatest amounts.
