# Notes

## Open questions
1. **Which comes first: a team's own spend commitment, or another team's spare reservation?**
   "Narrowest first" says the reservation. "A team's own commitment covers its eligible usage
   before anyone else's" says the team's own, if it means anyone else's *commitment*. The team's own
   goes first here. That keeps the sentence true however it's read, and no team pays to borrow while
   its own commitment sits idle. Narrowest first then holds among a team's own commitments, and again
   among those that are lent. The company's bill can be much higher than with the other order. Say
   that A has a spend commitment and runs 100 of m5, C has a spare m5 reservation, and B runs 100 of
   c5. Each commitment costs 50 and covers 100. Here the reservation is wasted, B pays list price and
   the bill is 200. With every reservation first, it's 100. The month in test/large.sh comes to
   823,211 here, and 795,604 that way.
2. **Should a team's spend commitment be placed so as to leave the most for reservations?** Here it
   goes first to the usage that would be left if the spare reservations were lent in proportion. That
   estimate counts teams that turn out not to borrow. Say that A runs 100 of m5 and 100 of c5, B runs
   100 of m5, each has such a spend commitment, and C has that reservation. A third of the
   reservation is wasted, A pays list price for a third of its c5, and the bill is 183.33. It would be
   150 if A's commitment all went to c5. Always finding that takes a search across teams and
   families, and gives up lending in proportion. The question goes away if reservations come first.
3. **What does a borrower pay?** The spec doesn't say. Here it pays the fee for the part that it
   used, up to list price, and keeps the saving. The purchaser is relieved of that much waste, and
   makes no profit. What a fee has above list price is its purchaser's waste, even if it's all used.
4. **Who borrows when there isn't enough, and who lends when there's too much?** Here everyone does,
   in proportion, so that no team gains by its name or its place in a file.

## Rules that must always hold
1. No usage is discounted twice.
2. What a commitment doesn't use in an hour is lost. It never covers another hour.
3. My team's commitment covers my team's usage before it's lent, and before we borrow.
4. A commitment covers only what it was bought for, and the narrowest is used first.
5. The teams' charges add up to the whole bill, to the cent.
6. My team never pays more than list price for its usage, and carries only its own waste.

## Other rules
- A team's sizes of one family and region are merged in each hour. A discount covers the same
  fraction of each size, and the list-price cap applies to their total.
- Usage whose list cost is 0 takes none of a commitment. A row's size units are rounded up to a
  billionth.
- A commitment that isn't in force during the period needs no price, and doesn't put its team on
  the statement.
- Each row's list cost is rounded to the nearest billionth of a dollar, with a tie going to the even
  one, and the bill to the nearest cent, with half a cent going up. Teams nearest to their next cent
  get the odd cents, and ties are settled by name. `list_cost` and `borrowed_savings` each go to the
  nearest cent by themselves, so they can be a cent out of step with the other columns. The row of
  totals adds up the rounded figures.
- A reservation whose `hourly_fee` is 0 covers usage like any other, and is lent for nothing. A spend
  commitment whose fee is 0 covers nothing.
- Names are case-sensitive. Spaces and tabs around a cell are dropped, but a no-break space is part of
  a name. There's no list of teams, so a misspelled name is another team, and a team that only buys
  commitments lends all of them.
- A negative quantity, such as a credit, is refused. So are a repeated price or commitment id, usage
  with no price, a commitment with a cell that belongs to the other kind, and a header that repeats
  a column that's read.
- With `--csv`, a team name that a spreadsheet would run or turn into a number gets a leading `'`.
