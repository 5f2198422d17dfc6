# Notes

## Open questions
None.

## Rules that must always hold
1. No usage is discounted twice.
2. What a commitment doesn't use in an hour is lost. It never covers another hour.
3. My team's commitment covers my team's usage before it's lent, and before we borrow.
4. A commitment covers only what it was bought for, and the narrowest is used first.
5. The teams' charges add up to the whole bill, to the cent.
6. My team never pays more than list price for its usage, even with a premium, and carries only its
   own waste.
7. A commitment never discounts usage that its card leaves out, and no hour draws more than its fee.
8. No fee goes to a smaller discount while usage with a deeper one on that card pays list price,
   except that the purchaser's usage comes before other teams'.
9. Input without cards is billed as it was before there were cards, to the cent.
10. A premium only moves money between teams. The whole bill, and which usage gets each discount,
    are the same at any premium.
11. Without a premium, every report is as it was before there were premiums.
12. No option that I give is dropped in favor of another.
13. A warning changes nothing in the report.
14. Every refusal says in words what's wrong.

## Other rules
- A team's own spend commitment goes before another team's spare reservation, even where that raises
  the company's bill. Narrowest first holds among a team's own commitments, and again among those
  that are lent: reservations, then cards, then flat commitments.
- A flat commitment is placed by an estimate: first on the usage that would be left if the spare
  reservations were lent in proportion. The estimate counts teams that turn out not to borrow, and
  doesn't count spare cards. A commitment with a card goes by its discounts, whatever its team might
  later borrow.
- A borrower pays the fee for the part that it used and any premium on that, together up to list
  price, and keeps the saving. The purchaser is relieved of waste by the fee alone, and its only
  profit is the premium. What a fee has above list price is its purchaser's waste, even if it's all
  used.
- The premium on what a commitment lends in an hour goes to the nearest billionth of a dollar.
  `premium_earned` is rounded to cents together with the four parts, so that they come to `cost`. So
  a premium can change which figures get the odd cents, and move even `wasted` by one.
- Shortage and surplus are shared in proportion, so that no team gains by its name or its place in a
  file.
- Usage on a card pays list price less its row's discount, rounded up to a billionth of a dollar,
  out of the hour's fee. A row at 0% still covers usage, and draws its list price.
- Cards with fewer rows go first, counting rows that have no price or no usage. Then the deepest
  discount does, and then the card whose name sorts first.
- For the size limit, a commitment with a card counts as what its fee would cover at the card's
  deepest discount, even if that row has no price.
- A card's second row for one region and family is refused, even if the two agree or no commitment
  names the card. So is a commitment that's in force and names an unknown card, even if its fee is 0.
- A team's sizes of one family and region are merged in each hour. A discount covers the same
  fraction of each size, and the list-price cap applies to their total.
- Usage whose list cost is 0 takes none of a commitment. A row's size units are rounded up to a
  billionth.
- A commitment that isn't in force during the period needs no price or card, and doesn't put its
  team on the statement.
- Each row's list cost is rounded to the nearest billionth of a dollar, with a tie going to the even
  one, and the bill to the nearest cent, with half a cent going up. Teams nearest to their next cent
  get the odd cents, and ties are settled by name. `list_cost` and `borrowed_savings` each go to the
  nearest cent by themselves, so they can be a cent out of step with the other columns. The row of
  totals adds up the rounded figures.
- A reservation whose `hourly_fee` is 0 covers usage like any other, and is lent for nothing. A spend
  commitment whose fee is 0 covers nothing.
- Names are case-sensitive. Spaces and tabs around a cell are dropped, but a no-break space is part of
  a name. There's no list of teams, so a misspelled name is another team, and a team that only buys
  commitments lends all of them.
- A negative quantity, such as a credit, is refused. So are a repeated price or commitment id, usage
  with no price, a commitment with a cell that belongs to the other kind, a spend commitment with
  both a discount and a card or with neither, and a header that repeats a column that's read.
- With `--csv`, a team name that a spreadsheet would run or turn into a number gets a leading `'`.
- A card with no priced row gets its warning even if the commitment's fee is 0. A price of 0 is a
  price. Cards' names are in the order of their bytes, so capitals come first.
- A row that spans lines counts even if its hour is outside the period. Blank lines between rows
  don't. A file that's given for two options, spelled the same, gets one warning.
- A line break in a name is written as `\x0a` in a warning. A run that's refused gives no warnings.
