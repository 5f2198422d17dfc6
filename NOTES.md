# Notes

## Rules that must always hold
1. No usage is discounted twice.
2. A commitment gives no more in an hour than its capacity, or with a card than its fee. What it
   doesn't use is lost, and never covers another hour.
3. My team's commitment covers my team's usage before it's lent, and before we borrow.
4. A commitment covers only what it was bought for, so never usage that its card leaves out. The
   narrowest is used first.
5. No fee goes to a smaller discount while usage with a deeper one on that card pays list price,
   except that the purchaser's usage comes before other teams'.
6. The teams' charges add up to the whole bill, to the cent.
7. My team never pays more than list price for its usage, even with a premium, and carries only its
   own waste.
8. A premium only moves money between teams. The whole bill, and which usage gets each discount,
   are the same at any premium.
9. No option that I give is dropped in favor of another.
10. A warning changes nothing in the report.
11. Every refusal says in words what's wrong.

## Other rules
These are the ones that neither SPEC.md nor README.md gives.

**Sharing**
- A flat commitment is placed by an estimate of what the spare reservations would cover. The estimate
  counts teams that turn out not to borrow, and doesn't count spare cards.
- A team's sizes of one family and region are merged in each hour, so a discount covers the same
  fraction of each size.
- Usage whose list cost is 0 takes none of a commitment. A card's row at 0% still covers usage, and
  draws its list price.
- A reservation whose `hourly_fee` is 0 covers usage like any other, and is lent for nothing. A spend
  commitment whose fee is 0 covers nothing, but its card still has to exist, and can get a warning.
- A commitment that isn't in force during the period needs no price, and doesn't put its team on the
  statement.

**Rounding**
- A usage row's size units are rounded up to a billionth. Its list cost, and the premium on what a
  commitment lends in an hour, go to the nearest billionth of a dollar, and a tie to the even one.
- Where a figure goes to the nearest cent, half a cent goes up. `list_cost` and `borrowed_savings`
  are rounded by themselves, so they can be a cent out of step with the other columns.
- `premium_earned` is rounded to cents together with the four parts, so that they come to `cost`.

**Names**
- Names are case-sensitive, and sort in the order of their bytes, so capitals come first. Spaces and
  tabs around a cell are dropped, but a no-break space is part of a name.
- There's no list of teams, so a misspelled name is another team, and a team that only buys
  commitments lends all of them.
- With `--csv`, a team name that a spreadsheet would run or turn into a number gets a leading `'`.

**Refusals**
- A negative quantity, such as a credit, is refused. So are a repeated price or commitment id, usage
  with no price, a commitment with a cell that belongs to the other kind, a spend commitment with
  both a discount and a card or with neither, and a header that repeats a column that's read.
- A card's second row for one region and family is refused, even if the two agree or no commitment
  names the card.

**Warnings**
- A price of 0 is a price, so a card with such a row gets no warning.
- A row that spans lines counts even if its hour is outside the period. Blank lines between rows
  don't. A file that's given for two options, spelled the same, gets one warning.
- A line break in a name is written as `\x0a` in a warning. A run that's refused gives no warnings.
