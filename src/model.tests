// Compares the library with a slow, plain model, on generated months of a few hours. The model uses
// floats, works a row at a time, and calls none of the library's code.
import random
import ./accounts { Account }
import ./calendar { Hour, Period }
import ./cards { RateCards }
import ./cents { Usd }
import ./inputs {
  Amount, Benefit, CardCommitment, Commitment, Machine, Number, Percent, Positive, Premium, Price,
  Rate, Usage,
}
import ./ledger { Ledger }
import ./prices { PriceList }
import ./statements { Statement }

type Team = ads | ml | web

// Round prices make ties, and commitments that are used up exactly. Real ones make remainders.
type Prices = round | real

// The prices of west's m5 sizes aren't in proportion to their units.
table Model | region: Str | family: Str | size: Str | units: Positive | round: Amount
    | real: Amount {
  small   | "west" | "m5" | "small" | 2    | 100 | 0.0464
  large   | "west" | "m5" | "large" | 8    | 370 | 0.192308
  eastern | "east" | "m5" | "small" | 2    | 110 | 0.0517
  compute | "west" | "c5" | "small" | 3    | 70  | 3.0601
  nano    | "west" | "m5" | "nano"  | 0.25 | 0   | 0.0052
}

type Few = Int where 1 <= it <= 7
type Tenths = Int where 0 <= it <= 9
type Digits = Int where 0 <= it <= 9999

// Hours are counted from the start of December 2026. Usage falls in the first three.
const december = 498_912

type HourIndex = Int where 0 <= it <= 2
type NearbyHour = Int where -1 <= it <= 3

// The hours from `first` to `last`.
data Span { first: NearbyHour, last: NearbyHour } where first <= last

// With `is_old` it began a year before its span, and with `is_long` it goes on for two years after.
data Term { span: Span, is_old: Bool, is_long: Bool }

type Quantity = quarters(Few) | metered(Digits)
data Run { hour: HourIndex, team: Team, model: Model, quantity: Quantity }

// Some reservations cost more than list price, and some cost nothing.
type Fee = hundreds(Few) | odd(Digits) | free
type Discount = tens(Tenths) | odd(Digits)
type Cover = reserve(Model, Few) | spend(Discount) | card(CardName)
data Deal { team: Team, term: Term, fee: Fee, cover: Cover }

// These aren't in alphabetical order.
type CardName = one | two | three

// A card's discounts stop at 99%, where a billionth of a dollar of fee still covers far less than
// `is_near` allows. ledger.tests tries deeper ones.
type Hundredths = Int where 0 <= it <= 9900
type CardDiscount = tens(Tenths) | odd(Hundredths)

// A discount or none for each of `families`. It also has one or two rows that have no price.
data Card { discounts: [CardDiscount?; 3], is_padded: Bool }

const families = [Model.small, Model.eastern, Model.compute]

// All that an analyst supplies. Some of the deals and runs may be outside the period.
data Month { prices: Prices, period: Span, cards: [Card; 3], deals: List<Deal>, runs: List<Run> }

fn Model.machine(self) -> Machine { Machine { region: @region, family: @family, size: @size } }

fn Model.price(self, prices: Prices) -> Amount {
  if prices is :round { @round } else { @real }
}

fn Term.first(self) -> Int {
  @span.first - if @is_old { 8760 } else { 0 }
}

fn Term.last(self) -> Int {
  @span.last + if @is_long { 17_520 } else { 0 }
}

fn Quantity.machines(self) -> Amount {
  match self {
    :quarters(count) => Number.units(250_000_000 * count)
    :metered(digits) => Number.units(16_666_667 * digits)  // Minutes, to nine places.
  }
}

fn Fee.dollars(self) -> Amount {
  match self {
    :hundreds(count) => Number(100 * count)
    :odd(digits) => Number.units(31_415_927 * digits)
    :free => 0
  }
}

fn Discount.percent(self) -> Percent {
  match self {
    :tens(count) => Number(10 * count)
    :odd(digits) => Number.units(10_000_000 * ((2750 + digits) % 10_000))  // From 27.5, by 0.01.
  }
}

fn Card.unpriced(self) -> List<Text> {
  if @is_padded { ["r6", "r7"] } else { ["r6"] }
}

fn Card.rows(self) -> Int {
  @discounts.count(discount => discount is not none) + @unpriced().size
}

fn Card.discount(self, model: Model) -> Percent? {
  match try @discounts[try families.find_where(family => is_like(family, model))] {
    :tens(count) => Number(10 * count)
    :odd(hundredths) => Number.units(10_000_000 * hundredths)
  }
}

fn Month.rates(self) -> List<Rate> {
  var rates = List<Rate>()
  for name in CardName.all {
    card = @cards[Int(name)]
    for family in card.unpriced() {
      rates.push(Rate { card: name.name, region: "north", family, discount: 45 })
    }

    for model in families {
      discount = card.discount(model) else continue
      rates.push(Rate { card: name.name, region: model.region, family: model.family, discount })
    }
  }

  rates
}

fn hour_at(index: Int) -> Hour { Hour { number: december + index } }

fn hours(first: Int, last: Int) -> Period {
  Period { start: hour_at(first), end: hour_at(last + 1) }
}

// Fills the library's ledger. With `is_reversed`, every input is added in the opposite order.
fn Month.ledger(self, is_reversed: Bool = false) -> Ledger {
  var prices = PriceList.new()
  for model in ordered(Model.all, is_reversed) {
    hourly_price = model.price(@prices)
    prices.add(Price { machine: model.machine(), units: model.units, hourly_price })
  }

  var cards = RateCards.new()
  for rate in ordered(@rates(), is_reversed) { cards.add(rate) }

  var ledger = Ledger.new(hours(@period.first, @period.last), prices, cards)
  for at in ordered(List.filled_by(@deals.size, at => at), is_reversed) {
    deal = @deals[at]
    (id, team, hourly_fee) = ("{at}", deal.team.name, deal.fee.dollars())
    term = hours(deal.term.first(), deal.term.last())
    benefit = match deal.cover {
      :reserve(model, count) => Benefit.reservation(model.machine(), count)
      :spend(discount) => Benefit.spend(discount.percent())
      :card(card) => {
        ledger.add_card_commitment(CardCommitment { id, team, term, hourly_fee, card: card.name })
        continue
      }
    }

    ledger.add_commitment(Commitment { id, team, term, hourly_fee, benefit })
  }

  for run in ordered(@runs, is_reversed) {
    if not (@period.first <= run.hour <= @period.last) { continue }
    ledger.add_usage(Usage {
      hour: hour_at(run.hour),
      team: run.team.name,
      machine: run.model.machine(),
      quantity: run.quantity.machines(),
    })
  }

  ledger
}

fn Month.statement(self) -> Statement { @ledger().statement() }

fn ordered<T: Copy>(items: [T], is_reversed: Bool) -> List<T> {
  if is_reversed { items.reversed() } else { copy items }
}

data Costs {
  list_cost: F64 = 0,
  on_demand: F64 = 0,
  own: F64 = 0,
  borrowed: F64 = 0,
  wasted: F64 = 0,
  borrowed_savings: F64 = 0,
  premium_earned: F64 = 0,
}

// One hour of the model. The two `left` lists hold the fraction of each deal and run that remains.
data World {
  premium: Premium,
  prices: Prices,
  cards: [Card; 3],
  deals: List<Deal>,
  runs: List<Run>,
  deal_left: List<F64>,
  run_left: List<F64>,
  costs: List<Costs>,
}

fn Run.list_cost(self, prices: Prices) -> F64 {
  F64(@model.price(prices)) * F64(@quantity.machines())
}

fn Run.units(self) -> F64 { F64(@model.units) * F64(@quantity.machines()) }
fn Deal.hourly_fee(self) -> F64 { F64(@fee.dollars()) }

fn Deal.capacity(self) -> F64 {
  match @cover {
    :reserve(model, count) => F64(model.units) * F64(count)
    :spend(discount) => @hourly_fee() / (1 - F64(discount.percent()) / 100)
    :card(_) => panic("a card has no one capacity")
  }
}

fn is_like(a: Model, b: Model) -> Bool { a.region == b.region and a.family == b.family }

fn total(count: Size, value: fn(Size) -> F64) -> F64 {
  var sum = 0.0
  for at in 0..count { sum += value(at) }
  sum
}

// The reservations like `model`, or the flat commitments if it's none, of `team` or of everyone.
data Group { team: Team?, model: Model? }

fn Group.has_deal(self, deal: Deal) -> Bool {
  (@team is none or @team == deal.team) and match deal.cover {
    :reserve(reserved, _) => @model is some(model) and is_like(model, reserved)
    :spend(_) => @model is none
    :card(_) => false
  }
}

fn Group.has_run(self, run: Run) -> Bool {
  (@team is none or @team == run.team) and is_like(@model else run.model, run.model)
}

fn Group.measure(self, run: Run, prices: Prices) -> F64 {
  if not @has_run(run) { 0 } else if @model is none { run.list_cost(prices) } else { run.units() }
}

fn World.spare(self, group: Group) -> F64 {
  total(@deals.size, d => {
    if group.has_deal(@deals[d]) { @deals[d].capacity() * @deal_left[d] } else { 0 }
  })
}

// Returns the list cost of one unit of the group's measure, over all that `run`'s team ran of its
// family.
fn World.list_rate(self, run: Run, group: Group) -> F64 {
  alike = @runs.filter(other => other.team == run.team and is_like(other.model, run.model))
  total(alike.size, r => alike[r].list_cost(@prices))
    / total(alike.size, r => group.measure(alike[r], @prices))
}

// Returns the premium on borrowing for `price`, which may take it as far as list price.
fn World.premium_on(self, price: F64, list_cost: F64) -> F64 {
  min(price * F64(@premium) / 100, list_cost - price)
}

// Shares the group's deals among its runs, each of which offers a fraction of itself.
fn World.share(edit self, group: Group, offered: [F64]) {
  spare = @spare(group)
  wanted = total(@runs.size, r => group.measure(@runs[r], @prices) * offered[r])
  matched = min(spare, wanted)
  if matched <= 0 { return }

  taken = List.filled_by(@deals.size, d => {
    if group.has_deal(@deals[d]) { @deal_left[d] * matched / spare } else { 0.0 }
  })

  for r, run in copy @runs {
    if not group.has_run(run) { continue }
    covered = offered[r] * matched / wanted
    @run_left[r] -= covered

    // The run takes the same part of all that each deal gives, and pays that deal's team for it.
    part = group.measure(run, @prices) * covered / matched
    list_rate = @list_rate(run, group)
    var paid = 0.0
    for d, deal in copy @deals {
      if not group.has_deal(deal) { continue }
      payment = min(deal.hourly_fee(), deal.capacity() * list_rate) * taken[d] * part
      @costs[Int(deal.team)].wasted -= payment
      paid += payment
      if deal.team != run.team {
        premium = @premium_on(payment, deal.capacity() * list_rate * taken[d] * part)
        @costs[Int(deal.team)].premium_earned += premium
        paid += premium
      }
    }

    edit costs = @costs[Int(run.team)]
    costs.on_demand -= run.list_cost(@prices) * covered
    if group.team is none {
      costs.borrowed += paid
      costs.borrowed_savings += run.list_cost(@prices) * covered - paid
    } else {
      costs.own += paid
    }
  }

  for d in 0..@deals.size { @deal_left[d] -= taken[d] }
}

fn World.share_all(edit self, group: Group) { @share(group, copy @run_left) }

// Spends the fees of `team`'s deals with cards on its runs, or everyone's on all of them.
fn World.spend_cards(edit self, team: Team?) {
  var turns = List<(CardName, Percent)>()
  for name in CardName.all {
    for model in families {
      if @cards[Int(name)].discount(model) is some(discount) {
        _ = turns.push_unique((name, discount))
      }
    }
  }

  turns.sort_by(((name, discount)) => (@cards[Int(name)].rows(), -F64(discount), name.name))
  for (name, discount) in turns { @spend_card(team, name, discount) }
}

// Spends the fees on one card, on the runs that have this discount there.
fn World.spend_card(edit self, team: Team?, name: CardName, discount: Percent) {
  unspent = List.filled_by(@deals.size, d => {
    deal = @deals[d]
    is_in = (team is none or team == deal.team) and deal.cover == :card(name)
    if is_in { deal.hourly_fee() * @deal_left[d] } else { 0.0 }
  })

  uncovered = List.filled_by(@runs.size, r => {
    run = @runs[r]
    is_in = (team is none or team == run.team) and @cards[Int(name)].discount(run.model) == discount
    if is_in { run.list_cost(@prices) * @run_left[r] } else { 0.0 }
  })

  rate = 1 - F64(discount) / 100
  drawn = min(unspent.sum(), uncovered.sum() * rate)
  if drawn <= 0 { return }

  // This is for each dollar that's drawn.
  premium = if team is none { @premium_on(1, 1 / rate) } else { 0.0 }
  for r, run in copy @runs {
    paid = drawn * uncovered[r] / uncovered.sum()
    @run_left[r] -= paid / rate / run.list_cost(@prices)
    edit costs = @costs[Int(run.team)]
    costs.on_demand -= paid / rate
    if team is none {
      costs.borrowed += paid * (1 + premium)
      costs.borrowed_savings += paid / rate - paid * (1 + premium)
    } else {
      costs.own += paid
    }
  }

  for d, deal in copy @deals {
    if unspent[d] == 0 { continue }
    given = drawn * unspent[d] / unspent.sum()
    @deal_left[d] -= given / deal.hourly_fee()
    @costs[Int(deal.team)].wasted -= given
    @costs[Int(deal.team)].premium_earned += given * premium
  }
}

fn Month.expected(self, premium: Premium) -> List<Costs> {
  var costs = List.filled(Team.all.size, Costs {})
  for hour in @period.first..=@period.last {
    deals = @deals.filter(deal => deal.term.first() <= hour <= deal.term.last())
    runs = @runs.filter(run => run.hour == hour and run.list_cost(@prices) > 0)
    for deal in deals { costs[Int(deal.team)].wasted += deal.hourly_fee() }
    for run in runs {
      costs[Int(run.team)].list_cost += run.list_cost(@prices)
      costs[Int(run.team)].on_demand += run.list_cost(@prices)
    }

    deal_left = List.filled(deals.size, 1.0)
    run_left = List.filled(runs.size, 1.0)
    var world = World {
      premium,
      prices: @prices,
      cards: @cards,
      deals,
      runs,
      deal_left,
      run_left,
      costs,
    }

    for team in Team.all {
      for model in families { world.share_all(Group { team, model }) }
    }

    for team in Team.all { world.spend_cards(team) }

    var trial = copy world
    for model in families { trial.share_all(Group { team: none, model }) }
    for team in Team.all {
      world.share(Group { team, model: none }, trial.run_left)
      world.share_all(Group { team, model: none })
    }

    for model in families { world.share_all(Group { team: none, model }) }
    world.spend_cards(none)
    world.share_all(Group { team: none, model: none })
    costs = world.costs
  }

  costs
}

// The library rounds shares to a billionth of a size unit, and a unit's fee may be thousands.
fn is_near(nanos: Int, dollars: F64) -> Bool { (F64(nanos) / 1e9 - dollars).abs() < 0.00001 }

fn expect_agreement(month: Month, premium: Premium = 0) {
  ledger = month.ledger()
  statement = ledger.statement_with_premium(premium)
  if premium == 0 { expect ledger.statement() == statement.without_premium() }
  accounts = ledger.books(premium).accounts
  var bill = 0.0
  for team, costs in month.expected(premium) {
    cost = costs.on_demand + costs.own + costs.borrowed + costs.wasted - costs.premium_earned
    bill += cost
    at = statement.teams.find_where(row => row.team == Team.all[team].name) else {
      expect cost == 0 and costs.list_cost == 0
      continue
    }

    // Real prices are fractions of a cent, so a mistake could hide in the rounding.
    account = accounts[at]
    expect is_near(account.list_cost, costs.list_cost)
    expect is_near(account.on_demand, costs.on_demand)
    expect is_near(account.own, costs.own)
    expect is_near(account.borrowed + account.premium_paid, costs.borrowed)
    expect is_near(account.wasted, costs.wasted)
    expect is_near(account.borrowed_savings - account.premium_paid, costs.borrowed_savings)
    expect is_near(account.premium_earned, costs.premium_earned)

    // These are rounded up or down, so that they add up.
    row = statement.teams[at]
    expect (F64(row.charge.on_demand) - costs.on_demand).abs() < 0.01
    expect (F64(row.charge.own) - costs.own).abs() < 0.01
    expect (F64(row.charge.borrowed) - costs.borrowed).abs() < 0.01
    expect (F64(row.charge.wasted) - costs.wasted).abs() < 0.01
    expect (F64(row.premium_earned) - costs.premium_earned).abs() < 0.01
    expect (F64(row.charge.cost) - cost).abs() < 0.01

    // These go to the nearest cent.
    expect (F64(row.charge.list_cost) - costs.list_cost).abs() < 0.0051
    expect (F64(row.charge.borrowed_savings) - costs.borrowed_savings).abs() < 0.0051
  }

  expect (F64(statement.bill) - bill).abs() < 0.0051
  expect statement.total().cost == statement.bill
}

test "every amount agrees with the model's" (month: Month) { expect_agreement(month) }

// Generated months are mostly small, and teams seldom compete in them. This one is crowded.
test "so does every amount of a busy month" (seed: u64) { expect_agreement(busy_month(seed)) }

// Round premiums take some prices to list price exactly.
type Markup = tens(Tenths) | most | odd(Premium)

fn Markup.premium(self) -> Premium {
  match self {
    :tens(count) => Number(10 * count)
    :most => 100
    :odd(premium) => premium
  }
}

test "so does every amount with a premium" (month: Month, seed: u64, markup: Markup) {
  for tried in [month, busy_month(seed)] { expect_agreement(tried, markup.premium()) }
}

fn busy_month(seed: u64) -> Month {
  var rng = random.new(seed)
  prices = Prices.all[rng.below(2)]

  // A fee is about what a few machines list at, so that most commitments save money.
  most_fee = if prices is :round { 10_000 } else { 20 }
  deals = List.filled_by(8, _ => {
    first = rng.below(3) - 1
    span = Span { first, last: first + rng.below(3) }
    term = Term { span, is_old: rng.below(2) == 0, is_long: rng.below(2) == 0 }
    reserve = Cover.reserve(Model.all[rng.below(5)], 1 + rng.below(7))
    cover = if rng.below(3) == 0 { Cover.spend(:odd(rng.below(5000))) } else { reserve }
    Deal { team: Team.all[rng.below(3)], term, fee: :odd(rng.below(most_fee)), cover }
  })

  runs = List.filled_by(24, _ => Run {
    hour: rng.below(3),
    team: Team.all[rng.below(3)],
    model: Model.all[rng.below(5)],
    quantity: :metered(rng.below(300)),
  })

  period = Span { first: rng.below(3) - 1, last: 1 + rng.below(3) }
  cards = [busy_card(edit rng), busy_card(edit rng), busy_card(edit rng)]

  // Half of the months have no deal with a card.
  on_cards = List.filled_by(6 * rng.below(2), at => {
    Deal { ..deals[at], team: Team.all[rng.below(3)], cover: :card(CardName.all[rng.below(3)]) }
  })

  Month { prices, period, cards, deals: deals + on_cards, runs }
}

// Its discounts often tie with each other, and with another card's.
fn busy_card(edit rng: random.Rng) -> Card {
  var discounts: [CardDiscount?; 3] = [none, none, none]
  for edit discount in discounts {
    discount = match rng.below(4) {
      0 => none
      1 => CardDiscount.odd(rng.below(9901))
      else => CardDiscount.tens(2 + rng.below(2))
    }
  }

  Card { discounts, is_padded: rng.below(2) == 0 }
}

test "the order of the input doesn't move a cent" (month: Month, seed: u64) {
  for tried in [month, busy_month(seed)] {
    expect tried.statement() == tried.ledger(is_reversed: true).statement()
  }
}

test "hours that are billed together cost what they do apart" (month: Month) {
  together = Month { ..month, period: Span { first: 0, last: 2 } }.statement().bill
  apart = [0, 1, 2].sum(hour => {
    Month { ..month, period: Span { first: hour, last: hour } }.statement().bill
  })

  expect (together - apart).abs() <= 0.02  // Each of four bills is rounded.
}

fn Month.bill_alone(self, team: Str) -> Usd {
  deals = @deals.filter(deal => deal.team.name == team)
  runs = @runs.filter(run => run.team.name == team)
  Month { ..self, deals, runs }.statement().bill
}

test "sharing leaves no team worse off than it would be alone" (month: Month, seed: u64) {
  for tried in [month, busy_month(seed)] {
    for row in tried.statement().teams {
      expect row.charge.cost <= tried.bill_alone(row.team) + 0.01
    }
  }
}

// Returns the month with this fee for each of the team's reservations, which cover what they did.
fn Month.with_reservation_fee(self, team: Team, fee: Fee) -> Month {
  deals = @deals.map(deal => {
    if deal.team == team and deal.cover is :reserve(_, _) { Deal { ..deal, fee } } else { deal }
  })

  Month { ..self, deals }
}

// Expects every team but `team` to have the same unrounded `amount` in both months.
fn expect_others_alike(a: Month, b: Month, team: Team, amount: fn(Account) -> Int) {
  (in_a, in_b) = (a.ledger().books().accounts, b.ledger().books().accounts)
  for at, row in a.statement().teams {
    expect row.team == team.name or is_near(amount(in_a[at]), F64(amount(in_b[at])) / 1e9)
  }
}

test "a reservation's fee moves no other team's waste" (
  month: Month,
  seed: u64,
  team: Team,
  fee: Fee,
) {
  for tried in [month, busy_month(seed)] {
    repriced = tried.with_reservation_fee(team, fee)
    expect_others_alike(tried, repriced, team, account => account.wasted)
  }
}

test "no other team pays for a fee above list price" (month: Month, seed: u64, team: Team) {
  for tried in [month, busy_month(seed)] {
    // At real prices, no reservation here covers usage that lists at as much as 100.
    dear = Month { ..tried, prices: :real }.with_reservation_fee(team, :hundreds(1))
    dearer = dear.with_reservation_fee(team, :hundreds(7))
    expect_others_alike(dear, dearer, team, account => account.cost())
  }
}

test "a premium only moves money between teams" (month: Month, seed: u64, markup: Markup) {
  for tried in [month, busy_month(seed)] {
    ledger = tried.ledger()
    accounts = ledger.books(markup.premium()).accounts
    expect accounts.map(account => Account { ..account, premium_paid: 0, premium_earned: 0 })
      == ledger.books().accounts
    expect accounts.sum(account => account.premium_paid - account.premium_earned) == 0
    expect ledger.statement_with_premium(markup.premium()).bill == ledger.statement().bill
  }
}

test "with a premium, order still moves nothing, and no team is worse off than alone" (
  month: Month,
  seed: u64,
  markup: Markup,
) {
  for tried in [month, busy_month(seed)] {
    statement = tried.ledger().statement_with_premium(markup.premium())
    expect statement == tried.ledger(is_reversed: true).statement_with_premium(markup.premium())
    for row in statement.teams { expect row.charge.cost <= tried.bill_alone(row.team) + 0.01 }
  }
}
