import ./inputs { Amount, Benefit, Machine, Percent, Positive, Price, Rate }
import ./statements { Charge }

fn m5(size: Str) -> Machine { Machine { region: "west", family: "m5", size } }

fn hours(start: u8, end: u8) -> Period {
  Period { start: Hour { number: start }, end: Hour { number: end } }
}

fn ledger_for(period: Period) -> Ledger {
  var prices = PriceList.new()
  prices.add(Price { machine: m5("large"), units: 4, hourly_price: 1 })
  prices.add(Price { machine: m5("xlarge"), units: 8, hourly_price: 2 })
  prices.add(Price { machine: m5("trial"), units: 4, hourly_price: 0 })

  // The deepest row of steep has no price.
  var cards = RateCards.new()
  cards.add(Rate { card: "half", region: "west", family: "m5", discount: 50 })
  cards.add(Rate { card: "steep", region: "west", family: "m5", discount: 10 })
  cards.add(Rate { card: "steep", region: "north", family: "r6", discount: 99 })
  Ledger.new(period, prices, cards)
}

// Adds a commitment that's named after its team.
fn Ledger.buy(edit self, team: Str, term: Period, hourly_fee: Amount, benefit: Benefit) {
  @add_commitment(Commitment { id: team, team, term, hourly_fee, benefit })
}

fn Ledger.buy_on_card(edit self, team: Str, term: Period, hourly_fee: Amount, card: Str) {
  @add_card_commitment(CardCommitment { id: team, team, term, hourly_fee, card })
}

fn Ledger.run(edit self, hour: u8, team: Str, size: Str, quantity: Amount) {
  @add_usage(Usage { hour: Hour { number: hour }, team, machine: m5(size), quantity })
}

// Returns a line for each team: on demand + own + borrowed + wasted = cost, and borrowed savings.
fn Ledger.lines(self) -> List<Text> {
  @statement().teams.map(row => {
    Charge { on_demand, own, borrowed, wasted, cost, borrowed_savings, .. } = row.charge
    "{row.team} {on_demand} + {own} + {borrowed} + {wasted} = {cost}, saved {borrowed_savings}"
  })
}

test "a reservation covers other sizes, and its remainder is lent and then wasted" {
  var ledger = ledger_for(hours(0, 1))
  ledger.buy("web", hours(0, 9), 4.80, :reservation(m5("xlarge"), 4))
  ledger.run(0, "web", "large", 3)
  ledger.run(0, "ads", "xlarge", 2)
  expect ledger.lines() == [
    "ads 0.00 + 0.00 + 2.40 + 0.00 = 2.40, saved 1.60",
    "web 0.00 + 1.80 + 0.00 + 0.60 = 2.40, saved 0.00",
  ]
  expect ledger.statement().bill == 4.80
}

test "a spend of 3 at 25% off covers 4 at list price" {
  var ledger = ledger_for(hours(0, 1))
  ledger.buy("web", hours(0, 1), 3, :spend(25))
  ledger.run(0, "web", "large", 5)
  expect ledger.lines() == ["web 1.00 + 3.00 + 0.00 + 0.00 = 4.00, saved 0.00"]
}

test "a discount keeps its fraction of a percent" {
  var ledger = ledger_for(hours(0, 1))
  ledger.buy("web", hours(0, 1), 72.50, :spend(27.5))
  ledger.run(0, "web", "large", 150)
  expect ledger.lines() == ["web 50.00 + 72.50 + 0.00 + 0.00 = 122.50, saved 0.00"]
}

test "a reservation with no hourly fee still covers usage, and is lent for nothing" {
  var ledger = ledger_for(hours(0, 1))
  ledger.buy("web", hours(0, 1), 0, :reservation(m5("large"), 3))
  ledger.run(0, "web", "large", 1)
  ledger.run(0, "ads", "large", 5)
  expect ledger.lines() == [
    "ads 3.00 + 0.00 + 0.00 + 0.00 = 3.00, saved 2.00",
    "web 0.00 + 0.00 + 0.00 + 0.00 = 0.00, saved 0.00",
  ]
}

test "a spend of nothing covers nothing" {
  var ledger = ledger_for(hours(0, 1))
  ledger.buy("web", hours(0, 1), 0, :spend(50))
  ledger.run(0, "web", "large", 1)
  expect ledger.lines() == ["web 1.00 + 0.00 + 0.00 + 0.00 = 1.00, saved 0.00"]
}

// Returns what ads is charged for an hour on a machine that lists at 1, and that web lends for
// free.
fn charge_for_borrowing(quantity: Amount) -> Charge {
  var ledger = ledger_for(hours(0, 1))
  ledger.buy("web", hours(0, 1), 0, :reservation(m5("large"), 9))
  ledger.run(0, "ads", "large", quantity)
  ledger.statement().teams[0].charge
}

test "list cost and borrowed savings go to the nearest cent, and half a cent goes up" {
  below = charge_for_borrowing(1.004999999)
  expect below.list_cost == 1.00 and below.borrowed_savings == 1.00

  half = charge_for_borrowing(1.005)
  expect half.list_cost == 1.01 and half.borrowed_savings == 1.01
}

test "a term that outlasts the period is billed for the period's hours alone" {
  var ledger = ledger_for(hours(100, 200))
  ledger.buy("ads", hours(0, 110), 0.0125, :spend(20))
  ledger.buy("ml", hours(170, 255), 0.0125, :spend(20))
  ledger.buy("web", hours(0, 255), 0.0125, :spend(20))
  expect ledger.statement().teams.map(row => "{row.charge.wasted}") == ["0.13", "0.37", "1.25"]
  expect ledger.statement().bill == 1.75
}

test "an idle hour's commitment is wasted, and doesn't help a busy one" {
  var ledger = ledger_for(hours(0, 3))
  ledger.buy("web", hours(0, 9), 0.50, each(Benefit.spend(50), Benefit.reservation(m5("large"), 1)))
  ledger.run(0, "web", "large", 0.5)
  ledger.run(2, "web", "large", 3)
  expect ledger.lines() == ["web 2.00 + 0.75 + 0.00 + 0.75 = 3.50, saved 0.00"]
}

test "a commitment applies from its start, and not at its end" {
  var ledger = ledger_for(hours(0, 4))
  ledger.buy("web", hours(1, 3), 0.50, :spend(50))
  for hour in 0..4 { ledger.run(u8(hour), "web", "large", 1) }
  expect ledger.lines() == ["web 2.00 + 1.00 + 0.00 + 0.00 = 3.00, saved 0.00"]
}

test "a dollar among three teams is still a dollar" {
  var ledger = ledger_for(hours(0, 1))
  ledger.buy("a", hours(0, 1), 1, :reservation(m5("large"), 3))
  for team in ["c", "a", "b"] { ledger.run(0, team, "large", 1) }
  expect ledger.statement().teams.map(row => "{row.charge.cost}").sorted()
    == ["0.33", "0.33", "0.34"]
  expect ledger.statement().bill == 1
}

test "the purchaser carries what a commitment costs above list price" {
  var ledger = ledger_for(hours(0, 1))
  ledger.buy("web", hours(0, 1), 1.25, :reservation(m5("large"), 1))
  ledger.run(0, "ads", "large", 1)
  expect ledger.lines() == [
    "ads 0.00 + 0.00 + 1.00 + 0.00 = 1.00, saved 0.00",
    "web 0.00 + 0.00 + 0.00 + 0.25 = 0.25, saved 0.00",
  ]
}

test "it carries that alone, even if a cheaper commitment is lent beside its own" {
  (fee, wasted): (Amount, Str) = each((3, "2.00"), (1.25, "0.25"))
  var ledger = ledger_for(hours(0, 1))
  ledger.buy("ml", hours(0, 1), 0.60, :reservation(m5("large"), 1))
  ledger.buy("web", hours(0, 1), fee, :reservation(m5("large"), 1))
  ledger.run(0, "ads", "large", 2)
  expect ledger.lines() == [
    "ads 0.00 + 0.00 + 1.60 + 0.00 = 1.60, saved 0.40",
    "ml 0.00 + 0.00 + 0.00 + 0.00 = 0.00, saved 0.00",
    "web 0.00 + 0.00 + 0.00 + {wasted} = {wasted}, saved 0.00",
  ]
}

test "free usage takes none of a reservation" {
  var ledger = ledger_for(hours(0, 1))
  ledger.buy("web", hours(0, 1), 0.60, :reservation(m5("large"), 1))
  ledger.run(0, "web", "trial", 1)
  ledger.run(0, "ads", "large", 1)
  expect ledger.statement().bill == 0.60
}

test "a commitment from another period needs no price, and lists no team" {
  var ledger = ledger_for(hours(5, 6))
  ledger.buy("web", hours(0, 5), 1, :reservation(m5("retired"), 1))
  expect ledger.statement() == Statement { teams: [], bill: 0 }
}

test "what's refused leaves no trace" {
  var ledger = ledger_for(hours(0, 2))
  ledger.buy("web", hours(0, 2), 1, :spend(50))
  before = ledger.statement()

  expect ledger.buy("web", hours(0, 2), 1, :spend(50)) fails :repeated_commitment(_)
  expect ledger.buy("ads", hours(0, 2), 1, :reservation(m5("huge"), 1)) fails :no_price(_)
  expect ledger.buy("ads", hours(0, 2), 5_000_000_000, :spend(0)) fails :too_large
  expect ledger.buy("ads", hours(0, 2), 1_000_000_000, :spend(99)) fails :too_large
  expect ledger.buy("ads", hours(0, 2), 1, :reservation(m5("large"), 1 << 40)) fails :too_large
  expect ledger.run(2, "ads", "large", 1) fails :outside_period
  expect ledger.run(0, "ads", "huge", 1) fails :no_price(_)
  expect ledger.run(0, "ads", "large", 9_000_000_000) fails :too_large
  expect ledger.statement() == before
}

test "totals are exact up to the limit, and refused past it" {
  var ledger = ledger_for(hours(0, 9))
  ledger.buy("web", hours(0, 1), 1_000_000_000, :spend(50))
  for hour in 0..4 { ledger.run(u8(hour), "ads", "large", 2_000_000_000.01) }
  expect ledger.run(4, "ads", "large", 300_000_000) fails :too_large
  expect ledger.statement().bill == 7_000_000_000.04
}

test "an hour's size units can't overflow" {
  var ledger = ledger_for(hours(0, 1))
  ledger.run(0, "ads", "large", 2_000_000_000)
  expect ledger.run(0, "web", "large", 2_000_000_000) fails :too_large
}

test "a card's row covers every size, and its fee is lent at the same rate and then wasted" {
  var ledger = ledger_for(hours(0, 2))
  ledger.buy_on_card("web", hours(0, 9), 3, "half")
  ledger.run(0, "web", "large", 1)
  ledger.run(0, "ads", "xlarge", 1)
  ledger.run(1, "web", "xlarge", 4)
  expect ledger.lines() == [
    "ads 0.00 + 0.00 + 1.00 + 0.00 = 1.00, saved 1.00",
    "web 2.00 + 3.50 + 0.00 + 1.50 = 7.00, saved 0.00",
  ]
}

test "a card with no fee covers nothing" {
  var ledger = ledger_for(hours(0, 1))
  ledger.buy_on_card("web", hours(0, 1), 0, "half")
  ledger.run(0, "web", "large", 1)
  expect ledger.lines() == ["web 1.00 + 0.00 + 0.00 + 0.00 = 1.00, saved 0.00"]
}

test "only a commitment that's in force needs its card" {
  var ledger = ledger_for(hours(5, 6))
  ledger.buy_on_card("web", each(hours(0, 5), hours(6, 9)), 1, "retired")
  expect ledger.buy_on_card("ads", hours(0, 6), each(0, 1), "Half") fails CardProblem.no_card(
    "Half"
  )
  expect ledger.statement() == Statement { teams: [], bill: 0 }
}

test "commitments with and without cards can't share an id" {
  var ledger = ledger_for(hours(0, 1))
  ledger.buy("ads", hours(0, 1), 1, :spend(50))
  ledger.buy_on_card("web", each(hours(0, 1), hours(5, 6)), 1, "half")
  expect ledger.buy_on_card("ads", hours(0, 1), 1, "half") fails Problem.repeated_commitment(_)
  expect ledger.buy("web", hours(0, 1), 1, :spend(50)) fails :repeated_commitment(_)
}

test "the size limit counts a card at its deepest discount, even one with no price" {
  var ledger = ledger_for(hours(0, 1))
  ledger.buy_on_card("web", hours(0, 1), 92_000_000, "steep")
  before = ledger.statement()

  expect ledger.buy_on_card(
    "ads",
    hours(0, 1),
    each(300_000, 93_000_000),
    "steep",
  ) fails Problem.too_large
  expect ledger.buy("ads", hours(0, 1), 30_000_000, :spend(0)) fails :too_large
  expect ledger.statement() == before
  ledger.buy_on_card("ads", hours(0, 1), 200_000, "steep")
}

// Returns a line for each team: on demand + own + borrowed + wasted - premium earned = cost, and
// borrowed savings.
fn Ledger.lines_at(self, premium: Premium) -> List<Text> {
  @statement_with_premium(premium).teams.map(row => {
    Charge { on_demand, own, borrowed, wasted, cost, borrowed_savings, .. } = row.charge
    parts = "{on_demand} + {own} + {borrowed} + {wasted} - {row.premium_earned}"
    "{row.team} {parts} = {cost}, saved {borrowed_savings}"
  })
}

test "a premium goes from the borrower to the purchaser, whose waste is as before" {
  var ledger = ledger_for(hours(0, 1))
  ledger.buy("web", hours(0, 9), 4.80, :reservation(m5("xlarge"), 4))
  ledger.run(0, "web", "large", 3)
  ledger.run(0, "ads", "xlarge", 2)
  expect ledger.lines_at(10) == [
    "ads 0.00 + 0.00 + 2.64 + 0.00 - 0.00 = 2.64, saved 1.36",
    "web 0.00 + 1.80 + 0.00 + 0.60 - 0.24 = 2.16, saved 0.00",
  ]
}

test "it stops at list price in each hour, whatever the borrower saves in another" {
  var ledger = ledger_for(hours(0, 2))
  ledger.buy("ml", hours(0, 1), 0.95, :spend(5))
  ledger.buy("web", hours(1, 2), 0.50, :spend(50))
  for hour in 0..2 { ledger.run(u8(hour), "ads", "large", 1) }
  expect ledger.lines_at(20) == [
    "ads 0.00 + 0.00 + 1.60 + 0.00 - 0.00 = 1.60, saved 0.40",
    "ml 0.00 + 0.00 + 0.00 + 0.00 - 0.05 = -0.05, saved 0.00",
    "web 0.00 + 0.00 + 0.00 + 0.00 - 0.10 = -0.10, saved 0.00",
  ]
}

test "a cent of premium between two lenders is still a cent" {
  var ledger = ledger_for(hours(0, 1))
  for team in ["ml", "web"] { ledger.buy(team, hours(0, 1), 0.50, :spend(50)) }
  ledger.run(0, "ads", "large", 2)
  expect ledger.lines_at(1) == [
    "ads 0.00 + 0.00 + 1.01 + 0.00 - 0.00 = 1.01, saved 0.99",
    "ml 0.00 + 0.00 + 0.00 + 0.00 - 0.00 = 0.00, saved 0.00",
    "web 0.00 + 0.00 + 0.00 + 0.00 - 0.01 = -0.01, saved 0.00",
  ]
}

test "a fee that its premium takes past the size limit is still billed" {
  var ledger = ledger_for(hours(0, 1))
  ledger.buy("web", hours(0, 1), 8_000_000_000, :reservation(m5("large"), 1))
  ledger.run(0, "ads", "large", 1)
  expect ledger.lines_at(100) == [
    "ads 0.00 + 0.00 + 1.00 + 0.00 - 0.00 = 1.00, saved 0.00",
    "web 0.00 + 0.00 + 0.00 + 7999999999.00 - 0.00 = 7999999999.00, saved 0.00",
  ]
}

// Amounts from the least to the most that can be written, where rounding and overflow do harm.
table Extreme | amount: Positive {
  least       | 0.000000001
  tiny        | 0.000000007
  third       | 0.333333333
  one         | 1
  large       | 77_777.7
  huge        | 3_000_000_000
  most        | 9_223_372_036.854775807
}

type Step =
  | run(is_web: Bool, is_large: Bool, quantity: Extreme)
  | reserve(is_web: Bool, is_large: Bool, fee: Extreme)
  | spend(is_web: Bool, fee: Extreme, discount: Percent)
  | on_card(is_web: Bool, fee: Extreme, is_steepest: Bool)

test "extreme amounts are refused as they're added, or else billed" (
  large: (Extreme, Extreme),
  small: (Extreme, Extreme),
  discount: Percent,
  steps: List<Step>,
  premium: Premium,
) {
  var prices = PriceList.new()
  prices.add(Price { machine: m5("large"), units: large.0.amount, hourly_price: large.1.amount })
  prices.add(Price { machine: m5("small"), units: small.0.amount, hourly_price: small.1.amount })

  var cards = RateCards.new()
  cards.add(Rate { card: "any", region: "west", family: "m5", discount })
  cards.add(Rate { card: "steepest", region: "west", family: "m5", discount: 99.999999999 })

  var ledger = Ledger.new(hours(0, 1), prices, cards)
  for at, step in steps {
    ledger.take_step("{at}", step) catch Problem.too_large {}
  }

  statement = ledger.statement()
  expect statement.total().cost == statement.bill
  for tried in [premium, 100] {
    expect ledger.statement_with_premium(tried).total().cost == statement.bill
  }
}

fn Ledger.take_step(edit self, id: Str, step: Step) {
  (is_web, fee, benefit) = match step {
    :run(is_web, is_large, quantity) => {
      return @run(0, team_name(is_web), size_name(is_large), quantity.amount)
    }
    :reserve(is_web, is_large, fee) =>
      (is_web, fee, Benefit.reservation(m5(size_name(is_large)), 1))
    :spend(is_web, fee, discount) => (is_web, fee, Benefit.spend(discount))
    :on_card(is_web, fee, is_steepest) => {
      return @add_card_commitment(CardCommitment {
        id,
        team: team_name(is_web),
        term: hours(0, 1),
        hourly_fee: fee.amount,
        card: if is_steepest { "steepest" } else { "any" },
      })
    }
  }

  team = team_name(is_web)
  @add_commitment(Commitment { id, team, term: hours(0, 1), hourly_fee: fee.amount, benefit })
}

fn team_name(is_web: Bool) -> Str {
  if is_web { "web" } else { "ads" }
}

fn size_name(is_large: Bool) -> Str {
  if is_large { "large" } else { "small" }
}
