// Compares the library with a slow, plain model, on generated months of three hours. The model uses
// floats, works a row at a time, and calls none of the library's code.
import ./calendar { Hour, Period }
import ./inputs { Benefit, Commitment, Machine, Number, Price, Usage }
import ./ledger { Ledger }
import ./prices { PriceList }
import ./statements { Statement }

type Team = ads | ml | web

// The prices of west's m5 sizes aren't in proportion to their units.
table Model | region: Str | family: Str | size: Str | units: Int | dollars: Int {
  small     | "west"      | "m5"        | "small"   | 2          | 100
  large     | "west"      | "m5"        | "large"   | 8          | 370
  eastern   | "east"      | "m5"        | "small"   | 2          | 110
  compute   | "west"      | "c5"        | "small"   | 3          | 70
}

type HourIndex = Int where 0 <= it <= 2
type Few = Int where 1 <= it <= 7
type Tenths = Int where 0 <= it <= 9

data Run { hour: HourIndex, team: Team, model: Model, quarters: Few }

// It lasts from hour `first` to hour `last`. Its fee is `hundreds` * 100, so some reservations cost
// more than list price.
data Deal { team: Team, first: HourIndex, last: HourIndex, hundreds: Few, terms: Terms }
  where first <= last

type Terms = reserve(Model, Few) | spend(discount: Tenths)

fn Model.machine(self) -> Machine { Machine { region: @region, family: @family, size: @size } }

fn hours(start: u8, end: u8) -> Period {
  Period { start: Hour { number: start }, end: Hour { number: end } }
}

// Returns the library's statement. With `is_reversed`, every input is added in the opposite order.
fn actual(
  deals: [Deal],
  runs: [Run],
  period: Period = hours(0, 3),
  is_reversed: Bool = false,
) -> Statement {
  var prices = PriceList.new()
  for model in ordered(Model.all, is_reversed) {
    prices.add(Price {
      machine: model.machine(),
      units: Number(model.units),
      hourly_price: Number(model.dollars),
    })
  }

  var ledger = Ledger.new(period, prices)
  for at in ordered(List.filled_by(deals.size, at => at), is_reversed) {
    deal = deals[at]
    ledger.add_commitment(Commitment {
      id: "{at}",
      team: deal.team.name,
      term: hours(u8(deal.first), u8(deal.last + 1)),
      hourly_fee: Number(100 * deal.hundreds),
      benefit: match deal.terms {
        :reserve(model, count) => Benefit.reservation(model.machine(), count)
        :spend(discount) => Benefit.spend(Number(10 * discount))
      },
    })
  }

  for run in ordered(runs, is_reversed) {
    hour = Hour { number: run.hour }
    quantity = Number.units(250_000_000 * run.quarters)
    if period.has(hour) {
      ledger.add_usage(Usage { hour, team: run.team.name, machine: run.model.machine(), quantity })
    }
  }

  ledger.statement()
}

fn ordered<T: Copy>(items: [T], is_reversed: Bool) -> List<T> {
  if is_reversed { items.reversed() } else { copy items }
}

data Costs {
  on_demand: F64 = 0,
  own: F64 = 0,
  borrowed: F64 = 0,
  wasted: F64 = 0,
  borrowed_savings: F64 = 0,
}

// One hour of the model. The two `left` lists hold the fraction of each deal and run that remains.
data World {
  deals: List<Deal>,
  runs: List<Run>,
  deal_left: List<F64>,
  run_left: List<F64>,
  costs: List<Costs>,
}

fn Run.list_cost(self) -> F64 { F64(@model.dollars * @quarters) / 4 }
fn Run.units(self) -> F64 { F64(@model.units * @quarters) / 4 }
fn Deal.fee(self) -> F64 { F64(100 * @hundreds) }

fn Deal.capacity(self) -> F64 {
  match @terms {
    :reserve(model, count) => F64(model.units * count)
    :spend(discount) => @fee() / (1 - F64(discount) / 10)
  }
}

fn is_like(a: Model, b: Model) -> Bool { a.region == b.region and a.family == b.family }

fn total(count: Size, value: fn(Size) -> F64) -> F64 {
  var sum = 0.0
  for at in 0..count { sum += value(at) }
  sum
}

// The reservations like `model`, or the spend commitments if it's none, of `team` or of everyone.
data Group { team: Team?, model: Model? }

fn Group.has_deal(self, deal: Deal) -> Bool {
  (@team is none or @team == deal.team) and match deal.terms {
    :reserve(reserved, _) => @model is some(model) and is_like(model, reserved)
    :spend(_) => @model is none
  }
}

fn Group.has_run(self, run: Run) -> Bool {
  (@team is none or @team == run.team) and is_like(@model else run.model, run.model)
}

fn Group.measure(self, run: Run) -> F64 {
  if not @has_run(run) { 0 } else if @model is none { run.list_cost() } else { run.units() }
}

fn World.spare(self, group: Group) -> F64 {
  total(@deals.size, d => {
    if group.has_deal(@deals[d]) { @deals[d].capacity() * @deal_left[d] } else { 0 }
  })
}

// Returns the list cost of one unit of the group's measure, over all that `run`'s team ran of its
// family.
fn list_rate(runs: [Run], run: Run, group: Group) -> F64 {
  alike = runs.filter(other => other.team == run.team and is_like(other.model, run.model))
  total(alike.size, r => alike[r].list_cost()) / total(alike.size, r => group.measure(alike[r]))
}

// Shares the group's deals among its runs, each of which offers a fraction of itself.
fn World.share(edit self, group: Group, offered: [F64]) {
  spare = @spare(group)
  wanted = total(@runs.size, r => group.measure(@runs[r]) * offered[r])
  matched = min(spare, wanted)
  if matched <= 0 { return }

  taken = List.filled_by(@deals.size, d => {
    if group.has_deal(@deals[d]) { @deal_left[d] * matched / spare } else { 0.0 }
  })

  fees = total(@deals.size, d => @deals[d].fee() * taken[d])

  var payments = 0.0
  for r, run in copy @runs {
    if not group.has_run(run) { continue }
    covered = offered[r] * matched / wanted
    rate = min(fees / matched, list_rate(@runs, run, group))
    paid = rate * group.measure(run) * covered
    payments += paid
    @run_left[r] -= covered

    edit costs = @costs[Int(run.team)]
    costs.on_demand -= run.list_cost() * covered
    if group.team is none {
      costs.borrowed += paid
      costs.borrowed_savings += run.list_cost() * covered - paid
    } else {
      costs.own += paid
    }
  }

  for d, deal in copy @deals {
    @deal_left[d] -= taken[d]
    if fees > 0 {
      @costs[Int(deal.team)].wasted -= payments * deal.fee() * taken[d] / fees
    }
  }
}

fn World.share_all(edit self, group: Group) { @share(group, copy @run_left) }

fn expected(all_deals: [Deal], all_runs: [Run]) -> List<Costs> {
  var costs = List.filled(Team.all.size, Costs {})
  for hour in 0..3 {
    deals = all_deals.filter(deal => deal.first <= hour <= deal.last)
    runs = all_runs.filter(run => run.hour == hour)
    for deal in deals { costs[Int(deal.team)].wasted += deal.fee() }
    for run in runs { costs[Int(run.team)].on_demand += run.list_cost() }
    deal_left = List.filled(deals.size, 1.0)
    var world = World { deals, runs, deal_left, run_left: List.filled(runs.size, 1.0), costs }

    families = [Model.small, Model.eastern, Model.compute]
    for team in Team.all {
      for model in families { world.share_all(Group { team, model }) }
    }

    var trial = copy world
    for model in families { trial.share_all(Group { team: none, model }) }
    for team in Team.all {
      world.share(Group { team, model: none }, trial.run_left)
      world.share_all(Group { team, model: none })
    }

    for model in families { world.share_all(Group { team: none, model }) }
    world.share_all(Group { team: none, model: none })
    costs = world.costs
  }

  costs
}

test "every amount is within a cent of the model's" (deals: List<Deal>, runs: List<Run>) {
  statement = actual(deals, runs)
  var bill = 0.0
  for team, costs in expected(deals, runs) {
    cost = costs.on_demand + costs.own + costs.borrowed + costs.wasted
    bill += cost
    row = statement.teams.first_where(row => row.team == Team.all[team].name) else {
      expect cost == 0
      continue
    }

    expect (F64(row.charge.on_demand) - costs.on_demand).abs() < 0.01
    expect (F64(row.charge.own) - costs.own).abs() < 0.01
    expect (F64(row.charge.borrowed) - costs.borrowed).abs() < 0.01
    expect (F64(row.charge.wasted) - costs.wasted).abs() < 0.01
    expect (F64(row.charge.cost) - cost).abs() < 0.01
    expect (F64(row.charge.borrowed_savings) - costs.borrowed_savings).abs() < 0.01
  }

  expect (F64(statement.bill) - bill).abs() < 0.0051
  expect statement.total().cost == statement.bill
}

test "the order of the input doesn't move a cent" (deals: List<Deal>, runs: List<Run>) {
  expect actual(deals, runs) == actual(deals, runs, is_reversed: true)
}

test "hours that are billed together cost what they do apart" (deals: List<Deal>, runs: List<Run>) {
  apart = [hours(0, 1), hours(1, 2), hours(2, 3)].sum(period => actual(deals, runs, period).bill)
  expect (actual(deals, runs).bill - apart).abs() <= 0.02  // Each of four bills is rounded.
}

test "sharing leaves no team worse off than it would be alone" (
  deals: List<Deal>,
  runs: List<Run>,
) {
  for row in actual(deals, runs).teams {
    alone = actual(
      deals.filter(deal => deal.team.name == row.team),
      runs.filter(run => run.team.name == row.team),
    )

    expect row.charge.cost <= alone.bill + 0.01
  }
}
