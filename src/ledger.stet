// The library's front door. Make a Ledger for a billing period, add commitments and usage in any
// order, and ask for its statement.
import ./accounts { Account, fees_carried, post }
import ./calendar { Hour, Period }
import ./coverage { Demand, Supply }
import ./inputs { Commitment, Number, Problem, Usage }
import ./numbering { Numbering }
import ./pools { Market }
import ./prices { PriceList }
import ./rounds
import ./shares { Nanos }
import ./statements { Statement }

pub type Ledger {
  period: Period,
  prices: PriceList,
  teams: Numbering<Text> = Numbering.new(),
  commitment_ids: Set<Text> = Set(),
  holdings: List<Holding> = [],
  hours: Map<Hour, HourOfUsage> = Map(),
  // No sum in a statement is larger than one of these, or than an hour's `units`. So input that
  // would overflow one is refused as it's added.
  fees_and_list_cost: Nanos = 0,
  capacity: Nanos = 0,
}

// A commitment that's in force for some of the period. `fees` is its cost for all of that time.
type Holding {
  id: Text,
  team: Size,
  term: Period,
  family: Size?,
  capacity: Nanos,
  hourly_fee: Nanos,
  fees: Nanos,
}

type HourOfUsage { by_team_and_family: Map<(Size, Size), Used> = Map(), units: Nanos = 0 }
type Used { units: Nanos = 0, list_cost: Nanos = 0 }

pub fn Ledger.new(period: Period, take prices: PriceList) -> Ledger { Ledger { period, prices } }

// A commitment that's refused leaves the ledger as it was.
pub fn Ledger.add_commitment(edit self, commitment: Commitment) fails Problem {
  if @commitment_ids.has(commitment.id) { fail :repeated_commitment(commitment.id) }

  // One that has expired may be for a machine that no longer has a price.
  hours = commitment.term.hours_shared_with(@period)
  if hours > 0 {
    (family, capacity) = hourly_capacity(commitment, @prices)
    fees = commitment.hourly_fee.units.checked_mul(hours) else fail :too_large
    (@fees_and_list_cost, @capacity) = (add(@fees_and_list_cost, fees), add(@capacity, capacity))
    @holdings.push(Holding {
      id: commitment.id,
      team: @teams.number(commitment.team),
      term: commitment.term,
      family,
      capacity,
      hourly_fee: commitment.hourly_fee.units,
      fees,
    })
  }

  _ = @commitment_ids.add(commitment.id)
}

// Returns the family that a commitment is tied to, if any, and how much it covers in an hour.
fn hourly_capacity(commitment: Commitment, prices: PriceList) -> (Size?, Nanos) fails Problem {
  match commitment.benefit {
    :reservation(machine, count) => {
      one = prices.load(machine, 1)
      (one.family, one.units.checked_mul(count) else fail :too_large)
    }
    :spend(discount) => {
      whole: Number = 100
      capacity = commitment.hourly_fee.units.mul_div(whole.units, (whole - discount).units, :floor)
      (none, capacity else fail :too_large)
    }
  }
}

// Usage of the same team, machine and hour adds up. Usage that's refused leaves the ledger as it
// was.
pub fn Ledger.add_usage(edit self, usage: Usage) fails Problem {
  if not @period.has(usage.hour) { fail :outside_period }
  load = @prices.load(usage.machine, usage.quantity)
  fees_and_list_cost = add(@fees_and_list_cost, load.list_cost)
  units = add(@hours.get(usage.hour)?.units else 0, load.units)

  team = @teams.number(usage.team)
  if load.list_cost == 0 { return }  // What's free mustn't use up a reservation.

  @fees_and_list_cost = fees_and_list_cost
  edit hour = @hours.get_or_insert(usage.hour, HourOfUsage {})
  hour.units = units
  edit used = hour.by_team_and_family.get_or_insert((team, load.family), Used {})
  used.units += load.units
  used.list_cost += load.list_cost
}

fn add(total: Nanos, more: Nanos) -> Nanos fails Problem {
  total.checked_add(more) else fail :too_large
}

// Applies the commitments to the usage, an hour at a time. Teams are listed by name.
pub fn Ledger.statement(self) -> Statement {
  claim result.adds_up()

  accounts = @books().accounts
  bill = @holdings.sum(holding => holding.fees) + accounts.sum(account => account.on_demand)
  Statement.of(@teams.sorted_names(), accounts, bill)
}

// Each team's account before it's rounded to cents, in the order of the teams' names.
internal data Books { accounts: List<Account> }

internal fn Ledger.books(self) -> Books {
  claim fees_carried(result.accounts) == @holdings.sum(holding => holding.fees)

  ranks = Ranks { teams: @teams.ranks(), families: @prices.family_ranks() }
  holdings = @holdings.sorted_by(holding => holding.id[..])

  var accounts = List.filled(ranks.teams.size, Account {})
  for holding in holdings { accounts[ranks.teams[holding.team]].wasted += holding.fees }

  // An hour with no usage needs no visit, since its fees stay wasted.
  for hour, usage in @hours {
    invariant fees_carried(accounts) == @holdings.sum(holding => holding.fees)

    var market = Market {
      supplies: supplies(holdings, hour, ranks),
      demands: demands(usage, ranks),
    }

    rounds.apply(edit market)
    post(edit accounts, market)
  }

  Books { accounts }
}

// Rounding depends on the order of a Market's lists. They're sorted by these, so that the order of
// the input can't move a cent.
type Ranks { teams: List<Size>, families: List<Size> }

// Returns the commitments that are in force in this hour, each with its full capacity.
fn supplies(holdings: [Holding], hour: Hour, ranks: Ranks) -> List<Supply> {
  claim result.sum(supply => supply.earned) == 0
  claim every supply in result { supply.spare() == supply.capacity and supply.earned == 0 }

  // An hour has just the capacity that was bought for it, whatever other hours left unused.
  claim result.sum(supply => supply.capacity)
    == holdings.sum(holding => if holding.term.has(hour) { holding.capacity } else { 0 })

  var found = List<Supply>()
  for holding in holdings {
    if not holding.term.has(hour) or holding.capacity == 0 { continue }
    family = holding.family.map(number => ranks.families[number])
    found.push(Supply.new(ranks.teams[holding.team], family, holding.capacity, holding.hourly_fee))
  }

  found
}

fn demands(usage: HourOfUsage, ranks: Ranks) -> List<Demand> {
  claim result.sum(demand => demand.paid()) == 0
  claim every demand in result { demand.is_untouched() }

  var found = List<Demand>()
  for (team, family), used in usage.by_team_and_family {
    found.push(Demand.new(ranks.teams[team], ranks.families[family], used.units, used.list_cost))
  }

  found.sort_by(demand => (demand.team, demand.family))
  found
}
