// The two sides of a discount within one hour: the usage that wants one, and the commitment that
// gives it. Only this module can change either, so their claims hold throughout the program.
import ./shares { Nanos, portion }

// A reservation is measured in size units, and a spend commitment in dollars at list price.
pub type Kind = reservation | spend

// Whether the commitment and the usage belong to the same team.
pub type Source = own | borrowed

// Usage that commitments have covered, at list price, and what the team pays for it instead.
pub data Covered { list_cost: Nanos = 0, paid: Nanos = 0 }

// All that one team ran of one machine family in one region. `family` stands for both.
pub type Demand {
  pub readonly team: Size,
  pub readonly family: Size,
  pub readonly units: Nanos,
  pub readonly list_cost: Nanos,
  pub readonly own: Covered = Covered {},
  pub readonly borrowed: Covered = Covered {},
}
  claim @units > 0 and @list_cost > 0
  // No usage is discounted twice.
  claim @own.list_cost + @borrowed.list_cost <= @list_cost
  // A discount never costs more than the list price would.
  claim @own.paid <= @own.list_cost and @borrowed.paid <= @borrowed.list_cost

pub fn Demand.new(team: Size, family: Size, units: Nanos, list_cost: Nanos) -> Demand {
  require units > 0, list_cost > 0

  Demand { team, family, units, list_cost }
}

// Returns the list cost of the part that has no discount.
pub fn Demand.uncovered(self) -> Nanos { @list_cost - @own.list_cost - @borrowed.list_cost }

pub fn Demand.paid(self) -> Nanos { @own.paid + @borrowed.paid }

// Returns how much of a commitment of this kind it would take to cover the rest.
pub fn Demand.wanted(self, kind: Kind) -> Nanos {
  claim (result == 0) == (@uncovered() == 0)

  match kind {
    :reservation => @units.mul_div(@uncovered(), @list_cost, :ceiling) else panic("a part fits")
    :spend => @uncovered()
  }
}

// Returns the list cost of the usage that `amount` of a commitment would cover.
pub fn Demand.worth(self, kind: Kind, amount: Nanos) -> Nanos {
  require amount <= @wanted(kind)
  claim result <= @uncovered()
  claim if amount == @wanted(kind) { result == @uncovered() }

  if amount == 0 { 0 } else { portion(@uncovered(), amount, @wanted(kind)) }
}

// True if this is `before`, with perhaps more of it covered from `source`.
pub spec fn Demand.follows(self, before: Demand, source: Source) -> Bool {
  @team == before.team
    and @family == before.family
    and @units == before.units
    and @list_cost == before.list_cost
    and @uncovered() <= before.uncovered()
    and if source is :own { @borrowed == before.borrowed } else { @own == before.own }
}

// Covers usage with `amount` of a commitment. The team pays `fee` for it, or the list price if
// that's lower. Returns what it paid.
pub fn Demand.cover(edit self, kind: Kind, source: Source, amount: Nanos, fee: Nanos) -> Nanos {
  require amount <= @wanted(kind)
  claim result <= fee and @paid() == (old self).paid() + result
  claim @uncovered() == (old self).uncovered() - (old self).worth(kind, amount)
  claim @follows(old self, source) and @wanted(kind) <= (old self).wanted(kind)

  list_cost = @worth(kind, amount)
  paid = min(fee, list_cost)
  edit covered = if source is :own { @own } else { @borrowed }
  covered.list_cost += list_cost
  covered.paid += paid
  paid
}

// One hour of one commitment. A reservation has a `family`, and a spend commitment has none.
pub type Supply {
  pub readonly team: Size,
  pub readonly family: Size?,
  pub readonly capacity: Nanos,
  pub readonly fee: Nanos,
  pub readonly kept: Nanos = 0,    // The capacity that its own team used.
  pub readonly lent: Nanos = 0,    // The capacity that other teams used.
  pub readonly earned: Nanos = 0,  // The part of the fee that usage paid for. The rest is waste.
}
  claim @capacity > 0
  // It never gives more than the hour's capacity.
  claim @kept + @lent <= @capacity
  // Usage never pays for capacity that sat idle.
  claim @earned * @capacity <= @fee * (@kept + @lent) and @earned <= @fee

pub fn Supply.new(team: Size, family: Size?, capacity: Nanos, fee: Nanos) -> Supply {
  require capacity > 0

  Supply { team, family, capacity, fee }
}

pub fn Supply.kind(self) -> Kind {
  if @family is none { :spend } else { :reservation }
}

pub fn Supply.spare(self) -> Nanos { @capacity - @kept - @lent }

// Returns the part of the fee that goes with the next `amount` of capacity.
pub fn Supply.fee_for(self, amount: Nanos) -> Nanos {
  require amount <= @spare()

  // Rounding the running total makes the parts of a fully used commitment add up to its fee.
  used = @kept + @lent
  portion(@fee, used + amount, @capacity) - portion(@fee, used, @capacity)
}

// True if this is `before`, with perhaps more of it given to `source`.
pub spec fn Supply.follows(self, before: Supply, source: Source) -> Bool {
  @team == before.team
    and @family == before.family
    and @capacity == before.capacity
    and @fee == before.fee
    and @spare() <= before.spare()
    and if source is :own { @lent == before.lent } else { @kept == before.kept }
}

// Gives up `amount` of capacity, for which usage paid `payment`.
pub fn Supply.give(edit self, source: Source, amount: Nanos, payment: Nanos) {
  require amount <= @spare(), payment <= @fee_for(amount)
  claim @spare() == (old self).spare() - amount and @earned == old @earned + payment
  claim @follows(old self, source)

  match source {
    :own => @kept += amount
    :borrowed => @lent += amount
  }

  @earned += payment
}
