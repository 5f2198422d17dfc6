// The two sides of a discount within one hour: the usage that wants one, and the commitment that
// gives it. Only this module can change either, so their claims hold throughout the program.
import ./shares { Nanos, portion }

// A reservation is measured in size units, and a spend commitment in dollars at list price.
pub type Kind = reservation | spend

// Whether the commitment and the usage belong to the same team.
pub type Source = own | borrowed

// A way for capacity to get from commitments to usage. There are no others, so a reservation
// reaches only its own family, and what counts as a team's own comes only from that team.
pub type Route =
  | own_reservations(team: Size, family: Size)
  | own_spend(team: Size)
  | lent_reservations(family: Size)
  | lent_spend

// Usage that commitments have covered, at list price, and what the team pays for it instead.
pub data Covered { list_cost: Nanos = 0, paid: Nanos = 0 }

// What usage took to get its discount: size units from reservations, and dollars at list price from
// spend commitments.
spec data Taken { units: Int = 0, dollars: Int = 0 }

spec fn Taken.plus(self, kind: Kind, amount: Int) -> Taken {
  match kind {
    :reservation => Taken { ..self, units: @units + amount }
    :spend => Taken { ..self, dollars: @dollars + amount }
  }
}

// All that one team ran of one machine family in one region. `family` stands for both.
pub type Demand {
  pub readonly team: Size,
  pub readonly family: Size,
  pub readonly units: Nanos,
  pub readonly list_cost: Nanos,
  pub readonly own: Covered = Covered {},
  pub readonly borrowed: Covered = Covered {},
  own_taken: ProofOnly<Taken> = proof_only(Taken {}),
  borrowed_taken: ProofOnly<Taken> = proof_only(Taken {}),
}
  claim @units > 0 and @list_cost > 0
  // No usage is discounted twice.
  claim @own.list_cost + @borrowed.list_cost <= @list_cost
  // A discount never costs more than the list price would.
  claim @own.paid <= @own.list_cost and @borrowed.paid <= @borrowed.list_cost
  // No discount comes from nowhere.
  claim is_backed(@own, @own_taken, @units, @list_cost)
  claim is_backed(@borrowed, @borrowed_taken, @units, @list_cost)

// True if `covered` is the dollars that were taken, and at most what the units that were taken are
// worth, to usage with these `units` and this `list_cost`.
spec fn is_backed(covered: Covered, taken: Taken, units: Int, list_cost: Int) -> Bool {
  0 <= taken.dollars <= covered.list_cost
    and taken.units >= 0
    and (covered.list_cost - taken.dollars) * units <= taken.units * list_cost
}

// Returns how much it took from commitments of this kind and source, in their own measure.
pub spec fn Demand.taken(self, kind: Kind, source: Source) -> Int {
  taken: Taken = if source is :own { @own_taken } else { @borrowed_taken }
  if kind is :reservation { taken.units } else { taken.dollars }
}

pub spec fn Demand.route(self, kind: Kind, source: Source) -> Route {
  match (kind, source) {
    (:reservation, :own) => :own_reservations(@team, @family)
    (:spend, :own) => :own_spend(@team)
    (:reservation, :borrowed) => :lent_reservations(@family)
    (:spend, :borrowed) => :lent_spend
  }
}

pub spec fn Demand.taken_by(self, route: Route) -> Int {
  match route {
    :own_reservations(team, family) => if @team == team and @family == family {
      @taken(:reservation, :own)
    } else {
      0
    }
    :own_spend(team) => if @team == team { @taken(:spend, :own) } else { 0 }
    :lent_reservations(family) => if @family == family {
      @taken(:reservation, :borrowed)
    } else {
      0
    }
    :lent_spend => @taken(:spend, :borrowed)
  }
}

pub spec fn Demand.is_untouched(self) -> Bool {
  @uncovered() == @list_cost and @own_taken == Taken {} and @borrowed_taken == Taken {}
}

pub fn Demand.new(team: Size, family: Size, units: Nanos, list_cost: Nanos) -> Demand {
  require units > 0, list_cost > 0

  Demand { team, family, units, list_cost }
}

// Returns the list cost of the part that has no discount.
pub fn Demand.uncovered(self) -> Nanos { @list_cost - @own.list_cost - @borrowed.list_cost }

pub fn Demand.paid(self) -> Nanos { @own.paid + @borrowed.paid }

// Returns how much of a commitment of this kind it would take to cover the rest.
pub fn Demand.wanted(self, kind: Kind) -> Nanos {
  claim (result == 0) == (@uncovered() == 0)

  // It asks for no more than that, so no capacity is used up for nothing.
  claim match kind {
    :reservation => (result - 1) * @list_cost < @units * @uncovered()
    :spend => result == @uncovered()
  }

  match kind {
    :reservation => @units.mul_div(@uncovered(), @list_cost, :ceiling) else panic("a part fits")
    :spend => @uncovered()
  }
}

// Returns the list cost of the usage that `amount` of a commitment would cover.
pub fn Demand.worth(self, kind: Kind, amount: Nanos) -> Nanos {
  require amount <= @wanted(kind)
  claim result <= @uncovered()
  claim if amount == @wanted(kind) { result == @uncovered() }
  claim if kind is :spend { result == amount } else { result * @units <= amount * @list_cost } by {
    if kind is :reservation and amount > 0 {
      at_most_pro_rata(result, amount, @uncovered(), @wanted(kind), @units, @list_cost)
    }
  }

  // Part of what's wanted covers that part of the usage, less at most a billionth of a dollar.
  claim amount == 0 or @uncovered() * amount < (result + 1) * @wanted(kind)

  if amount == 0 { 0 } else { portion(@uncovered(), amount, @wanted(kind)) }
}

// Rounding what's wanted up, and what it's worth down, can't make a unit worth more than its share.
proof fn at_most_pro_rata(
  worth: Int,
  amount: Int,
  uncovered: Int,
  wanted: Int,
  units: Int,
  list_cost: Int,
) {
  require worth >= 0, uncovered > 0, list_cost > 0
  require worth * wanted <= uncovered * amount, units * uncovered <= wanted * list_cost
  claim worth * units <= amount * list_cost
}

// True if this is `before`, with perhaps more of it covered by commitments of this kind and source.
pub spec fn Demand.follows(self, before: Demand, kind: Kind, source: Source) -> Bool {
  @team == before.team
    and @family == before.family
    and @units == before.units
    and @list_cost == before.list_cost
    and @uncovered() <= before.uncovered()
    and (if source is :own { @borrowed == before.borrowed } else { @own == before.own })
    and every other_kind: Kind {
      every other_source: Source {
        @taken(other_kind, other_source) == before.taken(other_kind, other_source)
          or (other_kind == kind and other_source == source and before.uncovered() > 0)
      }
    }
}

// Covers usage with `amount` of a commitment, for which the team pays `payment`.
pub fn Demand.cover(edit self, kind: Kind, source: Source, amount: Nanos, payment: Nanos) {
  require amount <= @wanted(kind), payment <= @worth(kind, amount)
  claim @paid() == (old self).paid() + payment
  claim @uncovered() == (old self).uncovered() - (old self).worth(kind, amount)
  claim every route: Route {
    @taken_by(route)
      == (old self).taken_by(route) + if route == @route(kind, source) { amount } else { 0 }
  }

  claim @follows(old self, kind, source) and @wanted(kind) <= (old self).wanted(kind)

  list_cost = @worth(kind, amount)
  edit covered = if source is :own { @own } else { @borrowed }
  covered.list_cost += list_cost
  covered.paid += payment

  match source {
    :own => @own_taken = proof_only(@own_taken.plus(kind, amount))
    :borrowed => @borrowed_taken = proof_only(@borrowed_taken.plus(kind, amount))
  }
}

// One hour of one commitment. A reservation has a `family`, and a spend commitment has none.
pub type Supply {
  pub readonly team: Size,
  pub readonly family: Size?,
  pub readonly capacity: Nanos,
  pub readonly fee: Nanos,
  pub readonly kept: Nanos = 0,    // The capacity that its own team used.
  pub readonly lent: Nanos = 0,    // The capacity that other teams used.
  pub readonly earned: Nanos = 0,  // The part of the fee that usage paid for. The rest is waste.
}
  claim @capacity > 0
  // It never gives more than the hour's capacity.
  claim @kept + @lent <= @capacity
  // Usage never pays for capacity that sat idle.
  claim @earned * @capacity <= @fee * (@kept + @lent) and @earned <= @fee

pub fn Supply.new(team: Size, family: Size?, capacity: Nanos, fee: Nanos) -> Supply {
  require capacity > 0

  Supply { team, family, capacity, fee }
}

pub fn Supply.kind(self) -> Kind {
  if @family is none { :spend } else { :reservation }
}

pub fn Supply.spare(self) -> Nanos { @capacity - @kept - @lent }

pub spec fn Supply.route(self, source: Source) -> Route {
  match (@family, source) {
    (some(family), :own) => :own_reservations(@team, family)
    (none, :own) => :own_spend(@team)
    (some(family), :borrowed) => :lent_reservations(family)
    (none, :borrowed) => :lent_spend
  }
}

pub spec fn Supply.given_by(self, route: Route) -> Int {
  if route == @route(:own) { @kept } else if route == @route(:borrowed) { @lent } else { 0 }
}

// Returns the part of the fee that goes with the next `amount` of capacity.
pub fn Supply.fee_for(self, amount: Nanos) -> Nanos {
  require amount <= @spare()

  // Rounding the running total makes the parts of a fully used commitment add up to its fee.
  used = @kept + @lent
  portion(@fee, used + amount, @capacity) - portion(@fee, used, @capacity)
}

// True if this is `before`, with perhaps more of it given to `source`.
pub spec fn Supply.follows(self, before: Supply, source: Source) -> Bool {
  @team == before.team
    and @family == before.family
    and @capacity == before.capacity
    and @fee == before.fee
    and @spare() <= before.spare()
    and if source is :own { @lent == before.lent } else { @kept == before.kept }
}

// Gives up `amount` of capacity, for which usage paid `payment`.
pub fn Supply.give(edit self, source: Source, amount: Nanos, payment: Nanos) {
  require amount <= @spare(), payment <= @fee_for(amount)
  claim @spare() == (old self).spare() - amount and @earned == old @earned + payment
  claim @follows(old self, source)
  claim every route: Route {
    @given_by(route)
      == (old self).given_by(route) + if route == @route(source) { amount } else { 0 }
  }

  match source {
    :own => @kept += amount
    :borrowed => @lent += amount
  }

  @earned += payment
}
