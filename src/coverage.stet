// The two sides of a discount within one hour: the usage that wants one, and the commitment that
// gives it. Only this module can change either, so their claims hold throughout the program.
import ./inputs { Percent }
import ./shares { Nanos, portion }

// 100%, in the billionths that a Percent counts.
pub const full_price = 100 * 1_000_000_000

pub type Kind = reservation | card | flat

// The kinds whose capacity has one measure, whatever usage it goes to: size units for a
// reservation, and dollars at list price for a flat commitment. What the fee of one with a card
// covers depends on the usage.
pub type MeasuredKind = Kind where it is not :card

// What a commitment of each kind covers: one family and region, those on a card, or any usage.
pub type Reach = family(Size) | card(Size) | anything

pub table Reach.kind(self) -> Kind {
  :family(_) => :reservation
  :card(_)   => :card
  :anything  => :flat
}

// Whether the commitment and the usage belong to the same team.
pub type Source = own | borrowed

// A way for capacity to get from commitments to usage. There are no others, so a reservation
// reaches only its own family, and what counts as a team's own comes only from that team.
pub type Route =
  | own_reservations(team: Size, family: Size)
  | own_card(team: Size, card: Size)
  | own_flat(team: Size)
  | lent_reservations(family: Size)
  | lent_card(card: Size)
  | lent_flat

// Returns the route from this team's commitments on a card, which is also the one to its usage.
pub fn card_route(team: Size, card: Size, source: Source) -> Route {
  if source is :own { :own_card(team, card) } else { :lent_card(card) }
}

// Usage that commitments have covered, at list price, and what the team pays for it instead.
pub data Covered { list_cost: Nanos = 0, paid: Nanos = 0 }

// What usage borrowed at one step, from the commitments with this reach. `amount` is the capacity
// that they gave for it.
pub data Loan { reach: Reach, amount: Nanos, covered: Covered }
  where covered.paid <= covered.list_cost

pub spec fn Covered.savings(self) -> Int { @list_cost - @paid }

// What usage took to get its discount: size units from reservations, dollars at list price from
// flat spend commitments, and draws on the fees of those with cards.
spec data Taken { units: Int = 0, dollars: Int = 0, draws: [Draw] = [] }

// Usage of this `list_cost` was covered at a card's `discount`, and `paid` came out of its fees.
pub spec data Draw { card: Int, discount: Percent, list_cost: Int, paid: Int }

// True if `paid` is `list_cost` less the discount, rounded up to a billionth.
pub spec fn is_price_of(paid: Int, list_cost: Int, discount: Percent) -> Bool {
  (paid - 1) * full_price < list_cost * (full_price - discount.units) <= paid * full_price
}

spec fn Taken.plus(self, more: Taken) -> Taken {
  Taken { units: @units + more.units, dollars: @dollars + more.dollars, draws: @draws + more.draws }
}

// All that one team ran of one machine family in one region. `family` stands for both.
pub type Demand {
  pub readonly team: Size,
  pub readonly family: Size,
  pub readonly units: Nanos,
  pub readonly list_cost: Nanos,
  pub readonly own: Covered = Covered {},
  pub readonly borrowed: Covered = Covered {},
  keeps_loans: Bool,  // Only a premium needs them, and with many cards they take time.
  pub readonly loans: List<Loan> = [],
  own_taken: ProofOnly<Taken> = proof_only(Taken {}),
  borrowed_taken: ProofOnly<Taken> = proof_only(Taken {}),
}
  claim @units > 0 and @list_cost > 0
  // No usage is discounted twice.
  claim @own.list_cost + @borrowed.list_cost <= @list_cost
  // A discount never costs more than the list price would.
  claim @own.paid <= @own.list_cost and @borrowed.paid <= @borrowed.list_cost
  // No discount comes from nowhere.
  claim is_backed(@own, @own_taken, @units, @list_cost)
  claim is_backed(@borrowed, @borrowed_taken, @units, @list_cost)
  // Usage on a card pays list price less its discount.
  claim are_priced(@own_taken.draws) and are_priced(@borrowed_taken.draws)
  // If it keeps its loans, they're all that it borrowed, and nothing that's its team's own.
  claim @loans.sum(loan => loan.covered.list_cost)
    == if @keeps_loans { @borrowed.list_cost } else { 0 }
  claim @loans.sum(loan => loan.covered.savings())
    == if @keeps_loans { @borrowed.savings() } else { 0 }

spec fn are_priced(draws: [Draw]) -> Bool {
  every draw in draws {
    draw.paid > 0 and is_price_of(draw.paid, draw.list_cost, draw.discount)
  }
}

// True if `covered` is the dollars that were taken or drawn for, and at most what the units that
// were taken are worth, to usage with these `units` and this `list_cost`.
spec fn is_backed(covered: Covered, taken: Taken, units: Int, list_cost: Int) -> Bool {
  dollars = taken.dollars + taken.draws.sum(draw => draw.list_cost)
  0 <= taken.dollars <= dollars <= covered.list_cost
    and taken.units >= 0
    and (covered.list_cost - dollars) * units <= taken.units * list_cost
}

// Returns how much it took from commitments of this kind and source, in their own measure.
pub spec fn Demand.taken(self, kind: MeasuredKind, source: Source) -> Int {
  taken: Taken = if source is :own { @own_taken } else { @borrowed_taken }
  if kind is :reservation { taken.units } else { taken.dollars }
}

pub spec fn Demand.draws(self, source: Source) -> [Draw] {
  if source is :own { @own_taken.draws } else { @borrowed_taken.draws }
}

// Returns how much it took from the fees of the commitments on this card.
spec fn Demand.drawn(self, card: Size, source: Source) -> Int {
  @draws(source).sum(draw => if draw.card == card { draw.paid } else { 0 })
}

pub spec fn Demand.route(self, kind: MeasuredKind, source: Source) -> Route {
  match source {
    :own => if kind is :reservation { :own_reservations(@team, @family) } else { :own_flat(@team) }
    :borrowed => if kind is :reservation { :lent_reservations(@family) } else { :lent_flat }
  }
}

pub spec fn Demand.taken_by(self, route: Route) -> Int {
  match route {
    :own_reservations(team, family) => if @team == team and @family == family {
      @taken(:reservation, :own)
    } else {
      0
    }
    :own_card(team, card) => if @team == team { @drawn(card, :own) } else { 0 }
    :own_flat(team) => if @team == team { @taken(:flat, :own) } else { 0 }
    :lent_reservations(family) => if @family == family {
      @taken(:reservation, :borrowed)
    } else {
      0
    }
    :lent_card(card) => @drawn(card, :borrowed)
    :lent_flat => @taken(:flat, :borrowed)
  }
}

pub spec fn Demand.is_untouched(self) -> Bool {
  @uncovered() == @list_cost and @own_taken == Taken {} and @borrowed_taken == Taken {}
}

pub fn Demand.new(
  team: Size,
  family: Size,
  units: Nanos,
  list_cost: Nanos,
  keeps_loans: Bool = false,
) -> Demand {
  require units > 0, list_cost > 0

  Demand { team, family, units, list_cost, keeps_loans }
}

// Returns the list cost of the part that has no discount.
pub fn Demand.uncovered(self) -> Nanos { @list_cost - @own.list_cost - @borrowed.list_cost }

pub fn Demand.paid(self) -> Nanos { @own.paid + @borrowed.paid }

// Returns how much of a commitment of this kind it would take to cover the rest.
pub fn Demand.wanted(self, kind: MeasuredKind) -> Nanos {
  claim (result == 0) == (@uncovered() == 0)

  // It asks for no more than that, so no capacity is used up for nothing.
  claim if kind is :flat {
    result == @uncovered()
  } else {
    (result - 1) * @list_cost < @units * @uncovered()
  }

  if kind is :flat { return @uncovered() }
  @units.mul_div(@uncovered(), @list_cost, :ceiling) else panic("a part fits")
}

// Returns the list cost of the usage that `amount` of a commitment would cover.
pub fn Demand.worth(self, kind: MeasuredKind, amount: Nanos) -> Nanos {
  require amount <= @wanted(kind)
  claim result <= @uncovered()
  claim if amount == @wanted(kind) { result == @uncovered() }
  claim if kind is :flat { result == amount } else { result * @units <= amount * @list_cost } by {
    if kind is :reservation and amount > 0 {
      at_most_pro_rata(result, amount, @uncovered(), @wanted(kind), @units, @list_cost)
    }
  }

  // Part of what's wanted covers that part of the usage, less at most a billionth of a dollar.
  claim amount == 0 or @uncovered() * amount < (result + 1) * @wanted(kind)

  if amount == 0 { 0 } else { portion(@uncovered(), amount, @wanted(kind)) }
}

// Rounding what's wanted up, and what it's worth down, can't make a unit worth more than its share.
proof fn at_most_pro_rata(
  worth: Int,
  amount: Int,
  uncovered: Int,
  wanted: Int,
  units: Int,
  list_cost: Int,
) {
  require worth >= 0, uncovered > 0, list_cost > 0
  require worth * wanted <= uncovered * amount, units * uncovered <= wanted * list_cost
  claim worth * units <= amount * list_cost
}

// True if this is `before`, with perhaps more of it covered by commitments of this kind and source.
pub spec fn Demand.follows(self, before: Demand, kind: Kind, source: Source) -> Bool {
  @team == before.team
    and @family == before.family
    and @units == before.units
    and @list_cost == before.list_cost
    and @uncovered() <= before.uncovered()
    and (if source is :own { @borrowed == before.borrowed } else { @own == before.own })
    and (every other_source: Source {
      @draws(other_source) == before.draws(other_source)
        or (kind is :card and other_source == source and before.uncovered() > 0)
    })
    and every other_kind: MeasuredKind {
      every other_source: Source {
        @taken(other_kind, other_source) == before.taken(other_kind, other_source)
          or (other_kind == kind and other_source == source and before.uncovered() > 0)
      }
    }
}

// Covers usage with `amount` of a commitment, for which the team pays `payment`.
pub fn Demand.cover(edit self, kind: MeasuredKind, source: Source, amount: Nanos, payment: Nanos) {
  require amount <= @wanted(kind), payment <= @worth(kind, amount)
  claim @paid() == (old self).paid() + payment
  claim @uncovered() == (old self).uncovered() - (old self).worth(kind, amount)
  claim every route: Route {
    @taken_by(route)
      == (old self).taken_by(route) + if route == @route(kind, source) { amount } else { 0 }
  }

  claim @follows(old self, kind, source) and @wanted(kind) <= (old self).wanted(kind)

  if amount == 0 { return }
  reach: Reach = if kind is :reservation { :family(@family) } else { :anything }
  covered = Covered { list_cost: @worth(kind, amount), paid: payment }
  spec taken = if kind is :reservation {
    Taken { units: amount }
  } else {
    Taken { dollars: amount }
  }

  @record(source, reach, amount, covered, proof_only(taken))
}

// Returns what it would pay to cover the rest at a card's discount.
pub fn Demand.price_at(self, discount: Percent) -> Nanos {
  claim is_price_of(result, @uncovered(), discount)
  claim (result == 0) == (@uncovered() == 0)

  @uncovered().mul_div(full_price - discount.units, full_price, :ceiling) else panic("a part fits")
}

// Covers as much as `payment` buys at a card's discount.
pub fn Demand.draw(edit self, source: Source, card: Size, discount: Percent, payment: Nanos) {
  require payment <= @price_at(discount)
  claim @paid() == (old self).paid() + payment
  claim if payment == (old self).price_at(discount) { @uncovered() == 0 }
  claim every route: Route {
    @taken_by(route)
      == (old self).taken_by(route)
        + if route == card_route(@team, card, source) { payment } else { 0 }
  }

  claim @follows(old self, :card, source) and @price_at(discount) <= (old self).price_at(discount)
  claim every draw in @draws(source) {
    (old self).draws(source).has(draw)
      or (payment > 0 and draw.card == card and draw.discount == discount)
  }

  if payment == 0 { return }
  list_cost = if payment == @price_at(discount) {
    @uncovered()
  } else {
    payment.mul_div(full_price, full_price - discount.units, :floor) else panic("a part fits")
  }

  spec taken = Taken { draws: [Draw { card, discount, list_cost, paid: payment }] }
  @record(source, :card(card), payment, Covered { list_cost, paid: payment }, proof_only(taken))
}

// Records that the commitments with this reach gave `amount`, and `covered` more of the usage.
fn Demand.record(
  edit self,
  source: Source,
  reach: Reach,
  amount: Nanos,
  covered: Covered,
  taken: ProofOnly<Taken>,
) {
  proved require covered.paid <= covered.list_cost <= @uncovered()
  proved require is_backed(covered, taken, @units, @list_cost), are_priced(taken.draws)

  edit total = if source is :own { @own } else { @borrowed }
  total.list_cost += covered.list_cost
  total.paid += covered.paid

  if @keeps_loans and source is :borrowed { @loans.push(Loan { reach, amount, covered }) }

  match source {
    :own => @own_taken = proof_only(@own_taken.plus(taken))
    :borrowed => @borrowed_taken = proof_only(@borrowed_taken.plus(taken))
  }
}

// One hour of one commitment. The capacity of one with a card is its fee.
pub type Supply {
  pub readonly team: Size,
  pub readonly reach: Reach,
  pub readonly capacity: Nanos,
  pub readonly fee: Nanos,
  pub readonly kept: Nanos = 0,    // The capacity that its own team used.
  pub readonly lent: Nanos = 0,    // The capacity that other teams used.
  pub readonly earned: Nanos = 0,  // The part of the fee that usage paid for. The rest is waste.
}
  claim @capacity > 0
  // It never gives more than the hour's capacity.
  claim @kept + @lent <= @capacity
  // Usage never pays for capacity that sat idle.
  claim @earned * @capacity <= @fee * (@kept + @lent) and @earned <= @fee

pub fn Supply.new(team: Size, reach: Reach, capacity: Nanos, fee: Nanos) -> Supply {
  require capacity > 0

  Supply { team, reach, capacity, fee }
}

// Returns the family that it's tied to, if it's a reservation.
pub fn Supply.family(self) -> Size? {
  if @reach is :family(family) { family } else { none }
}

pub fn Supply.spare(self) -> Nanos { @capacity - @kept - @lent }

pub spec fn Supply.route(self, source: Source) -> Route {
  match (@reach, source) {
    (:family(family), :own) => :own_reservations(@team, family)
    (:card(card), :own) => :own_card(@team, card)
    (:anything, :own) => :own_flat(@team)
    (:family(family), :borrowed) => :lent_reservations(family)
    (:card(card), :borrowed) => :lent_card(card)
    (:anything, :borrowed) => :lent_flat
  }
}

pub spec fn Supply.given_by(self, route: Route) -> Int {
  if route == @route(:own) { @kept } else if route == @route(:borrowed) { @lent } else { 0 }
}

// Returns the part of the fee that goes with the next `amount` of capacity.
pub fn Supply.fee_for(self, amount: Nanos) -> Nanos {
  require amount <= @spare()

  // Rounding the running total makes the parts of a fully used commitment add up to its fee.
  used = @kept + @lent
  portion(@fee, used + amount, @capacity) - portion(@fee, used, @capacity)
}

pub spec fn Supply.is_lent_for_a_fee(self) -> Bool { @lent > 0 and @fee > 0 }

// Returns the part of the fee that goes with what it lent, which came after all that it kept.
pub fn Supply.lent_fee(self) -> Nanos {
  portion(@fee, @kept + @lent, @capacity) - portion(@fee, @kept, @capacity)
}

// True if this is `before`, with perhaps more of it given to `source`.
pub spec fn Supply.follows(self, before: Supply, source: Source) -> Bool {
  @team == before.team
    and @reach == before.reach
    and @capacity == before.capacity
    and @fee == before.fee
    and @spare() <= before.spare()
    and if source is :own { @lent == before.lent } else { @kept == before.kept }
}

// Gives up `amount` of capacity, for which usage paid `payment`.
pub fn Supply.give(edit self, source: Source, amount: Nanos, payment: Nanos) {
  require amount <= @spare(), payment <= @fee_for(amount)
  claim @spare() == (old self).spare() - amount and @earned == old @earned + payment
  claim @follows(old self, source)
  claim every route: Route {
    @given_by(route)
      == (old self).given_by(route) + if route == @route(source) { amount } else { 0 }
  }

  match source {
    :own => @kept += amount
    :borrowed => @lent += amount
  }

  @earned += payment
}
