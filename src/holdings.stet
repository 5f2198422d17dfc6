// Commitments as the ledger holds them, with numbers for their names and what they can cover.
import ./calendar { Period }
import ./cards { RateCards }
import ./coverage { Reach }
import ./inputs { Amount, CardProblem, Number, Percent, Problem, Purchase }
import ./prices { PriceList }
import ./shares { Nanos }
import ./size_limit

// A commitment that's in force for some of the period. `fees` is its cost for all of that time.
pub data Holding {
  id: Text,
  team: Size,
  term: Period,
  reach: Reach,
  capacity: Nanos,
  hourly_fee: Nanos,
  fees: Nanos,
}

// What a commitment may cover, and how much it has to give in an hour. One with a card gives its
// fee, which covers more than itself, so the size limit counts `most_covered` instead.
pub data Allowance { reach: Reach, capacity: Nanos, most_covered: Nanos }

pub fn Allowance.of(purchase: Purchase, prices: PriceList, cards: RateCards) -> Allowance
    fails Problem | CardProblem {
  claim if succeeds {
    is_benefit_of(purchase, prices, cards, result.reach, result.capacity)
  }

  match purchase {
    :plain(commitment) => match commitment.benefit {
      :reservation(machine, count) => {
        one = prices.load(machine, 1)
        units = size_limit.product(one.units, count)
        Allowance { reach: :family(one.family), capacity: units, most_covered: units }
      }
      :spend(discount) => {
        list_cost = covered_by(commitment.hourly_fee, discount)
        Allowance { reach: :anything, capacity: list_cost, most_covered: list_cost }
      }
    }
    :on_card(commitment) => {
      number = cards.find(commitment.card) else fail CardProblem.no_card(commitment.card)
      most_covered = covered_by(commitment.hourly_fee, cards.deepest_discount(number))
      Allowance { reach: :card(number), capacity: commitment.hourly_fee.units, most_covered }
    }
  }
}

// Returns the list cost that a fee pays for at this discount.
fn covered_by(fee: Amount, discount: Percent) -> Nanos fails Problem {
  whole: Number = 100
  fee.units.mul_div(whole.units, (whole - discount).units, :floor) else fail :too_large
}

// A reservation covers `count` machines' units in their family. A flat commitment covers any
// family, up to the list cost that its fee would pay for at the discount. One with a card has its
// fee to give on that card.
pub spec fn is_benefit_of(
  purchase: Purchase,
  prices: PriceList,
  cards: RateCards,
  reach: Reach,
  capacity: Int,
) -> Bool {
  match purchase {
    :plain(commitment) => match commitment.benefit {
      :reservation(machine, count) => {
        prices.units_of(machine) is some(units)
          and reach is :family(family)
          and family == prices.family_of(machine)
          and capacity == units * count
      }
      :spend(discount) => {
        whole = 100 * 1_000_000_000
        reach is :anything
          and capacity == commitment.hourly_fee.units * whole / (whole - discount.units)
      }
    }
    :on_card(commitment) => {
      reach is :card(number)
        and cards.find(commitment.card) == number
        and capacity == commitment.hourly_fee.units
    }
  }
}
