#!/bin/sh
# Adds the library to a new project, as its user would, and runs the example there.
set -eu

library=$(cd "$(dirname "$0")/.." && pwd)
folder=$(mktemp -d)
trap 'rm -rf "$folder"' EXIT

cd "$folder"
stet new user tool empty
cd user
stet add "$library" acme/discounts
sed 's#^import /discounts#import acme/discounts#' "$library/example/library.stet" > src/main.stet
stet run src/main.stet > out

diff - out <<'EXPECTED'
ads owes 1.60, and saved 0.40 by borrowing
web owes 0.60, and saved 0.00 by borrowing
EXPECTED

# Cards and premiums work from there too, and a program that knows only the older cases and fields
# still compiles.
cat > src/main.stet <<'STET'
import acme/discounts {
  Benefit, CardCommitment, CardProblem, Charge, Hour, Ledger, Machine, Period, PremiumStatement,
  Price, PriceList, Problem, Rate, RateCards, Statement, TeamCharge, Usage,
}

fn kind(benefit: Benefit) -> Str {
  match benefit {
    :reservation(_, _) => "reservation"
    :spend(_) => "spend"
  }
}

fn is_repeat(problem: Problem) -> Bool {
  match problem {
    :repeated_price(_) | :repeated_commitment(_) => true
    :no_price(_) | :outside_period | :too_large => false
  }
}

fn first_cost(statement: Statement) -> Text {
  Statement { teams, bill } = statement
  TeamCharge { team, charge } = teams[0]
  Charge { list_cost: _, on_demand: _, own: _, borrowed: _, wasted: _, cost, borrowed_savings: _ } =
    charge
  "{team} owes {cost} of {bill}"
}

fn show(statement: PremiumStatement) {
  for row in statement.teams {
    Console.print("{row.team} owes {row.charge.cost}, and earned {row.premium_earned}")
  }
}

fn main() {
  Console.print("{kind(:spend(25))} {is_repeat(:too_large)}")

  term = Period { start: Hour { number: 0 }, end: Hour { number: 1 } }
  large = Machine { region: "west", family: "m5", size: "large" }
  var prices = PriceList.new(), cards = RateCards.new()
  prices.add(Price { machine: large, units: 4, hourly_price: 1 })
  cards.add(Rate { card: "wide", region: "west", family: "m5", discount: 20 })

  var ledger = Ledger.new(term, prices, cards)
  for card in ["wide", "other"] {
    commitment = CardCommitment { id: card, team: "web", term, hourly_fee: 3, card }
    ledger.add_card_commitment(commitment) catch CardProblem(e) { Console.print("{e}") }
  }

  ledger.add_usage(Usage { hour: term.start, team: "web", machine: large, quantity: 5 })
  Console.print("{ledger.statement().bill}")

  var lent = Ledger.new(term, prices, cards)
  lent.add_card_commitment(CardCommitment { id: "a", team: "web", term, hourly_fee: 3, card: "wide" })
  lent.add_usage(Usage { hour: term.start, team: "ads", machine: large, quantity: 5 })
  Console.print(first_cost(lent.statement()))
  show(lent.statement_with_premium(20))
}
STET
stet run src/main.stet > out

diff - out <<'EXPECTED'
spend false
there's no rate card called other
4.25
ads owes 4.25 of 4.25
ads owes 4.85, and earned 0.00
web owes -0.60, and earned 0.60
EXPECTED
