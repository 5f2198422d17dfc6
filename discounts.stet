// Applies a company's prepaid computing commitments to its teams' hourly usage. This is what other
// projects import: fill a PriceList and any RateCards, make a Ledger, add to it, and ask for its
// statement.
pub module

import ./src/calendar
import ./src/cards
import ./src/cents
import ./src/inputs
import ./src/ledger
import ./src/prices
import ./src/statements

pub type PriceList = prices.PriceList
pub type RateCards = cards.RateCards
pub type Ledger = ledger.Ledger

// What goes in, and why it may be refused.
pub type Price = inputs.Price
pub type Rate = inputs.Rate
pub type Usage = inputs.Usage
pub type Commitment = inputs.Commitment
pub type CardCommitment = inputs.CardCommitment
pub type Benefit = inputs.Benefit
pub type Machine = inputs.Machine
pub type Hour = calendar.Hour
pub type Period = calendar.Period
pub type Problem = inputs.Problem
pub type CardProblem = inputs.CardProblem

// What comes out.
pub type Statement = statements.Statement
pub type TeamCharge = statements.TeamCharge
pub type Charge = statements.Charge
pub type PremiumStatement = statements.PremiumStatement
pub type PremiumCharge = statements.PremiumCharge

// The types of their fields.
pub type Name = inputs.Name
pub type Number = inputs.Number
pub type Amount = inputs.Amount
pub type Positive = inputs.Positive
pub type Percent = inputs.Percent
pub type Premium = inputs.Premium
pub type Count = inputs.Count
pub type HourNumber = calendar.HourNumber
pub type Usd = cents.Usd
