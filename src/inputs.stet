// What an analyst supplies, and why some of it may be refused.
import ./calendar { Hour, Period }

// Names are compared exactly.
pub type Name = Text where not it.is_empty(), "can't be blank"

pub type Number = Decimal(9)
pub type Amount = Number where it >= 0, "can't be negative"
pub type Positive = Number where it > 0, "must be more than 0"
pub type Percent = Number where 0 <= it < 100, "must be at least 0 and less than 100"
pub type Premium = Number where 0 <= it <= 100, "must be from 0 to 100"  // A percentage.
pub type Count = Int where it >= 1, "must be at least 1"

pub data Machine { region: Name, family: Name, size: Name }

// `units` compares the sizes of a family: a machine of 8 units is worth two of 4.
pub data Price { machine: Machine, units: Positive, hourly_price: Amount }

// `quantity` is how many machines ran for the hour, so one that ran for half of it is 0.5.
pub data Usage { hour: Hour, team: Name, machine: Machine, quantity: Amount }

// `team` pays `hourly_fee` for every hour of `term`, used or not.
pub data Commitment { id: Name, team: Name, term: Period, hourly_fee: Amount, benefit: Benefit }

pub type Benefit =
  | reservation(machine: Machine, count: Count)  // Any sizes of that family, in that region.
  | spend(discount: Percent)                     // Any usage, at this much below list price.

// A spend commitment that covers just the families and regions on its rate card, each at that row's
// discount. It isn't a Benefit, since a program that matches on all of those has to keep compiling.
pub data CardCommitment { id: Name, team: Name, term: Period, hourly_fee: Amount, card: Name }

// A commitment of either sort.
pub type Purchase = plain(Commitment) | on_card(CardCommitment)

// One row of a rate card, for every size of a family. The rows with one `card` make that card.
pub data Rate { card: Name, region: Name, family: Name, discount: Percent }

pub type Problem =
  | no_price(Machine)
  | repeated_price(Machine)
  | repeated_commitment(id: Text)
  | outside_period
  | too_large

// Why a rate, or a commitment with a card, may be refused. Programs that use the library may match
// on every case of Problem, and would stop compiling if it gained one, so these have their own
// type.
pub type CardProblem = repeated_rate(Rate) | no_card(name: Text)

pub Machine is Shown {
  fn text(self) -> Text { "{@family} {@size} in {@region}" }
}

pub Problem is Shown {
  fn text(self) -> Text {
    match self {
      :no_price(machine) => "there's no price for {machine}"
      :repeated_price(machine) => "{machine} already has a price"
      :repeated_commitment(id) => "there's already a commitment called {id}"
      :outside_period => "the hour is outside the billing period"
      :too_large => "this takes a total past 9.2 billion, which is too large to count exactly"
    }
  }
}

pub CardProblem is Shown {
  fn text(self) -> Text {
    match self {
      :repeated_rate(rate) => "{rate.card} already has a rate for {rate.family} in {rate.region}"
      :no_card(name) => "there's no rate card called {name}"
    }
  }
}
