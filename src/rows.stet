// The columns of the CSV files, and the library's inputs that their rows stand for.
import csv
import ./calendar { Hour, Period }
import ./inputs {
  Amount, Benefit, CardCommitment, Commitment, Count, Machine, Name, Percent, Positive, Price,
  Purchase, Rate, Usage,
}

pub data PriceRow { region: Name, family: Name, size: Name, units: Positive, hourly_price: Amount }

pub data RateRow { rate_card: Name, region: Name, family: Name, discount_percent: Percent }

pub data UsageRow {
  hour: Hour,
  team: Name,
  region: Name,
  family: Name,
  size: Name,
  quantity: Amount,
}

// The words that the `kind` column allows. A `spend` is flat or has a card, as its other cells say.
pub type KindCell = reservation | spend

pub data CommitmentRow {
  id: Name,
  team: Name,
  kind: KindCell,
  start: Hour,
  end: Hour,
  hourly_fee: Amount,
  region: Name?,
  family: Name?,
  size: Name?,
  count: Count?,
  discount_percent: Percent?,
  rate_card: Name?,
}

pub PriceRow is csv.Csv
pub RateRow is csv.Csv
pub UsageRow is csv.Csv
pub CommitmentRow is csv.Csv

// A cell that doesn't belong to the row's kind is refused. Ignoring one could give a discount to
// usage that the analyst meant to leave out.
pub table Mistake | message: Str {
  empty_term      | "end must be after start"
  bad_reservation | "a reservation needs a region, family, size and count, and no discount_percent or rate_card"
  bad_spend       | "a spend commitment needs either a discount_percent or a rate_card, and no region, family, size or count"
}

pub Mistake is Shown {
  fn text(self) -> Text { @message }
}

pub fn PriceRow.price(self) -> Price {
  machine = Machine { region: @region, family: @family, size: @size }
  Price { machine, units: @units, hourly_price: @hourly_price }
}

pub fn RateRow.rate(self) -> Rate {
  Rate { card: @rate_card, region: @region, family: @family, discount: @discount_percent }
}

pub fn UsageRow.usage(self) -> Usage {
  machine = Machine { region: @region, family: @family, size: @size }
  Usage { hour: @hour, team: @team, machine, quantity: @quantity }
}

pub fn CommitmentRow.purchase(self) -> Purchase fails Mistake {
  term = Period.of(@start, @end) else fail :empty_term
  benefit: Benefit = match (@kind, @region, @family, @size, @count, @discount_percent, @rate_card) {
    (:reservation, some(region), some(family), some(size), some(count), none, none) => {
      :reservation(Machine { region, family, size }, count)
    }
    (:spend, none, none, none, none, some(discount), none) => :spend(discount)
    (:spend, none, none, none, none, none, some(card)) => {
      return :on_card(CardCommitment { id: @id, team: @team, term, hourly_fee: @hourly_fee, card })
    }
    (:reservation, _, _, _, _, _, _) => fail :bad_reservation
    (:spend, _, _, _, _, _, _) => fail :bad_spend
  }

  :plain(Commitment { id: @id, team: @team, term, hourly_fee: @hourly_fee, benefit })
}
