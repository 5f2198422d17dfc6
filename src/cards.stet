// Rate cards, which give a spend commitment a discount for each family and region that it covers.
import ./inputs { CardProblem, Percent, Rate }
import ./numbering { Numbering }
import ./prices { PriceList }

// `rows` has each card's discounts by region and family, at the number of its name.
pub type RateCards {
  names: Numbering<Text> = Numbering.new(),
  rows: List<Map<(Text, Text), Percent>> = [],
}
  claim @rows.size == @names.size()

// A card as an hour uses it.
pub data Card {
  row_count: Size,                // How many rows it has, with or without a price.
  rank: Size,                     // The place of its name in byte order, so capitals come first.
  discounts: Map<Size, Percent>,  // By the rank of the family and region.
}

pub fn RateCards.new() -> RateCards { RateCards {} }

// Returns what a card's row for this region and family says, if it has one.
pub spec fn RateCards.discount(self, card: Text, family: (Text, Text)) -> Percent? {
  @rows[try @names.find(card)].get(family)
}

// A row that's refused leaves the cards as they were.
pub fn RateCards.add(edit self, rate: Rate) fails CardProblem {
  claim fails == ((old self).discount(rate.card, (rate.region, rate.family)) is not none)
  claim if fails { identical(self, old self) }
  claim if succeeds {
    every card: Text {
      every family: (Text, Text) {
        @discount(card, family)
          == if card == rate.card and family == (rate.region, rate.family) {
            some(rate.discount)
          } else {
            (old self).discount(card, family)
          }
      }
    }
  }

  family = (rate.region, rate.family)
  if @find(rate.card) is some(known) and @rows[known].has(family) { fail :repeated_rate(rate) }

  number = @names.number(rate.card)
  if number == @rows.size { @rows.push(Map()) }
  @rows[number][family] = rate.discount
}

// Returns the number of the card with this name, if there is one.
internal fn RateCards.find(self, name: Text) -> Size? { @names.find(name) }

internal fn RateCards.deepest_discount(self, number: Size) -> Percent {
  claim every _, discount in @rows[number] { discount <= result }

  @rows[number].values().max() else panic("a card begins with its first row")
}

// Returns the names of the cards with these numbers that have no row with a price, in order.
internal fn RateCards.unpriced_among(self, numbers: Set<Size>, prices: PriceList) -> List<Text> {
  claim every name: Text {
    result.has(name)
      == (@find(name) is some(number) and numbers.has(number) and @is_unpriced(name, prices))
  }

  @names.sorted_names().filter(name => {
    @find(name) is some(number)
      and numbers.has(number)
      and @rows[number].all((family, _) => prices.find_family(family) is none)
  })
}

// True if the card has no discount for any region and family on the price list.
internal spec fn RateCards.is_unpriced(self, card: Text, prices: PriceList) -> Bool {
  every family: (Text, Text) {
    @discount(card, family) is none or prices.find_family(family) is none
  }
}

// Returns every card, at its number. Rows with no price get no discount, since no usage has them.
internal fn RateCards.by_number(self, prices: PriceList) -> List<Card> {
  claim result.size == @rows.size and every number, card in result {
    card.row_count == @rows[number].size
      and card.rank == @names.ranks()[number]
      and are_by_rank(card.discounts, @rows[number], prices, prices.family_ranks())
  }

  (ranks, family_ranks) = (@names.ranks(), prices.family_ranks())
  List.filled_by(@rows.size, number => Card {
    row_count: @rows[number].size,
    rank: ranks[number],
    discounts: by_rank(@rows[number], prices, family_ranks),
  })
}

// True if each family that has a price has just the discount in its own row, or none.
spec fn are_by_rank(
  discounts: Map<Size, Percent>,
  rows: Map<(Text, Text), Percent>,
  prices: PriceList,
  family_ranks: [Size],
) -> Bool {
  every family: (Text, Text) {
    if prices.find_family(family) is some(number) and number < family_ranks.size {
      discounts.get(family_ranks[number]) == rows.get(family)
    }
  }
}

fn by_rank(
  rows: Map<(Text, Text), Percent>,
  prices: PriceList,
  family_ranks: [Size],
) -> Map<Size, Percent> {
  proved require every j in 0..family_ranks.size {
    every i in 0..j { family_ranks[i] != family_ranks[j] }
  }

  claim are_by_rank(result, rows, prices, family_ranks)

  var discounts = Map<Size, Percent>()
  for family, discount in rows {
    invariant every other: (Text, Text) {
      if prices.find_family(other) is some(number) and number < family_ranks.size {
        discounts.get(family_ranks[number]) == if _rest.has(other) { none } else { rows.get(other) }
      }
    }

    if prices.find_family(family) is some(number) { discounts[family_ranks[number]] = discount }
  }

  discounts
}
