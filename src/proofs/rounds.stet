// The lemmas behind the order of the rounds, and the terms that only they need.
part of rounds

// True if no usage has had anything but reservations from this source.
spec fn has_taken_nothing_wider(market: Market, source: Source) -> Bool {
  every demand in market.demands {
    demand.draws(source).size == 0 and demand.taken(:flat, source) == 0
  }
}

// True if this is `before` after any more sharing, none of which drew on this source's cards. It
// has the same commitments and usage, and none of them has more spare or uncovered than it had.
spec fn is_later_without_draws(market: Market, before: Market, source: Source) -> Bool {
  market.supplies.size == before.supplies.size
    and market.demands.size == before.demands.size
    and (every at, supply in market.supplies {
      was = before.supplies[at]
      supply.team == was.team
        and supply.reach == was.reach
        and supply.capacity == was.capacity
        and supply.spare() <= was.spare()
        and supply.kept >= was.kept
    })
    and every at, demand in market.demands {
      was = before.demands[at]
      demand.team == was.team
        and demand.family == was.family
        and demand.uncovered() <= was.uncovered()
        and demand.draws(source) == was.draws(source)
    }
}

// The same, if it took nothing from that source's flat commitments either.
spec fn is_later_without_draws_or_flat(market: Market, before: Market, source: Source) -> Bool {
  is_later_without_draws(market, before, source) and every at, demand in market.demands {
    demand.taken(:flat, source) == before.demands[at].taken(:flat, source)
  }
}

// A source's reservations, then its cards and then its flat commitments keep the rules of order.
proof fn stage_keeps_order(
  reserved: Market,
  carded: Market,
  spent: Market,
  cards: [Card],
  source: Source,
) {
  require is_done(reserved, :reservation, source), has_taken_nothing_wider(reserved, source)
  require source is :borrowed or every supply in reserved.supplies { supply.lent == 0 }
  require carded.follows(reserved, :card, source), card_rounds.is_done(carded, cards, source)
  require rules.keeps_card_rules(carded, cards, source)
  require spent.follows(carded, :flat, source)
  claim rules.narrowest_comes_first(spent, cards, source)
  claim rules.keeps_card_rules(spent, cards, source)

  card_rules_last(spent, carded, cards, source)

  // Usage that took something wider was still uncovered when the narrower rounds were done.
  prove every at, demand in spent.demands {
    (demand.draws(source).size == 0 or reserved.demands[at].uncovered() > 0)
      and (demand.taken(:flat, source) == 0 or carded.demands[at].uncovered() > 0)
  }
}

// After those three, none of the source's commitments has anything left for usage that's uncovered.
proof fn stage_leaves_nothing(
  reserved: Market,
  carded: Market,
  spent: Market,
  cards: [Card],
  source: Source,
) {
  require is_done(reserved, :reservation, source)
  require carded.follows(reserved, :card, source), card_rounds.is_done(carded, cards, source)
  require spent.follows(carded, :flat, source), is_done(spent, :flat, source)
  claim every supply in spent.supplies {
    every demand in spent.demands {
      if rules.is_eligible(demand, supply, cards)
          and (source is :borrowed or supply.team == demand.team) {
        supply.spare() == 0 or demand.uncovered() == 0
      }
    }
  }
}

proof fn card_rules_last(market: Market, before: Market, cards: [Card], source: Source) {
  require rules.keeps_card_rules(before, cards, source),
    is_later_without_draws(market, before, source)
  claim rules.keeps_card_rules(market, cards, source)
}

// What one source's rounds leave true, the other's can't undo.
proof fn order_lasts(market: Market, before: Market, cards: [Card], source: Source) {
  require rules.narrowest_comes_first(before, cards, source),
    rules.keeps_card_rules(before, cards, source)
  require is_later_without_draws_or_flat(market, before, source)
  claim rules.narrowest_comes_first(market, cards, source)
  claim rules.keeps_card_rules(market, cards, source)

  card_rules_last(market, before, cards, source)
}
