// The lemmas that lead from the exact totals, through the ranks, to the verdict.
part of report

proof fn some_total_is_lowest(fleet: [Total]) {
  require fleet.any(total => total.is_qualified)
  claim any total in fleet { is_lowest(total, fleet) }

  // It's either the first, or the lowest of the rest.
  if fleet[1..].any(total => total.is_qualified) { some_total_is_lowest(fleet[1..]) }
}

proof fn ranks_follow_totals(fleet: [Total]) {
  claim every total in fleet { is_lowest(total, fleet) == (exact_rank(total, fleet) == 1) }
  claim every a in fleet {
    every b in fleet {
      if exact_rank(a, fleet) is some(rank_a) and exact_rank(b, fleet) is some(rank_b) {
        is_lower(a, b) == (rank_a < rank_b)
      }
    }
  }
}

spec fn is_from_cards(ranked: [Standing], sheet: Scoresheet, totals: [Total]) -> Bool {
  totals.size == sheet.cards.size and every standing in ranked {
    any at, card in sheet.cards {
      standing.boat == card.boat and standing.rank == exact_rank(totals[at], totals)
    }
  }
}

spec fn has_every_card(ranked: [Standing], sheet: Scoresheet, totals: [Total]) -> Bool {
  totals.size == sheet.cards.size and every at, card in sheet.cards {
    any standing in ranked {
      standing.boat == card.boat and standing.rank == exact_rank(totals[at], totals)
    }
  }
}

proof fn every_card_is_ranked(ranked: [Standing], sheet: Scoresheet, totals: [Total]) {
  require is_from_cards(ranked, sheet, totals)
  require is_permutation(ranked.map(it => it.boat), sheet.cards.map(it => it.boat))
  claim has_every_card(ranked, sheet, totals)
}

proof fn places_follow_totals(ranked: [Standing], sheet: Scoresheet, totals: [Total], at: Int) {
  require 0 <= at < sheet.cards.size
  require is_from_cards(ranked, sheet, totals) and has_every_card(ranked, sheet, totals)

  spec boat = sheet.cards[at].boat
  claim ranked.filter(it => it.rank == 1).map(it => it.boat).has(boat)
    == is_lowest(totals[at], totals)
  claim ranked.filter(it => is_next_after_first(it, ranked)).map(it => it.boat).has(boat)
    == is_next_lowest(totals[at], totals)

  ranks_follow_totals(totals)

  prove every standing in ranked {
    if standing.boat == boat {
      is_next_after_first(standing, ranked) == is_next_lowest(totals[at], totals)
    }
  }
}
