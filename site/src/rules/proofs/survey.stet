// The lemmas about a boat that wins outright.
part of survey

proof fn beating_all_the_others(totals: [Total], at: Size) {
  claim if at < totals.size and totals[at].is_qualified {
    (totals.count(other => other.is_qualified and not is_lower(totals[at], other)) == 1)
      == beats_the_rest(at, totals)
  }
}

proof fn the_only_lowest_beats_the_rest(
  sheet: Scoresheet,
  totals: [Total],
  winners: [Boat],
  at: Int,
) {
  require 0 <= at < sheet.cards.size == totals.size and not winners.is_empty()
  require every i, card in sheet.cards { winners.has(card.boat) == is_lowest(totals[i], totals) }
  require every boat in winners {
    any card in sheet.cards { card.boat == boat }
  }

  claim is_alone_in(sheet.cards[at].boat, winners) == beats_the_rest(at, totals)
}
