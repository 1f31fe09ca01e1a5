// The lemmas about a boat that wins outright.
part of survey

proof fn beating_all_the_others(totals: [Total], at: Size) {
  claim if at < totals.size {
    (totals.count(other => is_lower(totals[at], other)) == totals.size - 1)
      == every i, other in totals { i == at or is_lower(totals[at], other) }
  }
}

proof fn the_only_lowest_beats_the_rest(
  sheet: Scoresheet,
  totals: [Total],
  winners: [Boat],
  at: Int,
) {
  require 0 <= at < sheet.cards.size == totals.size and not winners.is_empty()
  require every i, card in sheet.cards { winners.has(card.boat) == is_lowest(totals[i], totals) }
  require every boat in winners {
    any card in sheet.cards { card.boat == boat }
  }

  claim is_alone_in(sheet.cards[at].boat, winners)
    == every i, other in totals { i == at or is_lower(totals[at], other) }
}
