// The lemmas about a boat that wins outright.
part of survey

proof fn beating_all_the_others(totals: [Total], at: Size) {
  claim if at < totals.size {
    (totals.count(other => is_lower(totals[at], other)) == totals.size - 1)
      == every i, other in totals { i == at or is_lower(totals[at], other) }
  }

  if at >= totals.size { return }
  (before, after) = (totals[..at], totals[at + 1..])
  prove totals.count(other => is_lower(totals[at], other))
    == before.count(other => is_lower(totals[at], other))
      + after.count(other => is_lower(totals[at], other))
  prove every i, other in totals {
    if i < at {
      identical(other, before[i])
    } else {
      i == at or identical(other, after[i - at - 1])
    }
  }
}

proof fn the_only_lowest_beats_the_rest(
  sheet: Scoresheet,
  totals: [Total],
  winners: [Boat],
  at: Int,
) {
  require 0 <= at < sheet.cards.size == totals.size and not winners.is_empty()
  require every i, card in sheet.cards { winners.has(card.boat) == is_lowest(totals[i], totals) }
  require every boat in winners {
    any card in sheet.cards { card.boat == boat }
  }

  claim is_alone_in(sheet.cards[at].boat, winners)
    == every i, other in totals { i == at or is_lower(totals[at], other) }

  prove every other in totals {
    if is_lowest(totals[at], totals) and not is_lower(totals[at], other) {
      is_lowest(other, totals)
    }
  } by {
    prove every third in totals { not is_lower(third, other) } by {
      standings.totals_are_ordered(third, totals[at], other)
    }
  }

  prove winners.has(winners[0])
}
