// Rescores a season under many rules at once, to find where each boat would win.
import ./qualifying
import ./race { Boat }
import ./report
import ./scoresheet { Scoresheet }
import ./season { Rules }
import ./shares { Kind, Shares }
import ./standings { Total, is_lower, is_lowest }

part proofs/survey

// The survey tries every division whose shares are multiples of this.
pub const step = 2

// The divisions under which one boat wins outright. Those where no boat does have no `winner`.
pub data Territory { winner: Boat?, divisions: List<Shares> }

// The territories under these rules, whatever their own shares, with the largest first.
pub fn territories(sheet: Scoresheet, rules: Rules) -> List<Territory> {
  claim every territory in result {
    every shares in territory.divisions {
      is_sole_winner(territory.winner, sheet, Rules { ..rules, shares })
    }
  }

  claim every territory in result { not territory.divisions.is_empty() }

  // The map has no holes.
  claim every shares: Shares {
    if is_on_grid(shares) {
      any territory in result { territory.divisions.has(shares) }
    }
  }

  var won = Map<Size?, List<Shares>>()
  grid = surveyed_divisions()
  for done, shares in grid {
    invariant every card, divisions in won {
      not divisions.is_empty() and every tried in divisions {
        is_winning_card(card, sheet, Rules { ..rules, shares: tried })
      }
    }

    invariant every i in 0..done {
      any _, divisions in won { divisions.has(grid[i]) }
    }

    won.get_or_insert(winning_card(sheet, Rules { ..rules, shares }), []).push(shares)
  }

  found = won.map((card, divisions) => Territory {
    winner: card.map(at => sheet.cards[at].boat),
    divisions,
  })

  found.sorted_by(territory => -territory.divisions.size)
}

spec fn is_on_grid(shares: Shares) -> Bool {
  shares.evening % step == 0 and shares.weekend % step == 0
}

fn surveyed_divisions() -> List<Shares> {
  claim every shares: Shares {
    if is_on_grid(shares) { result.has(shares) }
  }

  var grid = List<Shares>()
  for row in 0..100 / step + 1 {
    invariant every shares: Shares {
      if is_on_grid(shares) and shares.evening < row * step { grid.has(shares) }
    }

    for column in 0..100 / step + 1 - row {
      invariant every shares: Shares {
        is_done = shares.evening < row * step
          or (shares.evening == row * step and shares.weekend < column * step)
        if is_on_grid(shares) and is_done { grid.has(shares) }
      }

      (evening, weekend) = (row * step, column * step)
      grid.push(Shares { evening, weekend, regatta: 100 - evening - weekend })
    }
  }

  grid
}

// The outright winner with no discards, with one, and so on up to `most`.
pub fn winners_by_discards(sheet: Scoresheet, rules: Rules, most: Size) -> List<Boat?> {
  claim result.size == most + 1
  claim every discards, winner in result {
    is_sole_winner(winner, sheet, Rules { ..rules, discards })
  }

  List.filled_by(
    most + 1,
    discards => winning_card(sheet, Rules { ..rules, discards }).map(at => sheet.cards[at].boat),
  )
}

fn winning_card(sheet: Scoresheet, rules: Rules) -> Size? {
  claim is_winning_card(result, sheet, rules)

  if sheet.races.all(race => rules.shares.share(race.kind) == 0) { return none }
  totals = standings.totals(sheet, rules)
  var best = try totals.find_where(total => total.is_qualified)
  for at, total in totals {
    invariant best < totals.size and totals[best].is_qualified
    invariant every i in 0..at {
      not (totals[i].is_qualified and is_lower(totals[i], totals[best]))
    }

    if total.is_qualified and total.beats(totals[best]) { best = at }
  }

  proof beating_all_the_others(totals, best)
  unbeaten = totals.count(other => other.is_qualified and not totals[best].beats(other))
  if unbeaten == 1 { best } else { none }
}

// Some race counts, and this card beats the rest.
spec fn wins_outright(at: Int, sheet: Scoresheet, rules: Rules) -> Bool {
  sheet.races.any(race => rules.shares.share(race.kind) > 0)
    and beats_the_rest(at, standings.totals(sheet, rules))
}

// This boat has qualified, and its total is lower than that of every other that has.
spec fn beats_the_rest(at: Int, totals: [Total]) -> Bool {
  0 <= at < totals.size and totals[at].is_qualified and every i, other in totals {
    i == at or not other.is_qualified or is_lower(totals[at], other)
  }
}

spec fn is_winning_card(card: Size?, sheet: Scoresheet, rules: Rules) -> Bool {
  match card {
    some(at) => wins_outright(at, sheet, rules)
    none => every at in 0..sheet.cards.size { not wins_outright(at, sheet, rules) }
  }
}

// `winner` is the boat that wins outright, or is none if no boat does.
spec fn is_sole_winner(winner: Boat?, sheet: Scoresheet, rules: Rules) -> Bool {
  match winner {
    some(boat) => any at, card in sheet.cards {
      card.boat == boat and wins_outright(at, sheet, rules)
    }
    none => every at in 0..sheet.cards.size { not wins_outright(at, sheet, rules) }
  }
}

// The map and the strip find their winner by their own code. It's always the boat that the verdict
// gives the trophy to, and they have none just when the verdict has no boat, or several.
pub proof fn the_map_agrees_with_the_verdict(
  winner: Boat?,
  sheet: Scoresheet,
  rules: Rules,
  boat: Boat,
) {
  require report.rank_fleet(sheet, rules) returns _
  require is_sole_winner(winner, sheet, rules)

  spec verdict = report.verdict(report.rank_fleet(sheet, rules))
  claim (winner == some(boat)) == (verdict is some(found) and is_alone_in(boat, found.winners))

  if not sheet.cards.any(card => qualifying.qualifies(card, rules))
      or not sheet.races.any(race => rules.shares.share(race.kind) > 0) {
    return
  }

  report.the_lowest_total_takes_the_trophy(sheet, rules)
  found = verdict else return
  totals = standings.totals(sheet, rules)
  prove every at, card in sheet.cards {
    wins_outright(at, sheet, rules) == is_alone_in(card.boat, found.winners)
  } by {
    the_only_lowest_beats_the_rest(sheet, totals, found.winners, at)
  }
}

spec fn is_alone_in(boat: Boat, boats: [Boat]) -> Bool {
  boats.has(boat) and every other in boats { other == boat }
}

// The territory's own division that's nearest to its middle.
pub fn Territory.heart(self) -> Shares {
  sums = Kind.all.map(kind => @divisions.sum(shares => shares.share(kind)))
  @divisions.min_by(
    shares => Kind.all.sum(kind => (shares.share(kind) * @divisions.size - sums[Int(kind)]).pow(2))
  ) else panic("a territory is never empty")
}
