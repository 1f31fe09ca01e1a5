// Rescores a season under many rules at once, to find where each boat would win.
import ./race { Boat }
import ./scoresheet { Scoresheet }
import ./season { Rules }
import ./shares { Kind, Shares }
import ./standings

// The survey tries every division whose shares are multiples of this.
pub const step = 2

// The divisions under which one boat wins outright. Those where no boat does have no `winner`.
pub data Territory { winner: Boat?, divisions: List<Shares> }

// The territories, with the largest first.
pub fn territories(sheet: Scoresheet, discards: Size) -> List<Territory> {
  var won = Map<Size?, List<Shares>>()
  for evening in 0..=100 by step {
    for weekend in 0..=100 - evening by step {
      shares = Shares { evening, weekend, regatta: 100 - evening - weekend }
      won.get_or_insert(winning_card(sheet, Rules { shares, discards }), []).push(shares)
    }
  }

  found = won.map((card, divisions) => Territory {
    winner: card.map(at => sheet.cards[at].boat),
    divisions,
  })

  found.sorted_by(territory => -territory.divisions.size)
}

// The outright winner with no discards, with one, and so on up to `most`.
pub fn winners_by_discards(sheet: Scoresheet, shares: Shares, most: Size) -> List<Boat?> {
  List.filled_by(
    most + 1,
    discards => winning_card(sheet, Rules { shares, discards }).map(at => sheet.cards[at].boat),
  )
}

fn winning_card(sheet: Scoresheet, rules: Rules) -> Size? {
  if sheet.races.all(race => rules.shares.share(race.kind) == 0) { return none }
  totals = standings.totals(sheet, rules)
  var best: Size = 0
  for at, total in totals {
    if total.beats(totals[best]) { best = at }
  }

  if totals.count(other => totals[best].beats(other)) == totals.size - 1 { best } else { none }
}

// The territory's own division that's nearest to its middle.
pub fn Territory.heart(self) -> Shares {
  sums = Kind.all.map(kind => @divisions.sum(shares => shares.share(kind)))
  @divisions.min_by(
    shares => Kind.all.sum(kind => (shares.share(kind) * @divisions.size - sums[Int(kind)]).pow(2))
  ) else panic("a territory is never empty")
}
