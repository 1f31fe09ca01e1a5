// Adds up a scoresheet under one set of rules, and ranks the boats. All of it is exact.
import ./discards { Result }
import ./scoresheet { Card, Scoresheet }
import ./season { Rules }

// A boat's total is `cost / divisor`, and `discarded` says which races that leaves out.
pub data Total { cost: Int, divisor: Int, discarded: List<Bool> } where divisor >= 1

// The weight of each of the sheet's races.
pub fn weights(sheet: Scoresheet, rules: Rules) -> List<Int> {
  kinds = sheet.races.map(race => race.kind)
  kinds.map(kind => rules.shares.race_weight(kind, kinds))
}

// The most results that a boat can discard. One race that has weight always stays, since otherwise
// a boat that never left its mooring would tie for the trophy on no points.
pub fn most_discards(sheet: Scoresheet, rules: Rules) -> Size {
  counting = sheet.races.count(race => rules.shares.share(race.kind) > 0)
  compulsory = sheet.races.count(race => rules.shares.share(race.kind) > 0 and race.is_compulsory)
  max(0, counting - max(1, compulsory))
}

pub fn discards_used(sheet: Scoresheet, rules: Rules) -> Size {
  min(rules.discards, most_discards(sheet, rules))
}

// Each boat's total, in the order of the sheet's cards.
pub fn totals(sheet: Scoresheet, rules: Rules) -> List<Total> {
  claim result.size == sheet.cards.size
  claim every total in result {
    total.discarded.size == sheet.races.size
      and every i, race in sheet.races { not (race.is_compulsory and total.discarded[i]) }
  }

  claim every total in result { total.discarded.count(it => it) <= rules.discards }

  race_weights = weights(sheet, rules)
  allowed = discards_used(sheet, rules)
  sheet.cards.map(card => add_up(card, sheet, race_weights, allowed))
}

fn add_up(card: Card, sheet: Scoresheet, race_weights: [Int], allowed: Size) -> Total {
  results = List.filled_by(sheet.races.size, i => Result {
    cost: race_weights[i] * card.points.numerators[i],
    is_compulsory: sheet.races[i].is_compulsory,
  })

  discarded = discards.choose(results, allowed)
  var cost = 0
  for i, each in results {
    if not discarded[i] { cost += each.cost }
  }

  Total { cost, divisor: card.points.divisor, discarded }
}

pub fn Total.beats(self, other: Total) -> Bool { @cost * other.divisor < other.cost * @divisor }

// Boats with equal totals share a rank, as in 1, 2, 2, 4.
pub fn Total.rank(self, fleet: [Total]) -> Int {
  claim (result == 1) == every other in fleet { @cost * other.divisor <= other.cost * @divisor }

  fleet.count(other => other.beats(self)) + 1
}

// A boat with fewer points is always ranked ahead, however small the gap.
pub proof fn fewer_points_rank_higher(fleet: [Total], a: Total, b: Total) {
  require fleet.has(a) and a.cost * b.divisor < b.cost * a.divisor
  claim a.rank(fleet) < b.rank(fleet)
}
