// Adds up a scoresheet under one set of rules, and ranks the boats. All of it is exact.
import ./credits { Points }
import ./discards { Result }
import ./fraction { Fraction, is_less }
import ./qualifying
import ./scoresheet { Card, Scoresheet }
import ./season { Rules }
import ./shares { one_percent }

// `cost` is the sum of a boat's weighted points, and `discarded` says which races that leaves out.
pub data Total { cost: Fraction, discarded: List<Bool>, is_qualified: Bool }

// The weight of each of the sheet's races.
pub fn weights(sheet: Scoresheet, rules: Rules) -> List<Int> {
  claim result.size == sheet.races.size
  claim every i, race in sheet.races {
    result[i] >= 0 and (result[i] == 0) == (rules.shares.share(race.kind) == 0)
  }

  // Each race has an even part of its own kind's share.
  spec all_kinds = sheet.races.map(race => race.kind)
  claim every i, race in sheet.races {
    result[i] * all_kinds.count(it => it == race.kind)
      == rules.shares.share(race.kind) * one_percent(all_kinds)
  }

  kinds = sheet.races.map(race => race.kind)
  found = kinds.map(kind => rules.shares.race_weight(kind, kinds))
  prove every i, kind in kinds {
    found[i] * kinds.count(it => it == kind) == rules.shares.share(kind) * one_percent(kinds)
  } by {
    shares.kinds_weigh_as_their_shares(rules.shares, kinds, kind)
  }

  found
}

// The most results that a boat can discard. One race that has weight always stays, since otherwise
// a boat that never left its mooring would tie for the trophy on no points.
fn most_discards(sheet: Scoresheet, rules: Rules) -> Size {
  counting = sheet.races.count(race => rules.shares.share(race.kind) > 0)
  compulsory = sheet.races.count(race => rules.shares.share(race.kind) > 0 and race.is_compulsory)
  max(0, counting - max(1, compulsory))
}

// A boat that has to keep its absences may run out of other results, and discard fewer than this.
pub fn discards_used(sheet: Scoresheet, rules: Rules) -> Size {
  // A boat gets all of its discards, unless that would take a compulsory race or its last that
  // counts.
  spec counting = sheet.races.filter(race => rules.shares.share(race.kind) > 0)
  spec optional = counting.count(race => not race.is_compulsory)
  claim result == min(rules.discards, min(optional, max(0, counting.size - 1)))

  min(rules.discards, most_discards(sheet, rules))
}

// Each boat's total, in the order of the sheet's cards.
pub fn totals(sheet: Scoresheet, rules: Rules) -> List<Total> {
  claim result.size == sheet.cards.size

  // The brief's second rule: a compulsory race is never discarded.
  claim every total in result {
    total.discarded.size == sheet.races.size
      and every i, race in sheet.races { not (race.is_compulsory and total.discarded[i]) }
  }

  claim every i, total in result {
    is_sum_of_kept(total, sheet.cards[i].points(rules.scoring()), sheet, weights(sheet, rules))
  }

  claim every i, total in result {
    drops_what_it_may(total, sheet.cards[i], sheet, rules, discards_used(sheet, rules))
  }

  claim every i, total in result {
    drops_the_costliest(total, sheet.cards[i], sheet, rules, weights(sheet, rules))
  }

  claim every i, total in result {
    results = results_of(sheet.cards[i], sheet, rules, weights(sheet, rules))
    total.discarded == discards.choose(results, discards_used(sheet, rules))
  }

  claim every i, total in result {
    total.is_qualified == qualifying.qualifies(sheet.cards[i], rules)
  }

  // No boat discards its way to no points at all, which would win it the trophy from its mooring.
  claim if sheet.races.any(race => rules.shares.share(race.kind) > 0) {
    every total in result { total.cost.numerator > 0 }
  }

  race_weights = weights(sheet, rules)
  allowed = discards_used(sheet, rules)
  sheet.cards.map(card => add_up(card, sheet, rules, race_weights, allowed))
}

fn add_up(
  card: Card,
  sheet: Scoresheet,
  rules: Rules,
  race_weights: [Int],
  allowed: Size,
) -> Total {
  proved require sheet.cards.has(card) and race_weights.size == sheet.races.size
  proved require every weight in race_weights { weight >= 0 }
  claim is_sum_of_kept(result, card.points(rules.scoring()), sheet, race_weights)
  claim drops_what_it_may(result, card, sheet, rules, allowed)
  claim drops_the_costliest(result, card, sheet, rules, race_weights)
  claim result.discarded == discards.choose(results_of(card, sheet, rules, race_weights), allowed)
  claim result.is_qualified == qualifying.qualifies(card, rules)
  claim every i, weight in race_weights {
    if weight > 0 and not result.discarded[i] { result.cost.numerator > 0 }
  }

  claim if allowed < race_weights.count(weight => weight > 0) { result.cost.numerator > 0 }

  results = results_of(card, sheet, rules, race_weights)
  discarded = discards.choose(results, allowed)
  var cost: i128 = 0
  for i, each in results {
    invariant cost == discards.cost_kept(results, discarded, i)

    if not discarded[i] { cost += each.cost }
  }

  Total {
    cost: Fraction { numerator: cost, divisor: card.points(rules.scoring()).divisor },
    discarded,
    is_qualified: qualifying.qualifies(card, rules),
  }
}

fn results_of(card: Card, sheet: Scoresheet, rules: Rules, race_weights: [Int]) -> List<Result> {
  proved require sheet.cards.has(card) and race_weights.size == sheet.races.size

  points = card.points(rules.scoring())
  List.filled_by(sheet.races.size, i => Result {
    cost: race_weights[i] * points.numerators[i],
    must_stay: sheet.races[i].is_compulsory
      or rules.shares.share(sheet.races[i].kind) == 0
      or (card.outcomes[i] is :absent and not rules.may_discard_absences),
  })
}

// The total has the boat's weighted points from every compulsory race, and from each other race
// that isn't marked as discarded. It has nothing else.
spec fn is_sum_of_kept(
  total: Total,
  points: Points,
  sheet: Scoresheet,
  race_weights: [Int],
) -> Bool {
  total.cost.divisor == points.divisor
    and total.discarded.size == race_weights.size == points.numerators.size == sheet.races.size
    and total.cost.numerator
      == range_list(0, sheet.races.size)
        .sum(i => if sheet.races[i].is_compulsory or not total.discarded[i] {
          race_weights[i] * points.numerators[i]
        } else {
          0
        })
}

// Whether the boat may discard its result in the sheet's race `at`.
spec fn may_go(card: Card, sheet: Scoresheet, rules: Rules, at: Int) -> Bool {
  require 0 <= at < sheet.races.size == card.outcomes.size

  not sheet.races[at].is_compulsory
    and rules.shares.share(sheet.races[at].kind) > 0
    and (rules.may_discard_absences or card.outcomes[at] is :finished(_) | :retired | :on_duty)
}

// Only results that may go are discarded, and as many as are allowed unless they run out.
spec fn drops_what_it_may(
  total: Total,
  card: Card,
  sheet: Scoresheet,
  rules: Rules,
  allowed: Int,
) -> Bool {
  total.discarded.size == card.outcomes.size == sheet.races.size
    and total.discarded.count(it => it)
      == min(allowed, range_list(0, sheet.races.size).count(at => may_go(card, sheet, rules, at)))
    and every at, is_gone in total.discarded {
      if is_gone { may_go(card, sheet, rules, at) }
    }
}

// No race is kept that could have gone in place of one that costs less, once both are weighted.
spec fn drops_the_costliest(
  total: Total,
  card: Card,
  sheet: Scoresheet,
  rules: Rules,
  race_weights: [Int],
) -> Bool {
  points = card.points(rules.scoring())
  total.discarded.size
      == race_weights.size
      == points.numerators.size
      == card.outcomes.size
      == sheet.races.size
    and every gone in 0..sheet.races.size {
      every kept in 0..sheet.races.size {
        if total.discarded[gone]
            and not total.discarded[kept]
            and may_go(card, sheet, rules, kept) {
          race_weights[gone] * points.numerators[gone]
            >= race_weights[kept] * points.numerators[kept]
        }
      }
    }
}

// However a boat might choose its own discards, within the rules, its total would be no lower.
pub proof fn no_other_discards_give_a_lower_total(
  sheet: Scoresheet,
  rules: Rules,
  at: Size,
  other: Total,
) {
  require at < sheet.cards.size and totals(sheet, rules) returns _
  require is_sum_of_kept(
    other,
    sheet.cards[at].points(rules.scoring()),
    sheet,
    weights(sheet, rules),
  )
  require other.discarded.count(it => it) <= discards_used(sheet, rules)
  require every i, is_gone in other.discarded {
    if is_gone { may_go(sheet.cards[at], sheet, rules, i) }
  }

  spec own = totals(sheet, rules)[at]
  claim not is_lower(other, own)

  results = results_of(sheet.cards[at], sheet, rules, weights(sheet, rules))
  prove own.cost.numerator == discards.cost_kept(results, own.discarded, results.size)
  prove other.cost.numerator == discards.cost_kept(results, other.discarded, results.size)
  discards.no_other_choice_keeps_less(results, discards_used(sheet, rules), other.discarded)
}

pub proof fn qualifying_changes_no_total(
  sheet: Scoresheet,
  rules: Rules,
  needed: Size,
  duties_qualify: Bool,
) {
  spec changed = Rules { ..rules, races_to_qualify: needed, duties_qualify }
  claim if totals(sheet, rules) returns before and totals(sheet, changed) returns after {
    every i, total in after {
      total == Total { ..before[i], is_qualified: total.is_qualified }
    }
  }
}

// Compares two totals as the fractions that they are.
pub spec fn is_lower(a: Total, b: Total) -> Bool { is_less(a.cost, b.cost) }

pub fn Total.beats(self, other: Total) -> Bool {
  claim result == is_lower(self, other)

  @cost.is_under(other.cost)
}

// The rank among the qualified boats, which only they have. Boats with equal totals share a rank,
// as in 1, 2, 2, 4.
pub fn Total.rank(self, fleet: [Total]) -> Int? {
  claim (result == 1) == is_lowest(self, fleet)
  claim result == exact_rank(self, fleet)

  if not @is_qualified { return none }
  fleet.count(other => other.is_qualified and other.beats(self)) + 1
}

// The rank that it would have if every boat qualified.
pub fn Total.open_rank(self, fleet: [Total]) -> Int {
  claim result == 1 + fleet.count(other => is_lower(other, self))

  fleet.count(other => other.beats(self)) + 1
}

// A boat with fewer points is always ranked ahead if both qualify, however small the gap.
pub proof fn fewer_points_rank_higher(fleet: [Total], a: Total, b: Total) {
  require fleet.has(a) and is_less(a.cost, b.cost)
  claim a.open_rank(fleet) < b.open_rank(fleet)
  claim if a.is_qualified and b.is_qualified {
    a.rank(fleet) is some(ahead) and b.rank(fleet) is some(behind) and ahead < behind
  }
}

pub spec fn exact_rank(total: Total, fleet: [Total]) -> Int? {
  if not total.is_qualified { return none }
  1 + fleet.count(other => other.is_qualified and is_lower(other, total))
}

// This and the next are among the qualified boats alone.
pub spec fn is_lowest(total: Total, fleet: [Total]) -> Bool {
  total.is_qualified
    and every other in fleet { not (other.is_qualified and is_lower(other, total)) }
}

pub spec fn is_next_lowest(total: Total, fleet: [Total]) -> Bool {
  total.is_qualified and not is_lowest(total, fleet) and every other in fleet {
    if other.is_qualified and is_lower(other, total) { is_lowest(other, fleet) }
  }
}
