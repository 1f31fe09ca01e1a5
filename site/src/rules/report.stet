// The standings as people read them.
import ./figure { Figure, Gap, Scale }
import ./fraction { Fraction }
import ./places { Outcome, Scoring }
import ./qualifying
import ./race { Boat }
import ./scoresheet { Card, Scoresheet }
import ./season { Rules }
import ./shares { Kind }
import ./standings { Total, exact_rank, is_lower, is_lowest, is_next_lowest }

part proofs/report

// One boat's result in one race. `weight` is scaled so that the average race has a weight of one,
// which makes a total the familiar sum of places when all races weigh the same.
pub data Score { kind: Kind, outcome: Outcome, points: Figure, weight: Figure, is_discarded: Bool }

pub data Standing {
  boat: Boat,
  rank: Int?,                // It's none if the boat hasn't qualified.
  open_rank: Int,            // The rank that it would have if every boat qualified.
  races_counted: Size,       // Those that count toward qualifying.
  average_place: Fraction?,  // It's none if the boat never finished.
  points: Figure,
  scores: List<Score>,
}

// Who takes the trophy. `margin` is how many points behind the runners-up are, if there are any.
pub data Verdict { winners: List<Boat>, runners_up: List<Boat>, margin: Gap }

// The qualified boats from first to last, and then the others by their totals. It's empty if no
// race that was sailed has any weight.
pub fn rank_fleet(sheet: Scoresheet, rules: Rules) -> List<Standing> {
  claim every standing in result {
    every i, race in sheet.races { not (race.is_compulsory and standing.scores[i].is_discarded) }
  }

  // Every boat is listed once, by rank, and all that's beside its name is its own.
  claim if sheet.races.any(race => rules.shares.share(race.kind) > 0) {
    is_permutation(result.map(it => it.boat), sheet.cards.map(it => it.boat))
  } else {
    result.is_empty()
  }

  claim is_in_order(result)
  claim every standing in result {
    any at in 0..sheet.cards.size {
      is_standing_of(
        standing,
        sheet,
        at,
        standings.totals(sheet, rules),
        standings.weights(sheet, rules),
        rules,
      )
    }
  }

  weights = standings.weights(sheet, rules)
  if weights.sum() == 0 { return [] }
  scale = Scale { times: weights.size, over: weights.sum() }
  scaled = weights.map(weight => Figure { unscaled: Fraction { numerator: weight }, scale })
  totals = standings.totals(sheet, rules)
  fleet = List.filled_by(totals.size, i => Standing {
    boat: sheet.cards[i].boat,
    rank: totals[i].rank(totals),
    open_rank: totals[i].open_rank(totals),
    races_counted: qualifying.races_counted(sheet.cards[i], rules),
    average_place: sheet.cards[i].average_place(),
    points: Figure { unscaled: totals[i].cost, scale },
    scores: scores(sheet, sheet.cards[i], totals[i], scaled, rules.scoring()),
  })

  fleet.sorted_by(standing => (standing.rank is none, standing.rank else standing.open_rank))
}

spec fn is_in_order(ranked: [Standing]) -> Bool {
  every j in 0..ranked.size {
    every i in 0..j {
      match (ranked[i].rank, ranked[j].rank) {
        (some(earlier), some(later)) => earlier <= later
        (none, none) => ranked[i].open_rank <= ranked[j].open_rank
        (earlier, _) => earlier is not none
      }
    }
  }
}

// The standing has the boat, the rank, the total and the results of the sheet's card `at`.
spec fn is_standing_of(
  standing: Standing,
  sheet: Scoresheet,
  at: Int,
  totals: [Total],
  weights: [Int],
  rules: Rules,
) -> Bool {
  require 0 <= at < sheet.cards.size == totals.size
  require weights.size == totals[at].discarded.size == sheet.races.size

  (card, total) = (sheet.cards[at], totals[at])
  points = card.points(rules.scoring())
  scale = standing.points.scale
  standing.boat == card.boat
    and standing.rank == exact_rank(total, totals)
    and standing.open_rank == 1 + totals.count(other => is_lower(other, total))
    and standing.races_counted == qualifying.races_counted(card, rules)
    and standing.average_place == card.average_place()
    and scale.times == weights.size
    and scale.over == weights.sum()
    and standing.points == Figure { unscaled: total.cost, scale }
    and standing.scores.size == sheet.races.size
    and every i, score in standing.scores {
      score.kind == sheet.races[i].kind
        and score.outcome == card.outcomes[i]
        and score.points == Figure {
          unscaled: Fraction { numerator: points.numerators[i], divisor: points.divisor },
        }
        and score.weight == Figure { unscaled: Fraction { numerator: weights[i] }, scale }
        and score.is_discarded == total.discarded[i]
    }
}

fn scores(
  sheet: Scoresheet,
  card: Card,
  total: Total,
  weights: [Figure],
  scoring: Scoring,
) -> List<Score> {
  points = card.points(scoring)
  List.filled_by(sheet.races.size, i => Score {
    kind: sheet.races[i].kind,
    outcome: card.outcomes[i],
    points: Figure { unscaled: points.in_race(i) },
    weight: weights[i],
    is_discarded: total.discarded[i],
  })
}

// What this result adds to the boat's total.
pub fn Score.cost(self) -> Figure {
  if @is_discarded {
    Figure { unscaled: Fraction { numerator: 0 } }
  } else {
    @points.times(@weight)
  }
}

pub fn Standing.points_from(self, kind: Kind) -> F64 {
  @scores.filter(score => score.kind == kind).sum(score => score.cost().to_float())
}

pub fn Standing.sailed(self) -> Size { @scores.count(score => score.outcome.is_sailed()) }
pub fn Standing.duties(self) -> Size { @scores.count(score => score.outcome is :on_duty) }

pub fn verdict(ranked: [Standing]) -> Verdict? {
  claim (result is none) == every standing in ranked { standing.rank is none }
  claim if result is some(found) and is_in_order(ranked) {
    found.winners == ranked.filter(it => it.rank == 1).map(it => it.boat)
      and found.runners_up
        == ranked.filter(it => is_next_after_first(it, ranked)).map(it => it.boat)
  }

  claim if result is some(found) and is_in_order(ranked) and ranked[0].rank == 1 {
    has_true_margin(found, ranked)
  }

  leader = try ranked.first_where(standing => standing.rank is not none)
  second: read Standing? = ranked.first_where(standing => standing.rank is some(rank) and rank > 1)
  Verdict {
    winners: ranked.filter(it => it.rank == 1).map(it => it.boat),
    runners_up: ranked
      .filter(it => it.rank is not none and it.rank == second?.rank)
      .map(it => it.boat),
    margin: Gap { high: second?.points else leader.points, low: leader.points },
  }
}

spec fn is_next_after_first(standing: Standing, ranked: [Standing]) -> Bool {
  standing.rank is some(own)
    and own > 1
    and every other in ranked { not (other.rank is some(rank) and 1 < rank < own) }
}

// The margin is a runner-up's points less a winner's. With no runner-up, it isn't shown.
spec fn has_true_margin(found: Verdict, ranked: [Standing]) -> Bool {
  found.runners_up.is_empty() or any first in ranked {
    any second in ranked {
      found.winners.has(first.boat)
        and found.runners_up.has(second.boat)
        and found.margin == Gap { high: second.points, low: first.points }
    }
  }
}

// This is what the committee votes on, in terms of the exact totals and not of ranks.
pub proof fn the_lowest_total_takes_the_trophy(sheet: Scoresheet, rules: Rules) {
  require rank_fleet(sheet, rules) returns _
  require sheet.cards.any(card => qualifying.qualifies(card, rules))
  require sheet.races.any(race => rules.shares.share(race.kind) > 0)

  spec totals = standings.totals(sheet, rules)
  spec ranked = rank_fleet(sheet, rules)
  claim verdict(ranked) is some(found)
    and not found.winners.is_empty()
    and has_true_margin(found, ranked)
  claim verdict(ranked) is some(found) and every i, card in sheet.cards {
    found.winners.has(card.boat) == is_lowest(totals[i], totals)
  }

  claim verdict(ranked) is some(found) and every i, card in sheet.cards {
    found.runners_up.has(card.boat) == is_next_lowest(totals[i], totals)
  }

  claim verdict(ranked) is some(found) and every boat in found.winners + found.runners_up {
    any card in sheet.cards { card.boat == boat }
  }

  some_total_is_lowest(totals)
  prove every standing in ranked {
    any at, card in sheet.cards {
      standing.boat == card.boat and standing.rank == exact_rank(totals[at], totals)
    }
  }

  every_card_is_ranked(ranked, sheet, totals)

  // Some boat qualifies, so the list begins with a winner.
  prove ranked[0].rank == 1
  prove every at, card in sheet.cards {
    ranked.filter(it => it.rank == 1).map(it => it.boat).has(card.boat)
        == is_lowest(totals[at], totals)
      and ranked.filter(it => is_next_after_first(it, ranked)).map(it => it.boat).has(card.boat)
        == is_next_lowest(totals[at], totals)
  } by {
    places_follow_totals(ranked, sheet, totals, at)
  }

  prove verdict(ranked) is some(found)
    and found.runners_up == ranked.filter(it => is_next_after_first(it, ranked)).map(it => it.boat)
  prove verdict(ranked) is some(found) and every boat in found.winners + found.runners_up {
    any standing in ranked { standing.boat == boat }
  }
}

// This goes by the races that the boat turned up to, and not by its rank.
pub proof fn a_boat_that_falls_short_takes_nothing(sheet: Scoresheet, rules: Rules, card: Card) {
  require sheet.cards.has(card)
  require card.outcomes.count(
    it => it is not :absent and (rules.duties_qualify or it is not :on_duty)
  ) < rules.races_to_qualify

  claim if verdict(rank_fleet(sheet, rules)) is some(found) {
    not found.winners.has(card.boat) and not found.runners_up.has(card.boat)
  }

  prove not qualifying.qualifies(card, rules)
  prove every standing in rank_fleet(sheet, rules) {
    if standing.boat == card.boat { standing.rank is none }
  }
}
