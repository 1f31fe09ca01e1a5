// Scores one race. First place usually gets one point and second gets two, so fewer points are
// better. Boats that share places can get a fraction.
import ./fraction { Fraction, is_less }

pub type Outcome = finished(corrected_seconds: Int) | retired | absent | on_duty

// The starters are the boats that finished or retired in that race.
pub type AbsenceCost = fleet_plus_one | starters_plus_two

pub type WinScore = one_point | three_quarters

// The settings that change the points in a race. The defaults are the usual values.
pub data Scoring { win_score: WinScore = :one_point, absence_cost: AbsenceCost = :fleet_plus_one }

// Every way to combine those settings.
pub fn scorings() -> List<Scoring> {
  claim every scoring: Scoring { result.has(scoring) }

  WinScore.all.flat_map(win_score => AbsenceCost.all.map(absence_cost => Scoring {
    win_score,
    absence_cost,
  }))
}

// A boat that retired did sail, though it has no time.
pub fn Outcome.is_sailed(self) -> Bool { self is :finished(_) | :retired }

fn Outcome.is_under(self, seconds: Int) -> Bool { self is :finished(own) and own < seconds }

// The place of a boat that finished in this time. Boats that tie all have the best of their places.
pub fn place(fleet: [Outcome], seconds: Int) -> Int {
  fleet.count(other => other.is_under(seconds)) + 1
}

// `fleet` has the outcome of every boat in the championship. A boat on duty is scored here as if it
// were absent, and gets its credit once the rest of its season is known.
pub fn points(fleet: [Outcome], outcome: Outcome, scoring: Scoring) -> Fraction {
  spec starters = fleet.count(other => other is :finished(_) | :retired)
  claim result.numerator >= 1
  claim if outcome is :retired { result.numerator == result.divisor * (starters + 1) }
  claim if outcome is :absent | :on_duty {
    result.numerator
      == result.divisor
        * if scoring.absence_cost is :fleet_plus_one { fleet.size + 1 } else { starters + 2 }
  }

  halves = half_points(fleet, outcome, scoring.absence_cost)
  winners = if scoring.win_score is :three_quarters { sharing_first(fleet, outcome) } else { 0 }
  if winners == 0 { return Fraction { numerator: halves, divisor: 2 } }

  // The quarter that comes off first place is divided among the boats that share it.
  Fraction { numerator: 2 * i128(winners) * halves - 1, divisor: 4 * winners }
}

// How many boats have this outcome, if it's a first place, or else 0.
fn sharing_first(fleet: [Outcome], outcome: Outcome) -> Size {
  is_first = outcome is :finished(seconds) and place(fleet, seconds) == 1
  if is_first { fleet.count(other => other == outcome) } else { 0 }
}

// Twice the points that the boat gets when a win scores one.
fn half_points(fleet: [Outcome], outcome: Outcome, absence_cost: AbsenceCost) -> Int {
  match outcome {
    :finished(seconds) => {
      first = place(fleet, seconds)
      last = first + fleet.count(other => other == outcome) - 1
      first + last
    }
    :retired => 2 * (fleet.count(other => other.is_sailed()) + 1)
    :absent | :on_duty => match absence_cost {
      :fleet_plus_one => 2 * (fleet.size + 1)
      :starters_plus_two => 2 * (fleet.count(other => other.is_sailed()) + 2)
    }
  }
}

// What `count` places in a row are worth in quarters of a point, when `ahead` boats have taken the
// places before them.
spec fn quarters_for_places(ahead: Int, count: Int, win_score: WinScore) -> Int {
  claim if count >= 0 and ahead >= 0 {
    result
      == 2 * count * (2 * ahead + count + 1)
        - if win_score is :three_quarters and ahead == 0 and count > 0 { 1 } else { 0 }
  }

  if count <= 0 { return 0 }
  last = if ahead + count == 1 and win_score is :three_quarters { 3 } else { 4 * (ahead + count) }
  quarters_for_places(ahead, count - 1, win_score) + last
}

// The brief's first rule: boats that tie each get the same, and together get exactly what their
// places are worth. A boat that ties with nobody gets what its own place is worth.
pub proof fn tied_boats_share_their_places(fleet: [Outcome], seconds: Int, scoring: Scoring) {
  spec ahead = fleet.count(other => other is :finished(time) and time < seconds)
  spec tied = fleet.count(other => other == :finished(seconds))
  spec share = points(fleet, :finished(seconds), scoring)
  claim 4 * tied * share.numerator
    == share.divisor * quarters_for_places(ahead, tied, scoring.win_score)
}

// No boat is ever better off for being slower, for giving up, or for staying at home.
pub proof fn doing_better_never_costs(
  fleet: [Outcome],
  better: Outcome,
  worse: Outcome,
  scoring: Scoring,
) {
  require fleet.has(better) and fleet.has(worse)

  spec saves = is_less(points(fleet, better, scoring), points(fleet, worse, scoring))
  claim if better is :finished(fast) and worse is :finished(slow) and fast < slow { saves }
  claim if better is :finished(_) and worse is :retired | :absent { saves }
  claim if better is :retired and worse is :absent { saves }
}

// Three quarters for a win helps each boat that nobody beat, and changes nothing for any other.
pub proof fn only_winners_gain(fleet: [Outcome], outcome: Outcome, absence_cost: AbsenceCost) {
  require fleet.has(outcome)

  spec usual = points(fleet, outcome, Scoring { win_score: :one_point, absence_cost })
  spec rewarded = points(fleet, outcome, Scoring { win_score: :three_quarters, absence_cost })
  spec is_winner = outcome is :finished(own)
    and every other in fleet { not (other is :finished(time) and time < own) }
  claim if is_winner { is_less(rewarded, usual) } else { rewarded == usual }
}
