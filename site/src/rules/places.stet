// Scores one race. First place gets one point and second gets two, so fewer points are better.
// Boats that share places can get a half, which is why points are counted in halves here.

pub type Outcome = finished(corrected_seconds: Int) | retired | absent | on_duty

// The starters are the boats that finished or retired in that race.
pub type AbsenceCost = fleet_plus_one | starters_plus_two

// Points for one race, which are `numerator / divisor`.
pub data Fraction { numerator: Int, divisor: Int } where numerator >= 1 and divisor >= 1

// A boat that retired did sail, though it has no time.
pub fn Outcome.is_sailed(self) -> Bool { self is :finished(_) | :retired }

fn Outcome.is_under(self, seconds: Int) -> Bool { self is :finished(own) and own < seconds }

// The place of a boat that finished in this time. Boats that tie all have the best of their places.
pub fn place(fleet: [Outcome], seconds: Int) -> Int {
  fleet.count(other => other.is_under(seconds)) + 1
}

// `fleet` has the outcome of every boat in the championship. A boat on duty is scored here as if it
// were absent, and gets its credit once the rest of its season is known.
pub fn half_points(fleet: [Outcome], outcome: Outcome, absence_cost: AbsenceCost) -> Int {
  spec starters = fleet.count(other => other is :finished(_) | :retired)
  claim result >= 1
  claim if outcome is :retired { result == 2 * (starters + 1) }
  claim if outcome is :absent | :on_duty {
    result == 2 * if absence_cost is :fleet_plus_one { fleet.size + 1 } else { starters + 2 }
  }

  match outcome {
    :finished(seconds) => {
      first = place(fleet, seconds)
      last = first + fleet.count(other => other == outcome) - 1
      first + last
    }
    :retired => 2 * (fleet.count(other => other.is_sailed()) + 1)
    :absent | :on_duty => match absence_cost {
      :fleet_plus_one => 2 * (fleet.size + 1)
      :starters_plus_two => 2 * (fleet.count(other => other.is_sailed()) + 2)
    }
  }
}

// What `count` places in a row are worth, when `ahead` boats have taken the places before them.
spec fn points_for_places(ahead: Int, count: Int) -> Int {
  claim if count >= 0 { 2 * result == count * (2 * ahead + count + 1) }

  if count <= 0 { 0 } else { points_for_places(ahead, count - 1) + ahead + count }
}

// Boats that tie each get the same, and together get exactly what their places are worth.
pub proof fn tied_boats_share_their_places(fleet: [Outcome], seconds: Int, cost: AbsenceCost) {
  spec ahead = fleet.count(other => other is :finished(time) and time < seconds)
  spec tied = fleet.count(other => other == :finished(seconds))
  claim tied * half_points(fleet, :finished(seconds), cost) == 2 * points_for_places(ahead, tied)
}

// No boat is ever better off for being slower, for giving up, or for staying at home.
pub proof fn doing_better_never_costs(
  fleet: [Outcome],
  better: Outcome,
  worse: Outcome,
  cost: AbsenceCost,
) {
  require fleet.has(better) and fleet.has(worse)

  spec saving = half_points(fleet, worse, cost) - half_points(fleet, better, cost)
  claim if better is :finished(fast) and worse is :finished(slow) and fast < slow { saving > 0 }
  claim if better is :finished(_) and worse is :retired | :absent { saving > 0 }
  claim if better is :retired and worse is :absent { saving > 0 }
}
