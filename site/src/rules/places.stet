// Scores one race. First place gets one point and second gets two, so fewer points are better.
// Boats that share places can get a half, which is why points are counted in halves here.

pub type Outcome = finished(corrected_seconds: Int) | retired | absent | on_duty

// A boat that retired did sail, though it has no time.
pub fn Outcome.is_sailed(self) -> Bool { self is :finished(_) | :retired }

fn Outcome.is_under(self, seconds: Int) -> Bool { self is :finished(own) and own < seconds }

// The place of a boat that finished in this time. Boats that tie all have the best of their places.
pub fn place(fleet: [Outcome], seconds: Int) -> Int {
  fleet.count(other => other.is_under(seconds)) + 1
}

// `fleet` has the outcome of every boat in the championship. A boat on duty is scored here as if it
// were absent, and gets its credit once the rest of its season is known.
pub fn half_points(fleet: [Outcome], outcome: Outcome) -> Int {
  spec starters = fleet.count(other => other is :finished(_) | :retired)
  claim result >= 1
  claim if outcome is :retired { result == 2 * (starters + 1) }
  claim if outcome is :absent | :on_duty { result == 2 * (fleet.size + 1) }

  match outcome {
    :finished(seconds) => {
      first = place(fleet, seconds)
      last = first + fleet.count(other => other == outcome) - 1
      first + last
    }
    :retired => 2 * (fleet.count(other => other.is_sailed()) + 1)
    :absent | :on_duty => 2 * (fleet.size + 1)
  }
}

// What `count` places in a row are worth, when `ahead` boats have taken the places before them.
spec fn points_for_places(ahead: Int, count: Int) -> Int {
  claim if count >= 0 { 2 * result == count * (2 * ahead + count + 1) }

  if count <= 0 { 0 } else { points_for_places(ahead, count - 1) + ahead + count }
}

// Boats that tie each get the same, and together get exactly what their places are worth.
pub proof fn tied_boats_share_their_places(fleet: [Outcome], seconds: Int) {
  spec ahead = fleet.count(other => other is :finished(time) and time < seconds)
  spec tied = fleet.count(other => other == :finished(seconds))
  claim tied * half_points(fleet, :finished(seconds)) == 2 * points_for_places(ahead, tied)
}

// No boat is ever better off for being slower, for giving up, or for staying at home.
pub proof fn doing_better_never_costs(fleet: [Outcome], better: Outcome, worse: Outcome) {
  require fleet.has(better) and fleet.has(worse)

  spec saving = half_points(fleet, worse) - half_points(fleet, better)
  claim if better is :finished(fast) and worse is :finished(slow) and fast < slow { saving > 0 }
  claim if better is :finished(_) and worse is :retired | :absent { saving > 0 }
  claim if better is :retired and worse is :absent { saving > 0 }
}
