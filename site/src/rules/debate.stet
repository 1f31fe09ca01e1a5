// Measures whether the standings reward speed or turning up.
import ./fraction { Fraction, is_less }
import ./race { Boat }
import ./report { Standing }

// `pace` is the boat's average place in the races that it finished, so less is faster. `turnout`
// counts the races that it sailed or ran. A boat that hasn't qualified has no `rank`.
pub data Performance { boat: Boat, rank: Int?, pace: Fraction, turnout: Size }

// A duel is a pair of boats in which one was faster, and the other turned up more often. These
// count the duels by which of the two is ranked higher.
pub data Duels { for_speed: Size = 0, for_turnout: Size = 0, level: Size = 0 }

// A boat that never finished has no pace, and is left out.
pub fn performances(ranked: [Standing]) -> List<Performance> { ranked.filter_map(performance_of) }

pub fn performance_of(standing: Standing) -> Performance? {
  Performance {
    boat: standing.boat,
    rank: standing.rank,
    pace: try standing.average_place,
    turnout: standing.sailed() + standing.duties(),
  }
}

pub fn count_duels(fleet: [Performance]) -> Duels {
  claim result.for_speed
    == fleet.sum(a => fleet.count(b => is_duel(a, b) and is_ahead(a.rank, b.rank)))
  claim result.for_turnout
    == fleet.sum(a => fleet.count(b => is_duel(a, b) and is_ahead(b.rank, a.rank)))
  claim result.level == fleet.sum(a => fleet.count(b => is_duel(a, b) and a.rank == b.rank))

  var duels = Duels {}
  for faster in fleet {
    for keener in fleet {
      if not (keener.turnout > faster.turnout and faster.pace.is_under(keener.pace)) { continue }
      if faster.outranks(keener) {
        duels.for_speed += 1
      } else if keener.outranks(faster) {
        duels.for_turnout += 1
      } else {
        duels.level += 1
      }
    }
  }

  duels
}

fn Performance.outranks(self, other: Performance) -> Bool {
  own = @rank else return false
  theirs = other.rank else return true
  own < theirs
}

// A boat that hasn't qualified is behind each that has, and ahead of none.
spec fn is_ahead(rank: Int?, other: Int?) -> Bool {
  match (rank, other) {
    (some(own), some(theirs)) => own < theirs
    (some(_), none) => true
    (none, _) => false
  }
}

spec fn is_duel(faster: Performance, keener: Performance) -> Bool {
  is_less(faster.pace, keener.pace) and faster.turnout < keener.turnout
}

pub fn Duels.total(self) -> Int { @for_speed + @for_turnout + @level }
