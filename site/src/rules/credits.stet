// Credits a sailor who missed a race in order to run it.
import ./places { Outcome }

// One boat's result in one race, before any credit.
pub data Mark { outcome: Outcome, half_points: Int } where half_points >= 1

// A boat's points for race `i` are `numerators[i] / divisor`. An average is never rounded, so
// rounding can't decide a trophy.
pub data Points { numerators: List<Int>, divisor: Int } where divisor >= 1

pub fn Points.in_race(self, race: Size) -> F64 { F64(@numerators[race]) / F64(@divisor) }

// Gives each duty the average of the races that the boat sailed. A boat that never sailed has no
// average, and keeps the score for being absent.
pub fn with_credits(marks: [Mark]) -> Points {
  spec sailed = marks.filter(mark => mark.outcome is :finished(_) | :retired)
  claim result.numerators.size == marks.size
  claim every i, mark in marks {
    if mark.outcome is :on_duty and sailed.size > 0 {
      2 * result.numerators[i] * sailed.size == sailed.sum(it => it.half_points) * result.divisor
    } else {
      2 * result.numerators[i] == mark.half_points * result.divisor
    }
  }

  // Nobody gets a race for nothing, even by running every one.
  claim every numerator in result.numerators { numerator > 0 }

  results = marks.filter(mark => mark.outcome.is_sailed())
  if results.is_empty() {
    return Points { numerators: marks.map(mark => mark.half_points), divisor: 2 }
  }

  total = results.sum(mark => mark.half_points)
  numerators = marks.map(mark => if mark.outcome is :on_duty {
    total
  } else {
    mark.half_points * results.size
  })

  Points { numerators, divisor: 2 * results.size }
}
