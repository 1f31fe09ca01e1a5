// Credits a sailor who missed a race in order to run it.
import ./fraction { Fraction }
import ./places { Outcome }

part proofs/credits

// One boat's result in one race, before any credit.
pub data Mark { outcome: Outcome, points: Fraction } where points.numerator >= 1

// A boat's points for race `i` are `numerators[i] / divisor`.
pub data Points { numerators: List<i128>, divisor: i128 } where divisor >= 1

pub fn Points.in_race(self, race: Size) -> Fraction {
  Fraction { numerator: @numerators[race], divisor: @divisor }
}

// Gives each duty the average of the races that the boat sailed. A boat that never sailed has no
// average, and keeps the score for being absent. It's none if the points are too unlike to be
// written over one divisor.
pub fn with_credits(marks: [Mark]) -> Points? {
  claim (result is none) == (common_divisor(marks) is none)

  // The brief's third rule: a duty gets the average of the sailed results. No other result changes.
  spec sailed = range_list(0, marks.size).filter(i => marks[i].outcome is :finished(_) | :retired)
  claim if result is some(points) {
    points.numerators.size == marks.size and every i, mark in marks {
      if mark.outcome is :on_duty and sailed.size > 0 {
        points.numerators[i] * sailed.size == sailed.sum(at => points.numerators[at])
      } else {
        points.numerators[i] * mark.points.divisor == mark.points.numerator * points.divisor
      }
    }
  }

  // Nobody gets a race for nothing, even by running every one.
  claim if result is some(points) {
    every numerator in points.numerators { numerator > 0 }
  }

  divisor = try common_divisor(marks)
  results = marks.filter(mark => mark.outcome.is_sailed())
  if results.is_empty() {
    return Points { numerators: marks.map(mark => mark.over(divisor)), divisor }
  }

  total = results.sum(mark => mark.over(divisor))
  prove every mark in results { mark.over(divisor) >= 1 }
  prove total > 0
  numerators = marks.map(mark => if mark.outcome is :on_duty {
    total
  } else {
    mark.over(divisor) * results.size
  })

  proof sailed_sum_is_scaled(marks, numerators, divisor, results.size, marks.size)
  prove sailed.size == results.size
  prove sailed.sum(at => numerators[at]) == total * results.size

  Points { numerators, divisor: divisor * results.size }
}

// The numerator of these points, when they're written over a multiple of their own divisor.
fn Mark.over(self, divisor: i128) -> i128 {
  claim if divisor >= 1 and divisor % @points.divisor == 0 {
    result > 0 and result * @points.divisor == @points.numerator * divisor
  }

  divisor / @points.divisor * @points.numerator
}

// This leaves room in an i128 to multiply by the number of boats, and by the number of races.
const largest_divisor: i128 = 1 << 96

// The least common multiple of the marks' divisors, unless it's too large to work with.
fn common_divisor(marks: [Mark]) -> i128? {
  claim if result is some(common) {
    common >= 1 and every mark in marks { common % mark.points.divisor == 0 }
  }

  claim if marks.all(mark => mark.points.divisor == 2) { result is not none }

  var common: i128 = 1
  for mark in marks {
    own = Int(mark.points.divisor)
    common *= own / own.gcd(Int(common % own))
    if common > largest_divisor { return none }
  }

  common
}
