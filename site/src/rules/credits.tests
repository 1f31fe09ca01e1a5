fn mark(outcome: Outcome, points: Int, over: Int = 1) -> Mark {
  Mark { outcome, points: Fraction { numerator: points, divisor: over } }
}

fn credited(marks: [Mark]) -> List<F64> {
  points = with_credits(marks) else panic("the divisors are small")
  List.filled_by(marks.size, race => points.in_race(race).to_float())
}

test "a duty gets the average of the sailed races, without absences or other duties" {
  marks = [
    mark(:on_duty, 9), mark(:finished(60), 1), mark(:absent, 9), mark(:on_duty, 9),
    mark(:finished(60), 4),
  ]
  expect credited(marks) == [2.5, 1.0, 9.0, 2.5, 4.0]
}

test "a retirement is a sailed result" {
  expect credited([mark(:finished(60), 1), mark(:retired, 7), mark(:on_duty, 9)]) == [1.0, 7.0, 4.0]
}

test "a sailor who only ran races is scored as absent" {
  expect credited([mark(:on_duty, 9), mark(:absent, 9)]) == [9.0, 9.0]
}

test "an average of a third is exact" {
  first = mark(:finished(60), 1)
  points = with_credits([first, first, mark(:finished(60), 2), mark(:on_duty, 9)])
    else panic("the divisors are small")
  expect 3 * points.numerators[3] == 4 * points.divisor
}

test "unlike fractions are kept exactly, and so is their average" {
  marks = [mark(:finished(60), 11, over: 8), mark(:finished(60), 23, over: 12), mark(:on_duty, 9)]
  expect with_credits(marks) == Points { numerators: [66, 92, 79], divisor: 48 }
}
