fn scored(
  fleet: [Outcome],
  cost: AbsenceCost = :fleet_plus_one,
  win: WinScore = :one_point,
) -> List<F64> {
  fleet.map(
    outcome => points(fleet, outcome, Scoring { win_score: win, absence_cost: cost }).to_float()
  )
}

test "boats are placed by corrected time, in whatever order they're listed" {
  expect scored([:finished(70), :finished(50), :finished(60)]) == [3.0, 1.0, 2.0]
}

test "two boats tied for second share second and third, and the next is fourth" {
  fleet: List<Outcome> = [:finished(60), :finished(50), :finished(61), :finished(60)]
  expect scored(fleet) == [2.5, 1.0, 4.0, 2.5]
}

test "three boats tied for first get two points each" {
  expect scored([:finished(60), :finished(60), :finished(60)]) == [2.0, 2.0, 2.0]
}

test "retiring scores one more than the starters, and absence one more than the fleet" {
  expect scored([:finished(60), :retired, :absent, :absent]) == [1.0, 3.0, 5.0, 5.0]
}

test "an absence can cost two more than the starters, among whom a duty isn't counted" {
  fleet: List<Outcome> = [:finished(60), :retired, :absent, :on_duty, :absent]
  expect scored(fleet, cost: :starters_plus_two) == [1.0, 3.0, 4.0, 4.0, 4.0]
}

test "a win can score three quarters, even for the only finisher, and nothing else changes" {
  fleet: List<Outcome> = [:finished(70), :finished(50), :finished(70), :retired, :absent, :on_duty]
  expect scored(fleet, win: :three_quarters) == [2.5, 0.75, 2.5, 5.0, 7.0, 7.0]
  expect scored([:retired, :finished(50)], win: :three_quarters) == [3.0, 0.75]
}

test "boats tied for first share the three quarters with the places after it" {
  pair: List<Outcome> = [:finished(60), :finished(61), :finished(60)]
  expect scored(pair, win: :three_quarters) == [1.375, 3.0, 1.375]
  expect scored([:finished(60), :finished(60), :finished(60)], win: :three_quarters)
    == [5.75 / 3.0; 3]
}

test "ties never change the points that a race hands out" (times: List<u8>, scoring: Scoring) {
  fleet = times.map(time => Outcome.finished(Int(time % 4)))
  var quarters: i128 = 0
  for outcome in Set.of(fleet) {
    share = points(fleet, outcome, scoring)
    together = 4 * fleet.count(other => other == outcome) * share.numerator
    expect together % share.divisor == 0
    quarters += together / share.divisor
  }

  off_first = if scoring.win_score is :three_quarters and not fleet.is_empty() { 1 } else { 0 }
  expect quarters == 2 * fleet.size * (fleet.size + 1) - off_first
}
