fn points(fleet: [Outcome], cost: AbsenceCost = :fleet_plus_one) -> List<F64> {
  fleet.map(outcome => F64(half_points(fleet, outcome, cost)) / 2.0)
}

test "boats are placed by corrected time, in whatever order they're listed" {
  expect points([:finished(70), :finished(50), :finished(60)]) == [3.0, 1.0, 2.0]
}

test "two boats tied for second share second and third, and the next is fourth" {
  fleet: List<Outcome> = [:finished(60), :finished(50), :finished(61), :finished(60)]
  expect points(fleet) == [2.5, 1.0, 4.0, 2.5]
}

test "three boats tied for first get two points each" {
  expect points([:finished(60), :finished(60), :finished(60)]) == [2.0, 2.0, 2.0]
}

test "retiring scores one more than the starters, and absence one more than the fleet" {
  expect points([:finished(60), :retired, :absent, :absent]) == [1.0, 3.0, 5.0, 5.0]
}

test "an absence can cost two more than the starters, among whom a duty isn't counted" {
  fleet: List<Outcome> = [:finished(60), :retired, :absent, :on_duty, :absent]
  expect points(fleet, cost: :starters_plus_two) == [1.0, 3.0, 4.0, 4.0, 4.0]
}

test "ties never change the points that a race hands out" (times: List<u8>, cost: AbsenceCost) {
  fleet = times.map(time => Outcome.finished(Int(time % 4)))
  expect fleet.sum(outcome => half_points(fleet, outcome, cost)) == fleet.size * (fleet.size + 1)
}
