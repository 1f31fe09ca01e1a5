import ./examples { june }

const boat = Boat { id: 7, name: "Auk", handicap: 0.9 }

fn race_with(entry: Entry, start: Start? = none) -> Race {
  var race = Race { id: 0, name: "Race", date: june(1), kind: :evening, start }
  race.entries[boat.id] = entry
  race
}

test "a finish is corrected by the boat's handicap, and a boat with no entry is absent" {
  race = race_with(:finished(1000))
  expect race.outcome(boat) == :finished(900)
  expect race.outcome(Boat { ..boat, id: 8 }) == :absent
}

test "a race is only scored once somebody has finished" {
  expect race_with(:finished(1000)).is_scored([boat])
  expect not race_with(each(:retired, :on_duty, :absent)).is_scored([boat])
}

test "a corrected start moves the elapsed times, and can't pass a finish" {
  race = race_with(:finished(1000), start: 36000)
  expect race.with_start(36300).entry(boat.id) == :finished(700)
  expect race.with_start(37000) fails ElapsedOutOfRange {}
}

test "nor can it stretch a finish to 1,000 hours" {
  race = race_with(:finished(3_599_998), start: 36000)
  expect race.with_start(35999).entry(boat.id) == :finished(3_599_999)
  expect race.with_start(35998) fails ElapsedOutOfRange {}
}

test "going to or from a stopwatch keeps the elapsed times" {
  expect race_with(:finished(1000), start: 36000).with_start(none) == race_with(:finished(1000))
  expect race_with(:finished(1000)).with_start(36000) == race_with(:finished(1000), start: 36000)
}

test "a stopwatch race that has a finish only takes a start once it's told what was meant" {
  race = race_with(:finished(37000))
  expect race.retimed(36000, none, [boat]) fails MeaningNeeded {}
  expect race.retimed(36000, :clock_times, [boat]) == race_with(:finished(1000), start: 36000)
  expect race.retimed(36000, :elapsed_times, [boat]) == race_with(:finished(37000), start: 36000)
  expect race.retimed(each(37000, 37001), :clock_times, [boat]) fails EarlyClockTime { boat }
}

test "a finish for a boat that was cut out of the season's file neither asks nor refuses" {
  var race = race_with(:on_duty)
  race.entries[99] = :finished(1000)
  expect race.retimed(36000, none, [boat]).start == 36000
  race.entries[boat.id] = :finished(37000)
  expect race.retimed(36000, :clock_times, [boat]).entry(boat.id) == :finished(1000)
}
