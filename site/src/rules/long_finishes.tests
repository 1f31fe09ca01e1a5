import ./examples { add_race, three_boats }

test "it's the elapsed time that counts, and not the corrected one" {
  var season = three_boats()
  add_race(edit season, :evening, [:retired, :on_duty, :finished(43_199)])
  add_race(edit season, :evening, [:finished(3000), :finished(43_200)])
  expect races_in(season).map(race => race.name) == ["Race 2"]
}

test "a finish for a boat that was cut out of the season's file doesn't name its race" {
  var season = three_boats()
  add_race(edit season, :evening, [:finished(3000)])
  var race = copy season.races[0]
  race.entries[99] = :finished(43_200)
  season.put_race(race)
  expect races_in(season) == []
}
