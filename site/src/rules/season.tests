import ./examples { four_races, june }

test "a new boat doesn't inherit the results of one that was removed" {
  var season = four_races()
  season.remove_boat(1)
  season.record(season.races[0].id, 1, :retired)
  expect (season.unused_id(), season.unused_color()) == (1, 1)
  expect season.races.all(race => race.entry(1) == :absent)
  expect season.races[0].entry(0) == :finished(3000)
}

test "a race that's given a new date moves in the calendar" {
  var season = four_races()
  season.put_race(Race { ..season.races[0], date: june(30) })
  expect season.calendar().map(race => race.name) == ["Race 2", "Race 3", "Race 4", "Race 1"]
}

test "a season reads back as it was saved, unless two boats have one id" {
  saved = json.encode(four_races())
  expect json.try_decode<Season>(saved) == four_races()
  expect json.try_decode<Season>(saved.replace(`"id":1,`, `"id":0,`)) is none
}

test "a new boat doesn't inherit the results of one that was cut out of the season's file" {
  brant = `{"id":1,"name":"Brant","sailor":"Bo","handicap":1.000,"color":1},`
  saved = json.encode(four_races()).replace(brant, "")
  season = json.try_decode<Season>(saved) else panic("the file is still a season")
  expect season.boats.map(boat => boat.name) == ["Auk", "Coot"]
  expect season.races.all(race => race.entry(season.unused_id()) == :absent)
}
