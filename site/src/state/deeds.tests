import ../rules/examples { four_races }

test "a result only gets a notice when a button replaces a finish" {
  season = four_races()
  (race, auk, coot) = (season.races[1], season.boats[0], season.boats[2])
  name = "replacing 0:53:20 with RET for Auk in Race 2"
  expect entering(race, auk, :retired, false) == Deed { name }
  expect entering(race, auk, :retired, true)
    == Deed { name, notice: "Auk's finish in Race 2, 0:53:20, was replaced by RET." }
  expect entering(race, coot, :retired, true)
    == Deed { name: "replacing DUTY with RET for Coot in Race 2" }
  expect entering(race, coot, :absent, true) == Deed { name: "clearing DUTY for Coot in Race 2" }
}
