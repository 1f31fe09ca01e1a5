import ./draw
import ./pencil
import ./scoresheet { Scoresheet }

test "each boat's pace and turnout match the pencil's" {
  for (season, rules) in draw.usual_trials() {
    races = pencil.scored_races(season)
    var expected = List<(Boat, Int?, F64, Size)>()
    for line in pencil.standings(season, rules) {
      boat = line.boat
      finished = races.filter(race => pencil.corrected(race, boat) is not none)
      if finished.is_empty() { continue }
      places = finished.map(race => pencil.places_shared(season, race, boat))
      pace = places.sum(shared => shared.sum() / F64(shared.size)) / F64(finished.size)
      turnout = races.count(race => race.entry(boat.id) is not :absent)
      expected.push((boat, line.rank, pace, turnout))
    }

    found = performances(report.rank_fleet(Scoresheet(season), rules))
    expect found.map(it => (it.boat, it.rank, it.pace.to_float(), it.turnout)) == expected
  }
}
