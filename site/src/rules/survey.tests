import ./draw
import ./examples { four_races, rules }
import ./pencil
import ./report

test "every division is surveyed once, and has the winner that the standings give" {
  (sheet, discards) = (Scoresheet(four_races()), each(0, 2))
  found = territories(sheet, rules(100, 0, 0, discards: discards))
  divisions = found.flat_map(territory => territory.divisions)
  expect divisions.size == 51 * 52 / 2 and Set.of(divisions).size == divisions.size
  for territory in found {
    expect territory.divisions.has(territory.heart())
    for shares in territory.divisions {
      first = report.rank_fleet(sheet, Rules { shares, discards }).filter(it => it.rank == 1)
      expect territory.winner == if first.size == 1 { some(first[0].boat) } else { none }
    }
  }
}

test "the winner is found for each number of discards" {
  // With a discard, Auk and Coot both keep one point from the evenings.
  winners = winners_by_discards(Scoresheet(four_races()), rules(100, 0, 0), 1)
  expect winners.map(boat => boat?.id) == [some(0), none]
}

test "all over the maps of drawn seasons, the winner is the pencil's and the verdict's" {
  (season, chosen) = draw.trial(each(0..60), most_boats: 5, most_races: 7)
  sheet = Scoresheet(season)
  found = territories(sheet, chosen)
  expect Set.of(found.map(territory => territory.winner?.id)).size == found.size
  for i in 1..found.size {
    expect found[i - 1].divisions.size >= found[i].divisions.size
  }

  for territory in found {
    expect territory.divisions.has(territory.heart())
    for shares in territory.divisions {
      tried = Rules { ..chosen, shares }
      expect territory.winner == pencil.sole_winner(season, tried)
      winners = report.verdict(report.rank_fleet(sheet, tried))?.winners else []
      expect territory.winner == if winners is [only] { some(only) } else { none }
    }
  }
}

test "the winner with each number of discards is the pencil's" {
  for (season, chosen) in draw.usual_trials() {
    expect winners_by_discards(Scoresheet(season), chosen, chosen.discards)
      == List.filled_by(chosen.discards + 1, discards => pencil.sole_winner(season, Rules {
        ..chosen,
        discards,
      }))
  }
}
