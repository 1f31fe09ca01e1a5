import ./examples { four_races, rules }
import ./report

test "every division is surveyed once, and has the winner that the standings give" {
  (sheet, discards) = (Scoresheet(four_races()), each(0, 2))
  found = territories(sheet, discards)
  divisions = found.flat_map(territory => territory.divisions)
  expect divisions.size == 51 * 52 / 2 and Set.of(divisions).size == divisions.size
  for territory in found {
    expect territory.divisions.has(territory.heart())
    for shares in territory.divisions {
      first = report.rank_fleet(sheet, Rules { shares, discards }).filter(it => it.rank == 1)
      expect territory.winner == if first.size == 1 { some(first[0].boat) } else { none }
    }
  }
}

test "the winner is found for each number of discards" {
  // With a discard, Auk and Coot both keep one point from the evenings.
  winners = winners_by_discards(Scoresheet(four_races()), rules(100, 0, 0).shares, 1)
  expect winners.map(boat => boat?.id) == [some(0), none]
}
