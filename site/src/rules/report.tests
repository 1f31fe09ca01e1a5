import ./draw
import ./examples { add_race, dead_heats, four_races, rules, three_boats }
import ./handicap { Handicap }
import ./pencil
import ./race { Entry }
import ./season { Season }
import ./shares { Shares }

fn summary(chosen: Rules) -> List<Text> {
  rank_fleet(Scoresheet(four_races()), chosen).map(
    it => "{it.rank.map(rank => "{rank}") else "NQ"} {it.boat.name} {it.points.to_float().to_fixed(1)}"
  )
}

test "when every race weighs the same, a total is the plain sum of points" {
  expect summary(rules(50, 25, 25)) == ["1 Coot 7.0", "2 Auk 8.5", "2 Brant 8.5"]
  expect summary(rules(50, 25, 25, discards: 1)) == ["1 Coot 3.0", "2 Brant 5.5", "3 Auk 6.5"]
}

test "a boat that hasn't qualified keeps its total, and is listed after those that have" {
  three = Rules { ..rules(50, 25, 25, discards: 1), races_to_qualify: 3 }
  expect summary(three) == ["1 Coot 3.0", "2 Brant 5.5", "3 Auk 6.5"]
  expect summary(Rules { ..three, duties_qualify: false })
    == ["1 Brant 5.5", "2 Auk 6.5", "NQ Coot 3.0"]
  expect summary(Rules { ..three, races_to_qualify: 4 })
    == ["1 Brant 5.5", "NQ Coot 3.0", "NQ Auk 6.5"]
}

test "the verdict has the margin over the next boats" {
  found =
    verdict(rank_fleet(Scoresheet(four_races()), rules(50, 25, 25))) else panic("races were sailed")
  expect found.winners.map(boat => boat.name) == ["Coot"]
  expect found.runners_up.map(boat => boat.name) == ["Auk", "Brant"]
  expect found.margin.to_float() == 1.5
}

test "nobody wins when no race has any weight" {
  var season = three_boats()
  expect verdict(rank_fleet(Scoresheet(season), rules(50, 25, 25))) is none
  add_race(edit season, :evening, [:finished(10)])
  expect verdict(rank_fleet(Scoresheet(season), rules(0, 50, 50))) is none
}

fn is_near(figure: F64, expected: F64) -> Bool { (figure - expected).abs() < pencil.tolerance }

fn agrees(figure: Figure, expected: F64) -> Bool {
  is_near(figure.to_float(), expected) and figure.rounded().text() == pencil.written(expected)
}

fn compare_with_pencil(season: Season, chosen: Rules) {
  (ranked, lines) = (rank_fleet(Scoresheet(season), chosen), pencil.standings(season, chosen))
  expect ranked.map(it => (it.boat, it.rank)) == lines.map(it => (it.boat, it.rank))
  races = pencil.scored_races(season)
  for at, standing in ranked {
    expect agrees(standing.points, lines[at].total)
    expect is_near(Kind.all.sum(kind => standing.points_from(kind)), lines[at].total)
    expect standing.races_counted == pencil.races_counted(season, chosen, standing.boat)
    expect standing.scores.map(it => it.kind) == races.map(it => it.kind)
    for i, score in standing.scores {
      points = pencil.points(season, chosen, races[i], standing.boat)
      weight = pencil.weight(races, chosen.shares, races[i])
      expect agrees(score.points, points) and agrees(score.weight, weight)
      expect agrees(score.cost(), if score.is_discarded { 0.0 } else { points * weight })
      if score.is_discarded {
        expect score.weight.to_float() > 0.0 and not races[i].is_compulsory
        expect chosen.may_discard_absences or score.outcome is not :absent
      }
    }
  }
}

// There are few times to draw from, so that boats often tie.
type Few = Int where 0 <= it <= 5

const entries: List<Entry> = [
  :finished(10), :finished(20), :finished(40), :retired, :absent, :on_duty,
]

test "three boats' standings match those worked out with a pencil" (
  races: List<(Kind, Bool, [Few; 3])>,
  shares: Shares,
  discards: Few,
  races_to_qualify: Few,
  settings: Rules,
) {
  var season = three_boats()
  for (kind, is_compulsory, picks) in races[..min(races.size, 30)] {
    add_race(edit season, kind, picks.map(pick => entries[pick]), is_compulsory: is_compulsory)
  }

  compare_with_pencil(season, Rules { ..settings, shares, discards, races_to_qualify })
}

test "the standings match the pencil's in every awkward case" {
  for (season, chosen) in draw.usual_trials() { compare_with_pencil(season, chosen) }
}

test "any fleet's standings match those worked out with a pencil" (seed: Int) {
  (season, chosen) = draw.trial(seed)
  compare_with_pencil(season, chosen)
}

test "the winners, the runners-up and the margin match the pencil's" {
  for (season, chosen) in draw.usual_trials() {
    lines = pencil.standings(season, chosen)
    found = verdict(rank_fleet(Scoresheet(season), chosen))
    expect (found is none) == lines.all(it => it.rank is none)
    Verdict { winners, runners_up, margin } = found else continue
    expect winners == lines.filter(it => it.rank == 1).map(it => it.boat)
    seconds = lines.filter(it => it.rank == winners.size + 1)
    expect runners_up == seconds.map(it => it.boat)
    expected = if seconds.is_empty() { 0.0 } else { seconds[0].total - lines[0].total }
    expect is_near(margin.to_float(), expected)
    expect margin.rounded().text() == pencil.written(expected)
  }
}

test "rounding can make two ties in one race, and part boats that are closer than those" {
  var season = Season("Close")
  handicaps: List<Handicap> = [1, 0.901, 0.901, 1.051, 0.5, 1, 1]
  for id, handicap in handicaps { season.put_boat(Boat { id, name: "Boat {id}", handicap }) }

  // These correct to 3154, 3153.5, 3152.599, 3153 and 3154.5 seconds.
  finishes = [3154, 3500, 3499, 3000, 6309].map(elapsed => Entry.finished(elapsed))
  add_race(edit season, :evening, finishes + [:retired, :absent])
  expect rank_fleet(Scoresheet(season), rules(100, 0, 0))
      .map(it => (it.boat.id, it.points.to_float()))
    == [(2, 1.5), (3, 1.5), (0, 3.5), (1, 3.5), (4, 5.0), (5, 7.0), (6, 8.0)]
}

const quarter_off = Rules { ..rules(100, 0, 0), win_score: :three_quarters }

test "with three quarters for a win, a first and a third beat two seconds" {
  var season = three_boats()
  add_race(edit season, :evening, [:finished(10), :finished(20), :retired])
  add_race(edit season, :evening, [:finished(30), :finished(20), :finished(5)])
  sheet = Scoresheet(season)
  expect rank_fleet(sheet, rules(100, 0, 0)).map(it => it.rank) == [some(1), some(1), some(3)]
  expect rank_fleet(sheet, quarter_off).map(it => (it.boat.name, it.points.to_float()))
    == [("Auk", 3.75), ("Brant", 4.0), ("Coot", 4.75)]
}

test "three shares of a win add up exactly, so they can tie for the trophy" {
  var season = three_boats()
  season.put_boat(Boat { id: 3, name: "Dunlin", handicap: 1 })
  for _ in 0..3 {
    add_race(edit season, :evening, [:finished(10), :finished(10), :finished(5), :finished(20)])
  }

  // Auk has 5.75 so far, and Dunlin 12. These bring both to 16.125, and Brant to 16.5.
  add_race(edit season, :evening, [:absent, :absent, :absent, :finished(10)])
  add_race(edit season, :evening, [:retired, :finished(10), :absent, :finished(20)])
  add_race(edit season, :evening, [:finished(10), :absent, :absent, :finished(10)])
  found = verdict(rank_fleet(Scoresheet(season), quarter_off))
  expect found?.winners.map(boat => boat.name) == ["Auk", "Dunlin"]
    and found?.margin.to_float() == 0.375
}

test "60 boats in dead heats of every size match the pencil" {
  chosen = Rules { ..rules(47, 31, 22, discards: each(0, 7)), win_score: :three_quarters }
  compare_with_pencil(dead_heats(60), chosen)
}

test "a season with too many dead heats to score exactly at 0.75 is still scored as usual" {
  compare_with_pencil(dead_heats(85), rules(47, 31, 22))
}
