import ./examples { add_race, four_races, rules, three_boats }
import ./race { Entry, Race }
import ./season { Season }
import ./shares { Shares }

fn summary(chosen: Rules) -> List<Text> {
  rank_fleet(Scoresheet(four_races()), chosen)
    .map(it => "{it.rank} {it.boat.name} {it.points.to_fixed(1)}")
}

test "when every race weighs the same, a total is the plain sum of points" {
  expect summary(rules(50, 25, 25)) == ["1 Coot 7.0", "2 Auk 8.5", "2 Brant 8.5"]
  expect summary(rules(50, 25, 25, discards: 1)) == ["1 Coot 3.0", "2 Brant 5.5", "3 Auk 6.5"]
}

test "the verdict has the margin over the next boats" {
  found =
    verdict(rank_fleet(Scoresheet(four_races()), rules(50, 25, 25))) else panic("races were sailed")
  expect found.winners.map(boat => boat.name) == ["Coot"]
  expect found.runners_up.map(boat => boat.name) == ["Auk", "Brant"]
  expect found.margin == 1.5
}

test "nobody wins when no race has any weight" {
  var season = three_boats()
  expect verdict(rank_fleet(Scoresheet(season), rules(50, 25, 25))) is none
  add_race(edit season, :evening, [:finished(10)])
  expect verdict(rank_fleet(Scoresheet(season), rules(0, 50, 50))) is none
}

// The rest of this file scores a season slowly, as someone with a pencil would. There are few
// times to draw from, so that boats often tie.
type Few = Int where 0 <= it <= 5

const entries: List<Entry> = [
  :finished(10), :finished(20), :finished(40), :retired, :absent, :on_duty,
]

fn corrected(race: Race, boat: Boat) -> F64? {
  :finished(elapsed) = race.entry(boat.id) else return none
  (F64(elapsed) * F64(boat.handicap.units) / 1000.0).round()
}

fn sailed_points(season: Season, race: Race, boat: Boat) -> F64? {
  order = season.boats.filter_map(other => corrected(race, other)).sorted()
  retired = season.boats.count(other => race.entry(other.id) is :retired)
  if race.entry(boat.id) is :retired { return F64(order.size + retired + 1) }
  own = try corrected(race, boat)
  var places = List<F64>()
  for i, time in order {
    if time == own { places.push(F64(i + 1)) }
  }

  places.sum() / F64(places.size)
}

fn pencil_total(season: Season, chosen: Rules, boat: Boat) -> F64 {
  races = season.races.filter(race => season.boats.any(it => corrected(race, it) is not none))
  sailed = races.filter_map(race => sailed_points(season, race, boat))
  shared_out =
    Kind.all.filter(kind => races.any(it => it.kind == kind)).sum(kind => chosen.shares.share(kind))
  var fixed = List<F64>(), optional = List<F64>()
  for race in races {
    share = chosen.shares.share(race.kind)
    if share == 0 { continue }
    has_credit = race.entry(boat.id) is :on_duty and not sailed.is_empty()
    points = if has_credit {
      sailed.sum() / F64(sailed.size)
    } else {
      sailed_points(season, race, boat) else 4.0
    }

    weight = F64(share * races.size) / F64(shared_out * races.count(it => it.kind == race.kind))
    if race.is_compulsory { fixed.push(points * weight) } else { optional.push(points * weight) }
  }

  optional.sort()
  for _ in 0..chosen.discards {
    if fixed.size + optional.size > 1 { optional.pop() }
  }

  fixed.sum() + optional.sum()
}

test "the standings match those worked out with a pencil" (
  races: List<(Kind, Bool, [Few; 3])>,
  shares: Shares,
  discards: Few,
) {
  var season = three_boats()
  for (kind, is_compulsory, picks) in races[..min(races.size, 30)] {
    add_race(edit season, kind, picks.map(pick => entries[pick]), is_compulsory: is_compulsory)
  }

  chosen = Rules { shares, discards }
  expected = season.boats.map(boat => pencil_total(season, chosen, boat))
  ranked = rank_fleet(Scoresheet(season), chosen)
  expect ranked.size == expected.count(total => total > 0.0)
  for standing in ranked {
    own = expected[standing.boat.id]
    expect (standing.points - own).abs() < 1e-9
    expect standing.rank == 1 + expected.count(other => other < own - 1e-9)
  }
}
