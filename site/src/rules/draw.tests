// Draws seasons and rules at random, for other tests to use.
import random { Rng }
import ./examples { june }
import ./handicap { Handicap }
import ./pencil
import ./places { AbsenceCost, WinScore }
import ./race { Boat, Entry, Race }
import ./season { Rules, Season }
import ./shares { Kind, Shares }

pub fn trial(seed: Int, most_boats: Int = 9, most_races: Int = 12) -> (Season, Rules) {
  var rng = random.new(seed)
  (boats, races) = (rng.below(most_boats + 1), rng.below(most_races + 1))
  most_discards = if rng.chance(0.5) { 2 } else { races + 1 }
  rules = Rules { shares: shares(edit rng), discards: rng.below(most_discards + 1) }
  var season = season_of_size(edit rng, boats, races)
  if rng.chance(0.5) { return (season, with_win_score(edit rng, rules)) }
  thin_out_first_race(edit rng, edit season)
  unusual = with_settings(edit rng, rules, season)
  (season, with_win_score(edit rng, unusual))
}

fn with_win_score(edit rng: Rng, rules: Rules) -> Rules {
  Rules { ..rules, win_score: WinScore.all[rng.below(2)] }
}

// An absence from a race with few starters can cost less than a boat's average.
fn thin_out_first_race(edit rng: Rng, edit season: Season) {
  race_id = season.races.first()?.id else return
  for boat in copy season.boats {
    if rng.chance(0.5) { season.record(race_id, boat.id, :absent) }
  }
}

// The races to qualify are usually just what one of the boats has, so that they divide the fleet.
fn with_settings(edit rng: Rng, rules: Rules, season: Season) -> Rules {
  drawn = Rules {
    ..rules,
    duties_qualify: rng.chance(0.5),
    absence_cost: AbsenceCost.all[rng.below(2)],
    may_discard_absences: rng.chance(0.5),
  }

  counts = season.boats.map(boat => pencil.races_counted(season, drawn, boat))
  choices = counts + [season.races.size + 1]
  Rules { ..drawn, races_to_qualify: choices[rng.below(choices.size)] }
}

// Ids and dates are in no order, so that neither can pass for a position in a list.
pub fn season_of_size(edit rng: Rng, boats: Int, races: Int) -> Season {
  var season = Season("Drawn"), ids = List.filled_by(boats + races, id => id)
  rng.shuffle(edit ids)
  for id in ids[..boats] {
    season.put_boat(Boat { id, name: "Boat {id}", handicap: handicap(edit rng), color: id })
  }

  for id in ids[boats..] {
    season.put_race(Race {
      id,
      name: "Race {id}",
      date: june(1 + rng.below(9)),
      kind: Kind.all[rng.below(3)],
      is_compulsory: rng.chance(0.25),
      entries: Map.of(season.boats, boat => (boat.id, entry(edit rng, boat))),
    })
  }

  season
}

// The last test in this file sees that these have all the awkward cases.
pub fn usual_trials() -> List<(Season, Rules)> { List.filled_by(1000, seed => trial(seed)) }

fn handicap(edit rng: Rng) -> Handicap {
  Handicap.units(match rng.below(4) {
    0 => 1000
    1 => 100 * (1 + rng.below(50))
    else => 800 + rng.below(400)
  })
}

// Every finish corrects to within a few seconds of an hour, so that rounding often makes a tie.
fn entry(edit rng: Rng, boat: Boat) -> Entry {
  match rng.below(8) {
    0 => :retired
    1 => :absent
    2 => :on_duty
    else => :finished((3_600_000 + rng.below(3000)) / boat.handicap.units)
  }
}

// Half of these are in quarters, which often leaves a kind with no share, or boats level.
fn shares(edit rng: Rng) -> Shares {
  step = if rng.chance(0.5) { 25 } else { 1 }
  cuts = List.filled_by(2, _ => step * rng.below(100 / step + 1)).sorted()
  Shares { evening: cuts[0], weekend: cuts[1] - cuts[0], regatta: 100 - cuts[1] }
}

// For each tie in the race, its boats' times before they were rounded.
fn ties(season: Season, race: Race) -> List<List<F64>> {
  var groups = Map<Text, List<F64>>()
  for time in season.boats.filter_map(boat => pencil.exact_time(race, boat)) {
    groups.get_or_insert("{time.round()}", []).push(time)
  }

  groups.values().filter(times => times.size > 1)
}

// For each race that the boat won, how many boats shared first place.
fn sizes_of_wins(season: Season, races: [Race], boat: Boat) -> List<Int> {
  races
    .map(race => pencil.places_shared(season, race, boat))
    .filter(it => it.has(1.0))
    .map(it => Int(it.size))
}

type Oddity =
  | tie_from_rounding
  | half_a_second
  | two_ties_in_a_race
  | three_way_tie
  | three_quarters_shared_by_three
  | three_quarters_shared_unalike
  | abandoned_race
  | two_duties
  | duty_with_no_average
  | duty_dearer_than_absence
  | only_absences_left
  | shared_trophy
  | level_runners_up
  | lowest_total_unqualified
  | level_but_unqualified
  | sole_qualifier
  | no_qualifier
  | nothing_counts

fn has_oddity(season: Season, rules: Rules, oddity: Oddity) -> Bool {
  races = pencil.scored_races(season)
  all_ties = races.flat_map(race => ties(season, race))
  logs = season.boats.map(boat => races.map(race => race.entry(boat.id)))
  shared_wins = season.boats
    .filter(
      boat => rules.win_score is :three_quarters and races.any(it => it.entry(boat.id) is :on_duty)
    )
    .map(boat => sizes_of_wins(season, races, boat))
  lines = pencil.standings(season, rules)
  (ranks, unranked) = (lines.filter_map(line => line.rank), lines.filter(it => it.rank is none))
  match oddity {
    :tie_from_rounding => all_ties.any(times => times[0] != times[1])
    :half_a_second => all_ties.any(times => times.any(time => time - time.floor() == 0.5))
    :two_ties_in_a_race => races.any(race => ties(season, race).size > 1)
    :three_way_tie => all_ties.any(times => times.size > 2)
    :three_quarters_shared_by_three => shared_wins.any(sizes => sizes.has(3))
    :three_quarters_shared_unalike => shared_wins.any(sizes => Set.of(sizes).size > 2)
    :abandoned_race => 0 < races.size < season.races.size
    :two_duties => logs.any(log => log.count(it => it is :on_duty) > 1 and log.has(:retired))
    :duty_with_no_average =>
      logs.any(log => log.has(:on_duty) and log.all(it => it is :on_duty | :absent))
    :duty_dearer_than_absence => races.any(race => {
      points_for =
        season.boats.map(it => (race.entry(it.id), pencil.points(season, rules, race, it)))
      points_for.any(
        duty => duty.0 is :on_duty and points_for.any(it => it.0 is :absent and it.1 < duty.1)
      )
    })
    :only_absences_left => not rules.may_discard_absences
      and logs.any(log => 0 < log.count(it => it is not :absent) < rules.discards < log.size)
    :shared_trophy => ranks is [1, 1, ..]
    :level_runners_up => ranks is [1, 2, 2, ..]
    :lowest_total_unqualified => ranks.size > 1 and unranked.any(it => it.total < lines[0].total)
    :level_but_unqualified =>
      ranks.size > 0 and unranked.any(it => (it.total - lines[0].total).abs() < pencil.tolerance)
    :sole_qualifier => ranks.size == 1 and not unranked.is_empty()
    :no_qualifier => ranks.is_empty() and not unranked.is_empty()
    :nothing_counts => lines.is_empty() and not races.is_empty()
  }
}

test "the usual trials meet every awkward case, several times over" {
  trials = usual_trials()
  rare = Oddity.all.filter(
    oddity => trials.count(((season, rules)) => has_oddity(season, rules, oddity)) < 5
  )
  expect rare == []
}
