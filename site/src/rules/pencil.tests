// Scores a season slowly, as someone with a pencil would. It's written from README.md, and calls
// none of the scoring code, so that one slip can't change both.
import ./race { Boat, Race }
import ./season { Rules, Season }
import ./shares { Kind, Shares }

// Totals that are closer than this differ only by the floats' rounding.
pub const tolerance = 1e-9

// A figure to two decimals. Within the tolerance, it's an exact half, and goes up.
pub fn written(figure: F64) -> Text {
  ((100.0 * (figure + tolerance) + 0.5).floor() / 100.0).to_fixed(2)
}

// The corrected time before it's rounded.
pub fn exact_time(race: Race, boat: Boat) -> F64? {
  some(:finished(elapsed)) = race.entries.get(boat.id) else return none
  F64(elapsed) * F64(boat.handicap.units) / 1000.0
}

pub fn corrected(race: Race, boat: Boat) -> F64? { exact_time(race, boat).map(it => it.round()) }

pub fn scored_races(season: Season) -> List<Race> {
  season.races
    .filter(race => season.boats.any(boat => corrected(race, boat) is not none))
    .sorted_by(race => race.date)
}

// The places that go to the boats with this boat's corrected time.
pub fn places_shared(season: Season, race: Race, boat: Boat) -> List<F64> {
  own = corrected(race, boat) else return []
  var places = List<F64>()
  for i, time in season.boats.filter_map(other => corrected(race, other)).sorted() {
    if time == own { places.push(F64(i + 1)) }
  }

  places
}

fn starters(season: Season, race: Race) -> Int {
  season.boats.count(boat => race.entries.get(boat.id) is some(:finished(_) | :retired))
}

fn sailed_points(season: Season, rules: Rules, race: Race, boat: Boat) -> F64? {
  if race.entries.get(boat.id) is some(:retired) { return F64(starters(season, race) + 1) }
  var worth = places_shared(season, race, boat)
  if worth.is_empty() { return none }
  if worth[0] == 1.0 and rules.win_score is :three_quarters { worth[0] = 0.75 }
  worth.sum() / F64(worth.size)
}

pub fn points(season: Season, rules: Rules, race: Race, boat: Boat) -> F64 {
  if race.entries.get(boat.id) is some(:on_duty) {
    sailed = scored_races(season).filter_map(other => sailed_points(season, rules, other, boat))
    if not sailed.is_empty() { return sailed.sum() / F64(sailed.size) }
  }

  if sailed_points(season, rules, race, boat) is some(own) { return own }
  if rules.absence_cost is :fleet_plus_one { return F64(season.boats.size + 1) }
  F64(starters(season, race) + 2)
}

fn share_of(shares: Shares, kind: Kind) -> Int {
  [shares.evening, shares.weekend, shares.regatta][Int(kind)]
}

// `races` are the scored ones, and `race` is one of them.
pub fn weight(races: [Race], shares: Shares, race: Race) -> F64 {
  share = share_of(shares, race.kind)
  if share == 0 { return 0.0 }
  shared_out =
    Kind.all.filter(kind => races.any(it => it.kind == kind)).sum(kind => share_of(shares, kind))
  F64(share * races.size) / F64(shared_out * races.count(it => it.kind == race.kind))
}

fn total(season: Season, rules: Rules, boat: Boat) -> F64 {
  races = scored_races(season)
  var fixed = List<F64>(), optional = List<F64>()
  for race in races {
    if share_of(rules.shares, race.kind) == 0 { continue }
    cost = points(season, rules, race, boat) * weight(races, rules.shares, race)
    is_absent = race.entries.get(boat.id) is none | some(:absent)
    is_fixed = race.is_compulsory or (is_absent and not rules.may_discard_absences)
    if is_fixed { fixed.push(cost) } else { optional.push(cost) }
  }

  optional.sort()
  for _ in 0..rules.discards {
    if fixed.size + optional.size > 1 { optional.pop() }
  }

  fixed.sum() + optional.sum()
}

pub fn races_counted(season: Season, rules: Rules, boat: Boat) -> Int {
  scored_races(season).count(race => match race.entries.get(boat.id) {
    none | some(:absent) => false
    some(:on_duty) => rules.duties_qualify
    else => true
  })
}

pub data Line { boat: Boat, rank: Int?, total: F64 }

// The qualified boats from first to last and then the others, or none of them if no race counts.
pub fn standings(season: Season, rules: Rules) -> List<Line> {
  qualified = season.boats.filter(it => races_counted(season, rules, it) >= rules.races_to_qualify)
  others = ranked_alone(season, rules, season.boats.filter(boat => not qualified.has(boat)))
  ranked_alone(season, rules, qualified) + others.map(line => Line { ..line, rank: none })
}

fn ranked_alone(season: Season, rules: Rules, boats: [Boat]) -> List<Line> {
  totals = boats.map(boat => total(season, rules, boat))
  var lines = List<Line>()
  for i, own in totals {
    rank = 1 + totals.count(other => other < own - tolerance)
    if own > 0.0 { lines.push(Line { boat: boats[i], rank, total: own }) }
  }

  lines.sorted_by(line => line.rank else 0)
}

pub fn sole_winner(season: Season, rules: Rules) -> Boat? {
  [only] = standings(season, rules).filter(line => line.rank == 1) else return none
  only.boat
}
