// Every boat's points in every race. One sheet serves all rules, so it has the points for each cost
// of an absence, and each score for a win.
import ./credits { Mark, Points }
import ./places { AbsenceCost, Outcome, Scoring, WinScore }
import ./race { Boat, Race }
import ./season { Season }

// One boat's season, with its outcome and its points for each of the sheet's races.
pub data Card { boat: Boat, outcomes: List<Outcome>, by_fleet: ByWin, by_starters: ByWin }

// A boat's points for each score that a win may have. Dead heats for first of dozens of sizes can
// leave it with none for three quarters, and that mustn't stop the season being scored as usual.
pub data ByWin { one_point: Points, three_quarters: Points? }

pub fn Card.points(self, scoring: Scoring) -> read Points {
  match scoring.absence_cost {
    :fleet_plus_one => @by_fleet.points(scoring.win_score)
    :starters_plus_two => @by_starters.points(scoring.win_score)
  }
}

fn ByWin.points(self, win_score: WinScore) -> read Points {
  match win_score {
    :one_point => @one_point
    :three_quarters => @three_quarters else panic("these dead heats can't be scored exactly")
  }
}

// A finish's place is the points that it gets when a win scores one.
pub fn Card.place(self, race: Size) -> F64? {
  if @outcomes[race] is not :finished(_) { return none }
  @points(Scoring { win_score: :one_point }).in_race(race)
}

pub type Scoresheet { pub readonly races: List<Race>, pub readonly cards: List<Card> }
  claim every card in @cards {
    card.outcomes.size == @races.size
      and every scoring: Scoring { card.points(scoring).numerators.size == @races.size }
  }
  claim every card in @cards {
    every scoring: Scoring {
      every numerator in card.points(scoring).numerators { numerator > 0 }
    }
  }
  claim every j in 0..@cards.size {
    every i in 0..j { @cards[i].boat.id != @cards[j].boat.id }
  }

pub fn Scoresheet.new(season: Season) -> Scoresheet {
  // Each race that one of the fleet finished is scored once, and no other is. They go by date.
  claim is_permutation(result.races, season.races.filter(race => was_finished(race, season.boats)))
  claim every i in 1..result.races.size { result.races[i - 1].date <= result.races[i].date }

  claim result.cards.size == season.boats.size
  claim every i, card in result.cards {
    card.boat == season.boats[i]
      and card.outcomes == result.races.map(race => race.outcome(card.boat))
  }

  claim every card in result.cards {
    every scoring: Scoring { is_scored_against(card, season.boats, result.races, scoring) }
  }

  races = season.calendar().filter(race => race.is_scored(season.boats))
  outcomes = races.map(race => race.outcomes(season.boats))
  var cards = List<Card>()
  for index, boat in season.boats {
    cards.push(Card {
      boat,
      outcomes: outcomes.map(fleet => fleet[index]),
      by_fleet: by_win(index, outcomes, :fleet_plus_one),
      by_starters: by_win(index, outcomes, :starters_plus_two),
    })
  }

  Scoresheet { races, cards }
}

fn by_win(index: Size, outcomes: [List<Outcome>], absence_cost: AbsenceCost) -> ByWin {
  usual = marks_of(index, outcomes, Scoring { win_score: :one_point, absence_cost })
  rewarded = marks_of(index, outcomes, Scoring { win_score: :three_quarters, absence_cost })
  ByWin {
    one_point: credits.with_credits(usual),
    three_quarters: if credits.common_divisor(rewarded) is none { none } else { credits.with_credits(rewarded) },
  }
}

// `outcomes` has the whole fleet's for each race, and the boat's own are at `index`.
fn marks_of(index: Size, outcomes: [List<Outcome>], scoring: Scoring) -> List<Mark> {
  outcomes.map(fleet => Mark { outcome: fleet[index], points: places.points(fleet, fleet[index], scoring) })
}

spec fn was_finished(race: Race, fleet: [Boat]) -> Bool {
  any boat in fleet { race.entries.get(boat.id) is some(:finished(_)) }
}

// The card has its own boat's outcome in each race, scored against the whole fleet and credited.
spec fn is_scored_against(card: Card, fleet: [Boat], races: [Race], scoring: Scoring) -> Bool {
  card.points(scoring) == credits.with_credits(races.map(race => Mark {
    outcome: race.outcome(card.boat),
    points: places.points(race.outcomes(fleet), race.outcome(card.boat), scoring),
  }))
}
