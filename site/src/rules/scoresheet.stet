// Every boat's points in every race. One sheet serves all rules, so it has the points for each cost
// of an absence, and each score for a win.
import ./credits { Mark, Points }
import ./places { AbsenceCost, Outcome, Scoring }
import ./race { Boat, Race }
import ./season { Season }

// One boat's season, with its outcome and its points for each of the sheet's races.
pub data Card { boat: Boat, outcomes: List<Outcome>, by_fleet: ByWin, by_starters: ByWin }

// A boat's points for each score that a win may have. Dead heats for first of dozens of sizes can
// leave it with none for three quarters, and that mustn't stop the season being scored as usual.
pub data ByWin { one_point: Points, three_quarters: Points? }

pub fn Card.points(self, scoring: Scoring) -> read Points {
  @kept(scoring) else panic("these dead heats can't be scored exactly")
}

fn Card.kept(self, scoring: Scoring) -> read Points? {
  match (scoring.absence_cost, scoring.win_score) {
    (:fleet_plus_one, :one_point) => @by_fleet.one_point
    (:fleet_plus_one, :three_quarters) => @by_fleet.three_quarters
    (:starters_plus_two, :one_point) => @by_starters.one_point
    (:starters_plus_two, :three_quarters) => @by_starters.three_quarters
  }
}

// A finish's place is the points that it gets when a win scores one.
pub fn Card.place(self, race: Size) -> F64? {
  if @outcomes[race] is not :finished(_) { return none }
  @points(Scoring { win_score: :one_point }).in_race(race).to_float()
}

pub type Scoresheet { pub readonly races: List<Race>, pub readonly cards: List<Card> }
  claim every card in @cards { card.outcomes.size == @races.size }
  claim every card in @cards {
    every scoring: Scoring {
      if card.kept(scoring) is some(points) {
        points.numerators.size == @races.size
          and every numerator in points.numerators { numerator > 0 }
      }
    }
  }
  claim every j in 0..@cards.size {
    every i in 0..j { @cards[i].boat.id != @cards[j].boat.id }
  }

pub fn Scoresheet.new(season: Season) -> Scoresheet {
  // Each race that one of the fleet finished is scored once, and no other is. They go by date.
  claim is_permutation(result.races, season.races.filter(race => was_finished(race, season.boats)))
  claim every i in 1..result.races.size { result.races[i - 1].date <= result.races[i].date }

  claim result.cards.size == season.boats.size
  claim every i, card in result.cards {
    card.boat == season.boats[i]
      and card.outcomes == result.races.map(race => race.outcome(card.boat))
  }

  claim every card in result.cards {
    every scoring: Scoring { is_scored_against(card, season.boats, result.races, scoring) }
  }

  races = season.calendar().filter(race => race.is_scored(season.boats))
  outcomes = races.map(race => race.outcomes(season.boats))
  var cards = List<Card>()
  for index, boat in season.boats {
    card = Card {
      boat,
      outcomes: outcomes.map(fleet => fleet[index]),
      by_fleet: by_win(index, outcomes, :fleet_plus_one),
      by_starters: by_win(index, outcomes, :starters_plus_two),
    }

    prove every scoring: Scoring {
      marks_of(index, outcomes, scoring) == marks_against(boat, season.boats, races, scoring)
    }

    prove every scoring: Scoring { is_scored_against(card, season.boats, races, scoring) } by {
      cases scoring.win_score
      cases scoring.absence_cost
    }

    cards.push(card)
  }

  Scoresheet { races, cards }
}

fn by_win(index: Size, outcomes: [List<Outcome>], absence_cost: AbsenceCost) -> ByWin {
  usual = marks_of(index, outcomes, Scoring { win_score: :one_point, absence_cost })
  rewarded = marks_of(index, outcomes, Scoring { win_score: :three_quarters, absence_cost })
  ByWin {
    one_point: credits.with_credits(usual),
    three_quarters: if credits.common_divisor(rewarded) is none {
      none
    } else {
      credits.with_credits(rewarded)
    },
  }
}

// `outcomes` has the whole fleet's for each race, and the boat's own are at `index`.
fn marks_of(index: Size, outcomes: [List<Outcome>], scoring: Scoring) -> List<Mark> {
  outcomes.map(fleet => Mark {
    outcome: fleet[index],
    points: places.points(fleet, fleet[index], scoring),
  })
}

spec fn was_finished(race: Race, fleet: [Boat]) -> Bool {
  any boat in fleet { race.entries.get(boat.id) is some(:finished(_)) }
}

// The card has its own boat's outcome in each race, scored against the whole fleet and credited.
spec fn is_scored_against(card: Card, fleet: [Boat], races: [Race], scoring: Scoring) -> Bool {
  marks = marks_against(card.boat, fleet, races, scoring)
  match card.kept(scoring) {
    some(points) => points == credits.with_credits(marks)
    none => credits.common_divisor(marks) is none
  }
}

spec fn marks_against(boat: Boat, fleet: [Boat], races: [Race], scoring: Scoring) -> [Mark] {
  races.map(race => Mark {
    outcome: race.outcome(boat),
    points: places.points(race.outcomes(fleet), race.outcome(boat), scoring),
  })
}
