// Every boat's points in every race. One sheet serves all rules, so it has them under each Scoring.
import ./credits { Mark, Points }
import ./fraction { Fraction }
import ./places { AbsenceCost, Outcome, Scoring }
import ./race { Boat, Race }
import ./season { Season }

// One boat's season, with its outcome and its points for each of the sheet's races. A Map of the
// tallies would slow the trophy map, which looks one up for each boat under each division.
pub data Card { boat: Boat, outcomes: List<Outcome>, tallies: List<Tally> }

// A boat's points under one Scoring. Dead heats for first of dozens of sizes can leave it with none
// when a win scores three quarters, and that mustn't stop the season being scored as usual.
pub data Tally { scoring: Scoring, points: Points? }

pub fn Card.points(self, scoring: Scoring) -> read Points {
  @points_if_any(scoring) else panic("these dead heats can't be scored exactly")
}

fn Card.points_if_any(self, scoring: Scoring) -> read Points? {
  at = try @tallies.find_where(tally => tally.scoring == scoring)
  @tallies[at].points
}

// The average of the boat's places in the races that it finished, if there are any. A finish's
// place is the points that it gets when a win scores one.
pub fn Card.average_place(self) -> Fraction? {
  places_taken = @points(Scoring { win_score: :one_point })
  var sum: i128 = 0, finishes = 0
  for race, outcome in @outcomes {
    if outcome is not :finished(_) { continue }
    sum += places_taken.numerators[race]
    finishes += 1
  }

  if finishes == 0 { return none }
  Fraction { numerator: sum, divisor: places_taken.divisor * finishes }
}

pub type Scoresheet { pub readonly races: List<Race>, pub readonly cards: List<Card> }
  claim every card in @cards { card.outcomes.size == @races.size }
  claim every card in @cards {
    every scoring: Scoring {
      if card.points_if_any(scoring) is some(points) {
        points.numerators.size == @races.size
          and every numerator in points.numerators { numerator > 0 }
      }
    }
  }
  claim every j in 0..@cards.size {
    every i in 0..j { @cards[i].boat.id != @cards[j].boat.id }
  }

pub fn Scoresheet.new(season: Season) -> Scoresheet {
  // Each race that one of the fleet finished is scored once, and no other is. They go by date.
  claim is_permutation(result.races, season.races.filter(race => was_finished(race, season.boats)))
  claim every i in 1..result.races.size { result.races[i - 1].date <= result.races[i].date }

  claim result.cards.size == season.boats.size
  claim every i, card in result.cards {
    card.boat == season.boats[i]
      and card.outcomes == result.races.map(race => race.outcome(card.boat))
  }

  claim every card in result.cards {
    every scoring: Scoring { is_scored_against(card, season.boats, result.races, scoring) }
  }

  // With 1 point for a win, no dead heats can leave a boat without points.
  claim every card in result.cards { has_usual_points(card) }

  races = season.calendar().filter(race => race.is_scored(season.boats))
  outcomes = races.map(race => race.outcomes(season.boats))
  var cards = List<Card>()
  for index, boat in season.boats {
    card = Card {
      boat,
      outcomes: outcomes.map(fleet => fleet[index]),
      tallies: places.scorings().map(scoring => Tally {
        scoring,
        points: credits.with_credits(marks_of(index, outcomes, scoring)),
      }),
    }

    prove every scoring: Scoring {
      marks_of(index, outcomes, scoring) == marks_against(boat, season.boats, races, scoring)
    }

    prove every scoring: Scoring { is_scored_against(card, season.boats, races, scoring) }

    prove has_usual_points(card)
    cards.push(card)
  }

  Scoresheet { races, cards }
}

// `outcomes` has the whole fleet's for each race, and the boat's own are at `index`.
fn marks_of(index: Size, outcomes: [List<Outcome>], scoring: Scoring) -> List<Mark> {
  outcomes.map(fleet => Mark {
    outcome: fleet[index],
    points: places.points(fleet, fleet[index], scoring),
  })
}

spec fn has_usual_points(card: Card) -> Bool {
  every absence_cost: AbsenceCost {
    card.points_if_any(Scoring { win_score: :one_point, absence_cost }) is not none
  }
}

spec fn was_finished(race: Race, fleet: [Boat]) -> Bool {
  any boat in fleet { race.entries.get(boat.id) is some(:finished(_)) }
}

// The card has its own boat's outcome in each race, scored against the whole fleet and credited.
spec fn is_scored_against(card: Card, fleet: [Boat], races: [Race], scoring: Scoring) -> Bool {
  card.points_if_any(scoring)
    == credits.with_credits(marks_against(card.boat, fleet, races, scoring))
}

spec fn marks_against(boat: Boat, fleet: [Boat], races: [Race], scoring: Scoring) -> [Mark] {
  races.map(race => Mark {
    outcome: race.outcome(boat),
    points: places.points(race.outcomes(fleet), race.outcome(boat), scoring),
  })
}
