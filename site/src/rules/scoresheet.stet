// Every boat's points in every race. One sheet serves all rules, so it has the points for each cost
// of an absence.
import ./credits { Mark, Points }
import ./places { AbsenceCost, Fraction, Outcome }
import ./race { Boat, Race }
import ./season { Season }

// One boat's season, with its outcome and its points for each of the sheet's races.
pub data Card { boat: Boat, outcomes: List<Outcome>, by_fleet: Points, by_starters: Points }

pub fn Card.points(self, absence_cost: AbsenceCost) -> read Points {
  match absence_cost {
    :fleet_plus_one => @by_fleet
    :starters_plus_two => @by_starters
  }
}

pub type Scoresheet { pub readonly races: List<Race>, pub readonly cards: List<Card> }
  claim every card in @cards {
    card.outcomes.size == @races.size
      and every cost: AbsenceCost { card.points(cost).numerators.size == @races.size }
  }
  claim every card in @cards {
    every cost: AbsenceCost {
      every numerator in card.points(cost).numerators { numerator > 0 }
    }
  }
  claim every j in 0..@cards.size {
    every i in 0..j { @cards[i].boat.id != @cards[j].boat.id }
  }

pub fn Scoresheet.new(season: Season) -> Scoresheet {
  // Each race that one of the fleet finished is scored once, and no other is. They go by date.
  claim is_permutation(result.races, season.races.filter(race => was_finished(race, season.boats)))
  claim every i in 1..result.races.size { result.races[i - 1].date <= result.races[i].date }

  claim result.cards.size == season.boats.size
  claim every i, card in result.cards {
    card.boat == season.boats[i]
      and card.outcomes == result.races.map(race => race.outcome(card.boat))
  }

  claim every card in result.cards {
    every cost: AbsenceCost { is_scored_against(card, season.boats, result.races, cost) }
  }

  races = season.calendar().filter(race => race.is_scored(season.boats))
  outcomes = races.map(race => race.outcomes(season.boats))
  var cards = List<Card>()
  for index, boat in season.boats {
    cards.push(Card {
      boat,
      outcomes: outcomes.map(fleet => fleet[index]),
      by_fleet: points_of(index, outcomes, :fleet_plus_one),
      by_starters: points_of(index, outcomes, :starters_plus_two),
    })
  }

  Scoresheet { races, cards }
}

// `outcomes` has the whole fleet's for each race, and the boat's own are at `index`.
fn points_of(index: Size, outcomes: [List<Outcome>], cost: AbsenceCost) -> Points {
  credits.with_credits(outcomes.map(fleet => Mark {
    outcome: fleet[index],
    points: Fraction { numerator: places.half_points(fleet, fleet[index], cost), divisor: 2 },
  }))
}

spec fn was_finished(race: Race, fleet: [Boat]) -> Bool {
  any boat in fleet { race.entries.get(boat.id) is some(:finished(_)) }
}

// The card has its own boat's outcome in each race, scored against the whole fleet and credited.
spec fn is_scored_against(card: Card, fleet: [Boat], races: [Race], cost: AbsenceCost) -> Bool {
  card.points(cost) == credits.with_credits(races.map(race => Mark {
    outcome: race.outcome(card.boat),
    points: Fraction {
      numerator: places.half_points(race.outcomes(fleet), race.outcome(card.boat), cost),
      divisor: 2,
    },
  }))
}
