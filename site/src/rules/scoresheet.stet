// Every boat's points in every race. None of this depends on the shares or the discards.
import ./credits { Mark, Points }
import ./places
import ./race { Boat, Race }
import ./season { Season }

// One boat's season, with a mark and its points for each of the sheet's races.
pub data Card { boat: Boat, marks: List<Mark>, points: Points }

pub type Scoresheet { pub readonly races: List<Race>, pub readonly cards: List<Card> }
  claim every card in @cards {
    card.marks.size == @races.size and card.points.numerators.size == @races.size
  }
  claim every card in @cards {
    every numerator in card.points.numerators { numerator > 0 }
  }
  claim every j in 0..@cards.size {
    every i in 0..j { @cards[i].boat.id != @cards[j].boat.id }
  }

pub fn Scoresheet.new(season: Season) -> Scoresheet {
  // Each race that one of the fleet finished is scored once, and no other is. They go by date.
  claim is_permutation(result.races, season.races.filter(race => was_finished(race, season.boats)))
  claim every i in 1..result.races.size { result.races[i - 1].date <= result.races[i].date }

  claim result.cards.size == season.boats.size
  claim every i, card in result.cards {
    card.boat == season.boats[i] and is_marked_against(card, season.boats, result.races)
  }

  claim every card in result.cards { card.points == credits.with_credits(card.marks) }

  races = season.calendar().filter(race => race.is_scored(season.boats))
  outcomes = races.map(race => race.outcomes(season.boats))
  var cards = List<Card>()
  for index, boat in season.boats {
    marks = outcomes.map(fleet => Mark {
      outcome: fleet[index],
      half_points: places.half_points(fleet, fleet[index]),
    })

    cards.push(Card { boat, marks, points: credits.with_credits(marks) })
  }

  Scoresheet { races, cards }
}

spec fn was_finished(race: Race, fleet: [Boat]) -> Bool {
  any boat in fleet { race.entries.get(boat.id) is some(:finished(_)) }
}

// The card has its own boat's outcome in each race, scored against the whole fleet.
spec fn is_marked_against(card: Card, fleet: [Boat], races: [Race]) -> Bool {
  card.marks.size == races.size and every i, mark in card.marks {
    mark.outcome == races[i].outcome(card.boat)
      and mark.half_points == places.half_points(races[i].outcomes(fleet), mark.outcome)
  }
}
