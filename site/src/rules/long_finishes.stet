// Finds the finishes that are long enough to be slips. Some races do run overnight, so they're only
// pointed out, and are scored like any other.
import ./race { Entry, Race }
import ./scoresheet { Scoresheet }
import ./season { Season }

pub fn is_long(entry: Entry) -> Bool {
  claim result == (entry is :finished(elapsed) and elapsed / 3600 >= 12)

  entry is :finished(seconds) and seconds >= 12 * 3600
}

// The races in which one of the fleet has a long finish, by date.
pub fn races_in(season: Season) -> List<Race> {
  claim is_permutation(
    result,
    season.races.filter(race => season.boats.any(boat => is_long(race.entry(boat.id)))),
  )

  season.calendar().filter(race => season.boats.any(boat => is_long(race.entry(boat.id))))
}

// Whatever the rules on trial, the totals come from the scoresheet alone.
pub proof fn no_long_finish_is_scored_unnamed(season: Season) {
  require Scoresheet(season) returns _

  spec sheet = Scoresheet(season)
  claim every race in sheet.races {
    every card in sheet.cards {
      if race.entries.get(card.boat.id) is some(:finished(elapsed)) and elapsed >= 43_200 {
        races_in(season).has(race)
      }
    }
  }

  prove every race in sheet.races { season.races.has(race) }
  prove every card in sheet.cards { season.boats.has(card.boat) }
}
