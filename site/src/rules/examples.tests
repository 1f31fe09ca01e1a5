// Small seasons for other tests to use.
import time
import ./race { Boat, Entry, Race }
import ./season { Rules, Season }
import ./shares { Kind, Percent, Shares }

pub fn june(day: Int) -> time.Date { time.Date.of(2026, 6, day) else panic("June has 30 days") }

pub fn rules(evening: Percent, weekend: Percent, regatta: Percent, discards: Size = 0) -> Rules {
  Rules { shares: Shares { evening, weekend, regatta }, discards }
}

// Auk, Brant and Coot have the ids 0, 1 and 2. Coot is twice as fast a design as the others.
pub fn three_boats() -> Season {
  var season = Season("Test season")
  season.put_boat(Boat { id: 0, name: "Auk", sailor: "Ann", handicap: 1, color: 0 })
  season.put_boat(Boat { id: 1, name: "Brant", sailor: "Bo", handicap: 1, color: 1 })
  season.put_boat(Boat { id: 2, name: "Coot", sailor: "Cy", handicap: 2, color: 2 })
  season
}

// Adds a race on the next day, with an entry for each boat in turn.
pub fn add_race(edit season: Season, kind: Kind, entries: [Entry], is_compulsory: Bool = false) {
  (id, number) = (season.unused_id(), season.races.size + 1)
  season.put_race(Race { id, name: "Race {number}", date: june(number), kind, is_compulsory })
  for boat_id, entry in entries { season.record(id, boat_id, entry) }
}

// With these shares, each race of `four_races` counts once.
pub const even_rules = rules(50, 25, 25)

// The points, worked out by hand:
//
//            evening  evening  weekend  regatta (compulsory)
//   Auk      1        1.5      2        4 (absent)
//   Brant    2        1.5      3        2
//   Coot     4 (abs.) 1 (duty) 1        1
pub fn four_races() -> Season {
  var season = three_boats()
  add_race(edit season, :evening, [:finished(3000), :finished(3100), :absent])
  add_race(edit season, :evening, [:finished(3200), :finished(3200), :on_duty])
  add_race(edit season, :weekend, [:finished(9000), :finished(9100), :finished(4400)])
  add_race(edit season, :regatta, [:absent, :finished(5000), :finished(2400)], is_compulsory: true)
  season
}

// The points when a win scores one:
//
//            evening  evening   weekend      weekend   regatta
//   Avocet   1        5 (abs.)  1.67 (duty)  3         1
//   Brent    4        1         3            1         3
//   Curlew   3        3         1            2         2
//   Dunlin   2        2         2            5 (ret.)  4
pub fn five_races() -> Season {
  var season = Season("Five races")
  for id, name in ["Avocet", "Brent", "Curlew", "Dunlin"] {
    season.put_boat(Boat { id, name, handicap: 1, color: id })
  }

  add_race(edit season, :evening, [minutes(50), minutes(53), minutes(52), minutes(51)])
  add_race(edit season, :evening, [:absent, minutes(50), minutes(53), minutes(52)])
  add_race(edit season, :weekend, [:on_duty, minutes(53), minutes(51), minutes(52)])
  add_race(edit season, :weekend, [minutes(53), minutes(51), minutes(52), :retired])
  add_race(edit season, :regatta, [minutes(50), minutes(52), minutes(51), minutes(53)])
  season
}

fn minutes(count: Int) -> Entry { :finished(60 * count) }

// One boat is in dead heats for first of every size, from the whole fleet down, so the divisor of
// its exact points is as large as can be. Most other boats are in some of them. The second has a
// duty.
pub fn dead_heats(boats: Size) -> Season {
  var season = Season("Dead heats")
  for id in 0..boats {
    season.put_boat(Boat { id, name: "Boat {id}", handicap: 1, color: id })
  }

  for tied in 1..=boats {
    id = boats + tied
    var race = Race { id, name: "Race {tied}", date: june(1), kind: Kind.all[tied % 3] }
    for boat in 0..boats {
      race.entries[boat] = :finished(3000 + if boat < tied { 0 } else { boat })
    }

    if tied == 1 { race.entries[1] = :on_duty }
    season.put_race(race)
  }

  season
}
