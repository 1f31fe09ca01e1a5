// A made-up season, so that the first visit has something to argue about.
import time
import ./rules/handicap { Handicap }
import ./rules/race { Boat, Race }
import ./rules/season { Proposal, Rules, Season }
import ./rules/shares { Kind, Shares }
import ./rules/timing

const fleet: List<(Text, Text, Handicap)> = [
  ("Firecrest", "Imogen Hale", 1.042),
  ("Patience", "Walter Okafor", 0.874),
  ("Long Shot", "Marit Lund", 1.008),
  ("Jackdaw", "Theo Brandt", 0.985),
  ("Marigold", "Priya Nair", 0.921),
  ("Sea Pink", "Cora Whitlock", 0.896),
  ("Halcyon", "Dev Amari", 0.957),
  ("Tern Again", "Owen Pryce", 0.843),
  ("Black Swan", "Lena Voss", 1.096),
  ("Dabchick", "Sam Ferreira", 0.812),
]

// After five columns about the race, each line has a finish for each boat, in the fleet's order.
const race_lines: Str = embed "sample_races.csv"

// With the sample's ten evenings, six weekends and four regatta races, every race weighs the same.
pub const usual_rules = Rules {
  shares: Shares { evening: 50, weekend: 30, regatta: 20 },
  discards: 2,
}

const proposals: List<(Text, Rules)> = [
  ("This year's rules", usual_rules),
  ("Forgive the absences", Rules { ..usual_rules, discards: 6 }),
  (
    "Long races first",
    Rules { shares: Shares { evening: 15, weekend: 70, regatta: 15 }, discards: 2 },
  ),
  (
    "Regatta showdown",
    Rules { shares: Shares { evening: 20, weekend: 20, regatta: 60 }, discards: 1 },
  ),
]

pub fn gull_reach() -> Season {
  var season = Season("Gull Reach Yacht Club, 2026 (a sample)")
  for id, (name, sailor, handicap) in fleet {
    season.put_boat(Boat { id, name, sailor, handicap, color: id })
  }

  for line in race_lines.lines()[1..] {
    season.put_race(read_race(line, season.unused_id()) else panic("a sample race can't be read"))
  }

  for (name, rules) in proposals {
    season.put_proposal(Proposal { id: season.unused_id(), name, rules })
  }

  season
}

fn read_race(line: Str, id: Int) -> Race? {
  cells = line.split(',').list()
  [date, name, kind, compulsory, start, ..] = cells else return none
  var race = Race {
    id,
    name,
    date: try time.Date.parse(date),
    kind: try Kind.from_name(kind),
    is_compulsory: compulsory == "yes",
    start: try timing.read_start(start),
  }

  for boat_id, finish in cells[5..] {
    race.entries[boat_id] = timing.read_entry(finish, race.start) catch _ { return none }
  }

  race
}
