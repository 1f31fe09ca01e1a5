// Seasons that strain the page's layout. Those that are worked by hand are in rules/examples.tests.
import random
import ../rules/examples { add_race }
import ../rules/race { Boat, Entry, Race }
import ../rules/season { Proposal, Season }
import ../sample

// For Firecrest, Patience, Long Shot, Jackdaw and Marigold.
pub const yacht_names: List<Text> = [
  "Morning Cloud",
  "Spirit of Adventure",
  "Midnight Rambler",
  "Wandering Star",
  "Mistress Quickly",
]

// The sample, with these names for its first boats.
pub fn with_boat_names(names: [Text]) -> Season {
  var season = sample.gull_reach()
  for at, name in names { season.put_boat(Boat { ..season.boats[at], name }) }
  season
}

// Ten names, each with one more space than the one before. The forms allow 40 characters, or 60 for
// a sailor.
pub fn drawn_names(letters: Str, length: Int = 40) -> List<Text> {
  var rng = random.new(1), names = List<Text>()
  for spaces in 0..10 {
    var bytes = List.filled_by(length, _ => letters[rng.below(letters.size)])
    for gap in 1..=spaces { bytes[gap * length / (spaces + 1) - rng.below(3)] = ' ' }
    names.push(bytes.utf8_lossy())
  }

  names
}

// The sample, with the longest names for its boats, sailors and proposals, and for its first ten
// races. One of those is compulsory, and the first three have a finish that's long enough to be
// noted.
pub fn with_longest_names(letters: Str) -> Season {
  var season = sample.gull_reach()
  (names, sailors) = (drawn_names(letters), drawn_names(letters, length: 60))
  for at, name in names {
    season.put_boat(Boat { ..season.boats[at], name, sailor: sailors[at] })
    season.put_race(Race { ..season.races[at], name })
    if at < 3 { season.record(season.races[at].id, at, :finished(3_599_999)) }
    if at < season.proposals.size {
      season.put_proposal(Proposal { ..season.proposals[at], name })
    }
  }

  season
}

// A season of one evening race, between boats that have the same handicap.
pub fn one_race(entries: [(Text, Entry)]) -> Season {
  var season = Season("One race")
  for id, (name, _) in entries { season.put_boat(Boat { id, name, handicap: 1, color: id }) }
  add_race(edit season, :evening, entries.map(((_, entry)) => entry))
  season
}
