// All that's kept about a season: its boats, its races and the committee's proposals.
import json { Json }
import ./places { AbsenceCost, Scoring, WinScore }
import ./race { Boat, Entry, Race }
import ./shares { Shares }

// One way of scoring a season. The defaults are the usual values, which rules that were saved
// without these settings get.
pub data Rules {
  shares: Shares,
  discards: Size,
  races_to_qualify: Size = 0,
  duties_qualify: Bool = true,
  absence_cost: AbsenceCost = :fleet_plus_one,
  may_discard_absences: Bool = true,
  win_score: WinScore = :one_point,
}

pub Rules is Json

pub fn Rules.scoring(self) -> Scoring {
  claim result.win_score == @win_score and result.absence_cost == @absence_cost

  Scoring { win_score: @win_score, absence_cost: @absence_cost }
}

// A proposal holds no standings, so it's rescored whenever a time or a handicap is corrected.
pub data Proposal { key id: Int, name: Text, rules: Rules }

// The lists have no defaults, or any JSON file with a name in it would open as an empty season.
pub type Season {
  pub name: Text,
  pub readonly boats: List<Boat>,
  pub readonly races: List<Race>,
  pub readonly proposals: List<Proposal>,
}
  // allow(slow-guard): A club has dozens of boats at most.
  claim every j in 0..@boats.size {
    every i in 0..j { @boats[i].id != @boats[j].id }
  }
  // allow(slow-guard): A club has dozens of races at most.
  claim every j in 0..@races.size {
    every i in 0..j { @races[i].id != @races[j].id }
  }
  // allow(slow-guard): A club has dozens of proposals at most.
  claim every j in 0..@proposals.size {
    every i in 0..j { @proposals[i].id != @proposals[j].id }
  }

pub Season is Json

pub fn Season.new(name: Str) -> Season { Season { name, boats: [], races: [], proposals: [] } }

// An id that no boat, race or proposal has. No result has it either, since a file that was edited
// by hand may have results for a boat that's gone.
pub fn Season.unused_id(self) -> Int {
  claim every boat in @boats { boat.id != result }
  claim every race in @races { race.id != result and not race.entries.has(result) }
  claim every proposal in @proposals { proposal.id != result }

  listed = @boats.map(it => it.id) + @races.map(it => it.id) + @proposals.map(it => it.id)
  least_unused(listed + @races.flat_map(race => race.entries.keys()))
}

pub fn Season.unused_color(self) -> Size { least_unused(@boats.map(boat => Int(boat.color))) }

fn least_unused(used: [Int]) -> Size {
  var number: Size = 0
  while used.has(number) { number += 1 }
  number
}

// The races by date. Those on one day are in the order that they were added.
pub fn Season.calendar(self) -> List<Race> { @races.sorted_by(race => race.date) }

// Each `put` replaces the record that has the same id, or else adds one.
pub fn Season.put_boat(edit self, boat: Boat) {
  claim @boats.has(boat)
  claim @boats.filter(it => it.id != boat.id) == (old @boats).filter(it => it.id != boat.id)
  claim identical(self, Season { ..old self, boats: @boats })

  if @boats.find_where(it => it.id == boat.id) is some(at) {
    @boats[at] = boat
  } else {
    @boats.push(boat)
  }
}

pub fn Season.put_race(edit self, race: Race) {
  claim @races.has(race)
  claim identical(
    @races.filter(it => it.id != race.id),
    (old @races).filter(it => it.id != race.id),
  )
  claim identical(self, Season { ..old self, races: @races })

  if @races.find_where(it => it.id == race.id) is some(at) {
    @races[at] = race
  } else {
    @races.push(race)
  }
}

pub fn Season.put_proposal(edit self, proposal: Proposal) {
  claim @proposals.has(proposal)
  claim @proposals.filter(it => it.id != proposal.id)
    == (old @proposals).filter(it => it.id != proposal.id)
  claim identical(self, Season { ..old self, proposals: @proposals })

  if @proposals.find_where(it => it.id == proposal.id) is some(at) {
    @proposals[at] = proposal
  } else {
    @proposals.push(proposal)
  }
}

// The boat's results go too, so that a later boat with its id doesn't inherit them.
pub fn Season.remove_boat(edit self, id: Int) {
  claim @boats == (old @boats).filter(it => it.id != id)
  claim @races.size == old @races.size
    and every i, race in @races { differs_only_for(id, race, (old @races)[i]) }
  claim if (old @boats).any(it => it.id == id) {
    every race in @races { not race.entries.has(id) }
  }

  claim @name == old @name and @proposals == old @proposals

  @boats.remove(@boats.find_where(boat => boat.id == id) else return)
  for edit race in @races { race.entries.swap_remove(id) }
}

pub fn Season.remove_race(edit self, id: Int) {
  claim identical(@races, (old @races).filter(it => it.id != id))
  claim identical(self, Season { ..old self, races: @races })

  @races.remove(@races.find_where(race => race.id == id) else return)
}

pub fn Season.remove_proposal(edit self, id: Int) {
  claim @proposals == (old @proposals).filter(it => it.id != id)
  claim identical(self, Season { ..old self, proposals: @proposals })

  @proposals.remove(@proposals.find_where(proposal => proposal.id == id) else return)
}

// Does nothing if the race or the boat has gone, as it may have in another tab.
pub fn Season.record(edit self, race_id: Int, boat_id: Int, entry: Entry) {
  claim @races.size == old @races.size and every i, race in @races {
    if race.id == race_id and @boats.any(boat => boat.id == boat_id) {
      race.entry(boat_id) == entry and differs_only_for(boat_id, race, (old @races)[i])
    } else {
      identical(race, (old @races)[i])
    }
  }

  claim identical(self, Season { ..old self, races: @races })

  at = @races.find_where(race => race.id == race_id) else return
  if not @boats.any(boat => boat.id == boat_id) { return }
  if entry is :absent {
    @races[at].entries.swap_remove(boat_id)
  } else {
    @races[at].entries[boat_id] = entry
  }
}

// The race's details, and every other boat's entry, are the same in both.
spec fn differs_only_for(boat_id: Int, after: Race, before: Race) -> Bool {
  identical(after, Race { ..before, entries: after.entries }) and every other: Int {
    other == boat_id or after.entries.get(other) == before.entries.get(other)
  }
}
