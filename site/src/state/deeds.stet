// How each change to the season is put in words, for the notices of Undo and Redo.
import ../rules/race { Boat, Entry, Race }
import ../rules/season { Proposal, Season }
import ../rules/timing

// `name` follows "Undid" or "Redid", as in "removing Auk". A deed that takes work away also has a
// `notice`, which says so at once and offers to undo it.
pub data Deed { name: Text, notice: Text? = none }

// Someone who types over a finish can see what goes, so only a button's press gets a notice.
pub fn entering(race: Race, boat: Boat, entry: Entry, is_by_button: Bool) -> Deed {
  old_entry = race.entry(boat.id)
  (before, after) = (timing.entry_text(old_entry, race.start), timing.entry_text(entry, race.start))
  whose = "for {boat.name} in {race.name}"
  if before.is_empty() { return Deed { name: "entering {after} {whose}" } }
  if after.is_empty() { return Deed { name: "clearing {before} {whose}" } }
  name = "replacing {before} with {after} {whose}"
  if not (is_by_button and old_entry is :finished(_)) { return Deed { name } }
  Deed { name, notice: "{boat.name}'s finish in {race.name}, {before}, was replaced by {after}." }
}

// A new boat, race or proposal has no `old_name`.
pub fn saving_form(thing: Str, old_name: Text?, name: Str) -> Deed {
  before = old_name else return Deed { name: "adding the {thing} “{name}”" }
  edited = "editing the {thing} “{before}”"
  Deed { name: if before == name { edited } else { "{edited}, and naming it “{name}”" } }
}

pub fn setting_compulsory(race: Race, is_compulsory: Bool) -> Deed {
  status = if is_compulsory { "compulsory" } else { "no longer compulsory" }
  Deed { name: "making “{race.name}” {status}" }
}

pub fn removing_boat(boat: Boat) -> Deed {
  Deed {
    name: "removing {boat.name} and its results",
    notice: "Removed {boat.name} and its results.",
  }
}

pub fn deleting_race(race: Race) -> Deed { deleting("race", race.name) }
pub fn deleting_proposal(proposal: Proposal) -> Deed { deleting("proposal", proposal.name) }

fn deleting(thing: Str, name: Str) -> Deed {
  Deed { name: "deleting the {thing} “{name}”", notice: "Deleted “{name}”." }
}

pub fn renaming_season(season: Season, name: Str) -> Deed {
  Deed { name: "renaming the season “{season.name}” to “{name}”" }
}

pub fn replacing_season(season: Season, next: Season) -> Deed {
  Deed {
    name: "replacing the season “{season.name}” with “{next.name}”",
    notice: "“{next.name}” is now on trial.",
  }
}
