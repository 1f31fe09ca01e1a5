// Each way to change the season of `four_races`, for the tests that have to hold for all of them.
import json
import test_tabs { BrowserTab }
import ../rules/examples { four_races }
import ./actions { drop_file, pick, redo_button, save_proposal, undo_button }

// `last_press` is what completes the change. A file is dropped instead.
pub table Change  | last_press: Str? {
  undo            | undo_button
  redo            | redo_button
  finish          | "Finish of Brant"
  retirement      | "Retired: Auk"
  duty            | "Ran Race 4"
  compulsory      | "Compulsory race"
  add_race        | "Save"
  edit_race       | "Save"
  delete_race     | "Delete this race"
  add_boat        | "Save"
  edit_boat       | "Save"
  remove_boat     | "Remove Auk"
  add_proposal    | "Save"
  delete_proposal | "Delete Even"
  rename_season   | "Save"
  start_season    | "Save"
  load_sample     | "Load it"
  open_file       | none
}

pub fn Change.replaces_season(self) -> Bool { self is :start_season | :load_sample | :open_file }

// Does all but the last step of the change.
pub fn begin(tab: BrowserTab, change: Change) {
  match change {
    :undo | :redo | :delete_proposal => save_proposal(tab, "Even")
    :finish | :retirement | :compulsory | :add_race | :edit_race | :delete_race =>
      tab.click("Races")
    :add_boat | :edit_boat | :remove_boat => tab.click("Fleet")
    else => {}
  }

  match change {
    :redo => tab.click(undo_button)
    :finish => tab.type("Finish of Auk", "49:00")
    :duty => tab.click("Open Auk's season")
    :add_race => tab.click("Add a race")
    :edit_race => tab.click("Edit this race")
    :add_boat => tab.click("Add a boat")
    :edit_boat => tab.click("Edit Auk")
    :add_proposal => tab.click("Save as a proposal")
    :rename_season => pick(tab, "Rename this season…")
    :start_season => pick(tab, "Start a new season…")
    :load_sample => pick(tab, "Load the sample…")
    :open_file => pick(tab, "Open a season's file…")
    else => {}
  }

  if change.last_press == "Save" { tab.type("Name", "Mine") }
}

pub fn complete(tab: BrowserTab, change: Change) {
  if change.last_press is some(button) {
    tab.click(button)
  } else {
    var season = four_races()
    season.name = "From a file"
    drop_file(tab, json.encode(season))
  }
}
