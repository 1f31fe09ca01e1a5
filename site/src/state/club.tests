import json
import test_tabs { open_blank_tab }
import ../helpers/actions {
  enter, open_race, redo_button, redo_offer, save_proposal, undo_button, undo_offer,
}
import ../helpers/changes { Change, begin, complete }
import ../helpers/opening { open_four_races, open_page }
import ../helpers/readings { notices, saved_season, slider_readings, verdict }
import ../rules/examples { four_races }

with test_tabs

test "the last 100 changes can be undone, until the page is reloaded" {
  set_time_limit(3m)
  tab = open_four_races()
  open_race(tab, "Race 1")
  for minutes in 1..=101 {
    tab.type("Finish of Coot", "{minutes}:00")
    tab.press("enter")
  }

  for _ in 0..100 { tab.click(undo_button) }
  expect tab.value("Finish of Coot") == "0:01:00" and tab.is_disabled(undo_button)
  tab.click(redo_button)
  expect not tab.is_disabled(undo_button)
  tab.reload()
  open_race(tab, "Race 1")
  expect tab.value("Finish of Coot") == "0:02:00" and tab.is_disabled(undo_button)
}

test "Undo leaves the shares, names the finish that it takes back, and offers to redo it" {
  set_time_limit(3m)
  tab = open_page()
  open_race(tab, "Wednesday 1")
  enter(tab, "Black Swan", "19:15:00")
  tab.click("Trial")
  tab.type("Evening races", "40")
  expect verdict(tab) == ["Patience takes the trophy", "3.22 points ahead of Firecrest"]
  tab.click(undo_button)
  expect slider_readings(tab)[..3] == ["40%", "36%", "24%"]
  expect verdict(tab)[1].starts_with("3.26 points")
  expect notices(tab) == ["Undid entering 19:15:00 for Black Swan in Wednesday 1. Redo"]
  tab.click(redo_offer())
  expect verdict(tab)[1] == "3.22 points ahead of Firecrest"
  expect notices(tab) == ["Redid entering 19:15:00 for Black Swan in Wednesday 1."]
  open_race(tab, "Wednesday 1")
  expect tab.value("Finish of Black Swan") == "19:15:00"
}

test "three Undos in a row each have a notice, and the next finish ends the offer of Redo" {
  set_time_limit(3m)
  tab = open_page()
  tab.click("Fleet")
  tab.click("Remove Dabchick")
  open_race(tab, "Spring Cup")
  tab.click("Delete this race")
  tab.click("Trial")
  tab.click("Delete Long races first")
  tab.click("Scorecard")
  for _ in 0..3 { tab.click(undo_button) }
  expect notices(tab) == [
    "Undid deleting the proposal “Long races first”.",
    "Undid deleting the race “Spring Cup”.",
    "Undid removing Dabchick and its results. Redo",
  ]

  open_race(tab, "Wednesday 1")
  enter(tab, "Black Swan", "19:15:00")
  expect not notices(tab).any(notice => notice.contains("Redo"))
}

// In this order, each can follow the one before.
const offering_undo: List<Change> = [
  :load_sample, :delete_proposal, :open_file, :remove_boat, :delete_race, :start_season,
]

test "each offer of Undo goes back to just before its own change, and is only made if there was one" {
  set_time_limit(3m)
  tab = open_four_races()
  for change in offering_undo {
    begin(tab, change)
    before = saved_season(tab)
    complete(tab, change)
    expect saved_season(tab) != before
    tab.click(undo_offer())
    expect saved_season(tab) == before
    tab.click(redo_button)

    // The same season again is no change.
    if change.replaces_season() {
      begin(tab, change)
      complete(tab, change)
    }

    expect not tab.is_visible(undo_offer())
  }
}

// Of the browser's areas, only :unsent outlasts a crash.
test "a change is saved where a crash can't take it back" {
  tab = open_four_races()
  save_proposal(tab, "Even")
  expect (tab.stored(:unsent, "season") else "").contains(`"Even"`)
}

test "a season that an earlier version saved is opened, and goes on from there" {
  // The season has to be there before the page first loads, which `open_page` can't arrange.
  tab = open_blank_tab()
  tab.store(:local, "season", json.encode(four_races()))
  tab.visit("/")
  expect tab.is_visible("Test season")
  save_proposal(tab, "Even")
  tab.reload()
  expect tab.is_visible("Test season") and tab.is_visible("Try Even")
}
