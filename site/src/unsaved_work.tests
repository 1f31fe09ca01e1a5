// Nothing that was typed is dropped without a word.
import json
import test_tabs { css, wait }
import ./helpers/actions { add_boat, enter, open_race, pick, save_proposal, undo_button }
import ./helpers/opening { open_four_races, store_season }
import ./rules/examples { four_races }
import ./rules/race { Boat }
import ./rules/season { Season }

with test_tabs

test "a slip in the last finish is reported, even if the secretary goes straight to the standings" {
  tab = open_four_races()
  open_race(tab, "Race 1")
  tab.type("Finish of Coot", "20:0")
  tab.click("Trial")
  expect tab.is_visible("Coot's finish in Race 1, “20:0”, wasn't saved.")
}

test "the browser asks before a reload takes a finish that hasn't been entered" {
  tab = open_four_races()
  open_race(tab, "Race 1")
  tab.type("Finish of Coot", "20:00")
  tab.reload()
  expect tab.browser_messages() == ["Leave site?"]
}

table Work       | is_saved: Bool {
  typed_finish   | false
  slip           | false
  entered_finish | true
  new_race       | false
  new_boat       | false
  added_boat     | true
  new_proposal   | false
  new_season     | false
  storage_full   | false
  storage_freed  | true
}

test "the browser asks before the page is left just when some work isn't saved" {
  set_time_limit(3m)
  (tab, work) = (open_four_races(), each(Work.all))
  if work is :typed_finish | :slip | :entered_finish | :new_race { tab.click("Races") }
  if work is :new_boat | :added_boat { tab.click("Fleet") }
  match work {
    :typed_finish => tab.type("Finish of Coot", "20:00")
    :slip => enter(tab, "Coot", "20:0")
    :entered_finish => enter(tab, "Coot", "20:00")
    :new_race => tab.click("Add a race")
    :new_boat => tab.click("Add a boat")
    :added_boat => add_boat(tab, "Dunlin", "1")
    :new_proposal => tab.click("Save as a proposal")
    :new_season => pick(tab, "Start a new season…")
    :storage_full | :storage_freed => {
      tab.set_storage_full(true)
      save_proposal(tab, "Even")
      tab.set_storage_full(work is :storage_full)
      save_proposal(tab, "Other")
    }
  }

  if tab.count(css("dialog")) > 0 { tab.type("Name", "Mine") }
  tab.reload()
  expect tab.browser_messages().is_empty() == work.is_saved
}

type Exit = other_screen | other_race | race_deleted | boat_replaced

test "however a finish's field goes, any text in it that wasn't saved is quoted until it's dismissed" {
  set_time_limit(3m)
  (tab, typed) = (open_four_races(), each("20:0", "20:00"))
  open_race(tab, "Race 1")
  enter(tab, "Coot", typed)
  var theirs = four_races()
  match each(Exit.all) {
    :other_screen => tab.click("Fleet")
    :other_race => open_race(tab, "Race 2")
    :race_deleted => theirs.remove_race(theirs.races[0].id)
    :boat_replaced => {
      theirs.remove_boat(2)
      theirs.put_boat(Boat { id: theirs.unused_id(), name: "Dunlin", handicap: 1 })
    }
  }

  if theirs != four_races() { store_season(tab, theirs) }
  wait(20s)
  expect tab.count(css(".toast")) == if typed == "20:0" { 1 } else { 0 }
  expect tab.is_visible("Coot's finish in Race 1, “20:0”, wasn't saved.") == (typed == "20:0")
}

test "a season that the browser has no room for can still be changed, undone and downloaded" {
  tab = open_four_races()
  tab.set_storage_full(true)
  for name in ["First", "Second", "Third"] { save_proposal(tab, name) }
  tab.click(undo_button)
  pick(tab, "Download this season")
  season = json.decode<Season>(tab.downloads()[0].text())
  expect season.proposals.map(it => it.name) == ["First", "Second"]
  expect tab.browser_messages().is_empty()
}
