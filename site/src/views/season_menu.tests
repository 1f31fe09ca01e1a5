import json
import test_tabs { css }
import ../helpers/actions { add_boat, load_sample, open_file, pick, save_proposal, undo_offer }
import ../helpers/opening { open_four_races, open_page }
import ../helpers/readings { ladder }
import ../rules/examples { four_races }

with test_tabs

test "a secretary can go from an empty season to a winner" {
  tab = open_four_races()
  pick(tab, "Start a new season…")
  tab.type("Name", "Frostbite")
  tab.click("Save")
  add_boat(tab, "Hare", "1.2")
  add_boat(tab, "Tortoise", "0.8")
  tab.click("Races")
  tab.click("Add a race")
  tab.click("Save")
  tab.type("Finish of Hare", "50:00")
  tab.type("Finish of Tortoise", "70:00")
  tab.click("Trial")
  tab.reload()
  expect tab.is_visible("Frostbite") and ladder(tab) == ["1 Tortoise 1.00", "2 Hare 2.00"]
}

test "a downloaded season opens again, with its name and its proposals" {
  tab = open_four_races()
  save_proposal(tab, "Even")
  pick(tab, "Rename this season…")
  tab.type("Name", "Summer")
  tab.click("Save")
  pick(tab, "Download this season")
  load_sample(tab)
  expect ladder(tab).size == 10
  open_file(tab, tab.downloads()[0].text())
  expect ladder(tab) == ["1 Coot 7.00", "2 Auk 8.50", "2 Brant 8.50"]
  expect tab.is_visible("Summer") and tab.is_visible("Try Even")
}

test "opening the season that's already open doesn't offer to undo the work before it" {
  tab = open_four_races()
  save_proposal(tab, "Even")
  pick(tab, "Download this season")
  open_file(tab, tab.downloads()[0].text())
  expect tab.has_text(css(".toast"), "“Test season” is now on trial.")
  expect not tab.is_visible(undo_offer())
}

test "some other file is refused" {
  tab = open_four_races()
  open_file(tab, each("Rank,Boat", `{"name": "a package", "version": "1.0.0"}`))
  expect tab.is_visible("That isn't a season's file, so nothing has changed.")
  tab.click("Cancel")
  expect ladder(tab).size == 3
}

test "the page says so if what was saved can't be read" {
  tab = open_four_races()
  tab.store(:unsent, "season", "\{")
  tab.reload()
  expect tab.is_visible(
    "The season that was saved in this browser can't be read, so this is the sample."
  )
}

test "what can't be read can be downloaded, to be mended" {
  tab = open_page()
  damaged = json.encode(four_races()).replace("3000", "0")
  tab.store(each(:unsent, :local), "season", damaged)
  tab.reload()
  tab.click("Download what was saved")
  expect tab.downloads()[0].text() == damaged
}
