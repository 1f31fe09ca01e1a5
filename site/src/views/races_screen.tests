import test_tabs { BrowserTab, css }
import ../helpers { ladder, open_race, open_season }

with test_tabs

fn calendar(tab: BrowserTab) -> List<Text> { tab.texts(css("#calendar .title")) }

test "a new race opens, takes its place by date, and costs nobody until it's sailed" {
  tab = open_season()
  tab.click("Races")
  tab.click("Add a race")
  tab.type("Date", "2026-05-01")
  tab.type("Kind", "Weekend")
  tab.type("Start time", "6.30pm")
  tab.click("Save")
  expect tab.is_visible("Write the start on the 24-hour clock, as in 18:30.")
  tab.type("Start time", "18.30")
  tab.click("Save")
  expect calendar(tab) == ["Race 5", "Race 1", "Race 2", "Race 3", "Race 4"]
  expect tab.is_visible("Weekend race on May 1, 2026, started at 18:30:00")
  tab.click("Trial")
  expect ladder(tab) == ["1 Coot 7.00", "2 Auk 8.50", "2 Brant 8.50"]
}

test "once a race is marked compulsory, Coot can't discard her absence from it" {
  tab = open_season()
  tab.type("Discards per boat", "1")
  expect ladder(tab)[0] == "1 Coot 3.00"
  open_race(tab, "Race 1")
  tab.click("Compulsory race")
  tab.click("Trial")
  expect ladder(tab) == ["1 Brant 5.50", "2 Coot 6.00", "3 Auk 6.50"]
}

test "a race keeps its times when it's renamed, and can be deleted" {
  tab = open_season()
  open_race(tab, "Race 3")
  tab.click("Edit this race")
  tab.type("Name", "Long one")
  tab.click("Save")
  open_race(tab, "Race 2")
  tab.click("Delete this race")
  expect calendar(tab) == ["Race 1", "Long one", "Race 4"]
  tab.click("Trial")
  expect ladder(tab) == ["1 Auk 6.00", "2 Brant 6.75", "3 Coot 7.50"]
}
