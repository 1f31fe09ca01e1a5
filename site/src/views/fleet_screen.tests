import test_tabs { BrowserTab, css, open_tab }
import ../helpers { add_boat, ladder, open_season, save_proposal }

with test_tabs

fn boats(tab: BrowserTab) -> List<Text> { tab.texts(css("#fleet .boat-name")) }

test "a corrected handicap rescores the standings and the proposals" {
  tab = open_season()
  save_proposal(tab, "Even")
  tab.click("Fleet")
  tab.click("Edit Coot")
  tab.type("Handicap factor", "2.5")
  tab.click("Save")
  expect tab.texts(css("#fleet td.numeric"))[4..] == ["2.500", "2:30:00"]
  tab.click("Trial")
  expect ladder(tab) == ["1 Brant 6.50", "2 Auk 7.50", "3 Coot 11.50"]
  expect tab.texts(css("#proposals .winners, .margin")) == ["Brant", "1 point over Auk"]
}

test "a boat needs its own name and a sensible handicap" {
  tab = open_season()
  tab.click("Fleet")
  for (name, factor) in [
    ("auk", "1"),
    ("\u{a0}", "1"),
    ("Dunlin", ""),
    ("Dunlin", "1100"),
    ("Dunlin", "0"),
  ] {
    add_boat(tab, name, factor)
    tab.click("Cancel")
  }

  add_boat(tab, " Dunlin ", "0.95")
  expect boats(tab) == ["Auk", "Brant", "Coot", "Dunlin"]
}

test "removing a boat can be undone, with its results, and redone" {
  tab = open_season()
  tab.click("Fleet")
  tab.click("Remove Coot")
  tab.click("Trial")
  tab.click("Undo the last change")
  expect ladder(tab)[0] == "1 Coot 7.00"
  tab.click("Redo the change")
  expect ladder(tab) == ["1 Auk 6.50", "1 Brant 6.50"]
}

test "two tabs keep each other's boats, and can't undo them" {
  (first, second) = (open_season(), open_tab("/"))
  first.click("Fleet")
  second.click("Fleet")
  first.click("Add a boat")
  first.type("Name", "Eider")
  add_boat(second, "Dunlin", "1")
  first.click("Save")
  expect boats(second) == ["Auk", "Brant", "Coot", "Dunlin", "Eider"]
  expect second.is_disabled("Undo the last change")
}

test "a form that was left open doesn't overwrite the boat that another tab put in its place" {
  (first, second) = (open_season(), open_tab("/"))
  first.click("Fleet")
  second.click("Fleet")
  first.click("Edit Coot")
  second.click("Remove Coot")
  add_boat(second, "Dunlin", "0.9")
  first.click("Save")
  expect boats(second) == ["Auk", "Brant", "Dunlin"]
  expect first.is_visible("Not saved. Another tab has changed or removed this boat.")
}
