import test_tabs { BrowserTab, css }
import ../helpers/actions { add_boat, redo_button, save_proposal, undo_button }
import ../helpers/opening { Device, open_four_races, open_page }
import ../helpers/readings { ladder }

with test_tabs

fn boats(tab: BrowserTab) -> List<Text> { tab.texts(css("#fleet .boat-name")) }

test "a corrected handicap rescores the standings and the proposals" {
  tab = open_four_races()
  save_proposal(tab, "Even")
  tab.click("Fleet")
  tab.click("Edit Coot")
  tab.type("Handicap factor", "2.5")
  tab.click("Save")
  expect tab.texts(css("#fleet td.numeric"))[4..] == ["2.500", "2:30:00"]
  tab.click("Trial")
  expect ladder(tab) == ["1 Brant 6.50", "2 Auk 7.50", "3 Coot 11.50"]
  expect tab.texts(css("#proposals .winners, .margin")) == ["Brant", "1 point over Auk"]
}

test "a boat needs its own name and a sensible handicap" {
  tab = open_four_races()
  tab.click("Fleet")
  for (name, factor) in [
    ("auk", "1"),
    ("\u{a0}", "1"),
    ("Dunlin", ""),
    ("Dunlin", "1100"),
    ("Dunlin", "0"),
  ] {
    add_boat(tab, name, factor)
    tab.click("Cancel")
  }

  add_boat(tab, " Dunlin ", "0.95")
  expect boats(tab) == ["Auk", "Brant", "Coot", "Dunlin"]
}

test "in any language, a handicap may have a point or a comma, and a refusal says what's wrong" {
  set_time_limit(3m)
  tab = open_page(device: Device { window: (1280, 1400), language: each<Text>("en-US", "de-DE") })
  tab.click("Fleet")
  for (typed, figures) in [
    ("1.043", "1.043 1:02:35"),
    ("1,043", "1.043 1:02:35"),
    ("1.0430", "1.043 1:02:35"),
    ("0.1", "0.100 0:06:00"),
    ("5", "5.000 5:00:00"),
  ] {
    add_boat(tab, "Boat {typed}", typed)
    expect tab.count(css("dialog")) == 0
    expect tab.texts(css("#fleet tr:has([aria-label='Edit Boat {typed}']) td.numeric")).join(" ")
      == figures
  }

  for (typed, reason) in [
    ("1100", "That handicap is outside the range from 0.1 to 5."),
    ("0.099", "That handicap is outside the range from 0.1 to 5."),
    ("5.001", "That handicap is outside the range from 0.1 to 5."),
    ("0.9524", "That handicap needs more than three decimal places. Round it to three."),
    ("fast", "That handicap isn't a number. Write one such as 0.952."),
    ("1,0.43", "That handicap isn't a number. Write one such as 0.952."),
    (" ", "Give the boat a handicap."),
  ] {
    add_boat(tab, "Refused", typed)
    expect tab.texts(css("dialog [role=alert]")) == [reason]
    expect tab.value("Handicap factor") == typed and tab.value("Name") == "Refused"
    tab.click("Cancel")
  }

  expect boats(tab).size == 15
}

test "removing a boat can be undone, with its results, and redone" {
  tab = open_four_races()
  tab.click("Fleet")
  tab.click("Remove Coot")
  tab.click("Trial")
  tab.click(undo_button)
  expect ladder(tab)[0] == "1 Coot 7.00"
  tab.click(redo_button)
  expect ladder(tab) == ["1 Auk 6.50", "1 Brant 6.50"]
}

test "two tabs keep each other's boats, and can't undo them" {
  (first, second) = (open_four_races(), open_page())
  first.click("Fleet")
  second.click("Fleet")
  first.click("Add a boat")
  first.type("Name", "Eider")
  add_boat(second, "Dunlin", "1")
  first.click("Save")
  expect boats(second) == ["Auk", "Brant", "Coot", "Dunlin", "Eider"]
  expect second.is_disabled(undo_button)
}

test "a form that was left open doesn't overwrite the boat that another tab put in its place" {
  (first, second) = (open_four_races(), open_page())
  first.click("Fleet")
  second.click("Fleet")
  first.click("Edit Coot")
  second.click("Remove Coot")
  add_boat(second, "Dunlin", "0.9")
  first.click("Save")
  expect boats(second) == ["Auk", "Brant", "Dunlin"]
  expect first.is_visible("Not saved. Another tab has changed or removed this boat.")
}
