import test_tabs { BrowserTab, css }
import ../helpers/actions { open_race, press_keys, undo_offer }
import ../helpers/opening { Device, open_page }
import ../helpers/readings { notices, saved_season, sheet_row, verdict }

with test_tabs

fn margin(tab: BrowserTab) -> Text {
  tab.click("Trial")
  verdict(tab)[1]
}

test "Tab saves a finish and goes to the next boat's, and Shift+Tab to the one before" {
  set_time_limit(3m)
  tab = open_page()
  open_race(tab, "Wednesday 1")
  tab.type("Finish of Long Shot", "192500")
  tab.press("tab")
  press_keys(tab, "192600")
  tab.press("enter")
  expect sheet_row(tab, "Long Shot") == ["19:25:00", "0:55:00", "0:55:26", "3"]
  expect sheet_row(tab, "Jackdaw") == ["19:26:00", "0:56:00", "0:55:10", "2"]
  expect tab.is_focused("Finish of Marigold")
  tab.press("shift+tab")
  expect tab.is_focused("Finish of Jackdaw")
  expect tab.has_text(css("#race .note"), "RET") and tab.has_text(css("#race .note"), "DUTY")
  expect margin(tab) == "2.76 points ahead of Marigold"
}

test "a press that slides off Retired or Duty does nothing" {
  set_time_limit(3m)
  tab = open_page()
  open_race(tab, "Wednesday 1")
  tab.point_at(each("Retired: Patience", "Duty: Patience"), 10.0, 10.0)
  tab.pointer_down()
  tab.point_at(css("h1"), 10.0, 10.0)
  tab.pointer_up()
  expect tab.value("Finish of Patience") == "19:34:28" and saved_season(tab) is none
}

test "a click on Retired quotes the finish that it replaces, and offers it back" {
  set_time_limit(3m)
  tab = open_page()
  open_race(tab, "Wednesday 1")
  tab.click("Retired: Patience")
  expect sheet_row(tab, "Patience") == ["RET", "Retired, 8"]
  expect notices(tab) == ["Patience's finish in Wednesday 1, 19:34:28, was replaced by RET. Undo"]
  expect margin(tab) == "0.55 points ahead of Marigold"
  tab.click(undo_offer())
  expect margin(tab) == "4.86 points ahead of Marigold"
  open_race(tab, "Wednesday 1")
  expect tab.value("Finish of Patience") == "19:34:28"
}

test "a button quotes a finish that has only just been typed, and says nothing if there's none" {
  set_time_limit(3m)
  tab = open_page()
  open_race(tab, "Wednesday 1")
  for button in ["Retired: Marigold", "Duty: Dabchick", "Duty: Dabchick"] { tab.click(button) }
  expect notices(tab) == [] and tab.value("Finish of Dabchick") == ""
  tab.type("Finish of Black Swan", "191500")
  tab.click("Duty: Black Swan")
  expect notices(tab)
    == ["Black Swan's finish in Wednesday 1, 19:15:00, was replaced by DUTY. Undo"]
  tab.click(undo_offer())
  expect tab.value("Finish of Black Swan") == "19:15:00"
}

test "a tap counts, and keeps its notice, when the finish that it enters gets a mark" {
  set_time_limit(3m)
  tab = open_page(device: Device { has_touch_screen: true, window: (each(390, 1360), 900) })
  tab.click("Races")
  tab.type("Finish of Firecrest", "31:00:00")
  tab.tap("Retired: Patience")
  expect tab.is_visible("12 hours or more") and tab.value("Finish of Patience") == "RET"
  tab.tap(undo_offer())
  expect tab.is_visible("12 hours or more") and tab.value("Finish of Patience") == "19:34:28"
}
