import test_tabs
import ../helpers { open_race, open_season }

with test_tabs

const undo_button = "Undo the last change"

test "the last 100 changes can be undone, until the page is reloaded" {
  set_time_limit(3m)
  tab = open_season()
  open_race(tab, "Race 1")
  for minutes in 1..=101 {
    tab.type("Finish of Coot", "{minutes}:00")
    tab.press("enter")
  }

  for _ in 0..100 { tab.click(undo_button) }
  expect tab.value("Finish of Coot") == "0:01:00" and tab.is_disabled(undo_button)
  tab.click("Redo the change")
  expect not tab.is_disabled(undo_button)
  tab.reload()
  open_race(tab, "Race 1")
  expect tab.value("Finish of Coot") == "0:02:00" and tab.is_disabled(undo_button)
}
