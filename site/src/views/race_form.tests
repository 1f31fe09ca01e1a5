// Giving a race a start keeps every finish as it was meant, or changes nothing at all.
import test_tabs { css }
import ../helpers { open_frostbite, saved_season, set_start, sheet_row }

with test_tabs

test "clock times that were typed before the start read as they did, and one Undo takes it back" {
  set_time_limit(3m)
  tab = open_frostbite()
  before = saved_season(tab)
  set_start(tab, "18:30")
  expect tab.value("Finish of Firecrest") == "19:22:45" and saved_season(tab) == before
  expect tab.is_visible("Choose whether the finishes are clock times or elapsed times.")

  tab.click("Clock times")
  tab.click("Save")
  expect sheet_row(tab, "Firecrest") == ["19:22:45", "0:52:45", "0:54:58", "1"]
  expect sheet_row(tab, "Patience") == ["19:34:28", "1:04:28", "0:56:21", "2"]
  expect sheet_row(tab, "Tern Again") == ["19:39:53", "1:09:53", "0:58:55", "3"]
  expect sheet_row(tab, "Long Shot") == ["RET", "Retired, 5"]
  expect sheet_row(tab, "Marigold") == ["DUTY", "Duty, 3.43"]

  tab.click("Undo the last change")
  expect saved_season(tab) == before and tab.has_text(css("#race hgroup"), "timed by stopwatch")
  expect ["Firecrest", "Patience", "Tern Again"].map(boat => sheet_row(tab, boat)[3])
    == ["3", "2", "1"]
}
