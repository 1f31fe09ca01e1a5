// Nothing that was typed is dropped without a word.
import test_tabs { css }
import ./helpers { open_race, open_season }

with test_tabs

test "a slip in the last finish is reported, even if the secretary goes straight to the standings" {
  tab = open_season()
  open_race(tab, "Race 1")
  tab.type("Finish of Coot", "20:0")
  tab.click("Trial")
  expect tab.is_visible("Coot's finish in Race 1, “20:0”, wasn't saved.")
}

test "the browser asks before a reload takes a finish that hasn't been entered" {
  tab = open_season()
  open_race(tab, "Race 1")
  tab.type("Finish of Coot", "20:00")
  tab.reload()
  expect tab.browser_messages() == ["Leave site?"]
}
