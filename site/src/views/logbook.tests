import test_tabs { css }
import ../helpers/opening { open_four_races }
import ../helpers/readings { ladder }

with test_tabs

test "a boat's logbook shows what each race counts" {
  tab = open_four_races()
  tab.type("Evening races", "80")
  tab.type("Discards per boat", "1")
  tab.click("Open Coot's season")
  expect tab.texts(css(".logbook .score")) == ["4 DNC discarded", "1 DUTY", "1", "1"]
  expect tab.texts(css(".logbook .weight")) == ["×1.6", "×1.6", "×0.4", "×0.4"]
  expect tab.texts(css(".logbook strong")) == ["–", "1.60", "0.40", "0.40"]
  expect tab.texts(css(".logbook dd")) == ["1", "2.40", "2.000"]
}

test "crediting a missed start can change the winner, and can be taken back" {
  tab = open_four_races()
  tab.click("Open Auk's season")
  expect tab.count(css(".logbook input")) == 1
  tab.click("Ran Race 4")
  expect tab.is_visible(
    "A duty is credited with 1.5, the average from the 3 races that this boat sailed."
  )
  tab.press("escape")
  expect ladder(tab) == ["1 Auk 6.00", "2 Coot 7.00", "3 Brant 8.50"]
  tab.click("Open Auk's season")
  tab.click("Ran Race 4")
  expect tab.texts(css(".logbook dd"))[..2] == ["2", "8.50"]
}

test "a boat's average place can be found with the keyboard" {
  tab = open_four_races()
  tab.press_in("Open Auk's season", "enter")
  expect tab.has_text(css(".logbook"), "with an average place of 1.5")
}
