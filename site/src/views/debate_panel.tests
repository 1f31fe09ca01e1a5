import test_tabs { css }
import ../helpers/actions { open_race }
import ../helpers/opening { open_four_races }

with test_tabs

// Brant is the slowest and the only one to turn up to all four, so she's in both duels.
test "the duels go to whichever boat the rules put ahead" {
  tab = open_four_races()
  expect tab.texts(css(".tug > span")) == ["1 for speed", "1 level", "0 for turning up"]
  tab.type("Discards per boat", "1")
  expect tab.texts(css(".tug > span")) == ["1 for speed", "1 for turning up"]
  tab.type("Weekend races", "100")
  expect tab.texts(css(".tug > span")) == ["2 for speed", "0 for turning up"]
}

test "each dot is placed by its boat's turnout and average place" {
  tab = open_four_races()
  places = [1, 2, 3].map(n => tab.attribute(css(".dot:nth-of-type({n})"), "transform") else "")

  // Brant averages 2.125, Auk 1.5 and Coot 1.
  expect places == ["translate(372 174)", "translate(62 85)", "translate(62 14)"]
  expect tab.texts(css(".dot text")) == ["2", "2", "1"]
}

test "a retirement counts as turning up, and says nothing about speed" {
  tab = open_four_races()
  open_race(tab, "Race 1")
  tab.click("Retired: Coot")
  tab.click("Trial")

  // Coot still leads and is still the fastest, and has now turned up to all four.
  expect tab.attribute(css(".dot:last-of-type"), "transform") == "translate(372 14)"
  expect tab.attribute(css(".dot:nth-of-type(2)"), "transform") == "translate(62 85)"
}
