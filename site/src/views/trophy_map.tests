import test_tabs { css }
import ../helpers/opening { open_four_races, open_page }
import ../helpers/readings { ladder, slider_readings }
import ../helpers/seasons { with_boat_names, yacht_names }
import ../rules/examples { add_race, even_rules, three_boats }

with test_tabs

test "dragging on the map sets the shares, until the pointer is let go" {
  tab = open_four_races()
  tab.resize(1400, 900)
  tab.point_at(css(".chart"), 200.0, 360.0)
  tab.pointer_down()
  expect slider_readings(tab) == ["50%", "50%", "0%", "0", "0"]
  tab.point_at(css(".chart"), 3.0, 380.0)
  tab.pointer_up()
  tab.point_at(css(".chart"), 200.0, 100.0)
  expect slider_readings(tab) == ["100%", "0%", "0%", "0", "0"]
  expect tab.attribute(css(".ring"), "transform") == "translate(12 360)"
}

test "two boats that each won one kind of race divide the map down the middle" {
  var season = three_boats()
  add_race(edit season, :evening, [:finished(10), :finished(20)])
  add_race(edit season, :weekend, [:finished(20), :finished(10)])
  tab = open_page(season: season, rules: even_rules)
  expect tab.texts(css("#map li")) == ["Brant 49%", "Auk 49%", "No sole winner 2%"]

  // Auk's color has the hue 6, and the evenings' corner is on the left.
  auks = tab.attribute(css(`[fill^="hsl(6 "] .territory`), "d") else ""
  expect auks.contains("M12.00 360.00") and not auks.contains("M388.00 360.00")
}

test "a boat in the legend leads to rules under which it wins, whatever the discards" {
  tab = open_page()
  tab.type("Discards per boat", each("0", "3"))
  for i, name in tab.texts(css("#map li .boat-name"))[..3] {
    tab.click(css("#map li:nth-child({i + 1}) button"))
    expect ladder(tab)[0].starts_with("1 {name} ")
  }
}

// The answers come from a separate scorer, which was written in Python.
test "the legend has each boat's part of the sample's map, and follows the discards" {
  tab = open_page()
  expect tab.texts(css("#map li"))[..3] == ["Patience 26%", "Marigold 25%", "Firecrest 21%"]
  tab.type("Discards per boat", "6")
  expect tab.texts(css("#map li"))[..3] == ["Firecrest 63%", "Black Swan 14%", "Jackdaw 11%"]
}

test "a territory is named on the map, unless that would cover a larger one's name" {
  var names = copy yacht_names
  expect open_page(season: with_boat_names(names)).texts(css(".owner")).sorted() == names.sorted()
  names[0] = "Spirit of the Western Approaches"
  tab = open_page(season: with_boat_names(names))
  expect tab.texts(css(".owner")).sorted() == names[1..].sorted()
  expect tab.texts(css("#map li"))[2] == "Spirit of the Western Approaches 21%"
}
