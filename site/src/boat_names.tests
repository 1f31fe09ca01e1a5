// Wherever boats are listed, each one's whole name can be read. `texts` gives a name even if it's
// cut off, so these tests measure where it's drawn.
import test_tabs { BrowserTab, css }
import ./helpers/actions { save_proposal }
import ./helpers/measuring { is_anything_cut, is_inside, layout_widths, readable_names }
import ./helpers/opening { open_page }
import ./helpers/readings { ladder, margins }
import ./helpers/seasons { drawn_names, one_race, with_boat_names, yacht_names }
import ./rules/examples { even_rules }

with test_tabs

fn scorecard(tab: BrowserTab) -> List<Text> {
  tab.texts(css("#scorecard td:nth-child(-n + 2):has(*)")).chunks(2).map(row => row.join(" "))
}

test "the standings, the proposals and the scorecard give real yachts' names in full" {
  set_time_limit(3m)
  tab = open_page(season: with_boat_names(yacht_names))
  tab.resize(each(1360, 820, 390), 900)
  leaders: List<Text> = [
    "1 Spirit of Adventure 64.42",
    "2 Mistress Quickly 69.29",
    "3 Morning Cloud 75.00",
    "4 Midnight Rambler 76.24",
  ]

  tab.click("Scorecard")
  expect readable_names(tab, "#scorecard").size == 10 and scorecard(tab)[..4] == leaders
  tab.click("Trial")
  expect readable_names(tab, "#ladder").size == 10 and ladder(tab)[..4] == leaders
  expect readable_names(tab, "#proposals")
    == ["Spirit of Adventure", "Morning Cloud", "Midnight Rambler", "Wandering Star"]
  expect margins(tab) == ["4.86", "12.29", "5.51", "3.17"]
}

test "names that begin alike can be told apart, and one with no space is whole too" {
  set_time_limit(3m)
  mark_2 = "Spirit of the Western Approaches Mark II"
  mark_4 = "Spirit of the Western Approaches Mark IV"
  third: Text = each("Midnight Rambler", "W".repeat(40))
  tab = open_page(
    season: one_race([
      (mark_2, :finished(3000)),
      (mark_4, :finished(3000)),
      (third, :finished(3300)),
    ]),
    rules: even_rules,
  )
  tab.resize(each(1360, 360), 900)
  names: List<Text> = [mark_2, mark_4, third]
  ranked: List<Text> = ["1 {mark_2} 1.50", "1 {mark_4} 1.50", "3 {third} 3.00"]

  expect readable_names(tab, "#ladder") == names and ladder(tab) == ranked
  tab.click("Scorecard")
  expect readable_names(tab, "#scorecard") == names and scorecard(tab) == ranked
  tab.click("Races")
  expect readable_names(tab, "#race") == names
  tab.click("Fleet")
  expect readable_names(tab, "#fleet") == names
}

test "the scorecard's names stay in view while its races scroll" {
  tab = open_page(season: with_boat_names(yacht_names))
  tab.resize(360, 900)
  tab.click("Scorecard")
  expect readable_names(tab, "#scorecard").size == 10
  before = tab.bounding_boxes(css(".boat-name"))
  tab.scroll_by(css("#scorecard :has(> table)"), 2000.0, 0.0)
  last_race = tab.bounding_box(css("#scorecard th:last-child"))
  expect is_inside(last_race, tab.bounding_box(css("#scorecard")))
  expect tab.bounding_boxes(css(".boat-name")) == before
}

test "no name is cut off or runs over anything, in any layout" {
  set_time_limit(5m)
  names = drawn_names(each("W", "abcdefghijklmnopqrstuvwxyzAMQ"))
  tab = open_page(season: with_boat_names(names))
  (screen, list) =
    each(("Trial", "#ladder"), ("Scorecard", "#scorecard"), ("Races", "#race"), ("Fleet", "#fleet"))
  tab.click(screen)
  for width in layout_widths {
    tab.resize(width, 3000)
    expect not is_anything_cut(tab)
    expect readable_names(tab, list).sorted() == names.sorted()
    if screen == "Trial" {
      expect readable_names(tab, "#proposals") == [names[1], names[0], names[2], names[3]]
      expect readable_names(tab, "#map").size == 6
    }
  }
}

test "nor is one in a shared trophy, a margin, a logbook or a toast" {
  set_time_limit(3m)
  names = drawn_names("W")
  tab = open_page(
    season: one_race([(names[0], :finished(1)), (names[1], :finished(1)), (names[2], :retired)]),
    rules: even_rules,
  )
  save_proposal(tab, "Even")
  tab.resize(each(360, 1184), 900)
  expect tab.texts(css("#proposals .winners, .margin small"))
    == ["{names[0]} and {names[1]}", "over {names[2]}"]
  expect not is_anything_cut(tab)
  tab.click("Open {names[0]}'s season")
  expect readable_names(tab, ".logbook") == [names[0]]
  tab.click("Close")
  tab.click("Fleet")
  tab.click("Remove {names[0]}")
  expect tab.has_text(css(".toast"), names[0]) and not is_anything_cut(tab)
}

test "the names on the map are inside it and clear of each other, whatever their length" {
  set_time_limit(3m)
  names = drawn_names(each("W", "abcdefghijklmnopqrstuvwxyzAMQ"))
  length = each(8, 16, 24, 40)

  // Marigold keeps her name, so there's always one to measure.
  tab = open_page(season: with_boat_names(names[..4].map(name => "{name.first_bytes(length)}")))
  (labels, chart) = (tab.bounding_boxes(css(".owner")), tab.bounding_box(css(".chart")))
  for label in labels {
    expect is_inside(label, chart) and labels.count(other => other.overlaps(label)) == 1
  }
}

test "on paper, no table squeezes the sample's names onto more than two lines" {
  set_time_limit(3m)
  tab = open_page()
  tab.click(each("Races", "Scorecard", "Trial", "Fleet"))
  line = tab.bounding_boxes(css("td .boat-name"))[0].height
  tab.set_printing(true)

  // A4 has about this much room, upright and on its side.
  for width in [700, 1000] {
    tab.resize(width, 900)
    expect tab.bounding_boxes(css("td .boat-name")).all(name => name.height < 2.5 * line)
  }
}
