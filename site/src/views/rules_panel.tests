import test_tabs { BoundingBox, css }
import ../helpers/actions { open_race }
import ../helpers/measuring { is_inside, layout_widths }
import ../helpers/opening { open_four_races, open_page, store_season }
import ../helpers/readings { ladder, slider_readings, verdict }
import ../rules/examples { four_races, three_boats }
import ../rules/race { Boat }
import ../rules/season { Season }
import ../sample

with test_tabs

test "a share's slider moves the other two, and rescores the season" {
  tab = open_four_races()
  expect ladder(tab) == ["1 Coot 7.00", "2 Auk 8.50", "2 Brant 8.50"]
  tab.type("Evening races", "80")
  expect slider_readings(tab) == ["80%", "10%", "10%", "0", "0"]
  expect tab.texts(css(".slider .note"))[..2]
    == ["2 sailed, each counting ×1.6", "1 sailed, each counting ×0.4"]
  expect ladder(tab) == ["1 Auk 6.40", "2 Brant 7.60", "3 Coot 8.80"]
}

test "sliding to the end and back leaves the other shares as they were" {
  tab = open_four_races()
  for share in ["60", "99", "100", "25"] { tab.type("Regatta races", share) }
  expect slider_readings(tab) == ["50%", "25%", "25%", "0", "0"]
}

test "discards rescore the season, keep the compulsory race and outlast a reload" {
  tab = open_four_races()
  tab.type("Discards per boat", "3")
  tab.reload()
  expect ladder(tab) == ["1 Coot 1.00", "2 Brant 2.00", "3 Auk 4.00"]
  expect tab.is_visible("Each boat drops its 3 costliest results. Compulsory races always stay.")
  tab.type("Evening races", "100")
  expect tab.is_visible("These races leave room for 1 discard. Compulsory races always stay.")
}

test "the share of a kind that has no races is left out, and by itself counts for nothing" {
  set_time_limit(3m)
  tab = open_page()
  for race in ["Regatta 1", "Regatta 2", "Regatta 3", "Regatta Final"] {
    open_race(tab, race)
    tab.click("Delete this race")
  }

  tab.click("Trial")
  expect tab.texts(css(".slider .note"))[..3] == [
    "10 sailed, each counting ×1",
    "6 sailed, each counting ×1",
    "None sailed, so this share is left out",
  ]
  expect verdict(tab) == ["Patience takes the trophy", "12.04 points ahead of Long Shot"]
  tab.type("Regatta races", "100")
  expect verdict(tab)[0] == "Nothing counts yet" and tab.is_visible("There's nothing to rank yet.")
}

test "the regatta alone leaves room for three discards, since its final is compulsory" {
  set_time_limit(3m)
  tab = open_page()
  tab.type("Regatta races", "100")
  tab.type("Discards per boat", "6")
  expect tab.is_visible("These races leave room for 3 discards. Compulsory races always stay.")
  expect ladder(tab)[0] == "1 Jackdaw 5.00"
  expect verdict(tab) == ["Jackdaw takes the trophy", "5 points ahead of Black Swan"]
}

test "the strip under the discards has the winner at each stop" {
  tab = open_four_races()
  tab.type("Evening races", "80")

  // Auk is red, and Coot is blue.
  fills = [1, 2].map(n => tab.attribute(css(".winners g:nth-child({n})"), "fill") else "")
  expect fills == ["hsl(6 74% 56%)", "hsl(218 70% 58%)"]
}

test "the discards' slider comes back to its place after a shorter season" {
  tab = open_four_races()
  tab.type("Discards per boat", "3")
  store_season(tab, three_boats())
  expect not tab.is_visible("The colors show who wins at each stop.")
  store_season(tab, four_races())
  expect tab.is_visible("The colors show who wins at each stop.")
  expect tab.value("Discards per boat") == "3"
}

// The sample, with this many more boats that never sailed.
fn larger_sample(idle_boats: Size) -> Season {
  var season = sample.gull_reach()
  for n in 0..idle_boats {
    season.put_boat(Boat { id: season.unused_id(), name: "Idle {n}", handicap: 1, color: n })
  }

  season
}

test "with 30 boats, the sliders and the button that saves them are in view together" {
  tab = open_page(season: larger_sample(20))
  tab.resize(1360, 900)
  expect verdict(tab) == ["Patience takes the trophy", "11.81 points ahead of Long Shot"]
  window = BoundingBox { x: 0.0, y: 0.0, width: 1360.0, height: 900.0 }
  expect tab.bounding_boxes(css(".slider")).count(slider => is_inside(slider, window)) == 5
  expect is_inside(tab.bounding_box("Save as a proposal"), window)
}

test "the settings are just under the sliders, and Save under them, for any fleet and in any layout" {
  set_time_limit(3m)
  tab = open_page(season: larger_sample(each(0, 5, 50)))
  for width in layout_widths {
    tab.resize(width, 900)
    boxes = tab.bounding_boxes(css("#rules > :is(.discards, .settings, button)"))
    expect boxes.size == 3 and boxes[2] == tab.bounding_box("Save as a proposal")
    for i in 1..3 {
      expect 0.0 <= boxes[i].y - (boxes[i - 1].y + boxes[i - 1].height) <= 20.0
    }
  }
}
