// All that's printed fits upright A4, since the committee meets over paper.
import random
import test_tabs { BoundingBox, BrowserTab, css }
import ./helpers/measuring { is_inside }
import ./helpers/opening { open_page, store_season }
import ./helpers/readings { margins }
import ./helpers/seasons { with_longest_names }
import ./rules/draw
import ./rules/examples { even_rules }
import ./rules/pencil
import ./sample

with test_tabs

const paper = BoundingBox { x: 0.0, y: -1e9, width: 718.0, height: 2e9 }

fn print(tab: BrowserTab) {
  tab.resize(718, 1047)
  tab.set_printing(true)
}

fn fits_paper(tab: BrowserTab, selector: Str) -> Bool {
  tab.bounding_boxes(css(selector)).all(box => is_inside(box, paper))
}

// Each result on the printed scorecard, by the boat that's beside it and the heading that's over
// it.
fn printed_results(tab: BrowserTab) -> Map<(Text, Text), Text> {
  (heading, boat, figure) = (
    "#scorecard th[data-kind]",
    "#scorecard td:has(.boat-name)",
    "#scorecard td .score > :first-child",
  )
  expect fits_paper(tab, "#scorecard :is(th, td)")
  (races, columns) = (tab.texts(css(heading)), tab.bounding_boxes(css(heading)))
  (boats, rows) = (tab.texts(css("{boat} .boat-name")), tab.bounding_boxes(css(boat)))
  points = tab.texts(css(figure))
  var results = Map<(Text, Text), Text>()
  for i, box in tab.bounding_boxes(css(figure)) {
    // A line of points is 1.05 times as high as their size.
    expect box.height >= 10.5
    column = columns.find_last_where(
      it => it.y < box.y and is_inside(box, BoundingBox { ..it, height: paper.height })
    ) else panic("a result has no heading")
    row = rows.find_where(it => is_inside(box, BoundingBox { ..it, width: paper.width }))
      else panic("a result has no boat")
    results[(boats[row], races[column])] = points[i]
  }

  expect results.size == points.size
  results
}

test "the sample's printed scorecard has every result on the paper" {
  set_time_limit(3m)
  tab = open_page()
  tab.click("Scorecard")
  print(tab)
  results = printed_results(tab)
  expect results.size == 200 and results.get(("Patience", "Commodore's Cup")) == "5"
  expect tab.texts(css("#scorecard td :is(.boat-name, strong)"))[..2] == ["Patience", "64.42"]
}

test "each printed block has the boats in the order that they were sorted into" {
  set_time_limit(3m)
  tab = open_page()
  tab.click("Scorecard")
  tab.click("Boat")
  on_screen = tab.texts(css("#scorecard .boat-name"))
  print(tab)
  expect on_screen[0] == "Black Swan"
    and tab.texts(css("#scorecard .boat-name")) == on_screen + on_screen
}

test "the sample's printed proposals are on the paper, with their winners and margins" {
  set_time_limit(3m)
  tab = open_page()
  print(tab)
  expect fits_paper(tab, "#proposals :is(th, td)")
  expect tab.texts(css("#proposals .winners")) == ["Patience", "Firecrest", "Long Shot", "Jackdaw"]
  expect margins(tab) == ["4.86", "12.29", "5.51", "3.17"]
}

test "a season of any size has each result printed once, under its race and beside its boat" {
  set_time_limit(5m)
  (boats, races) = each((3, 1), (3, 10), (3, 11), (30, 40), (120, 2))
  var rng = random.new(1)
  season = draw.season_of_size(edit rng, boats, races)
  tab = open_page(season: season, rules: even_rules)
  tab.click("Scorecard")
  print(tab)
  (results, scored) = (printed_results(tab), pencil.scored_races(season))
  expect results.size == boats * scored.size
  for boat in season.boats {
    for race in scored {
      expect results.get((boat.name, race.name))?.to_float()?.to_fixed(2)
        == pencil.written(pencil.points(season, sample.usual_rules, race, boat))
    }
  }
}

test "the printed blocks follow a season that shrinks and grows while its scorecard is open" {
  set_time_limit(3m)
  tab = open_page()
  tab.click("Scorecard")
  print(tab)
  var rng = random.new(1)
  for (boats, races) in [(4, 3), (0, 0), (12, 25), (5, 11)] {
    season = draw.season_of_size(edit rng, boats, races)
    store_season(tab, season)
    expect tab.is_visible("There's nothing to rank yet.") == (boats == 0)
    if boats > 0 {
      expect printed_results(tab).size == boats * pencil.scored_races(season).size
    }
  }
}

test "whatever is printed is whole and on the paper, with short names or the longest" {
  set_time_limit(5m)
  season = if each(false, true) { with_longest_names("W") } else { sample.gull_reach() }
  tab = open_page(season: season, rules: even_rules)
  screen = each("Trial", "Scorecard", "Races", "Fleet", "Open {season.boats[0].name}'s season")
  tab.click(screen)
  print(tab)
  expect fits_paper(tab, ":is(.panel, .alert, th, td)")
  expect not tab.overflows_horizontally(css("html, .panel, .alert, th, td, td > *"))
  if screen == "Scorecard" { expect printed_results(tab).size == 200 }
}

test "on paper the banner stays above the settings, wherever the page was scrolled to" {
  set_time_limit(3m)
  tab = open_page()
  tab.resize(718, 600)
  tab.focus("A win scores")
  (banner, sliders) = (css(".banner"), css("#rules"))
  expect tab.bounding_box(banner).overlaps(tab.bounding_box(sliders))
  tab.set_printing(true)
  expect not tab.bounding_box(banner).overlaps(tab.bounding_box(sliders))
}
