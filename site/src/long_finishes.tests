// No finish of 12 hours or more counts toward the trophy without the page saying so.
import json
import random
import test_tabs { BrowserTab, css }
import ./helpers/actions {
  add_frostbite, enter, load_sample, open_file, open_race, pick, set_start, undo_button,
}
import ./helpers/measuring { is_inside, layout_widths }
import ./helpers/opening { open_four_races, open_page, store_season }
import ./helpers/readings { sheet_row, verdict }
import ./rules/draw
import ./rules/season { Season }

with test_tabs

const mark = "12 hours or more"

// The boats whose rows on the open race's sheet have the mark.
fn marked_boats(tab: BrowserTab) -> List<Text> {
  tab.texts(css("#race .boat-name"))
    .filter(boat => tab.has_text(css("#race tr:has([aria-label='Finish of {boat}'])"), mark))
}

// The races that the note names, which have to be the same on both screens. This ends on Trial.
fn noted_races(tab: BrowserTab) -> List<Text> {
  notes = ["Scorecard", "Trial"].map(screen => {
    tab.click(screen)
    races = tab.texts(css(".long-finishes button"))
    expect tab.has_text(css("main"), mark) == not races.is_empty()
    races
  })

  expect notes[0] == notes[1]
  notes[0]
}

test "a stopwatch's time that's typed as a clock time is scored, but is marked until it's mended" {
  set_time_limit(3m)
  tab = open_page()
  open_race(tab, "Wednesday 1")
  enter(tab, "Firecrest", "52:45")
  expect sheet_row(tab, "Firecrest") == ["52:45:00", "34:15:00", "35:41:19", "7"]
  expect marked_boats(tab) == ["Firecrest"]

  open_race(tab, "Spring Cup")
  expect noted_races(tab) == ["Wednesday 1"]
  expect verdict(tab) == ["Patience takes the trophy", "5.92 points ahead of Marigold"]
  tab.click("Wednesday 1")
  expect tab.texts(css("#race h2")) == ["Wednesday 1"]

  enter(tab, "Firecrest", "19:22:45")
  expect marked_boats(tab) == [] and noted_races(tab) == []
  expect tab.is_visible("4.86 points ahead of Marigold")
}

test "the mark can be read in any layout, and outlasts a reload and a file" {
  set_time_limit(3m)
  tab = open_page()
  open_race(tab, "Wednesday 1")
  enter(tab, "Firecrest", "52:45")
  for width in layout_widths[..] + [820, 1360] {
    tab.resize(width, 3000)
    (words, cell) =
      (tab.bounding_box(css(".badge", text: mark)), tab.bounding_box(css("td:has(.badge)")))
    expect is_inside(words, cell)
      and not words.overlaps(tab.bounding_box(css("td:has(.badge) .entry")))
    expect not tab.overflows_horizontally(css("html, :has(> table), td, .badge"))
  }

  tab.reload()
  expect noted_races(tab) == ["Wednesday 1"] and tab.is_visible("5.92 points ahead of Marigold")
  pick(tab, "Download this season")
  load_sample(tab)
  expect noted_races(tab) == []
  open_file(tab, tab.downloads()[0].text())
  expect noted_races(tab) == ["Wednesday 1"] and tab.is_visible("5.92 points ahead of Marigold")
  tab.click("Wednesday 1")
  expect marked_boats(tab) == ["Firecrest"]
}

test "the mark begins at 12 hours elapsed, by the clock or the stopwatch" {
  set_time_limit(3m)
  tab = open_page()
  expect noted_races(tab) == []
  open_race(tab, "Wednesday 1")
  enter(tab, "Firecrest", "30:29:59")
  expect sheet_row(tab, "Firecrest")[1..3] == ["11:59:59", "12:30:13"] and marked_boats(tab) == []
  enter(tab, "Firecrest", "30:30:00")
  expect marked_boats(tab) == ["Firecrest"]
  set_start(tab, "")
  enter(tab, "Patience", "52.10.45")
  expect sheet_row(tab, "Patience")[0] == "52:10:45"
    and marked_boats(tab) == ["Firecrest", "Patience"]
}

test "clock times with no start are marked until it's given, and again if that's undone" {
  set_time_limit(3m)
  tab = open_page()
  add_frostbite(tab)
  finishers: List<Text> = ["Firecrest", "Patience", "Tern Again"]
  expect finishers.map(boat => sheet_row(tab, boat)[3]) == ["3", "2", "1"]
  expect marked_boats(tab) == finishers and noted_races(tab) == ["Frostbite"]
  tab.click("Frostbite")
  set_start(tab, "18:30", answer: "Clock times")
  expect marked_boats(tab) == [] and noted_races(tab) == []
  tab.click(undo_button)
  expect noted_races(tab) == ["Frostbite"]
  tab.click("Frostbite")
  expect marked_boats(tab) == finishers
}

// Some of its finishes are moved to either side of 12 hours, whatever the boat's handicap.
fn drawn_season(seed: Int) -> Season {
  var rng = random.new(seed)
  var season = draw.season_of_size(edit rng, 4, 4)
  for seconds in [43_199, 43_200, 43_199, 43_201, 3_599_999] {
    (race_id, boat_id) = (season.races[rng.below(4)].id, season.boats[rng.below(4)].id)
    season.record(race_id, boat_id, :finished(seconds))
  }

  season
}

type Arrival = other_tab | reload | file

test "however a season arrives, just its finishes of 12 hours or more are marked, and their races named" {
  set_time_limit(5m)
  (tab, arrival) = (open_four_races(), each(Arrival.all))
  for seed in 0..3 {
    season = drawn_season(3 * Int(arrival) + seed)
    if arrival is :file {
      open_file(tab, json.encode(season))
    } else {
      store_season(tab, season)
      if arrival is :reload { tab.reload() }
    }

    var to_name = List<Text>()
    for race in season.calendar() {
      slow = season.boats.filter(
        boat => race.entry(boat.id) is :finished(seconds) and seconds / 3600 >= 12
      )
      open_race(tab, race.name)
      expect marked_boats(tab) == slow.map(boat => boat.name)
      if not slow.is_empty() { to_name.push(race.name) }
    }

    expect noted_races(tab) == to_name
    for at, name in to_name {
      tab.click(if at % 2 == 0 { "Scorecard" } else { "Trial" })
      tab.click(css(".long-finishes button", text: name))
      expect tab.texts(css("#race h2")) == [name]
    }
  }
}

test "a press on a lower row's button isn't lost when the mark moves it from under the pointer" {
  set_time_limit(3m)
  tab = open_page()
  tab.resize(1360, 900)
  tab.click("Races")
  tab.type("Finish of Firecrest", "31:00:00")
  tab.point_at("Retired: Patience", 10.0, 10.0)
  tab.pointer_down()
  tab.pointer_up()
  expect marked_boats(tab) == ["Firecrest"] and tab.value("Finish of Patience") == "RET"
}
