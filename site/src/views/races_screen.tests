import test_tabs { BoundingBox, BrowserTab, css, wait }
import ../helpers/actions { open_race, undo_button }
import ../helpers/measuring { is_inside, layout_widths }
import ../helpers/opening { open_four_races, open_page }
import ../helpers/readings { ladder }
import ../rules/examples { add_race, even_rules, four_races }
import ../rules/season { Season }

with test_tabs

fn calendar(tab: BrowserTab) -> List<Text> { tab.texts(css("#calendar .title")) }

const window_height = 600

// The one race that's marked in the calendar. It has to be the one that's open, and be in sight.
fn marked_race(tab: BrowserTab) -> Text {
  marked = tab.bounding_box(css("#calendar [aria-current]"))
  expect is_inside(marked, tab.bounding_box(css("#calendar")))
  expect is_inside(marked, BoundingBox { ..marked, y: 0.0, height: F64(window_height) })
  names = tab.texts(css("#calendar [aria-current] .title"))
  expect names == tab.texts(css("#race h2"))
  names[0]
}

test "a new race opens, takes its place by date, and costs nobody until it's sailed" {
  tab = open_four_races()
  tab.click("Races")
  tab.click("Add a race")
  tab.type("Date", "2026-05-01")
  tab.type("Kind", "Weekend")
  tab.type("Start time", "6.30pm")
  tab.click("Save")
  expect tab.is_visible("Write the start on the 24-hour clock, as in 18:30.")
  tab.type("Start time", "18.30")
  tab.click("Save")
  expect calendar(tab) == ["Race 5", "Race 1", "Race 2", "Race 3", "Race 4"]
  expect tab.is_visible("Weekend race on May 1, 2026, started at 18:30:00")
  tab.click("Trial")
  expect ladder(tab) == ["1 Coot 7.00", "2 Auk 8.50", "2 Brant 8.50"]
}

test "once a race is marked compulsory, Coot can't discard her absence from it" {
  tab = open_four_races()
  tab.type("Discards per boat", "1")
  expect ladder(tab)[0] == "1 Coot 3.00"
  open_race(tab, "Race 1")
  tab.click("Compulsory race")
  tab.click("Trial")
  expect ladder(tab) == ["1 Brant 5.50", "2 Coot 6.00", "3 Auk 6.50"]
}

test "a race keeps its times when it's renamed, and can be deleted" {
  tab = open_four_races()
  open_race(tab, "Race 3")
  tab.click("Edit this race")
  tab.type("Name", "Long one")
  tab.click("Save")
  open_race(tab, "Race 2")
  tab.click("Delete this race")
  expect calendar(tab) == ["Race 1", "Long one", "Race 4"]
  tab.click("Trial")
  expect ladder(tab) == ["1 Auk 6.00", "2 Brant 6.75", "3 Coot 7.50"]
}

test "the season's last race is in sight in the calendar when it's opened from the scorecard" {
  tab = open_page()
  tab.resize(each(390, 820), window_height)
  tab.click("Scorecard")
  tab.click("Commodore's Cup")
  expect marked_race(tab) == "Commodore's Cup" and tab.is_visible("20 races")
}

test "a race that's added is counted and in sight, and the trophy stays where it was" {
  tab = open_page()
  tab.resize(390, window_height)
  tab.click("Races")
  tab.click("Add a race")
  tab.type("Name", "Frostbite")
  tab.click("Save")
  expect tab.is_visible("21 races") and marked_race(tab) == "Frostbite"
  tab.click("Trial")
  expect tab.is_visible("Patience takes the trophy")
  expect tab.is_visible("4.86 points ahead of Marigold")
}

// The calendar has to scroll in every layout to show these.
fn thirty_races() -> Season {
  var season = four_races()
  while season.races.size < 30 { add_race(edit season, :evening, [:finished(3000)]) }
  season
}

fn move_open_race(tab: BrowserTab, date: Str) {
  tab.click("Edit this race")
  tab.type("Date", date)
  tab.click("Save")
}

test "however a race comes to be open, it's marked and in sight" {
  set_time_limit(5m)
  tab = open_page(season: thirty_races(), rules: even_rules)
  tab.resize(each(360, 1087, 1088), window_height)

  // The page is scrolled as far as it can be with the races' headings still in the window.
  tab.click("Scorecard")
  tab.scroll_by(css("#scorecard h2"), 0.0, tab.bounding_box("Race 1").y)
  tab.click("Race 1")
  expect marked_race(tab) == "Race 1"
  open_race(tab, "Race 25")
  expect marked_race(tab) == "Race 25" and tab.is_visible("30 races")
  tab.click("Fleet")
  tab.click("Races")
  expect marked_race(tab) == "Race 25"
  tab.click("Delete this race")
  expect marked_race(tab) == "Race 1" and tab.is_visible("29 races")
  tab.click(undo_button)
  expect marked_race(tab) == "Race 25" and tab.is_visible("30 races")
  for date in ["2020-01-01", "2099-01-01"] {
    move_open_race(tab, date)
    expect marked_race(tab) == "Race 25"
  }

  tab.click(undo_button)
  expect marked_race(tab) == "Race 25" and calendar(tab)[0] == "Race 25"
}

test "the open race stays in sight when the layout changes" {
  set_time_limit(3m)
  tab = open_page(season: thirty_races(), rules: even_rules)
  tab.resize(1920, window_height)
  open_race(tab, "Race 25")
  for width in layout_widths.reversed() {
    tab.resize(width, window_height)
    wait(100ms)
    expect marked_race(tab) == "Race 25"
  }
}

test "the calendar can be scrolled away from the open race, and stays there while it's scored" {
  tab = open_page(season: thirty_races(), rules: even_rules)
  tab.click("Races")
  tab.scroll_by(css("#calendar"), 0.0, 2000.0)
  tab.click("Retired: Auk")
  last = tab.bounding_box(css("#calendar button:last-child"))
  expect is_inside(last, tab.bounding_box(css("#calendar")))
}

test "a race that another tab moves is followed without scrolling the page from under a typist" {
  set_time_limit(3m)
  (tab, other) = (open_page(), open_page())
  tab.resize(390, window_height)
  open_race(tab, "Spring Cup")
  tab.click("Finish of Dabchick")
  field = tab.bounding_box("Finish of Dabchick")
  open_race(other, "Spring Cup")
  move_open_race(other, "2099-01-01")
  expect calendar(tab).last() == "Spring Cup" and tab.bounding_box("Finish of Dabchick") == field
  marked = tab.bounding_box(css("#calendar [aria-current]"))
  expect is_inside(marked, tab.bounding_box(css("#calendar")))
}
