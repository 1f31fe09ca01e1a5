// No finish of 12 hours or more counts toward the trophy without the page saying so.
import test_tabs { BrowserTab, css, open_tab }
import ./helpers { enter, open_race, sheet_row }

with test_tabs

const mark = "12 hours or more"

// The boats whose rows on the open race's sheet have the mark.
fn marked_boats(tab: BrowserTab) -> List<Text> {
  tab.texts(css("#race .boat-name"))
    .filter(boat => tab.has_text(css("#race tr:has([aria-label='Finish of {boat}'])"), mark))
}

// The races that the note names, which have to be the same on both screens. This ends on Trial.
fn noted_races(tab: BrowserTab) -> List<Text> {
  notes = ["Scorecard", "Trial"].map(screen => {
    tab.click(screen)
    races = tab.texts(css(".long-finishes button"))
    expect tab.has_text(css("main"), mark) == not races.is_empty()
    races
  })

  expect notes[0] == notes[1]
  notes[0]
}

test "a stopwatch's time that's typed as a clock time is scored, but is marked until it's mended" {
  set_time_limit(3m)
  tab = open_tab("/")
  open_race(tab, "Wednesday 1")
  enter(tab, "Firecrest", "52:45")
  expect sheet_row(tab, "Firecrest") == ["52:45:00", "34:15:00", "35:41:19", "7"]
  expect marked_boats(tab) == ["Firecrest"]

  open_race(tab, "Spring Cup")
  expect noted_races(tab) == ["Wednesday 1"]
  expect tab.texts(css("#verdict > *"))
    == ["Patience takes the trophy", "5.92 points ahead of Marigold"]
  tab.click("Wednesday 1")
  expect tab.texts(css("#race h2")) == ["Wednesday 1"]

  enter(tab, "Firecrest", "19:22:45")
  expect marked_boats(tab) == [] and noted_races(tab) == []
  expect tab.is_visible("4.86 points ahead of Marigold")
}
