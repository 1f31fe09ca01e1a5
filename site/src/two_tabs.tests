// No tab overwrites work that it hasn't seen.
import json
import test_tabs { BrowserTab }
import ./helpers { enter, open_race, open_season, saved_season }
import ./rules/season { Season }

with test_tabs

// Another tab enters a finish. This one doesn't hear, as it wouldn't if it were frozen.
fn miss_a_finish(tab: BrowserTab) -> Season {
  var season = saved_season(tab) else panic("a season is saved")
  season.record(season.races[0].id, 2, :finished(1200))
  tab.store(:local, "season", json.encode(season), is_heard: false)
  season
}

test "Undo in a tab that was asleep doesn't erase a finish that another tab entered" {
  tab = open_season()
  open_race(tab, "Race 1")
  enter(tab, "Auk", "49:00")
  theirs = miss_a_finish(tab)
  tab.click("Undo the last change")
  expect saved_season(tab) == theirs
}
