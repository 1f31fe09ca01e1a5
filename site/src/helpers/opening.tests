// Opens the page in a tab.
import json
import test_tabs { BrowserTab, open_blank_tab, open_tab }
import ../rules/examples { four_races, rules }
import ../rules/race { Boat }
import ../rules/season { Season }
import ../sample
import ./actions { add_stopwatch_race }

// Opens the page on a small season, whose points are set out in rules/examples.tests. With these
// shares, each of its four races counts once.
pub fn open_season(season: Season = four_races()) -> BrowserTab {
  tab = open_tab("/")
  tab.store(:unsent, "season", json.encode(season))
  tab.store(:local, "rules", json.encode(rules(50, 25, 25)))
  tab
}

// Opens the page on the sample and its usual rules, with these names for its first boats.
// A touch screen gets larger text and buttons.
pub fn open_sample(names: [Text], has_touch_screen: Bool = false) -> BrowserTab {
  var season = sample.gull_reach()
  for at, name in names { season.put_boat(Boat { ..season.boats[at], name }) }
  tab = open_blank_tab()
  if has_touch_screen { tab.add_touch_screen() }
  tab.visit("/")
  tab.store(:unsent, "season", json.encode(season))
  tab
}

// Opens the sample on a phone.
pub fn open_phone() -> BrowserTab {
  tab = open_blank_tab()
  tab.add_touch_screen()
  tab.resize(390, 800)
  tab.visit("/")
  tab
}

// Opens the sample, and adds a race whose clock times were typed before it had its start.
pub fn open_frostbite() -> BrowserTab {
  tab = open_tab("/")
  add_stopwatch_race(tab, "Frostbite", [
    ("Firecrest", "19:22:45"),
    ("Patience", "19:34:28"),
    ("Tern Again", "19:39:53"),
    ("Long Shot", "RET"),
    ("Marigold", "DUTY"),
  ])
  tab
}
