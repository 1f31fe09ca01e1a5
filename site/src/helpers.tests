// What the page tests share.
import json
import test_tabs { BrowserTab, css, open_tab }
import ./rules/examples { four_races, rules }
import ./rules/season { Season }

// Opens the page on a small season, whose points are set out in rules/examples.tests. With these
// shares, each of its four races counts once.
pub fn open_season(season: Season = four_races()) -> BrowserTab {
  tab = open_tab("/")
  tab.store(:local, "season", json.encode(season))
  tab.store(:local, "rules", json.encode(rules(50, 25, 25)))
  tab
}

// Each line of the standings, as in "1 Coot 7.00".
pub fn ladder(tab: BrowserTab) -> List<Text> {
  tab.texts(css("#ladder .rank, #ladder .boat-name, #ladder .points"))
    .chunks(3)
    .map(row => row.join(" "))
}

pub fn save_proposal(tab: BrowserTab, name: Str) {
  tab.click("Save as a proposal")
  tab.type("Name", name)
  tab.click("Save")
}

pub fn add_boat(tab: BrowserTab, name: Str, handicap: Str) {
  tab.click("Add a boat")
  tab.type("Name", name)
  tab.type("Handicap factor", handicap)
  tab.click("Save")
}

pub fn open_race(tab: BrowserTab, name: Str) {
  tab.click("Races")
  tab.click(css("#calendar .title", text: name))
}
