// Opens the page in a tab, and hands it what another tab might have saved.
import json
import test_tabs { BrowserTab, open_blank_tab }
import ../rules/examples { even_rules, four_races }
import ../rules/season { Rules, Season }

// What has to be set before the page loads. A touch screen gets larger text and buttons.
pub data Device {
  has_touch_screen: Bool = false,
  window: (Int, Int)? = none,
  language: Text? = none,
}

pub const phone = Device { has_touch_screen: true, window: (390, 800) }

// Without a season or rules, the tab has those that an earlier tab saved, or else the sample's.
pub fn open_page(
  season: Season? = none,
  rules: Rules? = none,
  device: Device = Device {},
) -> BrowserTab {
  tab = open_blank_tab()
  if device.has_touch_screen { tab.add_touch_screen() }
  if device.window is some((width, height)) { tab.resize(width, height) }
  if device.language is some(language) { tab.set_language(language) }
  tab.visit("/")
  if season is some(given) { store_season(tab, given) }
  if rules is some(given) { store_rules(tab, given) }
  tab
}

// Most tests use this season, whose points are set out in rules/examples.tests.
pub fn open_four_races() -> BrowserTab { open_page(season: four_races(), rules: even_rules) }

// A tab that doesn't hear of the season is like one that the browser has frozen.
pub fn store_season(tab: BrowserTab, season: Season, is_heard: Bool = true) {
  tab.store(:unsent, "season", json.encode(season), is_heard: is_heard)
}

pub fn store_rules(tab: BrowserTab, rules: Rules) { tab.store(:local, "rules", json.encode(rules)) }
