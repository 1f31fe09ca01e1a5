// What the page tests share.
import json
import random
import test_tabs { BoundingBox, BrowserTab, css, open_blank_tab, open_tab }
import ./rules/examples { add_race, four_races, rules }
import ./rules/race { Boat, Entry, Race }
import ./rules/season { Proposal, Season }
import ./sample

// Opens the page on a small season, whose points are set out in rules/examples.tests. With these
// shares, each of its four races counts once.
pub fn open_season(season: Season = four_races()) -> BrowserTab {
  tab = open_tab("/")
  tab.store(:unsent, "season", json.encode(season))
  tab.store(:local, "rules", json.encode(rules(50, 25, 25)))
  tab
}

// Opens the page on the sample and its usual rules, with these names for its first boats.
// A touch screen gets larger text and buttons.
pub fn open_sample(names: [Text], has_touch_screen: Bool = false) -> BrowserTab {
  var season = sample.gull_reach()
  for at, name in names { season.put_boat(Boat { ..season.boats[at], name }) }
  tab = open_blank_tab()
  if has_touch_screen { tab.add_touch_screen() }
  tab.visit("/")
  tab.store(:unsent, "season", json.encode(season))
  tab
}

// Opens the sample on a phone.
pub fn open_phone() -> BrowserTab {
  tab = open_blank_tab()
  tab.add_touch_screen()
  tab.resize(390, 800)
  tab.visit("/")
  tab
}

pub fn saved_season(tab: BrowserTab) -> Season? {
  json.try_decode<Season>(try tab.stored(:unsent, "season"))
}

// For Firecrest, Patience, Long Shot, Jackdaw and Marigold.
pub const yacht_names: List<Text> = [
  "Morning Cloud",
  "Spirit of Adventure",
  "Midnight Rambler",
  "Wandering Star",
  "Mistress Quickly",
]

// The sample, with the longest names for its boats, sailors and proposals, and for its first ten
// races. One of those is compulsory, and the first three have a finish that's long enough to be
// noted.
pub fn with_longest_names(letters: Str) -> Season {
  var season = sample.gull_reach()
  (names, sailors) = (drawn_names(letters), drawn_names(letters, length: 60))
  for at, name in names {
    season.put_boat(Boat { ..season.boats[at], name, sailor: sailors[at] })
    season.put_race(Race { ..season.races[at], name })
    if at < 3 { season.record(season.races[at].id, at, :finished(3_599_999)) }
    if at < season.proposals.size {
      season.put_proposal(Proposal { ..season.proposals[at], name })
    }
  }

  season
}

// A season of one evening race, between boats that have the same handicap.
pub fn one_race(entries: [(Text, Entry)]) -> Season {
  var season = Season("One race")
  for id, (name, _) in entries { season.put_boat(Boat { id, name, handicap: 1, color: id }) }
  add_race(edit season, :evening, entries.map(((_, entry)) => entry))
  season
}

// The narrowest and the widest window of each of the page's layouts. Those change at 40, 48, 68 and
// 74 rem.
pub const layout_widths = [360, 640, 641, 768, 769, 1087, 1088, 1183, 1184, 1920]

// Half a pixel is allowed for the browser's rounding.
pub fn is_inside(inner: BoundingBox, outer: BoundingBox) -> Bool {
  inner.x >= outer.x - 0.5
    and inner.y >= outer.y - 0.5
    and inner.x + inner.width <= outer.x + outer.width + 0.5
    and inner.y + inner.height <= outer.y + outer.height + 0.5
}

// Ten names, each with one more space than the one before. The forms allow 40 characters, or 60 for
// a sailor.
pub fn drawn_names(letters: Str, length: Int = 40) -> List<Text> {
  var rng = random.new(1), names = List<Text>()
  for spaces in 0..10 {
    var bytes = List.filled_by(length, _ => letters[rng.below(letters.size)])
    for gap in 1..=spaces { bytes[gap * length / (spaces + 1) - rng.below(3)] = ' ' }
    names.push(bytes.utf8_lossy())
  }

  names
}

// Whether anything on the page holds more than it has room for, whichever view drew it.
pub fn is_anything_cut(tab: BrowserTab) -> Bool {
  tab.overflows_horizontally(
    css("html, section, .toast, td, li, p, h2, button, small, span:not(.sr-only)")
  )
}

// The names in a list of boats. Each has to show whole, with its sail, and clear of all else.
pub fn readable_names(tab: BrowserTab, list: Str) -> List<Text> {
  name = "{list} .boat-name"
  cell = "{list} :is(td, button, hgroup):has(.boat-name)"
  line = "{list} :is(tr, li, header):has(.boat-name)"
  expect not tab.overflows_horizontally(css("html, {cell}, {name}, {name} span"))

  (cells, lines) = (tab.bounding_boxes(css(cell)), tab.bounding_boxes(css(line)))
  (parts, panel) = (tab.bounding_boxes(css("{name} > *")), tab.bounding_box(css(list)))
  all_cells = tab.bounding_boxes(css("{line} > *"))
  expect parts.size == 2 * lines.size
  for i, sail_and_words in parts.chunks(2) {
    for part in sail_and_words {
      expect is_inside(part, cells[i]) and is_inside(part, lines[i]) and is_inside(part, panel)
      expect all_cells.count(other => other.overlaps(part)) == 1
    }
  }

  tab.texts(css(name))
}

// Each line of the standings, as in "1 Coot 7.00".
pub fn ladder(tab: BrowserTab) -> List<Text> {
  tab.texts(css("#ladder .rank, #ladder .boat-name, #ladder .points"))
    .chunks(3)
    .map(row => row.join(" "))
}

pub fn verdict(tab: BrowserTab) -> List<Text> { tab.texts(css("#verdict > *")) }

// Each notice, oldest first, with the label of any button that it offers.
pub fn notices(tab: BrowserTab) -> List<Text> {
  tab.texts(css(".toast")).reversed().map(text => text.replace(" ×", ""))
}

// The points by which each proposal is won, as in "4.86".
pub fn margins(tab: BrowserTab) -> List<Text> {
  tab.texts(css(".margin")).map(margin => "{margin.cut(' ').0}")
}

pub fn save_proposal(tab: BrowserTab, name: Str) {
  tab.click("Save as a proposal")
  tab.type("Name", name)
  tab.click("Save")
}

pub fn add_boat(tab: BrowserTab, name: Str, handicap: Str) {
  tab.click("Add a boat")
  tab.type("Name", name)
  tab.type("Handicap factor", handicap)
  tab.click("Save")
}

pub fn open_race(tab: BrowserTab, name: Str) {
  tab.click("Races")
  tab.click(css("#calendar .title", text: name))
}

pub fn enter(tab: BrowserTab, boat: Str, finish: Str) {
  tab.type("Finish of {boat}", finish)
  tab.press("enter")
}

// Types wherever the cursor is.
pub fn press_keys(tab: BrowserTab, text: Str) {
  for key in text.chars { tab.press("{key}") }
}

// Adds a race that has no start, and types each boat's finish.
pub fn add_stopwatch_race(tab: BrowserTab, name: Str, finishes: [(Text, Text)]) {
  tab.click("Races")
  tab.click("Add a race")
  tab.type("Name", name)
  tab.click("Save")
  for (boat, finish) in finishes { enter(tab, boat, finish) }
}

// Opens the sample, and adds a race whose clock times were typed before it had its start.
pub fn open_frostbite() -> BrowserTab {
  tab = open_tab("/")
  add_stopwatch_race(tab, "Frostbite", [
    ("Firecrest", "19:22:45"),
    ("Patience", "19:34:28"),
    ("Tern Again", "19:39:53"),
    ("Long Shot", "RET"),
    ("Marigold", "DUTY"),
  ])
  tab
}

// Saves the open race's form with this start, and with any answer to its question.
pub fn set_start(tab: BrowserTab, start: Str, answer: Str? = none) {
  tab.click("Edit this race")
  tab.type("Start time", start)
  if answer is some(label) { tab.click(label) }
  tab.click("Save")
}

// A boat's finish on the open race's sheet, and then its elapsed and corrected times and points.
pub fn sheet_row(tab: BrowserTab, boat: Str) -> List<Text> {
  row = "#race tr:has([aria-label='Finish of {boat}'])"
  [tab.value("Finish of {boat}")]
    + tab.texts(css("{row} td:nth-child(n + 3):not(:nth-child(4)) > *"))
}

// Picks an item of the Season menu.
pub fn pick(tab: BrowserTab, item: Str) {
  tab.click("Season")
  tab.click(item)
}

pub fn drop_file(tab: BrowserTab, text: Str) {
  tab.add_file("season.json", "application/json", text.bytes)
  tab.drop_files(css(".drop-zone"), ["season.json"])
}
