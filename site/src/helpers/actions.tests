// What people do on the page.
import test_tabs { BrowserTab, css }

pub const undo_button = "Undo the last change"
pub const redo_button = "Redo the change"

// These two are the buttons in a notice.
pub fn undo_offer() -> Text { css(".toast button", text: "Undo") }
pub fn redo_offer() -> Text { css(".toast button", text: "Redo") }

pub fn save_proposal(tab: BrowserTab, name: Str) {
  tab.click("Save as a proposal")
  tab.type("Name", name)
  tab.click("Save")
}

pub fn add_boat(tab: BrowserTab, name: Str, handicap: Str) {
  tab.click("Add a boat")
  tab.type("Name", name)
  tab.type("Handicap factor", handicap)
  tab.click("Save")
}

pub fn open_race(tab: BrowserTab, name: Str) {
  tab.click("Races")
  tab.click(css("#calendar .title", text: name))
}

pub fn enter(tab: BrowserTab, boat: Str, finish: Str) {
  tab.type("Finish of {boat}", finish)
  tab.press("enter")
}

// Types wherever the cursor is.
pub fn press_keys(tab: BrowserTab, text: Str) {
  for key in text.chars { tab.press("{key}") }
}

// Adds a race that has no start, and types each boat's finish.
pub fn add_stopwatch_race(tab: BrowserTab, name: Str, finishes: [(Text, Text)]) {
  tab.click("Races")
  tab.click("Add a race")
  tab.type("Name", name)
  tab.click("Save")
  for (boat, finish) in finishes { enter(tab, boat, finish) }
}

// Adds a race to the sample, whose clock times are typed before it has its start.
pub fn add_frostbite(tab: BrowserTab) {
  add_stopwatch_race(tab, "Frostbite", [
    ("Firecrest", "19:22:45"),
    ("Patience", "19:34:28"),
    ("Tern Again", "19:39:53"),
    ("Long Shot", "RET"),
    ("Marigold", "DUTY"),
  ])
}

// Saves the open race's form with this start, and with any answer to its question.
pub fn set_start(tab: BrowserTab, start: Str, answer: Str? = none) {
  tab.click("Edit this race")
  tab.type("Start time", start)
  if answer is some(label) { tab.click(label) }
  tab.click("Save")
}

// Picks an item of the Season menu.
pub fn pick(tab: BrowserTab, item: Str) {
  tab.click("Season")
  tab.click(item)
}

pub fn load_sample(tab: BrowserTab) {
  pick(tab, "Load the sample…")
  tab.click("Load it")
}

pub fn open_file(tab: BrowserTab, text: Str) {
  pick(tab, "Open a season's file…")
  drop_file(tab, text)
}

pub fn drop_file(tab: BrowserTab, text: Str) {
  tab.add_file("season.json", "application/json", text.bytes)
  tab.drop_files(css(".drop-zone"), ["season.json"])
}
