// Giving a race a start keeps every finish as it was meant, or changes nothing at all.
import random
import test_tabs { BrowserTab, css }
import ../helpers/actions {
  add_frostbite, add_stopwatch_race, enter, open_race, set_start, undo_button,
}
import ../helpers/opening { open_four_races, open_page, store_season }
import ../helpers/readings { notices, saved_season, sheet_row, verdict }
import ../helpers/seasons { one_race }
import ../rules/race { Entry, Race, Start }
import ../rules/season { Season }
import ../rules/timing

with test_tabs

test "clock times that were typed before the start read as they did, and one Undo takes it back" {
  set_time_limit(3m)
  tab = open_page()
  add_frostbite(tab)
  before = saved_season(tab)
  set_start(tab, "18:30")
  expect tab.value("Finish of Firecrest") == "19:22:45" and saved_season(tab) == before
  expect tab.is_visible("Choose whether the finishes are clock times or elapsed times.")

  tab.click("Clock times")
  tab.click("Save")
  expect sheet_row(tab, "Firecrest") == ["19:22:45", "0:52:45", "0:54:58", "1"]
  expect sheet_row(tab, "Patience") == ["19:34:28", "1:04:28", "0:56:21", "2"]
  expect sheet_row(tab, "Tern Again") == ["19:39:53", "1:09:53", "0:58:55", "3"]
  expect sheet_row(tab, "Long Shot") == ["RET", "Retired, 5"]
  expect sheet_row(tab, "Marigold") == ["DUTY", "Duty, 3.43"]

  tab.click(undo_button)
  expect saved_season(tab) == before and tab.has_text(css("#race hgroup"), "timed by stopwatch")
  expect ["Firecrest", "Patience", "Tern Again"].map(boat => sheet_row(tab, boat)[3])
    == ["3", "2", "1"]
}

test "a clock time that wouldn't follow the start refuses the whole edit, and its boat is named" {
  set_time_limit(3m)
  tab = open_page()
  add_frostbite(tab)
  before = saved_season(tab)
  tab.click("Edit this race")
  tab.type("Name", "Icicle")
  tab.type("Start time", "19:22:45")
  tab.click("Clock times")
  tab.click("Save")
  expect tab.texts(css("dialog [role=alert]"))
    == ["Not saved. Firecrest's finish, 19:22:45, wouldn't follow that start."]
  tab.click("Cancel")
  expect saved_season(tab) == before and tab.texts(css("#race h2")) == ["Frostbite"]
  expect tab.has_text(css("#race hgroup"), "timed by stopwatch")

  // The answer went with the form.
  set_start(tab, "18:30")
  expect not tab.is_checked("Clock times") and saved_season(tab) == before
}

test "elapsed times are kept, and no later change of the start asks about them" {
  set_time_limit(3m)
  tab = open_page()
  add_stopwatch_race(tab, "Frostbite", [("Firecrest", "52:45"), ("Patience", "1:04:28")])
  set_start(tab, "18:30", answer: "Elapsed times")
  expect sheet_row(tab, "Firecrest") == ["19:22:45", "0:52:45", "0:54:58", "1"]
  expect sheet_row(tab, "Patience") == ["19:34:28", "1:04:28", "0:56:21", "2"]
  set_start(tab, "18:35")
  expect sheet_row(tab, "Firecrest")[..2] == ["19:22:45", "0:47:45"]
  expect sheet_row(tab, "Patience")[..2] == ["19:34:28", "0:59:28"]
  set_start(tab, "")
  expect sheet_row(tab, "Firecrest")[..2] == ["0:47:45", "0:47:45"]
  expect sheet_row(tab, "Patience")[..2] == ["0:59:28", "0:59:28"]

  add_stopwatch_race(tab, "Icicle", [("Marigold", "DUTY")])
  set_start(tab, "18:30")
  expect tab.has_text(css("#race hgroup"), "started at 18:30:00")
}

test "a form that's open asks about a race's first finish, when another tab enters it" {
  set_time_limit(3m)
  (first, second) = (open_four_races(), open_page())
  add_stopwatch_race(first, "Frostbite", [])
  first.click("Edit this race")
  first.type("Start time", "18:30")
  expect not first.is_visible("Clock times")
  open_race(second, "Frostbite")
  enter(second, "Auk", "19:22:45")
  first.click("Save")
  expect second.has_text(css("#race hgroup"), "timed by stopwatch")
  first.click("Clock times")
  first.click("Save")
  expect sheet_row(second, "Auk") == ["19:22:45", "0:52:45", "0:52:45", "1"]
}

test "a corrected start can't reach a finish, and otherwise rescores the race until it's undone" {
  set_time_limit(3m)
  tab = open_page()
  open_race(tab, "Wednesday 1")
  set_start(tab, "19:22:45")
  expect tab.texts(css("dialog [role=alert]"))
    == ["That start doesn't fit the finishes that have been entered."]
  tab.type("Start time", "18:50")
  tab.click("Save")
  expect sheet_row(tab, "Patience") == ["19:34:28", "0:44:28", "0:38:52", "5"]
  tab.click("Trial")
  expect verdict(tab)[0] == "Patience takes the trophy"
    and verdict(tab)[1].starts_with("1.71 points")
  tab.click(undo_button)
  expect verdict(tab) == ["Patience takes the trophy", "4.86 points ahead of Marigold"]
  expect notices(tab) == ["Undid editing the race “Wednesday 1”. Redo"]
}

const boats: List<Text> = ["Auk", "Brant", "Coot"]
const evening: Start = 18 * 3600

// Its finishes are on both sides of six in the evening, if they're taken for clock times.
fn drawn_race(seed: Int, start: Start?) -> Season {
  entries: List<Entry> = [
    :retired,
    :on_duty,
    :absent,
    :finished(3000),
    :finished(evening),
    :finished(evening + 1),
    :finished(25 * 3600),
  ]

  var rng = random.new(seed)
  var season = one_race(boats.map(name => (name, entries[rng.below(entries.size)])))
  season.put_race(Race { ..season.races[0], start })
  season
}

// Each boat's Finish or Elapsed. A boat that has no time gives its code.
fn column(tab: BrowserTab, is_elapsed: Bool) -> List<Text> {
  boats.map(boat => {
    row = sheet_row(tab, boat)
    row[if is_elapsed and row.size == 4 { 1 } else { 0 }]
  })
}

test "whatever is done to a start, each finish is kept as it was meant, or nothing changes" {
  set_time_limit(5m)
  (old_start, new_start, answer) = each<(Start?, Start?, Text?)>(
    (none, evening, "Clock times"),
    (none, evening, "Elapsed times"),
    (none, none, none),
    (evening - 600, evening, none),
    (evening, none, none),
  )
  tab = open_four_races()
  tab.click("Races")
  var outcomes = Set<(Bool, Bool)>()
  for seed in 0..12 {
    season = drawn_race(seed, old_start)
    store_season(tab, season)
    finishes = season.races[0].entries.values().filter(entry => entry is :finished(_))
    is_asked = answer is not none and not finishes.is_empty()
    is_elapsed = new_start is none or answer == "Elapsed times"
    meant = column(tab, is_elapsed)

    set_start(tab, new_start.map(gun => timing.time_text(gun)) else "")
    expect tab.is_visible("Clock times") == is_asked
    if is_asked and answer is some(label) {
      expect saved_season(tab) == season
      tab.click(label)
      tab.click("Save")
    }

    too_early = boats.filter(
      boat => is_asked and not is_elapsed and sheet_row(tab, boat)[0] is "0:50:00" | "18:00:00"
    )
    if too_early.is_empty() {
      expect tab.count(css("dialog")) == 0 and saved_season(tab)?.races[0].start == new_start
    } else {
      expect too_early.any(boat => tab.has_text(css("dialog [role=alert]"), boat))
      expect saved_season(tab) == season
      tab.click("Cancel")
    }

    expect column(tab, is_elapsed) == meant
    outcomes.add((is_asked, too_early.is_empty()))
  }

  // The races that are drawn include one with no finish, one that fits and one that doesn't.
  if answer == "Clock times" { expect outcomes.size == 3 }
}
