// No tab overwrites work that it hasn't seen.
import test_tabs { BrowserTab, css }
import ./helpers/actions { enter, open_race, redo_button, undo_button }
import ./helpers/changes { Change, begin, complete }
import ./helpers/opening { open_four_races, open_page, store_season }
import ./helpers/readings { saved_season, season_in }
import ./rules/examples { four_races, june }
import ./rules/race { Boat, Race }
import ./rules/season { Season }

with test_tabs

// Another tab enters a finish. This one doesn't hear, as it wouldn't if it were frozen.
fn miss_a_finish(tab: BrowserTab) -> Season {
  var season = season_in(tab)
  season.record(season.races[0].id, 2, :finished(1200))
  store_season(tab, season, is_heard: false)
  season
}

test "Undo in a tab that was asleep doesn't erase a finish that another tab entered" {
  tab = open_four_races()
  open_race(tab, "Race 1")
  enter(tab, "Auk", "49:00")
  theirs = miss_a_finish(tab)
  tab.click(undo_button)
  expect saved_season(tab) == theirs
}

test "a tab that was asleep catches up and says so, and only then can it change anything" {
  set_time_limit(5m)
  (tab, change) = (open_four_races(), each(Change.all))
  begin(tab, change)
  theirs = miss_a_finish(tab)
  complete(tab, change)
  expect saved_season(tab) == theirs
  expect tab.has_text(css(".toast"), "Another tab had changed the season")
  if change is :undo | :redo {
    expect tab.is_disabled(undo_button) and tab.is_disabled(redo_button)
    return
  }

  // A question has to be asked again, but what was typed is still there.
  if change is :load_sample { begin(tab, change) }
  if change is :finish { tab.press_in("Finish of Auk", "enter") } else { complete(tab, change) }

  both = season_in(tab)
  expect both != theirs
  if change is not :delete_race and not change.replaces_season() {
    expect both.races[0].entry(2) == :finished(1200)
  }
}

test "Enter in a tab that was asleep stays in its field, and a second Enter saves the finish" {
  tab = open_four_races()
  open_race(tab, "Race 1")
  var season = miss_a_finish(tab)
  enter(tab, "Auk", "49:00")
  expect saved_season(tab) == season and tab.is_focused("Finish of Auk")
  tab.press("enter")
  season.record(season.races[0].id, 0, :finished(2940))
  expect saved_season(tab) == season and tab.is_focused("Finish of Brant")
}

test "renaming a race doesn't take back the kind that another tab gave it meanwhile" {
  (first, second) = (open_four_races(), open_page())
  for tab in [first, second] {
    open_race(tab, "Race 1")
    tab.click("Edit this race")
  }

  second.type("Kind", "Regatta")
  second.click("Save")
  first.type("Name", "Opener")
  first.click("Save")
  expect second.texts(css("#race hgroup p")) == ["Regatta race on Jun 1, 2026, timed by stopwatch"]
}

// What another tab may do while a form is open, and the form whose subject that changes. The forms
// are opened on the first race and the first boat.
table Meddling | spoils: Change? {
  race_name    | :edit_race
  race_date    | :edit_race
  race_kind    | :edit_race
  race_start   | :edit_race
  race_gone    | :edit_race
  earlier_race | none
  handicap     | :edit_boat
  boat_gone    | :edit_boat
  season_name  | :rename_season
}

fn meddled(meddling: Meddling) -> Season {
  var season = four_races()
  (race, boat) = (copy season.races[0], copy season.boats[0])
  match meddling {
    :race_name => season.put_race(Race { ..race, name: "Theirs" })
    :race_date => season.put_race(Race { ..race, date: june(30) })
    :race_kind => season.put_race(Race { ..race, kind: :regatta })
    :race_start => season.put_race(Race { ..race, start: 36000 })
    :race_gone => season.remove_race(race.id)
    :earlier_race => {
      date = race.date.plus_days(-1) else panic("there's a day before June")
      season.put_race(Race { id: season.unused_id(), name: "Theirs", date, kind: :evening })
    }
    :handicap => season.put_boat(Boat { ..boat, handicap: 0.9 })
    :boat_gone => season.remove_boat(boat.id)
    :season_name => season.name = "Theirs"
  }

  season
}

test "an open form saves just its own change, or refuses if another tab has changed what it holds" {
  set_time_limit(5m)
  (tab, form) = (open_four_races(), each(Change.edit_race, Change.edit_boat, Change.rename_season))
  for meddling in Meddling.all {
    store_season(tab, four_races())
    begin(tab, form)
    var expected = meddled(meddling)
    store_season(tab, expected)
    expect tab.value("Name") == "Mine"
    tab.click("Save")
    if meddling.spoils == form {
      expect tab.has_text(css("dialog"), "Not saved. Another tab has")
      tab.click("Cancel")
    } else {
      match form {
        :edit_race => expected.put_race(Race { ..expected.races[0], name: "Mine" })
        :edit_boat => expected.put_boat(Boat { ..expected.boats[0], name: "Mine" })
        else => expected.name = "Mine"
      }
    }

    expect saved_season(tab) == expected
  }
}
