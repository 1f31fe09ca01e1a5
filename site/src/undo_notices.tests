// Nothing is undone or redone out of sight.
import test_tabs { css, wait }
import ./helpers/actions { enter, open_race, pick, redo_button, redo_offer, undo_button }
import ./helpers/changes { Change, begin, complete }
import ./helpers/measuring { is_anything_cut }
import ./helpers/opening { open_four_races, open_page, phone, store_season }
import ./helpers/readings { notices, season_in }
import ./helpers/seasons { with_longest_names }
import ./rules/examples { even_rules, four_races }
import ./rules/season { Season }

with test_tabs

// The names of whatever differs between two seasons, as it's called in each. The results of a boat
// that's gone, and all that's in a season that was replaced, go without saying.
fn changed_names(one: Season, other: Season) -> List<Text> {
  var names = List<Text>()
  for (own, theirs) in [(one, other), (other, one)] {
    if own.name != theirs.name {
      names.push(own.name)
      continue
    }

    for boat in own.boats.filter(it => not theirs.boats.has(it)) { names.push(boat.name) }
    for it in own.proposals.filter(it => not theirs.proposals.has(it)) { names.push(it.name) }
    if own.boats != theirs.boats { continue }
    for race in own.races.filter(it => not theirs.races.has(it)) {
      names.push(race.name)
      twin = theirs.races.first_where(it => it.id == race.id) else continue
      names.extend(
        own.boats.filter(it => race.entry(it.id) != twin.entry(it.id)).map(it => it.name)
      )
    }
  }

  names
}

test "Undo and Redo name all that they change, whatever the change and whichever the screen" {
  set_time_limit(5m)
  (tab, change) = (open_four_races(), each(Change.all.filter(it => it is not :undo | :redo)))
  begin(tab, change)
  before = season_in(tab)
  complete(tab, change)
  after = season_in(tab)
  names = changed_names(before, after)
  expect not names.is_empty()
  tab.press("escape")
  tab.click(["Trial", "Scorecard", "Races", "Fleet"][Int(change) % 4])
  for (button, season) in [
    (undo_button, before),
    (redo_offer(), after),
    (undo_button, before),
    (redo_button, after),
  ] {
    // A notice stays while the pointer is on it.
    tab.hover(css("h1"))
    wait(20s)
    tab.click(button)
    expect season_in(tab) == season
    [notice] = notices(tab) else panic("one notice shows")
    expect names.filter(name => not notice.contains(name)) == []
    expect tab.is_visible(redo_offer()) == (button == undo_button)
  }
}

test "each step of a longer history has its own notice, which quotes any time that comes or goes" {
  set_time_limit(3m)
  tab = open_four_races()
  open_race(tab, "Race 1")
  for (boat, typed) in [("Coot", "20:00"), ("Auk", "RET"), ("Auk", "RET"), ("Brant", "")] {
    enter(tab, boat, typed)
  }

  steps = [
    "entering 0:20:00 for Coot in Race 1",
    "replacing 0:50:00 with RET for Auk in Race 1",
    "clearing 0:51:40 for Brant in Race 1",
  ]
  for step in steps.reversed() {
    tab.click(undo_button)
    expect notices(tab).last() == "Undid {step}. Redo"
  }

  for step in steps {
    tab.click(redo_button)
    expect notices(tab).last() == "Redid {step}."
  }
}

test "Undo gives the old name and the new of whatever was renamed" {
  set_time_limit(3m)
  tab = open_page()
  open_race(tab, "Wednesday 1")
  tab.click("Compulsory race")
  tab.click("Fleet")
  tab.click("Edit Dabchick")
  tab.type("Name", "Grebe")
  tab.click("Save")
  pick(tab, "Rename this season…")
  tab.type("Name", "Winter 2026")
  tab.click("Save")
  for _ in 0..3 { tab.click(undo_button) }
  expect notices(tab) == [
    "Undid renaming the season “Gull Reach Yacht Club, 2026 (a sample)” to “Winter 2026”.",
    "Undid editing the boat “Dabchick”, and naming it “Grebe”.",
    "Undid making “Wednesday 1” compulsory. Redo",
  ]
}

type Sequel = time_passes | rules_change | same_finish | new_finish | other_tab

test "the offer of Redo lasts just until the season changes" {
  set_time_limit(3m)
  (tab, sequel) = (open_four_races(), each(Sequel.all))
  open_race(tab, "Race 1")
  enter(tab, "Coot", "20:00")
  tab.click(undo_button)
  match sequel {
    :time_passes => wait(10m)
    :rules_change => {
      tab.click("Trial")
      tab.type("Evening races", "80")
    }
    :same_finish => enter(tab, "Auk", "50:00")
    :new_finish => enter(tab, "Auk", "49:00")
    :other_tab => store_season(tab, Season("Theirs"))
  }

  expect tab.is_visible(redo_offer()) == (season_in(tab) == four_races())
}

test "a notice with the longest names fits a phone" {
  set_time_limit(3m)
  season = with_longest_names("W")
  tab = open_page(season: season, rules: even_rules)
  tab.resize(360, 740)
  tab.click("Races")
  enter(tab, season.boats[0].name, "RET")
  tab.click(undo_button)
  expect tab.has_text(css(".toast"), season.boats[0].name) and not is_anything_cut(tab)
}
