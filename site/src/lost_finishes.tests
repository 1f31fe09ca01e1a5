// No finish is lost to a slip of the hand, and no button takes one away without a notice.
import random
import test_tabs { BrowserTab, css, wait }
import ./helpers/actions { open_race, press_keys, undo_offer }
import ./helpers/opening { open_four_races, open_page, store_season }
import ./helpers/readings { saved_season }
import ./rules/examples { even_rules, four_races }
import ./rules/race { Boat }
import ./rules/season { Season }

with test_tabs

test "whatever keys move round the sheet, each time goes to its own boat, and nothing else changes" {
  set_time_limit(5m)
  seed = each(0..4)
  var rng = random.new(seed), expected = four_races(), at = 0
  tab = open_four_races()
  tab.resize([390, 1360][seed % 2], 900)
  tab.click("Races")
  tab.focus("Finish of Auk")
  for minutes in 10..30 {
    key = ["tab", "shift+tab", "enter"][rng.below(3)]
    next = if key == "shift+tab" { at - 1 } else { at + 1 }
    boat = expected.boats.get(next) else continue
    tab.press(key)
    at = next
    expect tab.is_focused("Finish of {boat.name}")
    expect saved_season(tab) == expected

    // Tab selects what's in the field, so typing replaces it.
    if key != "enter" and rng.chance(0.6) {
      press_keys(tab, "{minutes}00")
      expected.record(expected.races[0].id, next, :finished(60 * minutes))
    }
  }
}

test "Tab goes through a long sheet in its order, and out at either end, and changes nothing" {
  set_time_limit(5m)
  var season = four_races()
  for id in 10..70 {
    season.put_boat(Boat { id, name: "Boat {id}", handicap: 1, color: id })
  }

  tab = open_page(season: season, rules: even_rules)
  tab.click("Races")
  tab.click("Boat")
  names = season.boats.map(boat => boat.name).sorted()
  for (key, order) in [("tab", names), ("shift+tab", names.reversed())] {
    tab.focus("Finish of {order[0]}")
    for name in order {
      expect tab.is_focused("Finish of {name}")
      tab.press(key)
    }

    expect tab.count(css("#race tbody :focus")) == 0
  }

  expect saved_season(tab) == season
}

// Whichever buttons the screen has, so that one that's added later is tried too.
fn buttons(tab: BrowserTab) -> List<Text> {
  tab.screen()
    .split('[')
    .list()[1..]
    .map(rest => rest.cut(']').0.replace(", on", ""))
    .filter(label => not label.ends_with(", disabled") and tab.count(label) == 1)
}

fn count_finishes(season: Season) -> Int {
  season.races.sum(race => race.entries.count((_, entry) => entry is :finished(_)))
}

fn start_over(tab: BrowserTab, screen: Str) {
  tab.press("escape")
  store_season(tab, four_races())
  if screen == "Races" { open_race(tab, "Race 1") } else { tab.click(screen) }
}

type Press = click | double_click | tap

test "any button that takes a finish away says so, and its notice's Undo brings it back" {
  set_time_limit(10m)
  (tab, screen, press) = (open_four_races(), each("Races", "Fleet"), each(Press.all))
  tab.click(screen)
  var takers = 0
  for button in buttons(tab) {
    start_over(tab, screen)
    match press {
      :click => tab.click(button)
      :double_click => tab.double_click(button)
      :tap => tab.tap(button)
    }

    wait(2s)
    if saved_season(tab).map(count_finishes) == count_finishes(four_races()) { continue }
    takers += 1
    tab.click(undo_offer())
    expect saved_season(tab) == four_races()
  }

  // Two finishes have two buttons each, and the race has one. On Fleet, each boat has one.
  expect takers == if screen == "Races" { 5 } else { 3 }
}

test "a press that slides off any button leaves the season as it was" {
  set_time_limit(5m)
  (tab, screen) = (open_four_races(), each("Races", "Fleet"))
  tab.click(screen)
  expect buttons(tab).size > 10
  for button in buttons(tab) {
    box = tab.bounding_box(button)
    for y in [-4.0, 200.0] {
      tab.point_at(button, box.width / 2.0, box.height / 2.0)
      tab.pointer_down()
      tab.point_at(button, box.width / 2.0, y)
      tab.pointer_up()
      expect (button, saved_season(tab)) == (button, some(four_races()))
    }
  }
}
