import test_tabs { css }
import ./helpers/actions { add_boat, enter, pick, save_proposal }
import ./helpers/measuring { layout_widths }
import ./helpers/opening { Device, open_four_races, open_page, phone }
import ./helpers/readings { ladder }

with test_tabs

test "the first visit shows the sample season" {
  tab = open_page()
  expect tab.is_visible("Gull Reach Yacht Club, 2026 (a sample)")
  expect ladder(tab)[..3] == ["1 Patience 64.42", "2 Marigold 69.29", "3 Firecrest 75.00"]
}

test "the example in README.md runs as it's shown" {
  set_time_limit(3m)
  tab = open_page()
  tab.click("Try This year's rules")
  pick(tab, "Start a new season…")
  tab.type("Name", "Frostbite")
  tab.click("Save")
  for (name, handicap) in [("Hare", "1.2"), ("Heron", "1"), ("Tortoise", "0.8")] {
    add_boat(tab, name, handicap)
  }

  tab.click("Races")
  for finishes in [
    ["40:00", "51:00", "1:02:30"],
    ["41:00", "52:00", "1:05:00"],
    ["", "DUTY", "1:04:00"],
  ] {
    tab.click("Add a race")
    tab.click("Save")
    for at, boat in ["Hare", "Heron", "Tortoise"] { enter(tab, boat, finishes[at]) }
  }

  tab.click("Trial")
  tab.type("Discards per boat", "0")
  save_proposal(tab, "Every race")
  expect ladder(tab) == ["1 Tortoise 5.50", "2 Hare 6.00", "3 Heron 8.25"]
  tab.type("Discards per boat", "1")
  save_proposal(tab, "One discard")
  expect ladder(tab) == ["1 Hare 2.00", "2 Tortoise 3.00", "3 Heron 5.25"]
  expect tab.texts(css("#proposals :is(.winners, .margin)"))
    == ["Tortoise", "0.5 points over Hare", "Hare", "1 point over Tortoise"]
}

test "every screen fits a phone" {
  tab = open_page()
  tab.resize(360, 740)
  for screen in ["Scorecard", "Races", "Fleet", "Trial"] {
    tab.click(screen)
    expect not tab.overflows_horizontally(css("html"))
  }
}

test "no table but the scorecard scrolls sideways, and no cell is cut off, in any layout" {
  set_time_limit(3m)
  tab = open_page(device: Device { has_touch_screen: each(false, true) })
  screen = each("Trial", "Races", "Fleet")
  tab.click(screen)
  if screen == "Trial" { tab.click("Open Patience's season") }
  if screen == "Races" {
    tab.type("Finish of Black Swan", "999:59:59")
    tab.click("Retired: Dabchick")
  }

  for width in layout_widths {
    tab.resize(width, 3000)
    expect not tab.overflows_horizontally(css("html, :has(> table), td"))
  }
}

test "the page survives someone who clicks and types at random" {
  set_time_limit(3m)
  tab = open_four_races()
  tab.click(each("Trial", "Races", "Fleet"))
  tab.run_random_steps(40)
}
