import test_tabs { css }
import ./helpers/measuring { layout_widths }
import ./helpers/opening { Device, open_four_races, open_page, phone }
import ./helpers/readings { ladder }

with test_tabs

test "the first visit shows the sample season" {
  tab = open_page()
  expect tab.is_visible("Gull Reach Yacht Club, 2026 (a sample)")
  expect ladder(tab)[..3] == ["1 Patience 64.42", "2 Marigold 69.29", "3 Firecrest 75.00"]
}

test "every screen fits a phone" {
  tab = open_page()
  tab.resize(360, 740)
  for screen in ["Scorecard", "Races", "Fleet", "Trial"] {
    tab.click(screen)
    expect not tab.overflows_horizontally(css("html"))
  }
}

test "no table but the scorecard scrolls sideways, and no cell is cut off, in any layout" {
  set_time_limit(3m)
  tab = open_page(device: Device { has_touch_screen: each(false, true) })
  screen = each("Trial", "Races", "Fleet")
  tab.click(screen)
  if screen == "Trial" { tab.click("Open Patience's season") }
  if screen == "Races" {
    tab.type("Finish of Black Swan", "999:59:59")
    tab.click("Retired: Dabchick")
  }

  for width in layout_widths {
    tab.resize(width, 3000)
    expect not tab.overflows_horizontally(css("html, :has(> table), td"))
  }
}

test "the page survives someone who clicks and types at random" {
  set_time_limit(3m)
  tab = open_four_races()
  tab.click(each("Trial", "Races", "Fleet"))
  tab.run_random_steps(40)
}
