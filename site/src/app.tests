import test_tabs { css, open_tab }
import ./helpers { ladder, open_season }

with test_tabs

test "the first visit shows the sample season" {
  tab = open_tab("/")
  expect tab.is_visible("Gull Reach Yacht Club, 2026 (a sample)")
  expect ladder(tab)[..3] == ["1 Patience 64.42", "2 Marigold 69.29", "3 Firecrest 75.00"]
}

test "every screen fits a phone" {
  tab = open_tab("/")
  tab.resize(360, 740)
  for screen in ["Scorecard", "Races", "Fleet", "Trial"] {
    tab.click(screen)
    expect not tab.overflows_horizontally(css("html"))
  }
}

test "the page survives someone who clicks and types at random" {
  set_time_limit(3m)
  tab = open_season()
  tab.click(each("Trial", "Races", "Fleet"))
  tab.run_random_steps(40)
}
