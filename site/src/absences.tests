// The settings for what an absence costs, and whether it may be discarded.
import test_tabs { css, open_tab }
import ./helpers { add_boat, ladder, margins, open_race, sheet_row, verdict }

with test_tabs

test "an absence can cost the starters plus two, and the proposals keep their own cost" {
  set_time_limit(3m)
  tab = open_tab("/")
  tab.type("An absence costs", "the starters plus two")
  before = ladder(tab)
  expect before[..3] == ["1 Firecrest 63.00", "2 Marigold 64.29", "3 Patience 64.42"]
  expect verdict(tab) == ["Firecrest takes the trophy", "1.29 points ahead of Marigold"]
  expect tab.name_of(css(".winners g:nth-child(3) rect")) == "Firecrest wins with 2"
  expect margins(tab) == ["4.86", "12.29", "5.51", "3.17"]
  open_race(tab, "Wednesday 6")
  expect sheet_row(tab, "Firecrest").last() == "Absent, 6"
  expect sheet_row(tab, "Patience").last() == "Duty, 3.92"

  tab.click("Fleet")
  add_boat(tab, "Idler", "1")
  tab.click("Trial")
  expect ladder(tab) == before + ["11 Idler 175.00"]
  open_race(tab, "Wednesday 6")
  for boat in ["Idler", "Dabchick"] { tab.click("Duty: {boat}") }
  expect sheet_row(tab, "Idler").last() == "Duty, 6"
  expect sheet_row(tab, "Dabchick").last() == "Duty, 7.69"
}

test "the small print gives the cost of an absence that's on trial" {
  tab = open_tab("/")
  costs = ["one more than the size of the fleet", "two more than the number of starters"]
  expect costs.map(it => tab.has_text(css("main"), "Not starting scores {it}")) == [true, false]
  tab.type("An absence costs", "the starters plus two")
  expect costs.map(it => tab.has_text(css("main"), "Not starting scores {it}")) == [false, true]
}
