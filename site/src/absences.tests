// The settings for what an absence costs, and whether it may be discarded.
import test_tabs { BrowserTab, css }
import ./helpers/actions { add_boat, open_race }
import ./helpers/opening { open_page }
import ./helpers/readings { ladder, margins, sheet_row, verdict }

with test_tabs

test "an absence can cost the starters plus two, and the proposals keep their own cost" {
  set_time_limit(3m)
  tab = open_page()
  tab.type("An absence costs", "starters plus two")
  before = ladder(tab)
  expect before[..3] == ["1 Firecrest 63.00", "2 Marigold 64.29", "3 Patience 64.42"]
  expect verdict(tab) == ["Firecrest takes the trophy", "1.29 points ahead of Marigold"]
  expect tab.name_of(css(".winners g:nth-child(3) rect")) == "Firecrest wins with 2"
  expect margins(tab) == ["4.86", "12.29", "5.51", "3.17"]
  open_race(tab, "Wednesday 6")
  expect sheet_row(tab, "Firecrest").last() == "Absent, 6"
  expect sheet_row(tab, "Patience").last() == "Duty, 3.92"

  tab.click("Fleet")
  add_boat(tab, "Idler", "1")
  tab.click("Trial")
  expect ladder(tab) == before + ["11 Idler 175.00"]
  open_race(tab, "Wednesday 6")
  for boat in ["Idler", "Dabchick"] { tab.click("Duty: {boat}") }
  expect sheet_row(tab, "Idler").last() == "Duty, 6"
  expect sheet_row(tab, "Dabchick").last() == "Duty, 7.69"
}

test "the small print gives the cost of an absence that's on trial" {
  tab = open_page()
  costs = ["one more than the size of the fleet", "two more than the number of starters"]
  expect costs.map(it => tab.has_text(css("main"), "Not starting scores {it}")) == [true, false]
  tab.type("An absence costs", "starters plus two")
  expect costs.map(it => tab.has_text(css("main"), "Not starting scores {it}")) == [false, true]
}

// The races that are struck out in the open logbook.
fn discarded_races(tab: BrowserTab) -> List<Text> {
  tab.texts(css(".logbook tr:has(.discarded) [data-kind]"))
}

test "with absences kept, a boat discards its costliest other results, and fewer if it runs out" {
  set_time_limit(3m)
  tab = open_page()
  tab.click("Try Forgive the absences")
  expect tab.has_text(css("main"), "Absences may go too")
  tab.click("Absences may be discarded")
  expect verdict(tab) == ["Patience takes the trophy", "14.01 points ahead of Marigold"]
  expect (ladder(tab)[0], ladder(tab)[5]) == ("1 Patience 44.42", "6 Firecrest 72.00")
  expect tab.is_visible("Each boat drops up to 6 results. Absences and compulsory races stay.")
  expect tab.has_text(css("main"), "A boat keeps its absences.")
  expect not tab.has_text(css("main"), "Absences may go too")
  tab.click("Open Firecrest's season")
  expect tab.count(css(".logbook [data-look=absent]:not(.discarded)")) == 5
  expect tab.texts(css(".logbook .discarded > :first-child")).sorted()
    == ["11", "2", "2", "3", "3", "4"]
  tab.click("Close")

  tab.type("Discards per boat", "18")
  tab.click("Open Black Swan's season")
  expect discarded_races(tab).size == 10 and tab.texts(css(".logbook dd"))[1] == "91.00"
  tab.click("Close")

  tab.type("Weekend races", "100")
  tab.type("Discards per boat", "5")
  tab.click("Open Black Swan's season")
  expect discarded_races(tab) == ["Lightship Race", "Oyster Bank Race", "Commodore's Cup"]
  expect tab.texts(css(".logbook dd"))[1] == "76.67"
}
