// An exact half rounds up, in every figure that's shown to two decimals.
import json
import test_tabs { BrowserTab, css, open_tab }
import ./helpers { ladder, margins, save_proposal, verdict }
import ./rules/examples { rules }
import ./rules/season { Rules }

with test_tabs

fn open_sample_under(chosen: Rules) -> BrowserTab {
  tab = open_tab("/")
  tab.store(:local, "rules", json.encode(chosen))
  tab
}

test "a total of 57.025 is 57.03 wherever it's shown, and a margin of 4.525 is 4.53" {
  set_time_limit(3m)
  tab = open_sample_under(rules(35, 10, 55, discards: 2))
  expect ladder(tab)[..2] == ["1 Marigold 52.50", "2 Jackdaw 57.03"]
  expect verdict(tab) == ["Marigold takes the trophy", "4.53 points ahead of Jackdaw"]
  save_proposal(tab, "Halves")
  expect margins(tab).last() == "4.53"
  for (boat, total) in [("Marigold", "52.50"), ("Jackdaw", "57.03")] {
    tab.click("Open {boat}'s season")
    expect tab.texts(css(".stats dd"))[1] == total
    tab.click("Close")
  }

  tab.click("Scorecard")
  tab.click("Download as CSV")
  rows = tab.downloads()[0].text().lines()
  expect rows[1].starts_with("1,Marigold,Priya Nair,52.50,")
  expect rows[2].starts_with("2,Jackdaw,Theo Brandt,57.03,")
  expect tab.texts(css(".on-screen td strong"))[..2] == ["52.50", "57.03"]
  tab.set_printing(true)
  expect tab.texts(css(".on-paper td strong"))[..2] == ["52.50", "57.03"]
}

test "Black Swan's 67.725 and 75.325 both round up" {
  (chosen, total) =
    each((rules(20, 15, 65, discards: 2), "67.73"), (rules(15, 30, 55, discards: 2), "75.33"))
  expect ladder(open_sample_under(chosen)).any(line => line.ends_with(" Black Swan {total}"))
}
