// The setting for what a win scores.
import test_tabs { BrowserTab, css }
import ./helpers/actions { enter, load_sample, open_file, open_race, pick, save_proposal }
import ./helpers/opening { open_page }
import ./helpers/readings { download_csv, ladder, sheet_row, verdict }
import ./rules/examples { five_races, rules }

with test_tabs

const boats: List<Text> = ["Avocet", "Brent", "Curlew", "Dunlin"]

const no_discards = rules(50, 30, 20)

fn reward_wins(tab: BrowserTab) { tab.type("A win scores", "0.75 points") }

// Each boat's points on the open race's sheet.
fn sheet_points(tab: BrowserTab) -> List<Text> {
  boats.map(boat => sheet_row(tab, boat).last() else panic("a row has its points"))
}

test "a win can score 0.75, and the standings, the map, the strip and the pairs follow" {
  set_time_limit(3m)
  tab = open_page(season: five_races(), rules: no_discards)
  expect ladder(tab) == ["1 Curlew 11.75", "2 Avocet 12.00", "3 Brent 12.25", "4 Dunlin 14.25"]
  reward_wins(tab)
  expect ladder(tab) == ["1 Avocet 11.31", "2 Curlew 11.56", "3 Brent 11.75", "4 Dunlin 14.25"]
  expect verdict(tab) == ["Avocet takes the trophy", "0.25 points ahead of Curlew"]
  expect tab.texts(css("#map li"))
    == ["Avocet 55%", "Curlew 29%", "Brent 10%", "Dunlin 5%", "No sole winner <1%"]
  expect [1, 2, 3, 4].map(n => tab.name_of(css(".winners g:nth-child({n}) rect")))
    == ["Avocet wins with 0", "Avocet wins with 1", "Avocet wins with 2", "Brent wins with 3"]
  expect tab.texts(css(".tug > span")) == ["3 for speed", "0 for turning up"]
}

test "the scorecard, the CSV and a race's sheet have the new points" {
  set_time_limit(3m)
  tab = open_page(season: five_races(), rules: no_discards)
  reward_wins(tab)
  tab.click("Scorecard")
  expect tab.texts(css("#scorecard td :is(.boat-name, .score)"))[..6]
    == ["Avocet", "0.75", "5 DNC", "1.5 DUTY", "3", "0.75"]
  expect download_csv(tab)[1] == "1,Avocet,,11.31,0.75,5 DNC,1.5 DUTY,3,0.75"
  open_race(tab, "Race 4")
  expect sheet_points(tab) == ["3", "0.75", "2", "Retired, 5"]
}

test "a duty's credit follows what a win scores, and an average place doesn't" {
  set_time_limit(3m)
  tab = open_page(season: five_races(), rules: no_discards)
  for (win, credit) in [("0.75 points", "1.5"), ("1 point", "1.67")] {
    tab.type("A win scores", win)
    expect tab.texts(css("#debate svg > text"))[..2] == ["1.7", "2.5"]
    tab.click("Open Avocet's season")
    expect tab.texts(css(".logbook > p")) == [
      "Avocet turned up to 4 races, with an average place of 1.67.",
      "A duty is credited with {credit}, the average from the 3 races that this boat sailed.",
    ]
    tab.click("Close")
  }
}

// Avocet's total, and the races that it discards.
fn avocets_discards(tab: BrowserTab) -> List<Text> {
  tab.click("Open Avocet's season")
  found =
    tab.texts(css(".logbook dd"))[1..2] + tab.texts(css(".logbook tr:has(.discarded) [data-kind]"))
  tab.click("Close")
  found
}

test "a win that costs less is kept, and an absence is discarded in its place" {
  set_time_limit(3m)
  tab = open_page(season: five_races(), rules: rules(20, 25, 55, discards: 1))
  expect verdict(tab)[0] == "Curlew takes the trophy"
  expect avocets_discards(tab) == ["5.92", "Race 5"]
  reward_wins(tab)
  expect avocets_discards(tab) == ["5.25", "Race 2"]
  expect ladder(tab)[..2] == ["1 Brent 4.72", "1 Curlew 4.72"]
  expect verdict(tab) == ["Brent and Curlew share the trophy", "0.53 points ahead of Avocet"]
}

test "a race's only finisher scores 0.75" {
  set_time_limit(3m)
  tab = open_page(season: five_races(), rules: no_discards)
  reward_wins(tab)
  open_race(tab, "Race 5")
  for (boat, finish) in [("Avocet", ""), ("Brent", ""), ("Curlew", "RET")] {
    enter(tab, boat, finish)
  }

  expect sheet_points(tab) == ["Absent, 5", "Absent, 5", "Retired, 3", "0.75"]
  tab.click("Trial")
  expect ladder(tab)[0] == "1 Dunlin 11.00"
  expect verdict(tab) == ["Dunlin takes the trophy", "1.56 points ahead of Curlew"]
}

test "boats tied for first share the 0.75 with the places after it, and keep their average place" {
  set_time_limit(3m)
  tab = open_page(season: five_races(), rules: no_discards)
  reward_wins(tab)
  open_race(tab, "Race 5")
  enter(tab, "Curlew", "50:00")
  expect sheet_points(tab) == ["Tied, 1.38", "3", "Tied, 1.38", "4"]
  enter(tab, "Brent", "50:00")
  expect sheet_points(tab) == ["Tied, 1.92", "Tied, 1.92", "Tied, 1.92", "4"]
  tab.click("Trial")
  expect ladder(tab) == ["1 Brent 10.67", "2 Curlew 11.48", "3 Avocet 12.77", "4 Dunlin 14.25"]
  tab.click("Open Avocet's season")
  expect tab.texts(css(".logbook > p")) == [
    "Avocet turned up to 4 races, with an average place of 2.",
    "A duty is credited with 1.89, the average from the 3 races that this boat sailed.",
  ]
}

test "the same boats qualify whatever a win scores" {
  set_time_limit(3m)
  tab = open_page(season: five_races(), rules: no_discards)
  tab.type("Races to qualify", "5")
  expect ladder(tab) == ["1 Curlew 11.75", "2 Brent 12.25", "3 Dunlin 14.25", "NQ Avocet 12.00"]
  reward_wins(tab)
  expect ladder(tab) == ["1 Curlew 11.56", "2 Brent 11.75", "3 Dunlin 14.25", "NQ Avocet 11.31"]
  expect verdict(tab) == ["Curlew takes the trophy", "0.19 points ahead of Brent"]
}

test "the small print gives the score for a win that's on trial" {
  set_time_limit(3m)
  tab = open_page(season: five_races(), rules: no_discards)
  said = ["First gets 1 point", "First gets 0.75 points", "tie for first share 0.75 and 2"]
  expect said.map(it => tab.has_text(css("main"), it)) == [true, false, false]
  reward_wins(tab)
  expect said.map(it => tab.has_text(css("main"), it)) == [false, true, true]
}

// Each row has its own winner and margin, whichever of the two is on trial.
fn expect_proposals(tab: BrowserTab, is_rewarding: Bool) {
  expect tab.texts(css("#proposals :is(.unusual, .winners, .margin)")) == [
    "Curlew",
    "0.25 points over Avocet",
    "A win scores 0.75 points.",
    "Avocet",
    "0.25 points over Curlew",
  ]
  (win, buttons, leader) = if is_rewarding {
    ("three_quarters", "Try, On trial", "1 Avocet 11.31")
  } else {
    ("one_point", "On trial, Try", "1 Curlew 11.75")
  }

  expect tab.value("A win scores") == win and ladder(tab)[0] == leader
  expect tab.texts(css("#proposals [aria-pressed]")).join(", ") == buttons
}

fn try_both_proposals(tab: BrowserTab) {
  tab.click("Try Usual")
  expect_proposals(tab, false)
  tab.click("Try Reward the wins")
  expect_proposals(tab, true)
}

test "a proposal keeps what a win scores, through other trials, a reload and a file" {
  set_time_limit(3m)
  tab = open_page(season: five_races(), rules: no_discards)
  save_proposal(tab, "Usual")
  reward_wins(tab)
  save_proposal(tab, "Reward the wins")
  expect_proposals(tab, true)
  try_both_proposals(tab)
  tab.reload()
  expect_proposals(tab, true)
  try_both_proposals(tab)

  pick(tab, "Download this season")
  load_sample(tab)
  expect tab.count(css(".unusual")) == 0
  open_file(tab, tab.downloads()[0].text())
  try_both_proposals(tab)
}

fn expect_samples_average_places(tab: BrowserTab) {
  expect tab.texts(css("#debate svg > text"))[..2] == ["2.2", "7.6"]
  tab.click("Open Long Shot's season")

  // It's exactly 3.875.
  expect tab.has_text(css(".logbook"), "with an average place of 3.88.")
  tab.click("Close")
}

test "the scores for a win and an absence work together, and neither changes an average place" {
  set_time_limit(3m)
  tab = open_page()
  expect_samples_average_places(tab)
  reward_wins(tab)
  expect ladder(tab)[0] == "1 Patience 64.03"
  expect verdict(tab) == ["Patience takes the trophy", "4.35 points ahead of Marigold"]
  expect_samples_average_places(tab)
  tab.type("An absence costs", "starters plus two")
  expect ladder(tab)[..3] == ["1 Firecrest 61.75", "2 Marigold 63.38", "3 Patience 64.03"]
  expect verdict(tab) == ["Firecrest takes the trophy", "1.63 points ahead of Marigold"]
  expect_samples_average_places(tab)
}
