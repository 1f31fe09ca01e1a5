import test_tabs { css, wait }
import ../helpers/actions { save_proposal }
import ../helpers/opening { open_four_races, open_page, store_season }
import ../rules/examples { even_rules, four_races, rules }
import ../rules/race { Boat }
import ../rules/season { Proposal }

with test_tabs

test "each boat's line says how often it turned up" {
  expect open_four_races().texts(css("#ladder small"))
    == ["Sailed 2 of 4, ran 1", "Sailed 3 of 4", "Sailed 4 of 4"]
}

test "a bar shows where a boat's points came from, without its discards" {
  tab = open_four_races()
  tab.type("Discards per boat", "2")

  // Auk is last, with 1 point from the evenings and 4 from the regatta.
  styles = Kind.all.map(
    kind => tab.attribute(css("#ladder li:last-child [data-kind={kind.name}]"), "style") else ""
  )
  expect styles == ["width: 20%;", "width: 0%;", "width: 80%;"]
}

test "arrows show the places gained and lost against a chosen proposal" {
  tab = open_four_races()
  save_proposal(tab, "Even")
  tab.type("Evening races", "80")
  save_proposal(tab, "Midweek")
  expect tab.texts(css(".movement")) == ["▲1", "", "▼2"]
  tab.type("Compared with", "Midweek")
  expect tab.texts(css(".movement")) == ["", "", ""]
  tab.click("Delete Midweek")
  expect tab.texts(css(".movement")) == ["▲1", "", "▼2"]
}

test "after a reshuffle, the rows come to rest in the order of their ranks" {
  tab = open_four_races()
  tab.type("Evening races", "80")
  wait(1s)
  rows = [1, 2, 3].map(n => tab.bounding_box(css("#ladder li:nth-child({n})")))
  for i in 1..3 {
    expect (rows[i].y - rows[i - 1].y - rows[i].height).abs() < 1.0
  }
}

test "a new proposal doesn't take over the arrows from one that was deleted" {
  tab = open_four_races()
  for name in ["Even", "Dropped"] { save_proposal(tab, name) }
  tab.type("Compared with", "Dropped")
  tab.click("Delete Dropped")
  tab.type("Evening races", "80")
  save_proposal(tab, "Midweek")
  expect tab.texts(css(".movement")) == ["▲1", "", "▼2"]
}

test "once what was picked has gone, the standings are as they'd be in a new tab" {
  var season = four_races()
  for id in [7, 8] {
    season.put_proposal(Proposal { id, name: "Plan {id}", rules: rules(100, 0, 0) })
  }

  tab = open_page(season: season, rules: even_rules)
  if each(true, false) {
    tab.click("Open Coot's season")
  } else {
    tab.type("Compared with", "Plan 8")
  }

  season.remove_boat(2)
  season.remove_proposal(8)
  store_season(tab, season)
  season.put_boat(Boat { id: 2, name: "Dunlin", handicap: 1 })
  season.put_proposal(Proposal { id: 8, name: "Newcomer", rules: rules(0, 0, 100) })
  store_season(tab, season)
  shown = css("dialog, #ladder li")
  expect tab.texts(shown) == open_page().texts(shown)
}
