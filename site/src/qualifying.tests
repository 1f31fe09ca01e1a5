// The races to qualify, and what the page shows for the boats that fall short.
import test_tabs { BrowserTab, css }
import ./helpers/actions { open_race, save_proposal, undo_button }
import ./helpers/opening { open_page, store_rules, store_season }
import ./helpers/readings { download_csv, ladder, margins, slider_readings, verdict }
import ./rules/examples { add_race, even_rules, four_races, rules, three_boats }
import ./rules/race { Boat, Entry }
import ./rules/season { Rules, Season }

with test_tabs

fn forgive_but_need(tab: BrowserTab, races: Int) {
  tab.click("Try Forgive the absences")
  tab.type("Races to qualify", "{races}")
}

fn shortfalls(tab: BrowserTab) -> List<Text> { tab.texts(css("#ladder .shortfall")) }

const with_sixteen: List<Text> = [
  "1 Marigold 43.29", "2 Patience 44.42", "3 Long Shot 48.24", "4 Sea Pink 59.83",
  "5 Halcyon 62.05", "6 Tern Again 75.33", "NQ Firecrest 31.00", "NQ Jackdaw 52.57",
  "NQ Black Swan 70.00", "NQ Dabchick 109.69",
]

test "the standings, the scorecard and the CSV list the NQ boats last, by their totals" {
  set_time_limit(3m)
  tab = open_page()
  forgive_but_need(tab, 16)
  expect verdict(tab) == ["Marigold takes the trophy", "1.14 points ahead of Patience"]
  expect ladder(tab) == with_sixteen
  expect shortfalls(tab) == [15, 15, 12, 14].map(races => "{races} of 16 to qualify")
  expect tab.has_text(css("#ladder"), "Lowest qualifier wins.")

  tab.click("Scorecard")
  expect tab.texts(css("#scorecard td :is(.rank, .boat-name, strong)"))
      .chunks(3)
      .map(row => row.join(" "))
    == with_sixteen
  rows = download_csv(tab).map(line => line.split(',').list().map(it => "{it}"))
  expect rows.all(row => row.size == 24)
  expect rows[1..].map(row => "{row[0]} {row[1]} {row[3]}") == with_sixteen

  tab.click("Trial")
  tab.type("Races to qualify", "15")
  expect verdict(tab) == ["Firecrest takes the trophy", "12.29 points ahead of Marigold"]
}

test "the arrows, the pairs, the map and the strip follow the races to qualify, but no proposal does" {
  set_time_limit(3m)
  tab = open_page()
  forgive_but_need(tab, 16)
  expect tab.texts(css(".movement")) == ["▲1", "▼1", "▲1", "▲2", "▲2", "▲2", "", "", "", ""]
  expect tab.texts(css(".tug > span")) == ["10 for speed", "1 level", "17 for turning up"]
  expect tab.texts(css(".dot text")) == ["NQ", "NQ", "NQ", "NQ", "6", "5", "4", "3", "2", "1"]
  expect tab.texts(css("#map li"))
    == ["Marigold 49%", "Long Shot 30%", "Patience 20%", "Sea Pink <1%", "No sole winner <1%"]
  for discards in 0..=18 {
    winner = match discards {
      0..=3 | 8 => "Patience"
      4..=7 => "Marigold"
      else => "Long Shot"
    }

    expect tab.name_of(css(".winners g:nth-child({discards + 1}) rect"))
      == "{winner} wins with {discards}"
  }

  expect (tab.texts(css("#proposals .winners"))[1], margins(tab)[1]) == ("Firecrest", "12.29")
  expect tab.texts(css("#proposals [aria-pressed]")) == ["Try", "Try", "Try", "Try"]

  // Firecrest, Jackdaw, Black Swan and Dabchick had no rank under the rules that are compared.
  save_proposal(tab, "Sixteen")
  tab.type("Compared with", "Sixteen")
  tab.type("Races to qualify", "0")
  expect tab.texts(css(".movement")) == ["", "▼1", "▼1", "▼1", "", "▼2", "▼2", "", "▼3", ""]
}

test "a duty counts toward qualifying until it's turned off, and gets its average either way" {
  set_time_limit(3m)
  tab = open_page()
  forgive_but_need(tab, 16)
  tab.click("Open Firecrest's season")
  expect tab.texts(css(".logbook .alert")) == ["Not qualified, with 15 of 16 to qualify."]
  tab.click("Ran Wednesday 2")
  expect tab.texts(css(".logbook dd"))[..2] == ["1", "29.80"]
    and tab.count(css(".logbook .alert")) == 0
  tab.click("Close")
  expect verdict(tab) == ["Firecrest takes the trophy", "13.49 points ahead of Marigold"]

  tab.click(undo_button)
  expect tab.has_text(css("main"), "A duty counts too")
  tab.click("Duties count toward qualifying")
  expect tab.has_text(css("main"), "A duty doesn't count")
    and not tab.has_text(css("main"), "A duty counts too")
  expect verdict(tab) == ["Patience takes the trophy", "3.81 points ahead of Long Shot"]
  tab.click("Open Marigold's season")
  expect tab.texts(css(".logbook dd"))[..2] == ["NQ", "43.29"]
  expect tab.texts(css(".logbook .alert"))
    == ["Not qualified, with 14 of 16 to qualify. Duties don't count toward that."]
  expect tab.texts(css(".logbook [data-look=duty] > :first-child")) == ["3.43", "3.43", "3.43"]
}

test "there may be no qualifier, or just one, which wins with no margin" {
  set_time_limit(3m)
  tab = open_page()
  forgive_but_need(tab, 20)
  tab.click("Duties count toward qualifying")
  save_proposal(tab, "Every race")
  expect verdict(tab) == ["No boat qualifies", "A boat needs 20 races to qualify."]
  expect tab.texts(css("#map li")) == ["No boat qualifies 100%"]
  expect tab.has_text(css(".chart"), "No boat qualifies")
  expect tab.count(css(".winners rect, .leader, .leading")) == 0
  expect tab.texts(css("#proposals .winners"))[4] == "No boat qualifies" and margins(tab).size == 4
  expect ladder(tab)[0] == "NQ Firecrest 31.00"
    and ladder(tab).count(it => it.starts_with("NQ ")) == 10

  open_race(tab, "Wednesday 6")
  tab.click("Retired: Patience")
  tab.click("Trial")
  expect verdict(tab) == ["Patience takes the trophy", "as no other boat qualifies"]
  expect ladder(tab)[0] == "1 Patience 45.50" and tab.texts(css("#map li")) == ["Patience 100%"]
  expect tab.texts(css("#proposals .winners"))[4] == "Patience" and margins(tab).size == 4
}

fn four_birds() -> Season {
  var season = Season("Four birds")
  for id, name in ["Avocet", "Brent", "Curlew", "Dunlin"] {
    season.put_boat(Boat { id, name, handicap: 1, color: id })
  }

  for minutes in [[50, 51, 52, 53], [50, 52, 51, 53]] {
    add_race(edit season, :evening, minutes.map(it => Entry.finished(60 * it)))
  }

  add_race(edit season, :evening, [:absent, :finished(3000), :finished(3000), :retired])
  add_race(edit season, :evening, [:on_duty, :on_duty, :on_duty, :on_duty])
  season
}

test "qualifiers can share the trophy, and the number stays as set when the season shrinks" {
  set_time_limit(3m)
  tab = open_page(season: four_birds(), rules: even_rules)
  expect tab.attribute("Races to qualify", "max") == "3"
  tab.type("Discards per boat", "1")
  tab.type("Races to qualify", "2")
  expect verdict(tab) == ["Avocet takes the trophy", "1.5 points ahead of Brent and Curlew"]
  expect ladder(tab)[0] == "1 Avocet 2.00"
  tab.type("Races to qualify", "3")
  expect verdict(tab) == ["Brent and Curlew share the trophy", "4.5 points ahead of Dunlin"]
  expect ladder(tab) == ["1 Brent 3.50", "1 Curlew 3.50", "3 Dunlin 8.00", "NQ Avocet 2.00"]
  expect shortfalls(tab) == ["2 of 3 to qualify"]

  open_race(tab, "Race 1")
  tab.click("Delete this race")
  tab.click("Trial")
  expect tab.value("Races to qualify") == "3" and slider_readings(tab)[4] == "3"
  expect verdict(tab)[0] == "No boat qualifies" and tab.is_visible("The season has 2 scored races.")
}

test "a number that's too high for the season is kept until its slider moves back within it" {
  set_time_limit(3m)
  tab = open_page()
  forgive_but_need(tab, 16)
  store_season(tab, three_boats())
  expect verdict(tab)[0] == "The trophy is still on the shelf"
  store_season(tab, four_races())
  expect tab.value("Races to qualify") == "16" and verdict(tab)[0] == "No boat qualifies"
  tab.press_in("Races to qualify", "left")
  expect tab.value("Races to qualify") == "4" and ladder(tab)[0].starts_with("1 Brant ")
  store_rules(tab, Rules { ..rules(50, 25, 25), races_to_qualify: 9 })
  expect tab.value("Races to qualify") == "9"
}

test "races that have no weight still count toward qualifying" {
  set_time_limit(3m)
  tab = open_page()
  tab.type("Evening races", "0")
  tab.type("Regatta races", "50")
  tab.type("Races to qualify", "16")
  expect slider_readings(tab) == ["0%", "50%", "50%", "2", "16"]
  expect verdict(tab) == ["Long Shot takes the trophy", "9.17 points ahead of Marigold"]
  expect ladder(tab)[0] == "1 Long Shot 54.17" and ladder(tab).has("NQ Firecrest 44.17")
}
