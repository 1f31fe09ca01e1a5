// An exact half rounds up, in every figure that's shown to two decimals.
import random
import test_tabs { css }
import ./helpers/actions { open_race, save_proposal }
import ./helpers/opening { open_page, store_rules }
import ./helpers/readings { download_csv, ladder, margins, verdict }
import ./rules/examples { june, rules, three_boats }
import ./rules/pencil
import ./rules/race { Race }
import ./rules/season { Season }
import ./rules/shares { Kind }
import ./sample

with test_tabs

test "a total of 57.025 is 57.03 wherever it's shown, and a margin of 4.525 is 4.53" {
  set_time_limit(3m)
  tab = open_page(rules: rules(35, 10, 55, discards: 2))
  expect ladder(tab)[..2] == ["1 Marigold 52.50", "2 Jackdaw 57.03"]
  expect verdict(tab) == ["Marigold takes the trophy", "4.53 points ahead of Jackdaw"]
  save_proposal(tab, "Halves")
  expect margins(tab).last() == "4.53"
  for (boat, total) in [("Marigold", "52.50"), ("Jackdaw", "57.03")] {
    tab.click("Open {boat}'s season")
    expect tab.texts(css(".stats dd"))[1] == total
    tab.click("Close")
  }

  tab.click("Scorecard")
  rows = download_csv(tab)
  expect rows[1].starts_with("1,Marigold,Priya Nair,52.50,")
  expect rows[2].starts_with("2,Jackdaw,Theo Brandt,57.03,")
  expect tab.texts(css(".on-screen td strong"))[..2] == ["52.50", "57.03"]
  tab.set_printing(true)
  expect tab.texts(css(".on-paper td strong"))[..2] == ["52.50", "57.03"]
}

test "Black Swan's 67.725 and 75.325 both round up" {
  (chosen, total) =
    each((rules(20, 15, 65, discards: 2), "67.73"), (rules(15, 30, 55, discards: 2), "75.33"))
  expect ladder(open_page(rules: chosen)).any(line => line.ends_with(" Black Swan {total}"))
}

fn short(figure: F64) -> Text { pencil.written(figure).without_trailing_zeros() }

test "in every division in steps of 5%, the sample's totals and margin are the pencil's" {
  set_time_limit(5m)
  (tab, season) = (open_page(), sample.gull_reach())
  for evening in 0..=100 by 5 {
    for weekend in 0..=100 - evening by 5 {
      chosen = rules(evening, weekend, 100 - evening - weekend, discards: 2)
      store_rules(tab, chosen)
      lines = pencil.standings(season, chosen)
      expect tab.texts(css("#ladder .points")) == lines.map(it => pencil.written(it.total))
      second = lines.first_where(it => it.rank != 1) else panic("the sample has a runner-up")
      expect verdict(tab)[1].starts_with("{short(second.total - lines[0].total)} point")
    }
  }
}

// Auk runs the first race and finishes the other 40, so that its averages are often halves. So are
// the weights of the 10 evenings, if their share ends in 5.
fn season_of_halves(seed: Int) -> Season {
  var season = three_boats(), rng = random.new(seed)
  for n in 0..41 {
    kind: Kind = if n < 10 { :evening } else if n < 30 { :weekend } else { :regatta }
    season.put_race(Race { id: 3 + n, name: "Race {n}", date: june(1), kind })
    for boat in 0..3 {
      season.record(3 + n, boat, :finished(1000 + rng.below(4000)))
    }
  }

  season.record(3, 0, :on_duty)
  season
}

test "points, credits, weights, costs and average places are the pencil's, wherever they're shown" {
  set_time_limit(5m)
  seed = each(0..6)
  (season, chosen) = (season_of_halves(seed), rules(5 + 10 * seed, 30, 65 - 10 * seed))
  (auk, races) = (season.boats[0], pencil.scored_races(season))
  points = races.map(race => pencil.points(season, chosen, race, auk))
  weights = races.map(race => pencil.weight(races, chosen.shares, race))
  (average, tab) = (short(points[0]), open_page(season: season, rules: chosen))
  tab.resize(1280, 3000)
  expect tab.is_visible("10 sailed, each counting ×{short(weights[0])}")

  tab.click("Open Auk's season")
  expect tab.has_text(css(".logbook"), "with an average place of {average}.")
  expect tab.has_text(css(".logbook"), "A duty is credited with {average},")
  expect tab.texts(css(".logbook .score > span")) == points.map(short)
  expect tab.texts(css(".logbook .weight")) == weights.map(weight => "×{short(weight)}")
  expect tab.texts(css(".logbook td strong"))
    == List.filled_by(41, i => pencil.written(points[i] * weights[i]))
  tab.click("Close")

  open_race(tab, "Race 0")
  expect tab.texts(css("#race td strong"))[0] == "Duty, {average}"
  tab.click("Scorecard")
  expect tab.texts(css(".on-screen td [data-look=duty]")) == ["{average} DUTY"]
  expect download_csv(tab).any(row => row.contains(",{average} DUTY,"))
}

test "totals and margins still sort by their size, and not as text" {
  set_time_limit(3m)
  tab = open_page()
  tab.click("Margin")
  expect margins(tab) == ["3.17", "4.86", "5.51", "12.29"]
  tab.click("Scorecard")
  ranked = tab.texts(css(".on-screen td strong"))
  for _ in 0..2 { tab.click("Total") }
  expect tab.texts(css(".on-screen td strong")) == ranked.reversed()
}
