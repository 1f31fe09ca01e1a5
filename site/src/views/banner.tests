import test_tabs { css, wait }
import ../helpers/measuring { is_inside }
import ../helpers/opening { open_four_races, open_page }
import ../helpers/readings { verdict }
import ../helpers/seasons { one_race }
import ../rules/draw
import ../rules/examples { add_race, even_rules, three_boats }
import ../rules/report
import ../rules/scoresheet { Scoresheet }

with test_tabs

test "the banner names the winner and the margin" {
  tab = open_four_races()
  expect verdict(tab) == ["Coot takes the trophy", "1.5 points ahead of Auk and Brant"]
  tab.type("Evening races", "80")
  expect verdict(tab) == ["Auk takes the trophy", "1.2 points ahead of Brant"]
}

test "each boat is drawn as far behind as its points put it" {
  tab = open_four_races()
  tab.type("Weekend races", "100")
  for i, behind in ["0.5", "1", "0"] {
    style = tab.attribute(css(".banner .boat:nth-of-type({i + 2})"), "style") else ""
    expect style.contains("--behind: {behind};")
  }
}

test "boats on equal points share the trophy, and nobody has it if no race counts" {
  var season = three_boats()
  add_race(edit season, :evening, [:finished(100), :finished(101), :finished(50)])
  tab = open_page(season: season, rules: even_rules)
  expect verdict(tab) == ["Auk and Coot share the trophy", "1.5 points ahead of Brant"]
  tab.type("Evening races", "0")
  expect verdict(tab)[0] == "Nothing counts yet"
}

test "a season with no races says what to do" {
  expect verdict(open_page(season: three_boats(), rules: even_rules))[0]
    == "The trophy is still on the shelf"
}

test "two boats that share the trophy are drawn clear of each other" {
  tab = open_page(
    season: one_race([
      ("Spirit of the Western Approaches Mark II", :finished(3000)),
      ("Spirit of the Western Approaches Mark IV", :finished(3000)),
      ("Midnight Rambler", :finished(3300)),
    ]),
    rules: even_rules,
  )
  tab.resize(each(1360, 360), 900)
  winners = tab.bounding_boxes(css(".banner .leading"))
  expect winners.size == 2 and not winners[0].overlaps(winners[1])
}

test "however many boats tie, each has its own place in the picture, behind those that beat it" {
  set_time_limit(3m)
  (winners, others) = each((1, 4), (2, 0), (2, 28), (3, 2), (12, 1))
  tab = open_page(
    season: one_race(
      List.filled_by(
        winners + others,
        n => ("Boat {n}", if n < winners { :finished(60) } else { :absent }),
      )
    ),
    rules: even_rules,
  )
  for width in [360, 769, 1360] {
    tab.resize(width, 900)
    (boats, picture) =
      (tab.bounding_boxes(css(".banner .boat")), tab.bounding_box(css(".banner svg")))
    expect boats.count(boat => is_inside(boat, picture)) == winners + others

    // At least a fifth of each boat shows behind the one ahead of it.
    for i in 1..boats.size { expect boats[i - 1].x - boats[i].x >= boats[i].width / 5.0 }
  }
}

test "a boat that hasn't qualified is drawn behind all that have, though it has the lowest total" {
  set_time_limit(3m)
  tab = open_page()
  tab.click("Try Forgive the absences")
  tab.type("Races to qualify", "16")
  wait(1s)
  (boats, picture) =
    (tab.bounding_boxes(css(".banner .boat")), tab.bounding_box(css(".banner svg")))
  expect boats.count(boat => is_inside(boat, picture)) == 10

  // These are Firecrest, Jackdaw, Black Swan and Dabchick, and then the others.
  for short in [0, 3, 8, 9] {
    expect [1, 2, 4, 5, 6, 7].all(at => boats[short].x + boats[short].width < boats[at].x)
  }
}

test "in any season, the boats are placed in the picture in the order of the standings" {
  for (season, rules) in draw.usual_trials() {
    placed = positions(report.rank_fleet(Scoresheet(season), rules))
    for at, position in placed {
      expect 0.0 <= position.behind <= 1.000001
      expect if at == 0 {
        (position.behind == 0.0) == (position.rank == 1)
      } else {
        position.behind > placed[at - 1].behind
      }
    }
  }
}
