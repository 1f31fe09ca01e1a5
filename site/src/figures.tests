// The page's own figures, on drawn seasons. No claim says that a view shows the right value, and
// only a page's test runs the rules as JavaScript.
import random
import test_tabs { css }
import ./helpers/opening { open_page }
import ./helpers/readings { verdict }
import ./rules/draw
import ./rules/examples { even_rules }
import ./rules/pencil
import ./rules/season { Proposal, Rules, Season }
import ./views/words

with test_tabs

// The page shows two decimal places.
fn shows(text: Str, figure: F64) -> Bool { text.to_float()?.to_fixed(2) == pencil.written(figure) }

// Saves the rules as a proposal, reads its row while other rules are on trial, and then tries it.
fn compare_with_pencil(take season: Season, rules: Rules) {
  lines = pencil.standings(season, rules)
  winners = lines.filter(it => it.rank == 1).map(it => it.boat)
  runners_up = lines.filter(it => it.rank == winners.size + 1).map(it => it.boat)
  margin = lines[winners.size].total - lines[0].total

  season.put_proposal(Proposal { id: season.unused_id(), name: "Drawn", rules })
  tab = open_page(season: season, rules: even_rules)
  expect tab.texts(css("#proposals .winners")) == [words.names(winners)]
  in_row = tab.texts(css(".margin"))[0]
  expect shows(in_row.cut(' ').0, margin) and in_row.ends_with(" over {words.names(runners_up)}")

  tab.click("Try Drawn")
  verb = if winners.size == 1 { "takes" } else { "share" }
  expect verdict(tab)
    == ["{words.names(winners)} {verb} the trophy", in_row.replace(" over ", " ahead of ")]
  expect tab.texts(css("#ladder .boat-name")) == lines.map(it => it.boat.name)
  expect tab.texts(css("#ladder .rank")) == lines.map(it => words.rank(it.rank))
  totals = tab.texts(css("#ladder .points"))
  for at, line in lines { expect shows(totals[at], line.total) }
}

test "a proposal, the banner and the standings show what the pencil gives" {
  set_time_limit(3m)
  top_ranks = each([1, 2, 3], [1, 2, 2], [1, 1, 3], [1, 1, 1])
  (season, rules) = draw.usual_trials().first_where(((drawn, tried)) => {
    ranks = pencil.standings(drawn, tried).filter_map(line => line.rank)
    ranks.size > 3 and ranks[..3] == top_ranks and ranks[3] > 1
  }) else panic("some trial ends that way")

  compare_with_pencil(season, rules)
}

test "so they do when the lowest total hasn't qualified, and no setting is usual" {
  set_time_limit(3m)
  (season, rules) = draw.usual_trials().first_where(((drawn, tried)) => {
    lines = pencil.standings(drawn, tried)
    tried.absence_cost is :starters_plus_two
      and tried.win_score is :three_quarters
      and not (tried.duties_qualify or tried.may_discard_absences)
      and lines.any(it => it.rank == 2)
      and lines.any(it => it.total < lines[0].total)
  }) else panic("some trial ends that way")

  compare_with_pencil(season, rules)
}

test "the page matches the pencil for 60 boats in 60 races, whose exact totals are large" {
  set_time_limit(3m)
  var rng = random.new(1)
  usual = examples.rules(47, 31, 22, discards: 7)
  unusual = Rules {
    ..usual,
    races_to_qualify: 45,
    duties_qualify: false,
    absence_cost: :starters_plus_two,
    may_discard_absences: false,
    win_score: :three_quarters,
  }

  compare_with_pencil(draw.season_of_size(edit rng, 60, 60), each(usual, unusual))
}

test "and for 60 boats in dead heats of every size, whose exact totals outgrow an Int" {
  set_time_limit(3m)
  rules = Rules { ..examples.rules(47, 31, 22, discards: 1), win_score: :three_quarters }
  compare_with_pencil(examples.dead_heats(60), rules)
}
