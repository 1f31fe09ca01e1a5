// How the season is scored, under the settings on trial.
import ../rules/places { AbsenceCost, WinScore }
import ../rules/season { Rules }
import ../state/trial
import ./words

table explain_places(win_score: WinScore) -> Str {
  :one_point      => "First gets 1 point, second gets 2, and so on. You can try 0.75 for a win instead."
  :three_quarters => "First gets 0.75 points in place of the usual 1, so a first and a third beat two seconds. Second still gets 2, and so on, and no boat's average place changes."
}

table explain_ties(win_score: WinScore) -> Str {
  :one_point      => "Boats tied on corrected time share the points for their places equally."
  :three_quarters => "Boats tied on corrected time share the points for their places equally, so two that tie for first share 0.75 and 2."
}

table explain_absence(cost: AbsenceCost) -> Str {
  :fleet_plus_one    => "Not starting scores one more than the size of the fleet. You can try the race's starters plus two instead."
  :starters_plus_two => "Not starting scores two more than the number of starters in that race, in place of the usual fleet plus one."
}

table explain_discards(may_discard_absences: Bool) -> Str {
  true  => "A boat drops the results that cost it most after weighting. Absences may go too, unless you turn that off."
  false => "A boat keeps its absences. It drops the other results that cost it most after weighting, even retirements and duties, and fewer if it runs out."
}

fn explain_qualifying(rules: Rules) -> Text {
  needed: Text = if rules.races_to_qualify == 0 {
    "Every boat qualifies, until you set a number of races to qualify."
  } else {
    words.requirement(rules)
  }

  duties = if rules.duties_qualify {
    "A duty counts too, unless you turn that off."
  } else {
    "A duty doesn't count, though it still gets its average."
  }

  "{needed} A finish or a retirement in a scored race counts, even if it's discarded or has no weight. {duties}"
}

fn clauses(rules: Rules) -> List<(Text, Text)> {
  [
    (
      "Places",
      "A boat's time is multiplied by its handicap, to the nearest second. {explain_places(rules.win_score)}",
    ),
    (
      "Ties",
      "{explain_ties(rules.win_score)} Qualified boats with equal totals share a rank, or the trophy.",
    ),
    (
      "Missed races",
      "Retiring scores one more than the number of starters, which are the boats that finished or retired. {explain_absence(rules.absence_cost)}",
    ),
    (
      "Duties",
      "A sailor who ran a race gets the average of those that they sailed, even the discarded ones. Absences and other duties are left out. If they never sailed, the duty scores as an absence would.",
    ),
    (
      "Shares",
      "Each share is spread evenly over the races of its kind, and scaled so that the average race counts once. Even a compulsory race counts for nothing when its kind has no share.",
    ),
    (
      "Discards",
      "{explain_discards(rules.may_discard_absences)} A compulsory race is never dropped, nor one with no weight, and at least one race always counts.",
    ),
    ("Qualifying", explain_qualifying(rules)),
    (
      "NQ boats",
      "A boat that hasn't qualified is marked NQ. It keeps its points and its total, and is listed last. Ranks, the trophy and the margin are decided among the qualified boats alone.",
    ),
  ]
}

pub view SmallPrint() {
  <section>
    <h2>"How it's scored"</h2>
    <dl>
      for (topic, clause) in clauses(trial.rules) key topic {
        <div><dt>{topic}</dt><dd class="note">{clause}</dd></div>
      }
    </dl>
    <p class="note">
      "To enter your own results, start a new season from the Season menu at the top. It's kept only in this browser, so download it to share it or keep it safe."
    </p>
  </section>
}
