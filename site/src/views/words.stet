// How the page writes points, places and names.
import unicode
import ../rules/debate { Performance }
import ../rules/figure { Figure, Gap }
import ../rules/places { AbsenceCost, WinScore }
import ../rules/race { Boat }
import ../rules/report { Standing }
import ../rules/season { Rules }
import ../rules/shares { Shares }

pub fn fixed(number: Figure) -> Text { number.rounded().text() }

// Leaves off the zeros after the point, as in 3, 2.5 and 2.33.
pub fn short(number: Figure) -> Text { fixed(number).without_trailing_zeros() }

// A win is never shown as a margin of nothing.
pub fn margin(points: Gap) -> Text {
  written = points.rounded().text().without_trailing_zeros()
  match written {
    "0" => "less than 0.01 points"
    "1" => "1 point"
    else => "{written} points"
  }
}

pub fn rank(number: Int?) -> Text { number.map(it => "{it}") else "NQ" }

pub const no_qualifier = "No boat qualifies"

pub fn shortfall(standing: Standing, rules: Rules) -> Text {
  "{standing.races_counted} of {rules.races_to_qualify} to qualify"
}

pub fn names(boats: [Boat]) -> Text {
  match boats {
    [] => "Nobody"
    [only] => only.name
    [first, second] => "{first.name} and {second.name}"
    [first, second, third] => "{first.name}, {second.name} and {third.name}"
    else => "{boats[0].name} and {boats.size - 1} others"
  }
}

pub fn division(shares: Shares) -> Text {
  "{shares.evening}% evenings, {shares.weekend}% weekends and {shares.regatta}% regatta"
}

pub table absence_cost(cost: AbsenceCost) -> Str {
  :fleet_plus_one    => "fleet plus one"
  :starters_plus_two => "starters plus two"
}

pub table win_score(score: WinScore) -> Str {
  :one_point      => "1 point"
  :three_quarters => "0.75 points"
}

pub fn requirement(rules: Rules) -> Text {
  "A boat needs {rules.races_to_qualify.with_noun("race", "races")} to qualify."
}

// A sentence for each setting that isn't usual.
pub fn unusual_settings(rules: Rules) -> List<Text> {
  var said = List<Text>()
  if rules.races_to_qualify > 0 { said.push(requirement(rules)) }
  if not rules.duties_qualify { said.push("Duties don't count toward qualifying.") }
  if rules.absence_cost is not :fleet_plus_one {
    said.push("An absence costs the {absence_cost(rules.absence_cost)}.")
  }

  if not rules.may_discard_absences { said.push("Absences can't be discarded.") }
  if rules.win_score is not :one_point { said.push("A win scores {win_score(rules.win_score)}.") }
  said
}

pub fn rules_text(rules: Rules) -> Text {
  opening = "{division(rules.shares)}, with {rules.discards.with_noun("discard", "discards")}."
  ([opening] + unusual_settings(rules)).join(" ")
}

pub fn performance(of: Performance) -> Text {
  place = short(Figure { unscaled: of.pace })
  "{of.boat.name} turned up to {of.turnout.with_noun("race", "races")}, with an average place of {place}."
}

// Says what's wrong with the name of a new boat, race or the like, if anything is.
pub fn name_problem(name: Str, thing: Str, taken: [Text] = []) -> Text? {
  if unicode.trim(name).is_empty() { return "Give the {thing} a name." }
  is_taken = taken.any(other => unicode.name_key(other) == unicode.name_key(name))
  if is_taken { "Another {thing} has that name." } else { none }
}
