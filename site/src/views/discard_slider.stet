// The slider for the discards, and what it says about them.
import ../rules/standings
import ../state/club
import ../state/trial
import ./slider { Slider }
import ./winner_strip { WinnerStrip }

pub view DiscardSlider() {
  live most = max(1, club.sheet.races.count(race => not race.is_compulsory))

  <Slider
    class="discards"
    label="Discards per boat"
    most={@most}
    setting={trial.rules.discards}
    on.slide={trial.set_discards(value)}
  >
    if not club.sheet.races.is_empty() {
      <WinnerStrip most={@most}/>
      <p class="note">
        if trial.no_boat_qualifies {
          "No boat qualifies at any stop."
        } else {
          "The colors show who wins at each stop."
        }
      </p>
    }
    <p class="note">{describe_discards()}</p>
  </Slider>
}

fn describe_discards() -> Text {
  used = standings.discards_used(club.sheet, trial.rules)
  allowance = if used < trial.rules.discards {
    "These races leave room for {used.with_noun("discard", "discards")}."
  } else if used == 0 {
    "No result is discarded."
  } else if not trial.rules.may_discard_absences {
    "Each boat drops up to {used.with_noun("result", "results")}."
  } else if used == 1 {
    "Each boat drops its costliest result."
  } else {
    "Each boat drops its {used} costliest results."
  }

  has_compulsory = club.sheet.races.any(race => race.is_compulsory)
  allowance + describe_what_stays(has_compulsory, trial.rules.may_discard_absences)
}

table describe_what_stays(has_compulsory: Bool, may_discard_absences: Bool) -> Str {
  true  | true  => " Compulsory races always stay."
  true  | false => " Absences and compulsory races stay."
  false | false => " Absences always stay."
  false | true  => ""
}
