// The four settings about turning up, and the one for what a win scores.
import ../rules/places { AbsenceCost, WinScore }
import ../rules/season { Rules }
import ../state/club
import ../state/trial
import ./slider { Slider }
import ./words

pub view Settings() {
  <div class="settings">
    <QualifyingSlider/>
    <label>
      "Duties count toward qualifying"
      <input
        type="checkbox"
        role="switch"
        checked={trial.rules.duties_qualify}
        on.change={trial.set_rules(Rules { ..trial.rules, duties_qualify: checked })}
      />
    </label>
    <label>
      "An absence costs"
      <select
        value={trial.rules.absence_cost}
        on.change={trial.set_rules(Rules { ..trial.rules, absence_cost: value })}
      >
        for cost in AbsenceCost.all {
          <option value={cost.name}>{words.absence_cost(cost)}</option>
        }
      </select>
    </label>
    <label>
      "Absences may be discarded"
      <input
        type="checkbox"
        role="switch"
        checked={trial.rules.may_discard_absences}
        on.change={trial.set_rules(Rules { ..trial.rules, may_discard_absences: checked })}
      />
    </label>
    <label>
      "A win scores"
      <select
        value={trial.rules.win_score}
        on.change={trial.set_rules(Rules { ..trial.rules, win_score: value })}
      >
        for score in WinScore.all {
          <option value={score.name}>{words.win_score(score)}</option>
        }
      </select>
    </label>
  </div>
}

// The number stays as it was set if the season shrinks, so the slider stretches to show it. Moving
// it from there brings it back within the season.
view QualifyingSlider() {
  live needed = trial.rules.races_to_qualify
  live scored = club.sheet.races.size

  <Slider
    label="Races to qualify"
    most={max(@scored, @needed)}
    setting={@needed}
    on.slide={trial.set_rules(Rules { ..trial.rules, races_to_qualify: min(value, @scored) })}
  >
    if @needed > @scored {
      <p class="note">"The season has {@scored.with_noun("scored race", "scored races")}."</p>
    }
  </Slider>
}
