// The sliders that set the rules on trial.
import ../rules/places { AbsenceCost, WinScore }
import ../rules/season { Rules }
import ../rules/shares { Kind }
import ../rules/standings
import ../rules/survey
import ../state/club
import ../state/finger
import ../state/trial
import ./proposal_form { SaveProposalButton }
import ./sails { Painted }
import ./words

pub view Sliders() {
  <section class="panel" id="sliders">
    <hgroup>
      <h2>"What should count?"</h2>
      <p>"The three shares always add up to 100%."</p>
    </hgroup>
    for kind in Kind.all { <ShareSlider kind={kind}/> }
    <DiscardSlider/>
    <Settings/>
    <SaveProposalButton/>
  </section>
}

view Slider(label: Str, most: Size, setting: Size, on.slide: Size) {
  live gate = finger.slider_gate(on.slide: on.slide(value))

  <input
    type="range"
    aria-label={label}
    min="0"
    max={most}
    value={setting}
    on.pointerdown={@gate.pointer_down(event)}
    on.touchstart={@gate.touch_start(event.handle)}
    on.input={@gate.input(value)}
    on.pointermove={@gate.pointer_move(event)}
    on.pointerup={@gate.pointer_up()}
    on.pointercancel={@gate.pointer_cancel()}
    on.touchend={@gate.touch_end(event.handle)}
    on.touchcancel={@gate.touch_end(event.handle)}
  />
}

view ShareSlider(kind: Kind) {
  live share = trial.rules.shares.share(kind)

  <div class="slider" data-kind={kind.name}>
    <strong><span class="swatch"></span>{kind.plural}</strong>
    <span class="reading">"{@share}%"</span>
    <Slider label={kind.plural} most={100} setting={@share} on.slide={trial.slide(kind, value)}/>
    <p class="note">{describe_weight(kind)}</p>
  </div>
}

fn describe_weight(kind: Kind) -> Text {
  count = club.sheet.races.count(race => race.kind == kind)
  if count == 0 { return "None sailed, so this share is left out" }
  score = trial.ranked.first()?.scores.first_where(it => it.kind == kind)
  "{count} sailed, each counting ×{score.map(it => words.short(it.weight)) else "0"}"
}

view DiscardSlider() {
  live discards = trial.rules.discards
  live most = max(1, club.sheet.races.count(race => not race.is_compulsory))

  <div class="slider discards">
    <strong>"Discards per boat"</strong>
    <span class="reading">"{@discards}"</span>
    <Slider
      label="Discards per boat"
      most={@most}
      setting={@discards}
      on.slide={trial.set_discards(value)}
    />
    if not club.sheet.races.is_empty() {
      <DiscardWinners most={@most}/>
      <p class="note">
        if trial.no_boat_qualifies {
          "No boat qualifies at any stop."
        } else {
          "The colors show who wins at each stop."
        }
      </p>
    }
    <p class="note">{describe_discards()}</p>
  </div>
}

// A strip that lines up with the slider, and has the winner's color under each of its stops.
view DiscardWinners(most: Size) {
  <svg
    class="winners"
    viewBox="0 0 {most + 1} 1"
    preserveAspectRatio="none"
    role="img"
    aria-label="The winner with each number of discards"
  >
    for discards, winner in survey.winners_by_discards(club.sheet, trial.rules, most) key discards {
      boat = winner else continue
      <Painted boat={boat}>
        <rect x={F64(discards) + 0.06} width="0.88" height="1">
          <title>"{boat.name} wins with {discards}"</title>
        </rect>
      </Painted>
    }
  </svg>
}

fn describe_discards() -> Text {
  used = standings.discards_used(club.sheet, trial.rules)
  allowance = if used < trial.rules.discards {
    "These races leave room for {used.with_noun("discard", "discards")}."
  } else if used == 0 {
    "No result is discarded."
  } else if not trial.rules.may_discard_absences {
    "Each boat drops up to {used.with_noun("result", "results")}."
  } else if used == 1 {
    "Each boat drops its costliest result."
  } else {
    "Each boat drops its {used} costliest results."
  }

  has_compulsory = club.sheet.races.any(race => race.is_compulsory)
  allowance + describe_what_stays(has_compulsory, trial.rules.may_discard_absences)
}

table describe_what_stays(has_compulsory: Bool, may_discard_absences: Bool) -> Str {
  true  | true  => " Compulsory races always stay."
  true  | false => " Absences and compulsory races stay."
  false | false => " Absences always stay."
  false | true  => ""
}

view Settings() {
  <div class="settings">
    <QualifyingSlider/>
    <label>
      "Duties count toward qualifying"
      <input
        type="checkbox"
        role="switch"
        checked={trial.rules.duties_qualify}
        on.change={trial.set_rules(Rules { ..trial.rules, duties_qualify: checked })}
      />
    </label>
    <label>
      "An absence costs"
      <select
        value={trial.rules.absence_cost}
        on.change={trial.set_rules(Rules { ..trial.rules, absence_cost: value })}
      >
        for cost in AbsenceCost.all {
          <option value={cost.name}>{words.absence_cost(cost)}</option>
        }
      </select>
    </label>
    <label>
      "Absences may be discarded"
      <input
        type="checkbox"
        role="switch"
        checked={trial.rules.may_discard_absences}
        on.change={trial.set_rules(Rules { ..trial.rules, may_discard_absences: checked })}
      />
    </label>
    <label>
      "A win scores"
      <select
        value={trial.rules.win_score}
        on.change={trial.set_rules(Rules { ..trial.rules, win_score: value })}
      >
        for score in WinScore.all {
          <option value={score.name}>{words.win_score(score)}</option>
        }
      </select>
    </label>
  </div>
}

// The number stays as it was set if the season shrinks, so the slider stretches to show it. Moving
// it from there brings it back within the season.
view QualifyingSlider() {
  live needed = trial.rules.races_to_qualify
  live scored = club.sheet.races.size

  <div class="slider">
    <strong>"Races to qualify"</strong>
    <span class="reading">"{@needed}"</span>
    <Slider
      label="Races to qualify"
      most={max(@scored, @needed)}
      setting={@needed}
      on.slide={trial.set_rules(Rules { ..trial.rules, races_to_qualify: min(value, @scored) })}
    />
    if @needed > @scored {
      <p class="note">"The season has {@scored.with_noun("scored race", "scored races")}."</p>
    }
  </div>
}
