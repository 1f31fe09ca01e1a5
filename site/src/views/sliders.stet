// The sliders that set the rules on trial.
import browser
import ../rules/places { AbsenceCost, WinScore }
import ../rules/season { Rules }
import ../rules/shares { Kind }
import ../rules/standings
import ../rules/survey
import ../state/club
import ../state/finger
import ../state/trial
import ./proposal_form { SaveProposalButton }
import ./sails { Painted }
import ./words

pub view Sliders() {
  <section class="panel" id="sliders">
    <hgroup>
      <h2>"What should count?"</h2>
      <p>"The three shares always add up to 100%."</p>
    </hgroup>
    for kind in Kind.all { <ShareSlider kind={kind}/> }
    <DiscardSlider/>
    <Settings/>
    <SaveProposalButton/>
  </section>
}

// The browser moves a slider as soon as it's touched. That's held back until the finger goes
// sideways or lifts, and dropped if it scrolls.
view Slider(label: Str, most: Size, setting: Size, on.slide: Size) {
  var is_touched = false
  var held_back: Size? = none

  fn let_through() {
    if @held_back.take() is some(touched) { on.slide(touched) }
  }

  <input
    type="range"
    aria-label={label}
    min="0"
    max={most}
    value={setting}
    on.input={
      @held_back = value
      if not @is_touched or finger.gesture is :sideways { let_through() }
    }
    on.touchstart={
      @is_touched = true
      if stops_a_scroll(event.handle) { finger.forget() }
    }
    on.touchend={@is_touched = has_fingers_left(event.handle)}
    on.touchcancel={@is_touched = has_fingers_left(event.handle)}
    on.pointerdown={
      @held_back = none
      finger.land(event)
    }
    on.pointermove={finger.follow(event)}
    on.pointerup={
      if finger.gesture is not :other { let_through() }
      finger.forget()
    }
    on.pointercancel={finger.cancel()}
  />
}

// A touch can't be canceled while the page is still gliding from the last swipe.
fn stops_a_scroll(touch: EventHandle) -> Bool { browser.event_of(touch)?.cancelable == false }

fn has_fingers_left(touch: EventHandle) -> Bool {
  browser.event_of(touch)?.as<TouchEvent>()?.target_touches.is_empty() == false
}

view ShareSlider(kind: Kind) {
  live share = trial.rules.shares.share(kind)

  <div class="slider" data-kind={kind.name}>
    <strong><span class="swatch"></span>{kind.plural}</strong>
    <span class="reading">"{@share}%"</span>
    <Slider label={kind.plural} most={100} setting={@share} on.slide={trial.slide(kind, value)}/>
    <p class="note">{describe_weight(kind)}</p>
  </div>
}

fn describe_weight(kind: Kind) -> Text {
  count = club.sheet.races.count(race => race.kind == kind)
  if count == 0 { return "None sailed, so this share is left out" }
  score = trial.ranked.first()?.scores.first_where(it => it.kind == kind)
  "{count} sailed, each counting ×{score.map(it => words.short(it.weight)) else "0"}"
}

view DiscardSlider() {
  live discards = trial.rules.discards
  live most = max(1, club.sheet.races.count(race => not race.is_compulsory))

  <div class="slider discards">
    <strong>"Discards per boat"</strong>
    <span class="reading">"{@discards}"</span>
    <Slider
      label="Discards per boat"
      most={@most}
      setting={@discards}
      on.slide={trial.set_discards(value)}
    />
    if not club.sheet.races.is_empty() {
      <DiscardWinners most={@most}/>
      <p class="note">
        if trial.no_boat_qualifies {
          "No boat qualifies at any stop."
        } else {
          "The colors show who wins at each stop."
        }
      </p>
    }
    <p class="note">{describe_discards()}</p>
  </div>
}

// A strip that lines up with the slider, and has the winner's color under each of its stops.
view DiscardWinners(most: Size) {
  <svg
    class="winners"
    viewBox="0 0 {most + 1} 1"
    preserveAspectRatio="none"
    role="img"
    aria-label="The winner with each number of discards"
  >
    for discards, winner in survey.winners_by_discards(club.sheet, trial.rules, most) key discards {
      boat = winner else continue
      <Painted boat={boat}>
        <rect x={F64(discards) + 0.06} width="0.88" height="1">
          <title>"{boat.name} wins with {discards}"</title>
        </rect>
      </Painted>
    }
  </svg>
}

fn describe_discards() -> Text {
  used = standings.discards_used(club.sheet, trial.rules)
  allowance = if used < trial.rules.discards {
    "These races leave room for {used.with_noun("discard", "discards")}."
  } else if used == 0 {
    "No result is discarded."
  } else if not trial.rules.may_discard_absences {
    "Each boat drops up to {used.with_noun("result", "results")}."
  } else if used == 1 {
    "Each boat drops its costliest result."
  } else {
    "Each boat drops its {used} costliest results."
  }

  has_compulsory = club.sheet.races.any(race => race.is_compulsory)
  allowance + describe_what_stays(has_compulsory, trial.rules.may_discard_absences)
}

table describe_what_stays(has_compulsory: Bool, may_discard_absences: Bool) -> Str {
  true  | true  => " Compulsory races always stay."
  true  | false => " Absences and compulsory races stay."
  false | false => " Absences always stay."
  false | true  => ""
}

view Settings() {
  <div class="settings">
    <QualifyingSlider/>
    <label>
      "Duties count toward qualifying"
      <input
        type="checkbox"
        role="switch"
        checked={trial.rules.duties_qualify}
        on.change={trial.set_rules(Rules { ..trial.rules, duties_qualify: checked })}
      />
    </label>
    <label>
      "An absence costs"
      <select
        value={trial.rules.absence_cost}
        on.change={trial.set_rules(Rules { ..trial.rules, absence_cost: value })}
      >
        for cost in AbsenceCost.all {
          <option value={cost.name}>{words.absence_cost(cost)}</option>
        }
      </select>
    </label>
    <label>
      "Absences may be discarded"
      <input
        type="checkbox"
        role="switch"
        checked={trial.rules.may_discard_absences}
        on.change={trial.set_rules(Rules { ..trial.rules, may_discard_absences: checked })}
      />
    </label>
    <label>
      "A win scores"
      <select
        value={trial.rules.win_score}
        on.change={trial.set_rules(Rules { ..trial.rules, win_score: value })}
      >
        for score in WinScore.all {
          <option value={score.name}>{words.win_score(score)}</option>
        }
      </select>
    </label>
  </div>
}

// The number stays as it was set if the season shrinks, so the slider stretches to show it. Moving
// it from there brings it back within the season.
view QualifyingSlider() {
  live needed = trial.rules.races_to_qualify
  live scored = club.sheet.races.size

  <div class="slider">
    <strong>"Races to qualify"</strong>
    <span class="reading">"{@needed}"</span>
    <Slider
      label="Races to qualify"
      most={max(@scored, @needed)}
      setting={@needed}
      on.slide={trial.set_rules(Rules { ..trial.rules, races_to_qualify: min(value, @scored) })}
    />
    if @needed > @scored {
      <p class="note">"The season has {@scored.with_noun("scored race", "scored races")}."</p>
    }
  </div>
}
