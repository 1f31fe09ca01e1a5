// The panel where the rules on trial are set.
import ../rules/shares { Kind }
import ../state/club
import ../state/trial
import ./discard_slider { DiscardSlider }
import ./proposal_form { SaveProposalButton }
import ./settings { Settings }
import ./slider { Slider }
import ./words

pub view RulesPanel() {
  <section class="panel" id="rules">
    <hgroup>
      <h2>"What should count?"</h2>
      <p>"The three shares always add up to 100%."</p>
    </hgroup>
    for kind in Kind.all { <ShareSlider kind={kind}/> }
    <DiscardSlider/>
    <Settings/>
    <SaveProposalButton/>
  </section>
}

view ShareSlider(kind: Kind) {
  <Slider
    label={kind.plural}
    kind={kind}
    most={100}
    setting={trial.rules.shares.share(kind)}
    unit="%"
    on.slide={trial.slide(kind, value)}
  >
    <p class="note">{describe_weight(kind)}</p>
  </Slider>
}

fn describe_weight(kind: Kind) -> Text {
  count = club.sheet.races.count(race => race.kind == kind)
  if count == 0 { return "None sailed, so this share is left out" }
  score = trial.ranked.first()?.scores.first_where(it => it.kind == kind)
  "{count} sailed, each counting ×{score.map(it => words.short(it.weight)) else "0"}"
}
