// Answers the winter's question for the rules on trial.
import ../rules/debate { Duels, Performance }
import ../rules/figure { Figure }
import ../rules/fraction { Fraction }
import ../state/trial
import ./sails { Painted }
import ./words

pub view DebatePanel() {
  live fleet = debate.performances(trial.ranked)
  live duels = debate.count_duels(@fleet)

  <section class="panel" id="debate">
    <hgroup>
      <h2>"Speed, or turning up?"</h2>
      <p>{introduce(@duels)}</p>
    </hgroup>
    if @duels.total() > 0 { <TugOfWar duels={@duels}/> }
    if @fleet.size > 1 { <Scatter fleet={@fleet}/> }
  </section>
}

fn introduce(duels: Duels) -> Text {
  if duels.total() == 0 {
    return "There's nothing to settle, since no ranked boat turned up more than a faster one."
  }

  "In {duels.total().with_noun("pair", "pairs")} of boats, one was faster and the other turned up more. Which do these rules put ahead?"
}

view TugOfWar(duels: Duels) {
  <div class="tug">
    <span><strong>"{duels.for_speed}"</strong>" for speed"</span>
    if duels.level > 0 { <span class="muted">"{duels.level} level"</span> }
    <span><strong>"{duels.for_turnout}"</strong>" for turning up"</span>
    <div class="rope" aria-hidden="true">
      <div class="speed" style.flex-grow={duels.for_speed}></div>
      <div style.flex-grow={duels.level}></div>
      <div class="turnout" style.flex-grow={duels.for_turnout}></div>
    </div>
  </div>
}

// How far `value` is from `low` to `high`, as a fraction.
fn along(value: F64, low: F64, high: F64) -> F64 {
  if high == low { 0.5 } else { (value - low) / (high - low) }
}

fn axis_label(pace: Fraction) -> Text { Figure { unscaled: pace }.rounded_to_tenths().text() }

expect [43, 45, 60].map(numerator => axis_label(Fraction { numerator, divisor: 20 }))
  == ["2.2", "2.3", "3.0"]

view Scatter(fleet: [Performance]) {
  [fewest, .., most] = fleet.map(it => F64(it.turnout)).sorted() else return
  [fastest, .., slowest] = fleet.map(it => it.pace).sorted_by(pace => pace.to_float()) else return

  <svg
    viewBox="0 0 390 215"
    role="img"
    aria-label="Each boat's average place, against the races that it sailed or ran"
  >
    <path class="axes" d="M42 2V188H388"/>
    <text x="36" y="18" text-anchor="end">{axis_label(fastest)}</text>
    <text x="36" y="178" text-anchor="end">{axis_label(slowest)}</text>
    <text transform="translate(26 95) rotate(-90)" text-anchor="middle">"Average place"</text>
    <text x="62" y="206" text-anchor="middle">{fewest.to_fixed(0)}</text>
    <text x="372" y="206" text-anchor="middle">{most.to_fixed(0)}</text>
    <text x="217" y="206" text-anchor="middle">"Races sailed or run"</text>
    for dot in fleet.reversed() key dot.boat.id {
      x = 62.0 + 310.0 * along(F64(dot.turnout), fewest, most)
      y = 14.0 + 160.0 * along(dot.pace.to_float(), fastest.to_float(), slowest.to_float())
      <Painted boat={dot.boat} class="dot" transform="translate({x.round()} {y.round()})">
        <circle r="10"/>
        <text y="4" text-anchor="middle" class.unranked={dot.rank is none}>
          {words.rank(dot.rank)}
        </text>
        <title>{words.performance(dot)}</title>
      </Painted>
    }
  </svg>
  <p class="note">
    "Each dot has a boat's rank, and faster boats are higher up."
    if fleet.any(it => it.rank is none) { " An NQ boat is behind every qualified one." }
  </p>
}
