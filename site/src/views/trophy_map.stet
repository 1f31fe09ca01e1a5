// A map of every way to divide the shares, colored by the boat that would win.
import ../rules/season { Rules }
import ../rules/shares { Shares }
import ../rules/survey { Territory }
import ../state/club
import ../state/finger
import ../state/trial
import ./map_labels
import ./sails { BoatName, Painted }
import ./triangle { Point }
import ./words

pub view TrophyMap() {
  // The survey is slow and tries its own shares, so it doesn't follow those on trial.
  live rules = Rules { ..trial.rules, shares: Shares { evening: 100, weekend: 0, regatta: 0 } }
  live territories = survey.territories(club.sheet, @rules)

  <section class="panel" id="map">
    <hgroup>
      <h2>"Trophy map"</h2>
      <p>
        "Who wins under each division of the shares, with {@rules.discards.with_noun("discard", "discards")}. Drag the ring to try one."
      </p>
    </hgroup>
    <Chart territories={@territories}/>
    <Legend territories={@territories}/>
  </section>
}

fn try_shares(shares: Shares) { trial.set_rules(Rules { ..trial.rules, shares }) }

fn steer(event: PointerEvent) {
  scale = triangle.width / event.width
  try_shares(triangle.shares_at(Point { x: event.x * scale, y: event.y * scale }))
}

view Chart(territories: [Territory]) {
  live gate = finger.map_gate(on.steer: steer(value))
  live ring = triangle.point_of(trial.rules.shares)

  // allow(a11y): The sliders and the legend set the shares from the keyboard.
  <svg
    class="chart"
    viewBox="0 0 {triangle.width} {triangle.height}"
    role="img"
    aria-label="The winner under each division of the shares"
    on.pointerdown={@gate.pointer_down(event)}
    on.pointermove={@gate.pointer_move(event)}
    on.pointerup={@gate.pointer_up()}
    on.pointercancel={@gate.pointer_cancel()}
    on.click={@gate.click(event)}
  >
    <clipPath id="triangle"><path d={triangle.outline}/></clipPath>
    <g clip-path="url(#triangle)">
      <path class="unclaimed" d={triangle.outline}/>
      for i, territory in territories key i {
        winner = territory.winner else continue
        <Painted boat={winner}>
          <path class="territory" d={triangle.tiles(territory.divisions)}/>
        </Painted>
      }
      <path class="graticule" d={triangle.graticule()}/>
    </g>
    <Labels territories={territories}/>
    // The browser ignores `touch-action` on a part of a drawing, so this stops the scroll itself.
    <g
      class="ring"
      transform="translate({@ring.x} {@ring.y})"
      on.pointerdown={@gate.pointer_down_on_ring()}
      on.touchmove.prevent={}
    >
      <circle class="grip" r="38"/>
      <circle r="9"/>
      <circle r="9"/>
    </g>
  </svg>
}

view Labels(territories: [Territory]) {
  <text class="corner" x="200" y="18" text-anchor="middle">"All regatta"</text>
  <text class="corner" x="4" y="384">"All evenings"</text>
  <text class="corner" x="396" y="384" text-anchor="end">"All weekends"</text>
  if trial.no_boat_qualifies {
    <text class="corner" x="200" y="250" text-anchor="middle">{words.no_qualifier}</text>
  }
  for i, label in map_labels.labels(territories) key i {
    at = label.middle
    <text class="owner" x={at.x} y={at.y + 4.0} text-anchor="middle">{label.name}</text>
  }
}

view Legend(territories: [Territory]) {
  live surveyed = territories.sum(territory => territory.divisions.size)

  <p class="note" id="legend-title">"Each boat's part of the map"</p>
  <ul aria-labelledby="legend-title">
    for i, territory in territories key i {
      <li>
        <button class="ghost small" on.click={try_shares(territory.heart())}>
          if territory.winner is some(winner) {
            <BoatName boat={winner}/>
          } else if trial.no_boat_qualifies {
            <span><span class="swatch"></span>{words.no_qualifier}</span>
          } else {
            <span><span class="swatch"></span>"No sole winner"</span>
          }
          <span class="muted">" {percent(territory.divisions.size, @surveyed)}"</span>
        </button>
      </li>
    }
  </ul>
}

fn percent(part: Int, whole: Int) -> Text {
  if part * 100 < whole { return "<1%" }
  if part < whole and part * 100 > whole * 99 { return ">99%" }
  "{(part * 100 + whole / 2) / whole}%"
}

expect [1, 5, 199, 200].map(part => percent(part, 200)) == ["<1%", "3%", ">99%", "100%"]
