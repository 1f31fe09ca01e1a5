// Announces the winner, beside a picture of the fleet sailing toward the trophy.
import ../rules/report { Standing, Verdict }
import ../state/club
import ../state/trial
import ./sails { Sloop }
import ./words

pub view Banner() {
  <section class="banner">
    <div id="verdict" role="status">
      if trial.verdict is some(verdict) {
        <h2>{headline(verdict)}</h2>
        <p>{describe_margin(verdict)}</p>
      } else if club.sheet.races.is_empty() {
        <h2>"The trophy is still on the shelf"</h2>
        <p>"Add boats under Fleet, and then their finish times under Races."</p>
      } else {
        <h2>"Nothing counts yet"</h2>
        <p>"Give a share to a kind of race that was sailed."</p>
      }
    </div>
    <Seascape/>
  </section>
}

fn headline(verdict: Verdict) -> Text {
  verb = if verdict.winners.size == 1 { "takes" } else { "share" }
  "{words.names(verdict.winners)} {verb} the trophy"
}

fn describe_margin(verdict: Verdict) -> Text {
  if verdict.runners_up.is_empty() { return "with no boat behind" }
  "{words.margin(verdict.margin)} ahead of {words.names(verdict.runners_up)}"
}

// Each boat trails the leader by its points, on a scale where the last one is at the left edge.
view Seascape() {
  <svg viewBox="0 0 760 120" preserveAspectRatio="xMaxYMax meet" aria-hidden="true">
    <path class="land" d="M250 89q60-22 120-13t130-16q50-12 110 8t150 10q30 4 40 11Z"/>
    <g class="trophy" transform="translate(712 38)">
      <path d="M-14 0h28v12a14 16 0 0 1-11 16v8h7v6h-20v-6h7v-8a14 16 0 0 1-11-16Z"/>
      <path class="handles" d="M-14 5h-7q0 14 11 16M14 5h7q0 14-11 16"/>
      <path class="buoy" d="M-13 43h26l7 25h-40Z"/>
    </g>
    // The boats are drawn in the fleet's order, since one that changed places here would jump.
    for standing in trial.ranked.sorted_by(it => it.boat.id) key standing.boat.id {
      <g
        class="boat"
        class.leading={standing.rank == 1}
        style.--behind={distance_behind(standing)}
        style.--lane={standing.rank % 3}
      >
        <Sloop boat={standing.boat}/>
      </g>
    }
  </svg>
}

// From 0 for the leader to 1 for the last boat.
fn distance_behind(standing: Standing) -> F64 {
  [first, .., last] = trial.ranked else return 0.0
  if last.points <= first.points { return 0.0 }
  (standing.points - first.points) / (last.points - first.points)
}
