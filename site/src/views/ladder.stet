// The standings, as bars that slide past each other when the rules change.
import ../rules/report { Standing }
import ../rules/shares { Kind }
import ../state/club
import ../state/trial
import ./logbook { Logbook }
import ./sails { BoatName }
import ./words

// The boat whose logbook is open.
var open_boat_id: Int? = none

pub view Ladder() {
  live open_standing = trial.ranked.first_where(it => it.boat.id == @open_boat_id)

  // Otherwise the logbook would open by itself for the next boat that gets this id.
  task forget_removed_boat {
    run while @open_standing is none

    @open_boat_id = none
  }

  <section class="panel" id="ladder">
    <header>
      <hgroup>
        <h2>"Standings"</h2>
        <p>
          if trial.rules.races_to_qualify == 0 {
            "Lowest wins. "
          } else {
            "Lowest qualifier wins. "
          }
          "Pick a boat for details."
        </p>
      </hgroup>
      <BaselinePicker/>
    </header>
    if trial.ranked.max_by(it => it.open_rank) is some(last) {
      <div class="headings"><span>"Rank"</span>" "<span>"Total points"</span></div>
      <ol>
        for position, standing in trial.ranked key standing.boat.id {
          <Rung standing={standing} position={position} most_points={last.points.to_float()}/>
        }
      </ol>
    } else {
      <p class="empty">"There's nothing to rank yet."</p>
    }
  </section>
  if @open_standing is some(standing) {
    <Logbook standing={standing} on.close={@open_boat_id = none}/>
  }
}

view BaselinePicker() {
  baseline = trial.baseline else return

  <label>
    "Compared with"
    <select value={baseline.id} on.change={trial.compare_with(value)}>
      for proposal in club.season.proposals { <option value={proposal.id}>{proposal.name}</option> }
    </select>
  </label>
}

view Rung(standing: Standing, position: Int, most_points: F64) {
  var drawn_at = position

  // A row that's moved in the document doesn't get a transition. So `top` cancels that move, and
  // the row slides to its new place once the browser has drawn it in the old one.
  task follow_position {
    restart on position

    _ = await Window.next_frame()
    _ = await Window.next_frame()
    @drawn_at = position
  }

  <li class.leader={standing.rank == 1} style.--position={position} style.--drawn-at={@drawn_at}>
    <span class="rank" class.unranked={standing.rank is none}>{words.rank(standing.rank)}</span>
    <Movement gained={trial.places_gained(standing)}/>
    <button
      class="plain who"
      aria-label="Open {standing.boat.name}'s season"
      on.click={@open_boat_id = standing.boat.id}
    >
      <BoatName boat={standing.boat}/>
      <small>{describe_turnout(standing)}</small>
      if standing.rank is none {
        <small class="shortfall">{words.shortfall(standing, trial.rules)}</small>
      }
    </button>
    <div class="bar" aria-hidden="true">
      for kind in Kind.all {
        <span
          data-kind={kind.name}
          style.width="{100.0 * standing.points_from(kind) / most_points}%"
        ></span>
      }
    </div>
    <span class="points">{words.fixed(standing.points)}</span>
  </li>
}

view Movement(gained: Int) {
  if gained > 0 {
    <span class="movement success" role="img" aria-label="Up {gained}">"▲{gained}"</span>
  } else if gained < 0 {
    <span class="movement danger" role="img" aria-label="Down {-gained}">"▼{-gained}"</span>
  } else {
    <span class="movement"></span>
  }
}

fn describe_turnout(standing: Standing) -> Text {
  sailed = "Sailed {standing.sailed()} of {standing.scores.size}"
  if standing.duties() == 0 { sailed } else { "{sailed}, ran {standing.duties()}" }
}
