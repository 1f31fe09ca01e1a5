// Announces the winner, beside a picture of the fleet sailing toward the trophy.
import ../rules/race { Boat }
import ../rules/report { Standing, Verdict }
import ../state/club
import ../state/trial
import ./sails { Sloop }
import ./words

pub view Banner() {
  <section class="banner">
    <div id="verdict" role="status">
      if trial.verdict is some(verdict) {
        <h2>{headline(verdict)}</h2>
        <p>{describe_margin(verdict, trial.ranked)}</p>
      } else if trial.no_boat_qualifies {
        <h2>{words.no_qualifier}</h2>
        <p>{words.requirement(trial.rules)}</p>
      } else if club.sheet.races.is_empty() {
        <h2>"The trophy is still on the shelf"</h2>
        <p>"Add boats under Fleet, and then their finish times under Races."</p>
      } else {
        <h2>"Nothing counts yet"</h2>
        <p>"Give a share to a kind of race that was sailed."</p>
      }
    </div>
    <Seascape/>
  </section>
}

fn headline(verdict: Verdict) -> Text {
  verb = if verdict.winners.size == 1 { "takes" } else { "share" }
  "{words.names(verdict.winners)} {verb} the trophy"
}

fn describe_margin(verdict: Verdict, ranked: [Standing]) -> Text {
  if verdict.winners.size == ranked.size { return "with no boat behind" }
  if verdict.runners_up.is_empty() { return "as no other boat qualifies" }
  "{words.margin(verdict.margin)} ahead of {words.names(verdict.runners_up)}"
}

// Each boat trails the leader by its points, on a scale where the last one is at the left edge.
// Those that haven't qualified follow the rest, whatever their points.
view Seascape() {
  <svg viewBox="0 0 760 120" preserveAspectRatio="xMaxYMax meet" aria-hidden="true">
    <path class="land" d="M250 89q60-22 120-13t130-16q50-12 110 8t150 10q30 4 40 11Z"/>
    <g class="trophy" transform="translate(712 38)">
      <path d="M-14 0h28v12a14 16 0 0 1-11 16v8h7v6h-20v-6h7v-8a14 16 0 0 1-11-16Z"/>
      <path class="handles" d="M-14 5h-7q0 14 11 16M14 5h7q0 14-11 16"/>
      <path class="buoy" d="M-13 43h26l7 25h-40Z"/>
    </g>
    // The boats are drawn in the fleet's order, since one that changed places here would jump.
    for position in positions(trial.ranked).sorted_by(it => it.boat.id) key position.boat.id {
      <g
        class="boat"
        class.leading={position.rank == 1}
        style.--behind={position.behind}
        style.--lane={position.lane}
      >
        <Sloop boat={position.boat}/>
      </g>
    }
  </svg>
}

// `behind` is from 0 for the leader to 1 for the last boat.
data Position { boat: Boat, rank: Int?, lane: Int, behind: F64 }

// The most of the picture's length that goes on keeping boats apart.
const room_for_gaps = 0.7

// A boat that's this far behind is clear of a winner.
const clear_water = 0.13

// Tied boats sail in line, so that none hides another. The points get the room that's left.
fn positions(ranked: [Standing]) -> List<Position> {
  gaps = List.filled_by(ranked.size, at => gap_ahead(ranked, at))
  squeeze = room_for_gaps / max(gaps.sum(), room_for_gaps)
  room_for_points = 1.0 - squeeze * gaps.sum()
  behind =
    points_behind(ranked.filter(it => it.rank is not none), ranked.filter(it => it.rank is none))
  List.filled_by(ranked.size, at => Position {
    boat: ranked[at].boat,
    rank: ranked[at].rank,
    lane: (ranked[at].rank else ranked[at].open_rank) % 3,
    behind: squeeze * gaps[..at + 1].sum() + room_for_points * behind[at],
  })
}

// The first boat that hasn't qualified is clear of the one ahead, or of the trophy, and so is a
// tied winner. Any other tied boat shows a quarter of its length.
fn gap_ahead(ranked: [Standing], at: Size) -> F64 {
  own = ranked[at]
  if own.rank is none and (at == 0 or ranked[at - 1].rank is not none) { return clear_water }
  if at == 0 or own.open_rank != ranked[at - 1].open_rank { return 0.0 }
  if own.rank == 1 { clear_water } else { 0.017 }
}

// From 0 for the first boat to 1 for the last. The others go on from the last that has qualified.
fn points_behind(qualified: [Standing], others: [Standing]) -> List<F64> {
  ahead = behind_first(qualified)
  all = ahead + behind_first(others).map(points => (ahead.last() else 0.0) + points)
  longest = all.last() else return []
  all.map(points => if longest > 0.0 { points / longest } else { 0.0 })
}

fn behind_first(boats: [Standing]) -> List<F64> {
  boats.map(it => it.points.to_float() - boats[0].points.to_float())
}
