// A strip that lines up with the discards' slider, and has the winner's color under each of its
// stops.
import ../rules/survey
import ../state/club
import ../state/trial
import ./sails { Painted }

pub view WinnerStrip(most: Size) {
  <svg
    class="winners"
    viewBox="0 0 {most + 1} 1"
    preserveAspectRatio="none"
    role="img"
    aria-label="The winner with each number of discards"
  >
    for discards, winner in survey.winners_by_discards(club.sheet, trial.rules, most) key discards {
      boat = winner else continue
      <Painted boat={boat}>
        <rect x={F64(discards) + 0.06} width="0.88" height="1">
          <title>"{boat.name} wins with {discards}"</title>
        </rect>
      </Painted>
    }
  </svg>
}
