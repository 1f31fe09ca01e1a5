// Points out the finishes that are long enough to be slips.
import ../rules/long_finishes
import ../state/club
import ../state/navigation

const how_long = "12 hours or more"

pub view LongFinishMark() {
  <small class="badge warning">{how_long}</small>
}

pub view LongFinishNote() {
  live races = long_finishes.races_in(club.season)

  if @races.is_empty() { return }
  <div class="alert warning long-finishes" role="note">
    <div>
      <p>"Finishes of {how_long} are scored as they were typed. Check them in:"</p>
      <ul>
        for race in @races {
          <li>
            <button class="link" on.click={navigation.show_race(race.id)}>{race.name}</button>
          </li>
        }
      </ul>
    </div>
  </div>
}
