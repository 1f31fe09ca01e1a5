// The first screen, where the committee tries rules against the season.
import ./ladder { Ladder }
import ./sliders { Sliders }

pub view TrialScreen() {
  <div class="bench">
    <Sliders/>
    <Ladder/>
  </div>
}
