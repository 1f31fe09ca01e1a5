// The first screen, where the committee tries rules against the season.
import ./banner { Banner }
import ./debate_panel { DebatePanel }
import ./ladder { Ladder }
import ./long_finish { LongFinishNote }
import ./proposals { Proposals }
import ./sliders { Sliders }
import ./small_print { SmallPrint }
import ./trophy_map { TrophyMap }

pub view TrialScreen() {
  <Banner/>
  <LongFinishNote/>
  <div class="bench">
    <Sliders/>
    <Ladder/>
    <TrophyMap/>
    <Proposals/>
    <DebatePanel/>
  </div>
  <SmallPrint/>
}
