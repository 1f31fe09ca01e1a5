// The first screen, where the committee tries rules against the season.
import ./banner { Banner }
import ./debate_panel { DebatePanel }
import ./ladder { Ladder }
import ./long_finish { LongFinishNote }
import ./proposals { Proposals }
import ./rules_panel { RulesPanel }
import ./small_print { SmallPrint }
import ./trophy_map { TrophyMap }

pub view TrialScreen() {
  <Banner/>
  <LongFinishNote/>
  <div class="bench">
    <RulesPanel/>
    <Ladder/>
    <TrophyMap/>
    <Proposals/>
    <DebatePanel/>
  </div>
  <SmallPrint/>
}
