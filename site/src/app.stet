// Rescores a sailing club's season under rules that its committee wants to try.
import widgets/tabs
import widgets/toasts
import widgets/tooltips
import ./state/club
import ./state/navigation
import ./views/fleet_screen { FleetScreen }
import ./views/masthead { Masthead }
import ./views/races_screen { RacesScreen }
import ./views/scorecard_screen { ScorecardScreen }
import ./views/season_menu { SeasonDialogs, UnreadableSeason }
import ./views/trial_screen { TrialScreen }

view Page() {
  <div>
    <Masthead/>
    <main class="gutters">
      if club.is_unreadable { <UnreadableSeason/> }
      <tabs.Panel id="screens">
        match navigation.screen {
          :trial => <TrialScreen/>
          :scorecard => <ScorecardScreen/>
          :races => <RacesScreen/>
          :fleet => <FleetScreen/>
        }
      </tabs.Panel>
    </main>
    <SeasonDialogs/>
    <toasts.ToastList/>
    <tooltips.Tooltips/>
  </div>
}
