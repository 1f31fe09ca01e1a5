// Rescores a sailing club's season under rules that its committee wants to try.
import widgets/toasts
import ./state/club
import ./views/trial_screen { TrialScreen }

view Page() {
  <div>
    <header class="masthead">
      <img src="/icon.svg" alt="" width="36" height="36"/>
      <hgroup>
        <h1>"Club Championship Scoring Trial"</h1>
        <p>{club.season.name}</p>
      </hgroup>
    </header>
    <main>
      <TrialScreen/>
    </main>
    <toasts.ToastList/>
  </div>
}
