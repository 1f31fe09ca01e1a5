// The bar along the top, with the screens' tabs and the buttons that apply to all of them.
import icons { Icon }
import widgets/tabs
import ../state/club
import ../state/navigation { Screen }
import ./season_menu { SeasonMenu }

pub view Masthead() {
  <header class="gutters dark">
    <img src="/icon.svg" alt="" width="36" height="36"/>
    <hgroup>
      <h1>"Club Championship Scoring Trial"</h1>
      <p>{club.season.name}</p>
    </hgroup>
    <tabs.Tabs
      id="screens"
      class="screens"
      aria-label="Screens"
      items={Screen.all}
      selected={navigation.screen}
      on.select={navigation.show(value)}
    >
      view label(screen) { {screen.label} }
    </tabs.Tabs>
    <div class="tools">
      <button
        class="ghost icon"
        aria-label="Undo the last change"
        data-tip="Undo"
        disabled={not club.can_undo}
        on.click={club.undo_change()}
      >
        <Icon name={icons.undo_2}/>
      </button>
      <button
        class="ghost icon"
        aria-label="Redo the change"
        data-tip="Redo"
        disabled={not club.can_redo}
        on.click={club.redo_change()}
      >
        <Icon name={icons.redo_2}/>
      </button>
      <SeasonMenu/>
    </div>
  </header>
}
