// The season's calendar, beside the race that's open.
import browser
import icons { Icon }
import locale
import ../rules/race { Race }
import ../rules/timing
import ../state/club
import ../state/deeds
import ../state/navigation
import ./finish_sheet { FinishSheet }
import ./race_form { RaceForm }
import ./score_chip { CompulsoryMark }

pub view RacesScreen() {
  var is_adding = false
  var editing: Race? = none
  live races = club.season.calendar()
  live open_race = @races.first_where(it => it.id == navigation.race_id) else @races.first()

  <div class="desk">
    <section class="panel">
      <header>
        <hgroup class="count">
          <h2>"Races"</h2><p>{@races.size.with_noun("race", "races")}</p>
        </hgroup>
        <button class="primary" on.click={@is_adding = true}>
          <Icon name={icons.plus}/>"Add a race"
        </button>
      </header>
      <Calendar races={@races} open_id={@open_race?.id}/>
    </section>
    if @open_race is some(shown) {
      <RacePanel key={shown.id} race={shown} on.open={@editing = shown}/>
    } else {
      <section class="panel">
        <p class="empty">"No races yet. Add one to enter its times."</p>
      </section>
    }
  </div>
  if @is_adding or @editing is not none {
    <RaceForm
      key={@editing?.id}
      original={@editing}
      on.close={(@is_adding, @editing) = (false, none)}
    />
  }
}

view Calendar(races: [Race], open_id: Int?) {
  live open_position = races.find_where(it => it.id == open_id)

  task show_opened_race {
    restart on open_id

    if open_id is some(id) { Window.scroll_into_view("race-link-{id}") }
  }

  task follow_moved_race {
    restart on @open_position

    await next_draw()
    scroll_calendar_to_open_race()
  }

  <nav
    id="calendar"
    aria-label="Calendar"
    on.mount={ResizeObserver(_ => scroll_calendar_to_open_race()).observe(element)}
  >
    for listed in races { <RaceLink race={listed} is_open={listed.id == open_id}/> }
  </nav>
}

// This leaves the page where it is, since someone may be typing further down it.
fn scroll_calendar_to_open_race() {
  list = document.query_selector("#calendar") else return
  link = list.query_selector("[aria-current]") else return
  (frame, row) = (list.get_bounding_client_rect(), link.get_bounding_client_rect())
  list.scroll_by(0.0, min(row.top - frame.top, 0.0) + max(row.bottom - frame.bottom, 0.0))
}

view RaceLink(race: Race, is_open: Bool) {
  <button
    id="race-link-{race.id}"
    class="plain"
    data-kind={race.kind.name}
    aria-current={if is_open { "true" }}
    on.click={navigation.show_race(race.id)}
  >
    <span class="swatch"></span>
    <span class="title">{race.name}</span>
    if race.is_compulsory { <CompulsoryMark/> }
    <small>{locale.date(race.date, style: :month_and_day)}</small>
  </button>
}

view RacePanel(race: Race, on.open) {
  <section class="panel" id="race">
    <header>
      <hgroup><h2>{race.name}</h2><p>{describe(race)}</p></hgroup>
      <div class="row">
        <label data-tip="A compulsory race is never discarded">
          <input
            type="checkbox"
            role="switch"
            checked={race.is_compulsory}
            on.change={set_compulsory(race, checked)}
          />
          "Compulsory race"
        </label>
        <button class="ghost icon" aria-label="Edit this race" on.click={on.open()}>
          <Icon name={icons.pencil}/>
        </button>
        <button class="ghost icon" aria-label="Delete this race" on.click={delete(race)}>
          <Icon name={icons.trash}/>
        </button>
      </div>
    </header>
    <FinishSheet race={race}/>
  </section>
}

fn describe(race: Race) -> Text {
  start = if race.start is some(gun) {
    "started at {timing.time_text(gun)}"
  } else {
    "timed by stopwatch"
  }

  "{race.kind.label} race on {locale.date(race.date)}, {start}"
}

fn set_compulsory(race: Race, is_compulsory: Bool) {
  deed = deeds.setting_compulsory(race, is_compulsory)
  club.change(deed, season => season.put_race(Race { ..race, is_compulsory }))
}

fn delete(race: Race) {
  club.change(deeds.deleting_race(race), season => season.remove_race(race.id))
}
