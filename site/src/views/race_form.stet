// Adds a race, or changes its details.
import locale
import time
import unicode
import ../rules/race { Race }
import ../rules/shares { Kind }
import ../rules/timing
import ../state/club
import ../state/navigation
import ./form_dialog { FormDialog }
import ./words

data Details { name: Text, date: time.Date?, kind: Kind, start: Text }
data Problem { message: Text }

pub view RaceForm(original: Race?, on.close) {
  var details = first_details(original)
  var problem: Text? = none

  fn save() {
    saved = build_race(@details, original) catch refusal {
      @problem = refusal.message
      return
    }

    if not club.change(season => season.put_race(saved)) { return }
    navigation.show_race(saved.id)
    on.close()
  }

  <FormDialog
    title={if original is none { "New race" } else { "Edit race" }}
    problem={@problem}
    on.save={save()}
    on.close={on.close()}
  >
    <label>"Name" <input autofocus maxlength="40" value={edit @details.name}/></label>
    <label>"Date" <input type="date" value={edit @details.date}/></label>
    <label>
      "Kind"
      <select value={edit @details.kind}>
        for kind in Kind.all { <option value={kind.name}>{kind.label}</option> }
      </select>
    </label>
    <label>
      "Start time"
      <input aria-label="Start time" inputmode="decimal" value={edit @details.start}/>
      <small>"Such as 18:30. Leave it blank if the boats were timed by stopwatch."</small>
    </label>
  </FormDialog>
}

fn details_of(race: Race) -> Details {
  start = race.start.map(gun => timing.time_text(gun)) else ""
  Details { name: race.name, date: race.date, kind: race.kind, start }
}

fn first_details(original: Race?) -> Details {
  if original is some(known) { return details_of(known) }
  name = "Race {club.season.races.size + 1}"
  Details { name, date: locale.local_date(Clock.now()), kind: :evening, start: "" }
}

fn build_race(details: Details, original: Race?) -> Race {
  name = unicode.trim(details.name)
  if words.name_problem(name, "race") is some(message) { fail Problem { message } }
  date = details.date else fail Problem { message: "Give the race a date." }
  start = timing.read_start(details.start)
  if start is none and not details.start.is_blank() {
    fail Problem { message: "Write the start on the 24-hour clock, as in 18:30." }
  }

  opened = original
    else return Race { id: club.season.unused_id(), name, date, kind: details.kind, start }

  // The race as it is now has any finishes that another tab has entered since the form was opened.
  before = club.season.races.first_where(
    it => it.id == opened.id and details_of(it) == details_of(opened)
  ) else fail Problem { message: "Not saved. Another tab has changed or removed this race." }
  Race { ..before, name, date, kind: details.kind }.with_start(start) catch _ {
    fail Problem { message: "That start doesn't fit the finishes that have been entered." }
  }
}
