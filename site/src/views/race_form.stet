// Adds a race, or changes its details.
import locale
import time
import unicode
import ../rules/race { EarlyClockTime, ElapsedOutOfRange, Meaning, MeaningNeeded, Race }
import ../rules/shares { Kind }
import ../rules/timing
import ../state/club
import ../state/deeds
import ../state/navigation
import ./form_dialog { FormDialog }
import ./words

data Details { name: Text, date: time.Date?, kind: Kind, start: Text }
data Problem { message: Text }

pub view RaceForm(original: Race?, on.close) {
  var details = first_details(original)
  var meaning: Meaning? = none
  var problem: Text? = none
  live has_stopwatch_finishes = original is some(opened)
    and as_it_is_now(opened) is some(now)
    and now.has_stopwatch_finishes(club.season.boats)

  fn save() {
    saved = build_race(@details, @meaning, original) catch refusal {
      @problem = refusal.message
      return
    }

    deed = deeds.saving_form("race", original?.name, saved.name)
    if not club.change(deed, season => season.put_race(saved)) { return }
    navigation.show_race(saved.id)
    on.close()
  }

  <FormDialog
    title={if original is none { "New race" } else { "Edit race" }}
    problem={@problem}
    on.save={save()}
    on.close={on.close()}
  >
    <label>"Name" <input autofocus maxlength="40" value={edit @details.name}/></label>
    <label>"Date" <input type="date" value={edit @details.date}/></label>
    <label>
      "Kind"
      <select value={edit @details.kind}>
        for kind in Kind.all { <option value={kind.name}>{kind.label}</option> }
      </select>
    </label>
    <label>
      "Start time"
      <input aria-label="Start time" inputmode="decimal" value={edit @details.start}/>
      <small>"Such as 18:30. Leave it blank if the boats were timed by stopwatch."</small>
    </label>
    if @has_stopwatch_finishes and not @details.start.is_blank() {
      <MeaningQuestion meaning={edit @meaning}/>
    }
  </FormDialog>
}

table describe(meaning: Meaning) -> (Str, Str) {
  :clock_times   => ("Clock times", "Each is a time of day, such as 19:22:45.")
  :elapsed_times => ("Elapsed times", "Each is how long the boat took, such as 52:45.")
}

view MeaningQuestion(edit meaning: Meaning?) {
  <fieldset>
    <legend>"Are this race's finishes clock times or elapsed times?"</legend>
    for choice in Meaning.all {
      (label, hint) = describe(choice)
      <label>
        <input
          type="radio"
          name="meaning"
          aria-label={label}
          checked={@meaning == choice}
          on.change={@meaning = choice}
        />
        {label}
        <small>{hint}</small>
      </label>
    }
  </fieldset>
}

fn details_of(race: Race) -> Details {
  start = race.start.map(gun => timing.time_text(gun)) else ""
  Details { name: race.name, date: race.date, kind: race.kind, start }
}

fn first_details(original: Race?) -> Details {
  if original is some(known) { return details_of(known) }
  name = "Race {club.season.races.size + 1}"
  Details { name, date: locale.local_date(Clock.now()), kind: :evening, start: "" }
}

// The race with any finishes that another tab has entered since the form was opened. It's none if
// that tab has removed it, or changed what the form holds.
fn as_it_is_now(opened: Race) -> Race? {
  club.season.races.first_where(it => it.id == opened.id and details_of(it) == details_of(opened))
}

fn build_race(details: Details, meaning: Meaning?, original: Race?) -> Race {
  name = unicode.trim(details.name)
  if words.name_problem(name, "race") is some(message) { fail Problem { message } }
  date = details.date else fail Problem { message: "Give the race a date." }
  start = timing.read_start(details.start)
  if start is none and not details.start.is_blank() {
    fail Problem { message: "Write the start on the 24-hour clock, as in 18:30." }
  }

  opened = original
    else return Race { id: club.season.unused_id(), name, date, kind: details.kind, start }

  before = as_it_is_now(opened)
    else fail Problem { message: "Not saved. Another tab has changed or removed this race." }
  edited = Race { ..before, name, date, kind: details.kind }
  edited.retimed(start, meaning, club.season.boats) catch refusal {
    message: Text = match refusal {
      MeaningNeeded(_) => "Choose whether the finishes are clock times or elapsed times."
      EarlyClockTime(early) => "Not saved. {early.boat.name}'s finish, {timing.entry_text(before.entry(early.boat.id), none)}, wouldn't follow that start."
      ElapsedOutOfRange(_) => "That start doesn't fit the finishes that have been entered."
    }

    fail Problem { message }
  }
}
