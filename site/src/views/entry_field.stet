// The field for one boat's finish, with its buttons for a retirement and a duty.
import browser
import router
import widgets/toasts
import ../rules/long_finishes
import ../rules/race { Boat, Entry, Race }
import ../rules/timing { Misreading }
import ../state/club
import ./long_finish { LongFinishMark }

pub view EntryField(race: Race, boat: Boat, on.done) {
  // What's typed stays in the field until it has been read and saved.
  var unsaved: Text? = none
  var misreading: Misreading? = none
  var has_replaced_finish = false
  live entry = race.entry(boat.id)
  live saved_text = timing.entry_text(@entry, race.start)

  fn show_saved_text() { (@unsaved, @misreading) = (none, none) }

  task follow_saved_text {
    restart on @saved_text

    show_saved_text()
  }

  task guard_unsaved_text {
    run while @unsaved is not none

    on_exit(() => if @unsaved is some(typed) {
      message = "{boat.name}'s finish in {race.name}, “{typed}”, wasn't saved."
      toasts.show(message, kind: :warning, duration: 0s)
    })

    await router.ask_before_leaving("Leave without saving this finish?")
  }

  fn record(next: Entry, is_by_button: Bool = false) {
    if club.record(race.id, boat.id, next, is_by_button: is_by_button) { show_saved_text() }
  }

  fn enter() {
    typed = @unsaved else return
    @misreading = none
    record(timing.read_entry(typed, race.start)) catch why { @misreading = why }
  }

  fn toggle(code: Entry, click_count: Int) {
    // The second half of a double click would end the offer to bring the finish back.
    if click_count > 1 and @has_replaced_finish { return }

    // A finish that the click has just entered isn't in `race` yet.
    before = club.season.races.first_where(it => it.id == race.id)?.entry(boat.id) else return
    @has_replaced_finish = before is :finished(_)
    record(if before == code { :absent } else { code }, is_by_button: true)
  }

  <div class="entry">
    <input
      id="finish-{boat.id}"
      aria-label="Finish of {boat.name}"
      aria-invalid={@misreading is not none}
      inputmode="decimal"
      autocomplete="off"
      value={@unsaved else @saved_text}
      on.input={@unsaved = value}
      on.blur={enter()}
      on.keydown.enter={
        enter()
        if @unsaved is none { on.done() }
      }
    />
    // Tab skips these, and goes from finish to finish. Taking the focus enters any finish that's
    // being typed, whose mark may move this row from under the pointer. So that waits for the
    // click.
    for (label, code) in [("Retired", Entry.retired), ("Duty", Entry.on_duty)] key label {
      <button
        class="ghost small"
        tabindex="-1"
        aria-label="{label}: {boat.name}"
        aria-pressed={@entry == code}
        on.mousedown.prevent={}
        on.click={
          take_focus(event)
          await next_draw()
          toggle(code, event.click_count)
        }
      >
        {label}
      </button>
    }
  </div>
  if long_finishes.is_long(@entry) { <LongFinishMark/> }
  if @misreading is some(why) {
    <small class="danger" role="alert">"Not saved. {explain(why, race.start is not none)}"</small>
  }
}

// Window.focus would wait for the next draw, and so enter a typed finish after the button's change.
fn take_focus(click: PointerEvent) {
  browser.event_of(click.handle)?.target?.as<HTMLElement>()?.focus()
}

table explain(why: Misreading, is_clock: Bool) -> Str {
  :not_a_time      | true  => "Write a time such as 19:42:07."
  :not_a_time      | false => "Write a time such as 52:10."
  :not_after_start | true  => "A finish has to follow the start. Use the 24-hour clock, and 25:10 for 1:10 the next day."
  :not_after_start | false => "A time has to be more than zero."
  :too_long        | _     => "That's too long for a race."
}
