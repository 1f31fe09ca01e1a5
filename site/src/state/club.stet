// The season that's on trial, which is saved in the browser, and the history of changes to it.
import router
import storage
import extra/undo { History }
import widgets/toasts
import ../rules/scoresheet { Scoresheet }
import ../rules/season { Season }
import ../sample

var history = History<Season>.new(max_steps: 100)

// Earlier versions of the page saved here. It's only read, until there's a season in `saved`.
live earlier = storage.slot("season", sample.gull_reach())

// Only :unsent outlasts a crash. Undoing past another tab's change would erase that tab's work.
live saved =
  storage.slot("season", @earlier.value, area: :unsent, on.outside_change: forget_history())

pub live season = @saved.value
pub live sheet = Scoresheet(@season)
pub live is_unreadable = @saved.is_unreadable or (@saved.found is none and @earlier.is_unreadable)
pub live can_undo = @history.can_undo()
pub live can_redo = @history.can_redo()

pub fn saved_text() -> Text {
  Storage.get(:unsent, "season") else Storage.get(:local, "season") else ""
}

task guard_unsaved_season {
  run while @saved.has_failed

  await router.ask_before_leaving("Leave without downloading this season?")
}

// Makes one change that can be undone, or returns false if this tab was out of date. A `notice`
// says what was done, and offers to undo it.
pub fn change(make_change: pure fn(edit Season), notice: Text? = none) -> ignorable Bool {
  if catch_up() { return false }
  before = copy @season
  @saved.change(make_change)
  if @season != before {
    @history.record(before)
    if notice is some(message) { offer_undo(message) } else { offer_undo.stop() }
  } else if notice is some(message) {
    toasts.show(message)
  }

  true
}

pub fn undo_change() {
  if catch_up() { return }
  var restored = copy @season
  if @history.undo(edit restored) { @saved.set(restored) }
  offer_undo.stop()
}

pub fn redo_change() {
  if catch_up() { return }
  var restored = copy @season
  if @history.redo(edit restored) { @saved.set(restored) }
}

// A tab that the browser froze has missed the others' saves. Returns true if this one had, since
// what the person asked for was then meant for a season that's no longer there.
fn catch_up() -> Bool {
  shown = copy @season
  @saved.read_again()
  if @season == shown { return false }
  toasts.show(
    "Not saved. Another tab had changed the season, and this one now shows that. Check it, and try again.",
    kind: :warning,
    duration: 15s,
  )
  true
}

// The offer ends at the next change, which it would otherwise undo.
action offer_undo(message: Text) {
  restart if running

  if await toasts.show_with_button(message, "Undo") { undo_change() }
}

fn forget_history() {
  @history.clear()
  offer_undo.stop()
}
