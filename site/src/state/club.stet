// The season that's on trial, which is saved in the browser, and the history of changes to it.
import router
import storage
import extra/undo { History }
import widgets/toasts
import ../rules/race { Entry, Race }
import ../rules/scoresheet { Scoresheet }
import ../rules/season { Season }
import ../sample
import ./deeds { Deed }

// A season, and the deed that led to it.
data Version { season: Season, deed: Text }

var history = History<Version>.new(max_steps: 100)
var latest_deed = ""
var undo_notice = ""

// Earlier versions of the page saved here. It's only read, until there's a season in `saved`.
live earlier = storage.slot("season", sample.gull_reach())

// Only :unsent outlasts a crash. Undoing past another tab's change would erase that tab's work.
live saved =
  storage.slot("season", @earlier.value, area: :unsent, on.outside_change: forget_history())

pub live season = @saved.value
pub live sheet = Scoresheet(@season)
pub live is_unreadable = @saved.is_unreadable or (@saved.found is none and @earlier.is_unreadable)
pub live can_undo = @history.can_undo()
pub live can_redo = @history.can_redo()

pub fn saved_text() -> Text {
  Storage.get(:unsent, "season") else Storage.get(:local, "season") else ""
}

task guard_unsaved_season {
  run while @saved.has_failed

  await router.ask_before_leaving("Leave without downloading this season?")
}

// Makes one change that can be undone, or returns false if this tab was out of date.
pub fn change(deed: Deed, make_change: pure fn(edit Season)) -> ignorable Bool {
  if catch_up() { return false }
  before = current_version()
  @saved.change(make_change)
  if @season != before.season {
    @history.record(before)
    @latest_deed = deed.name
    end_offers()
    if deed.notice is some(message) { offer_undo(message) }
  } else if deed.notice is some(message) {
    toasts.show(message)
  }

  true
}

// Changes one boat's result in one race.
pub fn record(
  race_id: Int,
  boat_id: Int,
  entry: Entry,
  is_by_button: Bool = false,
) -> ignorable Bool {
  race = @season.races.first_where(it => it.id == race_id) else return false
  boat = @season.boats.first_where(it => it.id == boat_id) else return false
  change(deeds.entering(race, boat, entry, is_by_button), it => it.record(race_id, boat_id, entry))
}

pub fn undo_change() {
  if catch_up() { return }
  var version = current_version()
  if not @history.undo(edit version) { return }

  // The last Undo's notice stays without its button, or a quick second press would hide it.
  if offer_redo.running { toasts.show(@undo_notice) }
  @undo_notice = "Undid {@latest_deed}."
  restore(version)
  offer_redo()
}

pub fn redo_change() {
  if catch_up() { return }
  var version = current_version()
  if not @history.redo(edit version) { return }
  restore(version)
  toasts.show("Redid {@latest_deed}.")
}

fn current_version() -> Version { Version { season: @season, deed: @latest_deed } }

fn restore(version: Version) {
  @saved.set(version.season)
  @latest_deed = version.deed
  end_offers()
}

// A tab that the browser froze has missed the others' saves. Returns true if this one had, since
// what the person asked for was then meant for a season that's no longer there.
fn catch_up() -> Bool {
  shown = copy @season
  @saved.read_again()
  if @season == shown { return false }
  toasts.show(
    "Not saved. Another tab had changed the season, and this one now shows that. Check it, and try again.",
    kind: :warning,
    duration: 15s,
  )
  true
}

action offer_undo(message: Text) {
  restart if running

  if await toasts.show_with_button(message, "Undo") { undo_change() }
}

action offer_redo() {
  restart if running

  if await toasts.show_with_button(@undo_notice, "Redo", duration: 0s) { redo_change() }
}

// An offer is about one step, so it ends when the season next changes.
fn end_offers() {
  offer_undo.stop()
  offer_redo.stop()
}

fn forget_history() {
  @history.clear()
  end_offers()
}
