// The season that's on trial. Every change to it is made here, so that it's saved, can be undone
// and gets its notice.
import ../rules/race { Entry }
import ../rules/scoresheet { Scoresheet }
import ../rules/season { Season }
import ./deeds { Deed }
import ./history { History }
import ./notices { change_notices }
import ./saving { stored_season }

var history = History()
live saved = stored_season(on.outside_change: forget_history())
live notices = change_notices(on.undo: undo_change(), on.redo: redo_change())

pub live season = @saved.season
pub live sheet = Scoresheet(@season)
pub live is_unreadable = @saved.is_unreadable
pub live can_undo = @history.can_undo()
pub live can_redo = @history.can_redo()

// Makes one change that can be undone, or returns false if this tab was out of date.
pub fn change(deed: Deed, make_change: pure fn(edit Season)) -> ignorable Bool {
  if catch_up() { return false }
  before = copy @season
  @saved.change(make_change)
  if @season == before {
    @notices.already_done(deed)
  } else {
    @history.record(deed, before)
    @notices.done(deed)
  }

  true
}

// Changes one boat's result in one race.
pub fn record(
  race_id: Int,
  boat_id: Int,
  entry: Entry,
  is_by_button: Bool = false,
) -> ignorable Bool {
  race = @season.races.first_where(it => it.id == race_id) else return false
  boat = @season.boats.first_where(it => it.id == boat_id) else return false
  change(deeds.entering(race, boat, entry, is_by_button), it => it.record(race_id, boat_id, entry))
}

pub fn undo_change() {
  if catch_up() { return }
  var restored = copy @season
  deed = @history.undo(edit restored) else return
  @saved.set(restored)
  @notices.undone(deed)
}

pub fn redo_change() {
  if catch_up() { return }
  var restored = copy @season
  deed = @history.redo(edit restored) else return
  @saved.set(restored)
  @notices.redone(deed)
}

// Returns true if this tab was out of date, since what the person asked for was then meant for a
// season that's no longer there.
fn catch_up() -> Bool {
  was_behind = @saved.catch_up()
  if was_behind { @notices.out_of_date() }
  was_behind
}

// Undoing past another tab's change would erase that tab's work.
fn forget_history() {
  @history = History()
  @notices.end_offers()
}
