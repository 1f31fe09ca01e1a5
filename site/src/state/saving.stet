// Keeps the season in the browser, and the same in every tab.
import router
import storage
import ../rules/season { Season }
import ../sample

// `on.outside_change` runs when the season is one that this tab didn't save.
pub helper stored_season(on.outside_change) {
  // Earlier versions of the page saved here. It's only read, until there's a season in `slot`.
  live earlier = storage.slot("season", sample.gull_reach())

  // Only :unsent outlasts a crash.
  live slot =
    storage.slot("season", @earlier.value, area: :unsent, on.outside_change: on.outside_change())

  pub live season = @slot.value
  pub live is_unreadable = @slot.is_unreadable or (@slot.found is none and @earlier.is_unreadable)

  task guard_unstored_season {
    run while @slot.has_failed

    await router.ask_before_leaving("Leave without downloading this season?")
  }

  pub fn change(make_change: pure fn(edit Season)) { @slot.change(make_change) }
  pub fn set(next: Season) { @slot.set(next) }

  // A tab that the browser froze has missed the others' saves. Returns true if this one had.
  pub fn catch_up() -> Bool {
    shown = copy @season
    @slot.read_again()
    @season != shown
  }
}

// What's saved, even if it can't be read.
pub fn saved_text() -> Text {
  Storage.get(:unsent, "season") else Storage.get(:local, "season") else ""
}
