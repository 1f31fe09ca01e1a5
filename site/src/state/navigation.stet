// Which screen is showing, and which race is open on it.

pub table Screen | label: Str {
  trial          | "Trial"
  scorecard      | "Scorecard"
  races          | "Races"
  fleet          | "Fleet"
}

pub var screen = Screen.trial
pub var race_id: Int? = none

pub fn show(next: Screen) { @screen = next }

pub fn show_race(id: Int) { (@screen, @race_id) = (:races, id) }
