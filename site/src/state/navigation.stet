// Which screen is showing.

pub table Screen | label: Str {
  trial          | "Trial"
  fleet          | "Fleet"
}

pub var screen = Screen.trial

pub fn show(next: Screen) { @screen = next }
