const half_past_six: Start = 18 * 3600 + 30 * 60

test "a finish can be typed in several ways" {
  typed = each("19:42:07", " 19.42.07 ", "19 42 07", "194207")
  expect read_entry(typed, half_past_six) == :finished(4327)
}

test "two numbers are hours and minutes on a clock, and minutes and seconds on a stopwatch" {
  expect read_entry("19:42", half_past_six) == :finished(4320)
  expect read_entry("19:42", none) == :finished(1182)
  expect read_entry(each("75:00", "75.00"), none) == :finished(4500)
  expect read_entry(each("10203", "1.02.03"), none) == :finished(3723)
}

test "a finish has to follow the start, so one after midnight has 24 hours added" {
  expect read_entry(each("1:10:00", "18:30"), half_past_six) fails :not_after_start
  expect read_entry("25:10:00", half_past_six) == :finished(24000)
  expect read_entry("0:00", none) fails :not_after_start
  expect read_entry("1000:00:00", none) fails :too_long
}

test "slips aren't taken for times" {
  typed = each(
    "3",
    "19:4:07",
    "19:42:7",
    "19:60:00",
    "19:42:",
    ":42",
    "-19:42",
    "1:02:03:04",
    "é",
    "99999999999999999999:00",
  )
  expect read_entry(typed, none) fails :not_a_time
}

test "codes can be in either case" {
  expect read_entry(each("ret", "DNF"), none) == :retired
  expect read_entry(each("Duty", "ood"), none) == :on_duty
  expect read_entry(each(" ", "dnc", "DNS"), none) == :absent
}

test "a start is a time of day" {
  expect read_start("1830") == half_past_six
  expect read_start("24:00") is none
}

test "what's written reads back" (entry: Entry, start: Start?) {
  expect read_entry(entry_text(entry, start), start) == entry
}

test "however a time is written, it's refused if it has a fraction of a second" (
  minutes: u8,
  seconds: u8,
  start: Start?,
) {
  elapsed = 60 * (1 + Int(minutes)) + seconds % 60
  in_full = entry_text(:finished(elapsed), start)
  written: Text = if start is none { in_full.strip_prefix("0:") else in_full } else { in_full }
  for separator in [":", " ", ""] {
    whole = written.replace(":", separator)
    expect read_entry(whole, start) == :finished(elapsed)
    for fraction in [".4", ".45", ".456", ",45"] {
      expect read_entry("{whole}{fraction}", start) fails :not_a_time
    }
  }
}
