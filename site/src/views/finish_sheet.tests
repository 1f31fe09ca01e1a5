import test_tabs { BrowserTab, css }
import ../helpers/actions { enter, open_race, set_start, undo_button }
import ../helpers/measuring { is_inside }
import ../helpers/opening { open_four_races, open_page }
import ../helpers/readings { ladder, sheet_row, verdict }
import ../helpers/seasons { with_boat_names, yacht_names }
import ../rules/examples { even_rules, four_races }

with test_tabs

fn points(tab: BrowserTab) -> List<Text> { tab.texts(css("#race td strong")) }

test "a finish is corrected and scored at once, and Enter goes on to the next boat" {
  tab = open_four_races()
  open_race(tab, "Race 3")
  enter(tab, "Brant", "22640")
  expect tab.value("Finish of Brant") == "2:26:40" and tab.is_focused("Finish of Coot")
  expect points(tab) == ["3", "Tied, 1.5", "Tied, 1.5"]
  expect tab.texts(css("#race td.numeric"))[8..11] == ["1:13:20", "2.000", "2:26:40"]
  tab.click(undo_button)
  expect tab.value("Finish of Brant") == "2:31:40" and points(tab) == ["2", "3", "1"]
}

test "a finish that's left by going to another screen is saved" {
  tab = open_four_races()
  open_race(tab, "Race 4")
  tab.type("Finish of Auk", "1:00:00")
  tab.click("Trial")
  expect ladder(tab) == ["1 Auk 5.50", "2 Coot 8.50", "3 Brant 9.50"]
}

test "a slip is explained, and changes nothing" {
  tab = open_four_races()
  open_race(tab, "Race 1")
  enter(tab, "Auk", "59:7")
  expect tab.texts(css("#race [role=alert]")) == ["Not saved. Write a time such as 52:10."]
  expect tab.value("Finish of Auk") == "59:7" and tab.is_focused("Finish of Auk")
  expect points(tab) == ["1", "2", "Absent, 4"]
  open_race(tab, "Race 2")
  expect tab.count(css("#race [role=alert]")) == 0 and tab.value("Finish of Auk") == "0:53:20"
}

test "a stopwatch's hundredths don't turn the winner's minutes into hours" {
  tab = open_four_races()
  open_race(tab, "Race 1")
  enter(tab, "Auk", "50:00.45")
  expect points(tab) == ["1", "2", "Absent, 4"]
  expect tab.texts(css("#race [role=alert]")) == ["Not saved. Write a time such as 52:10."]
}

test "a duty earns the average of the sailed races, and a second press takes it back" {
  tab = open_four_races()
  open_race(tab, "Race 4")
  tab.click("Duty: Auk")
  tab.click("Retired: Coot")
  expect points(tab) == ["Duty, 1.5", "1", "Retired, 3"]
  tab.click("Duty: Auk")
  expect points(tab)[0] == "Absent, 4"
  enter(tab, "Brant", "")
  expect tab.is_visible("This race isn't scored until a boat has finished it.")
}

test "a race with a start takes finishes by the clock, which stay put when the start is mended" {
  tab = open_four_races()
  open_race(tab, "Race 1")
  set_start(tab, "18:00", answer: "Elapsed times")
  enter(tab, "Coot", "18:30:00")
  expect points(tab) == ["1", "2", "3"]
  set_start(tab, "18:20")
  expect tab.value("Finish of Auk") == "18:50:00" and points(tab) == ["2", "3", "1"]
  set_start(tab, "18:40")
  expect tab.is_visible("That start doesn't fit the finishes that have been entered.")
}

test "Enter goes all the way down a fleet that's longer than the window" {
  set_time_limit(3m)
  var season = four_races()
  for id in 10..50 {
    season.put_boat(Boat { id, name: "Boat {id}", handicap: 1, color: id })
  }

  tab = open_page(season: season, rules: even_rules)
  open_race(tab, "Race 1")
  tab.focus("Finish of Auk")
  for _ in 1..season.boats.size { tab.press("enter") }
  expect tab.is_focused("Finish of Boat 49")
}

test "a tablet shows each boat's name and its points together" {
  tab = open_page(season: with_boat_names(yacht_names))
  tab.resize(820, 1180)
  open_race(tab, "Wednesday 1")
  expect tab.texts(css("#race .boat-name"))[..5] == yacht_names
  expect points(tab)[..5] == ["1", "2", "5", "4", "Duty, 3.43"]
  panel = tab.bounding_box(css("#race"))
  expect tab.bounding_boxes(css("#race td :is(.boat-name, strong)"))
    .all(box => is_inside(box, panel))
}

test "a race's form keeps what another tab entered while it was open" {
  (first, second) = (open_four_races(), open_page())
  open_race(first, "Race 1")
  open_race(second, "Race 1")
  first.click("Edit this race")
  first.type("Name", "Opener")
  enter(second, "Coot", "20:00")
  second.click("Compulsory race")
  first.click("Save")
  expect second.texts(css("#race h2")) == ["Opener"]
  expect points(second) == ["2", "3", "1"] and second.is_checked("Compulsory race")
}

test "other clubs' codes are understood, and a finish after midnight has 24 hours added" {
  set_time_limit(3m)
  tab = open_page()
  open_race(tab, "Wednesday 1")
  for (boat, typed) in [
    ("Firecrest", "dnf"), ("Patience", "OOD"), ("Long Shot", "DNS"), ("Dabchick", "1:10"),
  ] {
    enter(tab, boat, typed)
  }

  expect tab.has_text(css("#race [role=alert]"), "Not saved. A finish has to follow the start.")
  enter(tab, "Dabchick", "25.10.00")
  expect sheet_row(tab, "Firecrest") == ["RET", "Retired, 7"]
  expect sheet_row(tab, "Patience") == ["DUTY", "Duty, 4.03"]
  expect sheet_row(tab, "Long Shot") == ["", "Absent, 11"]
  expect sheet_row(tab, "Dabchick") == ["25:10:00", "6:40:00", "5:24:48", "5"]
  tab.click("Trial")
  expect verdict(tab) == ["Patience takes the trophy", "2.73 points ahead of Marigold"]
}
