// The files in old_files/ were downloaded from the page before it had its settings about turning
// up. Never write them again from newer code.
import test_tabs { css, open_tab }
import ./helpers { drop_file, ladder, margins, open_season, pick }

with test_tabs

const old_sample: Str = embed "old_files/sample.json"
const old_files = embed "old_files/"

const scorecards: List<(Text, Text)> = [
  ("This year's rules", "this_years_rules.csv"),
  ("Forgive the absences", "forgive_the_absences.csv"),
  ("Long races first", "long_races_first.csv"),
  ("Regatta showdown", "regatta_showdown.csv"),
]

test "an old season opens from a file or the browser, with the same margins and scorecards" {
  set_time_limit(3m)
  tab = open_season()
  if each(true, false) {
    pick(tab, "Open a season's file…")
    drop_file(tab, old_sample)
  } else {
    tab.store(:unsent, "season", old_sample)
    tab.reload()
  }

  expect margins(tab) == ["4.86", "12.29", "5.51", "3.17"]
  for at, (name, file) in scorecards {
    tab.click("Try {name}")
    expect tab.count(css(".unusual")) == 0
    tab.click("Scorecard")
    tab.click("Download as CSV")
    expect old_files.any(((kept, bytes)) => kept == file and bytes == tab.downloads()[at].body)
    tab.click("Trial")
  }
}

test "old rules on trial keep their shares and discards" {
  tab = open_tab("/")
  tab.store(:local, "rules", `{"shares":{"evening":15,"weekend":70,"regatta":15},"discards":2}`)
  tab.reload()
  expect tab.texts(css("#proposals [aria-pressed]")) == ["Try", "Try", "On trial", "Try"]
  expect ladder(tab)[0].starts_with("1 Long Shot ")
}
