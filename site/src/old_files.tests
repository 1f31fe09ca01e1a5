// The files in old_files/ were downloaded from earlier versions of the page, so never write them
// again from newer code. sample_with_settings.json and sail_to_win.csv are from before a win could
// score 0.75, and the others from before the settings about turning up.
import test_tabs { BrowserTab, css }
import ./helpers/actions { open_file }
import ./helpers/opening { open_four_races, open_page }
import ./helpers/readings { ladder, margins }

with test_tabs

const old_sample: Str = embed "old_files/sample.json"
const sample_with_settings: Str = embed "old_files/sample_with_settings.json"
const old_files = embed "old_files/"

const scorecards: List<(Text, Text)> = [
  ("This year's rules", "this_years_rules.csv"),
  ("Forgive the absences", "forgive_the_absences.csv"),
  ("Long races first", "long_races_first.csv"),
  ("Regatta showdown", "regatta_showdown.csv"),
]

fn load_old_season(tab: BrowserTab, text: Str, is_from_file: Bool) {
  if is_from_file {
    open_file(tab, text)
  } else {
    tab.store(:unsent, "season", text)
    tab.reload()
  }
}

fn expect_old_scorecard(tab: BrowserTab, proposal: Str, file: Str) {
  tab.click("Try {proposal}")
  expect tab.value("A win scores") == "one_point"
  tab.click("Scorecard")
  tab.click("Download as CSV")
  expect old_files.any(((kept, bytes)) => kept == file and bytes == tab.downloads().last()?.body)
  tab.click("Trial")
}

test "an old season opens from a file or the browser, with the same margins and scorecards" {
  set_time_limit(3m)
  tab = open_four_races()
  load_old_season(tab, old_sample, each(true, false))
  expect margins(tab) == ["4.86", "12.29", "5.51", "3.17"]
  for (name, file) in scorecards {
    expect_old_scorecard(tab, name, file)
    expect tab.count(css(".unusual")) == 0
  }
}

test "so does one whose proposals have the settings about turning up" {
  set_time_limit(3m)
  tab = open_four_races()
  load_old_season(tab, sample_with_settings, each(true, false))
  expect margins(tab) == ["4.86", "12.29", "5.51", "3.17", "21.84"]
  expect tab.count(css(".unusual")) == 1
  for (name, file) in scorecards + [("Sail to win", "sail_to_win.csv")] {
    expect_old_scorecard(tab, name, file)
  }
}

test "old rules on trial keep their shares and discards" {
  tab = open_page()
  tab.store(:local, "rules", `{"shares":{"evening":15,"weekend":70,"regatta":15},"discards":2}`)
  tab.reload()
  expect tab.texts(css("#proposals [aria-pressed]")) == ["Try", "Try", "On trial", "Try"]
  expect ladder(tab)[0].starts_with("1 Long Shot ")
}

test "old rules on trial keep their settings about turning up, and get 1 point for a win" {
  set_time_limit(3m)
  tab = open_four_races()
  load_old_season(tab, sample_with_settings, false)
  tab.store(
    :local,
    "rules",
    `{"shares":{"evening":20,"weekend":20,"regatta":60},"discards":1,"races_to_qualify":15,"duties_qualify":false,"absence_cost":"starters_plus_two","may_discard_absences":false}`,
  )
  tab.reload()
  expect tab.texts(css("#proposals [aria-pressed]")) == ["Try", "Try", "Try", "Try", "On trial"]
  expect ladder(tab)[0] == "1 Firecrest 58.47" and tab.value("A win scores") == "one_point"
}
