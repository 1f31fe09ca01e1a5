// A proposal keeps its settings, and says those that aren't usual.
import json
import test_tabs { BrowserTab, css }
import ./helpers/actions { load_sample, open_file, pick, save_proposal }
import ./helpers/measuring { is_anything_cut, is_inside, layout_widths, readable_names }
import ./helpers/opening { Device, open_four_races, open_page }
import ./helpers/readings { ladder, saved_season, verdict }
import ./helpers/seasons { with_longest_names }
import ./rules/season { Proposal, Rules }
import ./sample

with test_tabs

const sentences: List<Text> = [
  "A boat needs 15 races to qualify.",
  "Duties don't count toward qualifying.",
  "An absence costs the starters plus two.",
  "Absences can't be discarded.",
  "A win scores 0.75 points.",
]

// Moves one of the settings off its usual value.
fn change_setting(tab: BrowserTab, at: Int) {
  match at {
    0 => tab.type("Races to qualify", "15")
    1 => tab.click("Duties count toward qualifying")
    2 => tab.type("An absence costs", "starters plus two")
    3 => tab.click("Absences may be discarded")
    else => tab.type("A win scores", "0.75 points")
  }
}

fn settings(tab: BrowserTab) -> (Text, Bool, Text, Bool) {
  (
    tab.value("Races to qualify"),
    tab.is_checked("Duties count toward qualifying"),
    tab.value("An absence costs"),
    tab.is_checked("Absences may be discarded"),
  )
}

fn expect_sail_to_win(tab: BrowserTab) {
  expect settings(tab) == ("15", false, "starters_plus_two", false)
  expect verdict(tab) == ["Firecrest takes the trophy", "21.84 points ahead of Patience"]
  expect ladder(tab)[0] == "1 Firecrest 58.47" and ladder(tab).has("NQ Jackdaw 55.43")
  expect tab.texts(css("#proposals [aria-pressed]")) == ["Try", "Try", "Try", "Try", "On trial"]
}

test "a proposal keeps the settings about turning up, through other trials, a reload and a file" {
  set_time_limit(3m)
  tab = open_page()
  tab.click("Try Regatta showdown")
  for at in 0..4 { change_setting(tab, at) }
  save_proposal(tab, "Sail to win")
  row = css("#proposals tr:has([aria-label='Try Sail to win']) :is(.unusual, .winners, .margin)")
  saved = [sentences[..4].join(" "), "Firecrest", "21.84 points over Patience"]
  expect tab.texts(row) == saved
  tab.reload()
  expect_sail_to_win(tab)

  tab.click("Try This year's rules")
  expect settings(tab) == ("0", true, "fleet_plus_one", true) and tab.texts(row) == saved
  expect verdict(tab) == ["Patience takes the trophy", "4.86 points ahead of Marigold"]
  tab.reload()
  tab.click("Try Sail to win")
  expect_sail_to_win(tab)

  tab.click("Try This year's rules")
  pick(tab, "Download this season")
  load_sample(tab)
  expect tab.count(row) == 0
  open_file(tab, tab.downloads()[0].text())
  tab.click("Try Sail to win")
  expect_sail_to_win(tab)
}

test "any one unusual setting takes a proposal off trial, and is the only one that's put in words" {
  set_time_limit(3m)
  tab = open_page()
  usual = "50% evenings, 30% weekends and 20% regatta, with 2 discards."
  for at, sentence in sentences {
    tab.click("Try This year's rules")
    change_setting(tab, at)
    expect not tab.texts(css("#proposals [aria-pressed]")).has("On trial")
    tab.click("Save as a proposal")
    expect tab.texts(css("dialog form > p")) == ["{usual} {sentence}"]
    tab.type("Name", "Plan {at}")
    tab.click("Save")
    tab.click("Scorecard")
    expect tab.texts(css("#scorecard hgroup p"))
      == ["Points before weighting. The totals use {usual} {sentence}"]
    tab.click("Trial")
  }

  expect tab.texts(css(".unusual")) == sentences
}

// Each setting's control is inside its own row, and no row is on another or on Save.
fn expect_clear_settings(tab: BrowserTab) {
  rows = tab.bounding_boxes(css("#rules :is(label, button)"))
  controls = tab.bounding_boxes(css("#rules label > :is(input, select)"))
  expect rows.size == 5 and controls.size == 4
  for at, control in controls { expect is_inside(control, rows[at]) }
  for row in rows {
    expect is_inside(row, tab.bounding_box(css("#rules")))
    expect rows.count(other => other.overlaps(row)) == 1
  }
}

test "the settings' words and the NQ boats are whole and clear, in any layout and on paper" {
  set_time_limit(5m)
  rules = Rules {
    ..sample.usual_rules,
    races_to_qualify: 15,
    duties_qualify: false,
    absence_cost: :starters_plus_two,
    may_discard_absences: false,
    win_score: :three_quarters,
  }

  is_hard = each(false, true)
  var season = if is_hard { with_longest_names("W") } else { sample.gull_reach() }
  season.put_proposal(Proposal { ..season.proposals[0], rules })
  season.put_proposal(Proposal {
    ..season.proposals[1],
    rules: Rules { ..rules, races_to_qualify: 20 },
  })

  tab = open_page(season: season, rules: rules, device: Device { has_touch_screen: is_hard })
  (screen, words, frame) = each(
    ("Trial", "tr:has([aria-pressed=true]) .unusual", "tr:has([aria-pressed=true]) td:first-child"),
    ("Scorecard", "#scorecard hgroup p", "#scorecard header"),
  )

  tab.click(screen)
  for width in layout_widths[..] + [820, 1360, 718] {
    tab.resize(width, 3000)
    tab.set_printing(width == 718)
    expect tab.texts(css(words))[0].ends_with(sentences.join(" "))
    expect is_inside(tab.bounding_box(css(words)), tab.bounding_box(css(frame)))
    expect not tab.overflows_horizontally(css("html, .panel, td, td > *, p, label, .rank"))

    // On paper, some of what this measures has no box.
    if width != 718 { expect not is_anything_cut(tab) }
    if screen == "Trial" { expect readable_names(tab, "#ladder").size == 10 }
    if screen == "Trial" { expect_clear_settings(tab) }
  }
}

test "a file with an impossible setting is refused, and nothing changes" {
  set_time_limit(3m)
  tab = open_four_races()
  (before, file) = (saved_season(tab), json.encode(sample.gull_reach()))
  for (setting, usual, impossible) in [
    ("races_to_qualify", "0", "-1"),
    ("races_to_qualify", "0", "1.5"),
    ("races_to_qualify", "0", "null"),
    ("duties_qualify", "true", `"maybe"`),
    ("absence_cost", `"fleet_plus_one"`, `"free"`),
    ("may_discard_absences", "true", "2"),
    ("win_score", `"one_point"`, "0.5"),
    ("win_score", `"one_point"`, `"half"`),
    ("win_score", `"one_point"`, "null"),
  ] {
    open_file(tab, file.replace("\"{setting}\":{usual}", "\"{setting}\":{impossible}"))
    expect tab.is_visible("That isn't a season's file, so nothing has changed.")
    tab.click("Cancel")
    expect saved_season(tab) == before and ladder(tab)[0] == "1 Coot 7.00"
  }
}
