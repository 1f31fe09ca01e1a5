// Wherever a race's or a sailor's name is shown, it's whole. `texts` gives a name even if it's cut
// off, so these tests measure where it's drawn.
import test_tabs { BrowserTab, css }
import ./helpers/actions { open_race, set_start }
import ./helpers/measuring { is_anything_cut, is_inside, layout_widths }
import ./helpers/opening { Device, open_page }
import ./helpers/seasons { with_longest_names }
import ./rules/examples { even_rules }
import ./rules/race { Boat, Race }
import ./sample

with test_tabs

// The text of each `words`. It has to be whole, inside its own `holder`, and clear of all else in
// its `line`.
fn whole_texts(tab: BrowserTab, line: Str, holder: Str, words: Str) -> List<Text> {
  (held, name) = ("{line} > {holder}", "{line} > {holder} {words}")
  expect not tab.overflows_horizontally(css("html, {held}, {name}"))

  (holders, names) = (tab.bounding_boxes(css(held)), tab.bounding_boxes(css(name)))
  neighbors = tab.bounding_boxes(css("{line} > *"))
  expect names.size == holders.size
  for i, box in names {
    expect is_inside(box, holders[i]) and neighbors.count(other => other.overlaps(box)) == 1
  }

  tab.texts(css(name))
}

fn in_calendar(tab: BrowserTab) -> List<Text> {
  expect not tab.overflows_horizontally(css("#calendar, #calendar button"))
  whole_texts(tab, "#calendar", "button", ".title")
}

fn over_sheet(tab: BrowserTab) -> List<Text> { whole_texts(tab, "#race > header", "hgroup", "h2") }

fn in_scorecard(tab: BrowserTab) -> List<Text> {
  whole_texts(tab, "#scorecard thead tr", "[data-kind]", "button > span:last-child")
}

fn in_logbook(tab: BrowserTab) -> List<Text> {
  expect not tab.overflows_horizontally(css(".logbook, .logbook :has(> table)"))
  whole_texts(tab, ".logbook tbody tr", "td:first-child", "> span")
}

fn sailor_in_logbook(tab: BrowserTab) -> List<Text> {
  whole_texts(tab, ".logbook header", "hgroup", "p")
}

fn sailors_in_fleet(tab: BrowserTab) -> List<Text> {
  expect not tab.overflows_horizontally(css("#fleet :has(> table)"))
  whole_texts(tab, "#fleet tbody tr", "td:nth-child(2)", "> span")
}

test "races whose names begin alike can be told apart, and a sailor's long name is whole" {
  set_time_limit(5m)
  series = "Wednesday Evening Points Series Race"
  sailor = "Imogen Hale and Alexandra Featherstone"
  var season = sample.gull_reach()
  season.put_race(Race { ..season.races[0], name: "{series} 1" })
  season.put_race(Race { ..season.races[1], name: "W".repeat(40) })
  season.put_race(Race { ..season.races[17], name: "{series} 10" })
  season.put_boat(Boat { ..season.boats[0], sailor })
  names = season.calendar().map(race => race.name)

  // The phone has a touch screen, which gets larger text and buttons.
  width = each(1360, 820, 360)
  tab = open_page(season: season, device: Device { has_touch_screen: width == 360 })
  tab.resize(width, 900)

  tab.click("Scorecard")
  expect in_scorecard(tab) == names
  for at in [0, 1, 17] {
    open_race(tab, names[at])
    expect over_sheet(tab) == [names[at]]
  }

  expect in_calendar(tab) == names
  tab.click("Fleet")
  expect sailors_in_fleet(tab)[0] == sailor
  tab.click("Trial")
  tab.click("Open Firecrest's season")
  expect in_logbook(tab) == names and sailor_in_logbook(tab) == [sailor]
}

type Place = trial | scorecard | races | fleet | logbook

test "no race's or sailor's name is cut off or covers anything, in any place or layout" {
  set_time_limit(5m)
  season = with_longest_names(each("W", "abcdefghijklmnopqrstuvwxyzAMQ"))
  (names, sailors) = (season.races.map(it => it.name), season.boats.map(it => it.sailor))
  (tab, place) = (open_page(season: season, rules: even_rules), each(Place.all))
  tab.click(match place {
    :trial => "Trial"
    :scorecard => "Scorecard"
    :races => "Races"
    :fleet => "Fleet"
    :logbook => "Open {season.boats[0].name}'s season"
  })

  for width in layout_widths {
    tab.resize(width, 3000)
    expect not is_anything_cut(tab)
    match place {
      :trial => expect whole_texts(tab, ".long-finishes ul", "li", "button") == names[..3]
      :scorecard => expect in_scorecard(tab) == names
      :races => expect in_calendar(tab) == names and over_sheet(tab) == [names[0]]
      :fleet => expect sailors_in_fleet(tab) == sailors
      :logbook => expect in_logbook(tab) == names and sailor_in_logbook(tab) == [sailors[0]]
    }
  }
}

test "nor is one in a form's refusal or a toast" {
  set_time_limit(3m)
  season = with_longest_names("W")
  tab = open_page(season: season, rules: even_rules)
  tab.resize(360, 900)
  tab.click("Races")
  set_start(tab, "")
  tab.type("Finish of {season.boats[0].name}", "52:45")
  set_start(tab, "18:30", answer: "Clock times")
  expect tab.has_text(css("dialog [role=alert]"), season.boats[0].name) and not is_anything_cut(tab)
  tab.click("Cancel")
  tab.click("Delete this race")
  expect tab.has_text(css(".toast"), season.races[0].name) and not is_anything_cut(tab)
}
