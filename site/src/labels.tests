// Each figure in a list has its label in sight: at the head of its column, or beside or above it
// once the rows have become cards.
import test_tabs { BoundingBox, BrowserTab, css }
import ./helpers/actions { save_proposal }
import ./helpers/measuring { is_inside, layout_widths, readable_names }
import ./helpers/opening { Device, open_four_races, open_page, phone }
import ./helpers/readings { slider_readings }
import ./helpers/seasons { one_race, with_boat_names }
import ./rules/examples { even_rules }
import ./rules/race { Boat }

with test_tabs

// A card's label is drawn by the data table's styles, in its cell's top left corner. It isn't an
// element, so it can't be measured. This is a little more than it takes up.
fn room_for_label(label: Str, cell: BoundingBox) -> BoundingBox {
  BoundingBox { ..cell, width: min(8.0 * F64(label.size), cell.width), height: 16.0 }
}

fn below(box: BoundingBox) -> BoundingBox {
  BoundingBox { ..box, y: box.y + box.height, height: F64.infinity() }
}

// The label of a table's column, which has to be in sight for each figure in that column. Only an
// element can be measured, so a cell's plain text has to be drawn by CellText.
fn label_in_sight(tab: BrowserTab, list: Str, column: Int) -> Text {
  (heading, cell) = ("{list} th:nth-child({column})", "{list} td:nth-child({column})")
  figures = tab.bounding_boxes(css("{cell} > :first-child"))
  if tab.texts(css(heading)) is [label] {
    under_head = below(tab.bounding_box(css(heading)))
    expect not tab.overflows_horizontally(css("{heading}, {heading} *"))
    expect figures.all(figure => is_inside(figure, under_head))
    return label
  }

  first_cell = css("{list} tr:nth-child(1 of :has([data-label])) td:nth-child({column})")
  label = tab.attribute(first_cell, "data-label") else panic("a card's cell has no label")
  for i, box in tab.bounding_boxes(css("{cell}:has(*)")) {
    expect is_inside(figures[i], box) and not figures[i].overlaps(room_for_label(label, box))
  }

  label
}

// Some columns of the row that has `mark` in it, each as its label and its figure.
fn read_row(tab: BrowserTab, list: Str, mark: Str, columns: [Int]) -> List<Text> {
  columns.flat_map(column => {
    label = label_in_sight(tab, list, column)
    tab.texts(css("{list} tr:has({mark}) td:nth-child({column}) > *")).map(it => "{label} {it}")
  })
}

fn result_of(tab: BrowserTab, boat: Str) -> List<Text> {
  read_row(tab, "#race", "[aria-label='Finish of {boat}']", [3, 4, 5, 6])
}

fn proposal(tab: BrowserTab, name: Str) -> List<Text> {
  read_row(tab, "#proposals", "[aria-label='Try {name}']", [2, 3, 4, 5])
}

test "a race's sheet labels a boat's times, handicap and points" {
  set_time_limit(3m)
  tab = open_page()
  tab.click("Races")
  for width in [360, 390, 768, 769, 1360] {
    tab.resize(width, 900)
    expect result_of(tab, "Firecrest")
      == ["Elapsed 0:52:45", "Handicap 1.042", "Corrected 0:54:58", "Points 1"]
  }
}

test "a boat that has no time still has the right labels" {
  tab = open_page()
  tab.resize(390, 900)
  tab.click("Races")
  expect result_of(tab, "Marigold") == ["Handicap 0.921", "Points Duty, 3.43"]
  expect result_of(tab, "Black Swan") == ["Handicap 1.096", "Points Absent, 11"]
}

test "a race that's opened from the scorecard shows its own figures" {
  tab = open_page()
  tab.resize(each(390, 820), 900)
  tab.click("Scorecard")
  tab.click("Commodore's Cup")
  expect result_of(tab, "Firecrest")
    == ["Elapsed 4:10:13", "Handicap 1.042", "Corrected 4:20:44", "Points 1"]
}

test "a proposal labels its shares, discards, trophy and margin" {
  set_time_limit(3m)
  tab = open_page()
  for width in [360, 390, 768, 769, 1360] {
    tab.resize(width, 900)
    expect proposal(tab, "Forgive the absences")
      == ["Shares 50 30 20", "Discards 6", "Trophy Firecrest", "Margin 12.29 points over Marigold"]
  }
}

test "long names are whole on a phone, and cover no label" {
  set_time_limit(3m)
  mark_2 = "Spirit of the Western Approaches Mark II"
  mark_4 = "Spirit of the Western Approaches Mark IV"
  var season = one_race([(mark_2, :finished(3600)), (mark_4, :finished(3000))])
  season.put_boat(Boat { ..season.boats[0], handicap: 0.9 })
  season.put_boat(Boat { ..season.boats[1], handicap: 1.1 })
  tab = open_page(season: season, rules: even_rules)
  tab.resize(360, 900)
  tables = css("html, :has(> table), td, td *")

  save_proposal(tab, "Even")
  expect proposal(tab, "Even")[2..] == ["Trophy {mark_2}", "Margin 1 point over {mark_4}"]
  expect readable_names(tab, "#proposals") == [mark_2] and not tab.overflows_horizontally(tables)
  tab.click("Races")
  expect tab.is_visible("1 race")
  expect result_of(tab, mark_2)[2..] == ["Corrected 0:54:00", "Points 1"]
  expect result_of(tab, mark_4)[2..] == ["Corrected 0:55:00", "Points 2"]
  expect readable_names(tab, "#race") == [mark_2, mark_4] and not tab.overflows_horizontally(tables)
}

test "every figure in every table has its label in sight, in any layout" {
  set_time_limit(10m)
  tab = open_page(
    season: with_boat_names(["W".repeat(40), "Spirit of the Western Approaches Mark II"]),
    device: Device { has_touch_screen: each(false, true) },
  )
  (button, list) = each(
    ("Trial", "main"),
    ("Scorecard", "main"),
    ("Races", "main"),
    ("Fleet", "main"),
    ("Open Marigold's season", "dialog"),
  )
  tab.click(button)

  // The first column names the row, and a row's buttons speak for themselves.
  labels = tab.texts(css("{list} th"))[1..].filter(label => label != "Actions")
  expect not labels.is_empty()
  for width in layout_widths {
    tab.resize(width, 3000)
    for at, label in labels { expect label_in_sight(tab, list, at + 2) == label }
  }
}

test "the standings and the map's legend, which aren't tables, say what their figures are too" {
  set_time_limit(3m)
  tab = open_page()
  for width in layout_widths {
    tab.resize(width, 3000)
    expect tab.is_visible("Each boat's part of the map")
    for (label, figure) in [("Rank", ".rank"), ("Total points", ".points")] {
      column = below(tab.bounding_box(css("#ladder span", text: label)))
      expect tab.bounding_boxes(css("#ladder {figure}"))
        .all(box => box.overlaps(column) and box.y >= column.y)
    }
  }
}

test "whatever a resting mouse is told, the keyboard can find too" {
  set_time_limit(3m)
  tab = open_four_races()
  tab.type("Evening races", "80")
  save_proposal(tab, "Midweek")

  for at, name in tab.texts(css("#ladder .boat-name")).reversed() {
    told = tab.name_of(css(".dot:nth-of-type({at + 1})"))
    tab.press_in("Open {name}'s season", "enter")
    expect tab.texts(css(".logbook .note")) == [told]
    tab.press("escape")
  }

  for discards in 0..=3 {
    told = tab.name_of(css(".winners g:nth-child({discards + 1}) rect"))
    leader = tab.texts(css("#ladder .boat-name"))[0]
    expect told == "{leader} wins with {discards}"
    tab.press_in("Discards per boat", "right")
  }

  tab.type("Evening races", "0")
  tab.press_in("Try Midweek", "enter")
  expect tab.attribute(css(".shares"), "title") == "80% evenings, 10% weekends and 10% regatta"
  expect slider_readings(tab)[..3] == ["80%", "10%", "10%"]

  // Anything else that has a title needs its own lines above.
  expect tab.count(css("main :is(:has(> title), [title])"))
    == tab.count(css(".dot, .winners rect, .shares"))
}
