// Scrolling never changes the rules on trial.
import random
import test_tabs { BrowserTab, css }
import ./helpers/opening { open_page, phone, store_rules }
import ./helpers/readings { slider_readings, verdict }
import ./rules/examples { rules }

with test_tabs

const usual: List<Text> = ["50%", "30%", "20%", "2", "0"]

const sliders: List<Text> = [
  "Evening races", "Weekend races", "Regatta races", "Discards per boat", "Races to qualify",
]

fn chart() -> Text { css(".chart") }
fn scrolled(tab: BrowserTab) -> F64 { -tab.bounding_box(css("main")).y }

// Scrolls the target clear of the banner, with room to swipe either way.
fn bring_into_view(tab: BrowserTab, target: Str) {
  tab.scroll_by(css("html"), 0.0, tab.bounding_box(target).y - 250.0)
}

// Moves a finger from a point of the target, and returns how far that scrolled the page. On the
// map, distances are in its own units, of which 235 are 200 pixels.
fn swipe(tab: BrowserTab, target: Str, x: F64, y: F64, dx: F64, dy: F64) -> F64 {
  bring_into_view(tab, target)
  tab.finger_down(target, x, y)
  before = scrolled(tab)
  tab.finger_move(target, x + dx, y + dy)
  tab.finger_up()
  scrolled(tab) - before
}

test "a swipe up from the map or a slider scrolls, and only one from the ring changes the rules" {
  set_time_limit(3m)
  tab = open_page(device: phone)
  for slider in sliders {
    box = tab.bounding_box(slider)
    distance = swipe(tab, slider, box.width * 2.0 / 3.0, box.height / 2.0, 0.0, -200.0)
    expect distance > 100.0 and slider_readings(tab) == usual
  }

  for (x, y) in [(16.0, 357.0), (120.0, 40.0)] {
    expect swipe(tab, chart(), x, y, 0.0, -235.0) > 100.0 and slider_readings(tab) == usual
  }

  tab.reload()
  expect slider_readings(tab) == usual
  expect swipe(tab, chart(), 162.0, 295.0, 38.0, -290.0) == 0.0
  expect slider_readings(tab)[..3] == ["0%", "0%", "100%"]
  expect verdict(tab) == ["Jackdaw takes the trophy", "10 points ahead of Marigold"]
}

test "a tap on the map or a slider sets the rules, and so does a sideways drag" {
  set_time_limit(3m)
  (tab, is_drag) = (open_page(device: phone), each(false, true))
  for at, slider in sliders {
    box = tab.bounding_box(slider)
    (middle, y) = (box.width / 2.0, box.height / 2.0)
    if is_drag {
      expect swipe(tab, slider, 10.0, y, middle - 10.0, 5.0) == 0.0
    } else {
      tab.tap(slider)
    }

    expect slider_readings(tab)[at] == ["50%", "50%", "50%", "9", "10"][at]
    expect tab.value(slider) == slider_readings(tab)[at].replace("%", "")
  }

  if is_drag {
    expect swipe(tab, chart(), 330.0, 360.0, -130.0, 0.0) == 0.0
  } else {
    tab.finger_down(chart(), 200.0, 360.0)
    tab.finger_up()
  }

  expect slider_readings(tab)[..3] == ["50%", "50%", "0%"]
}

fn rest_two_fingers(tab: BrowserTab, target: Str, y: F64) {
  bring_into_view(tab, target)
  tab.finger_down(target, 120.0, y)
  tab.finger_down(target, 240.0, y, finger: 2)
  tab.finger_up(finger: 2)
  tab.finger_up()
}

test "two resting fingers change nothing, and the next tap still counts" {
  set_time_limit(3m)
  (tab, discards) = (open_page(device: phone), "Discards per boat")
  expect swipe(tab, chart(), 370.0, 360.0, -170.0, 0.0) == 0.0
  dragged: List<Text> = ["50%", "50%", "0%", "2", "0"]
  expect slider_readings(tab) == dragged
  expect verdict(tab) == ["Patience takes the trophy", "9.81 points ahead of Long Shot"]
  rest_two_fingers(tab, chart(), 200.0)
  expect slider_readings(tab) == dragged
  rest_two_fingers(tab, discards, tab.bounding_box(discards).height / 2.0)
  expect slider_readings(tab) == dragged
  tab.tap(discards)
  expect slider_readings(tab)[3] == "9"
  expect verdict(tab) == ["Firecrest takes the trophy", "5 points ahead of Long Shot"]
}

test "a drag that the browser takes over puts the rules back as they were" {
  set_time_limit(3m)
  (tab, (target, y)) =
    (open_page(device: phone), each<(Text, F64)>(("Evening races", 10.0), (chart(), 360.0)))
  bring_into_view(tab, target)
  tab.finger_down(target, 320.0, y)
  tab.finger_move(target, 250.0, y)
  expect slider_readings(tab) != usual
  tab.cancel_touch()
  expect slider_readings(tab) == usual
}

// Besides a plain swipe, the finger may waver as it lands, or be joined by another.
type Manner = plain | wavering | two_fingers

test "wherever it begins, a swipe up or down scrolls, and the rules aren't changed even for a moment" {
  set_time_limit(10m)
  (tab, target) =
    (open_page(device: phone), each(sliders + [css(".settings"), css("#map"), css("#ladder")]))
  var rng = random.new(target.size)
  for n in 0..9 {
    bring_into_view(tab, target)
    (box, manner) = (tab.bounding_box(target), Manner.all[n % 3])
    (x, y) =
      (box.width * (0.05 + 0.9 * rng.float()), min(box.height, 350.0) * (0.1 + 0.8 * rng.float()))
    if target == css("#map") and (y - ring_in_panel(tab).1).abs() < 50.0 { continue }

    (dx, dy) = (100.0 * rng.float() - 50.0, if n % 2 == 0 { -120.0 } else { 120.0 })
    tab.finger_down(target, x, y)
    before = scrolled(tab)
    if manner is :wavering { tab.finger_move(target, x + 6.0, y) }
    if manner is :two_fingers { tab.finger_down(target, box.width - x, y, finger: 2) }
    expect tab.stored(:local, "rules") is none
    tab.finger_move(target, x + dx, y + dy)
    if manner is :two_fingers { tab.finger_up(finger: 2) }
    tab.finger_up()
    expect tab.stored(:local, "rules") is none and slider_readings(tab) == usual
    expect sliders.map(slider => tab.value(slider)) == ["50", "30", "20", "2", "0"]
    if manner is not :two_fingers { expect (scrolled(tab) - before) * dy < 0.0 }
  }

  // Afterwards, the keyboard works as ever.
  if sliders.has(target) {
    tab.press_in(target, "right")
    expect slider_readings(tab) != usual
  }
}

fn ring_in_panel(tab: BrowserTab) -> (F64, F64) {
  (ring, panel) = (tab.bounding_box(css(".ring")), tab.bounding_box(css("#map")))
  (ring.x + ring.width / 2.0 - panel.x, ring.y + ring.height / 2.0 - panel.y)
}

test "a drag from within a fingertip of the ring moves it any way, wherever the ring is" {
  set_time_limit(5m)
  tab = open_page(device: phone)
  chosen = each(rules(50, 30, 20), rules(100, 0, 0), rules(0, 100, 0), rules(0, 0, 100))
  for (dx, dy) in [(0.0, 0.0), (24.0, 0.0), (-24.0, 0.0), (0.0, 24.0), (0.0, -24.0)] {
    store_rules(tab, rules(20, 30, 50))
    (goal_x, goal_y) = ring_in_panel(tab)
    store_rules(tab, chosen)
    expect not tab.overflows_horizontally(css("html"))
    (x, y) = ring_in_panel(tab)
    expect swipe(tab, css("#map"), x + dx, y + dy, goal_x - x - dx, goal_y - y - dy) == 0.0
    expect slider_readings(tab)[..3] == ["20%", "30%", "50%"]
  }
}

test "the mouse sets a slider as soon as it's pressed, and drags it in any direction" {
  set_time_limit(3m)
  tab = open_page()
  box = tab.bounding_box("Evening races")
  tab.point_at("Evening races", 2.0, box.height / 2.0)
  tab.pointer_down()
  expect slider_readings(tab)[0] == "0%"
  tab.point_at("Evening races", box.width / 2.0, 300.0)
  tab.pointer_up()
  tab.point_at("Evening races", 2.0, box.height / 2.0)
  expect slider_readings(tab) == usual
}
