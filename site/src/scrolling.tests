// Scrolling never changes the rules on trial.
import test_tabs { BrowserTab, css }
import ./helpers { open_phone, verdict }

with test_tabs

const usual: List<Text> = ["50%", "30%", "20%", "2", "0"]

const sliders: List<Text> = [
  "Evening races", "Weekend races", "Regatta races", "Discards per boat", "Races to qualify",
]

fn readings(tab: BrowserTab) -> List<Text> { tab.texts(css(".reading")) }
fn chart() -> Text { css(".chart") }
fn scrolled(tab: BrowserTab) -> F64 { -tab.bounding_box(css("main")).y }

// Moves a finger from a point of the target, and returns how far that scrolled the page. On the
// map, distances are in its own units, of which 235 are 200 pixels.
fn swipe(tab: BrowserTab, target: Str, x: F64, y: F64, dx: F64, dy: F64) -> F64 {
  tab.finger_down(target, x, y)
  before = scrolled(tab)
  tab.finger_move(target, x + dx, y + dy)
  tab.finger_up()
  scrolled(tab) - before
}

test "a swipe up from the map or a slider scrolls, and only one from the ring changes the rules" {
  set_time_limit(3m)
  tab = open_phone()
  for slider in sliders {
    box = tab.bounding_box(slider)
    distance = swipe(tab, slider, box.width * 2.0 / 3.0, box.height / 2.0, 0.0, -200.0)
    expect distance > 100.0 and readings(tab) == usual
  }

  for (x, y) in [(16.0, 357.0), (120.0, 40.0)] {
    expect swipe(tab, chart(), x, y, 0.0, -235.0) > 100.0 and readings(tab) == usual
  }

  tab.reload()
  expect readings(tab) == usual
  expect swipe(tab, chart(), 162.0, 295.0, 38.0, -290.0) == 0.0
  expect readings(tab)[..3] == ["0%", "0%", "100%"]
  expect verdict(tab) == ["Jackdaw takes the trophy", "10 points ahead of Marigold"]
}

test "a tap on the map or a slider sets the rules, and so does a sideways drag" {
  set_time_limit(3m)
  (tab, is_drag) = (open_phone(), each(false, true))
  for at, slider in sliders {
    box = tab.bounding_box(slider)
    (middle, y) = (box.width / 2.0, box.height / 2.0)
    if is_drag {
      expect swipe(tab, slider, 10.0, y, middle - 10.0, 5.0) == 0.0
    } else {
      tab.tap(slider)
    }

    expect readings(tab)[at] == ["50%", "50%", "50%", "9", "10"][at]
    expect tab.value(slider) == readings(tab)[at].replace("%", "")
  }

  if is_drag {
    expect swipe(tab, chart(), 330.0, 360.0, -130.0, 0.0) == 0.0
  } else {
    tab.finger_down(chart(), 200.0, 360.0)
    tab.finger_up()
  }

  expect readings(tab)[..3] == ["50%", "50%", "0%"]
}
