// Decides when a pointer may change the rules on trial, so that scrolling never does. The sliders
// and the map pass their events to the two gates below, and only act on what comes back.
//
// A mouse may change the rules at once. A finger or a pen may be scrolling, so it has to tap, go
// sideways, or land on the map's ring. One that goes up or down is a swipe, and two at once are
// zooming. If the browser takes a finger over after a drag has begun, the rules go back to what
// they were when it landed.
import browser
import ../rules/season { Rules }
import ./trial

// A finger that's `resting` is a tap if it lifts. Once it's anything else, it stays so.
type Gesture = resting | sideways | scrolling | two_fingers

// `x` and `y` are where it landed, and `rules` are those that were on trial then.
data Finger { id: Int, x: F64, y: F64, rules: Rules, gesture: Gesture }

// A finger can waver by this many pixels and still be resting.
const waver = 15.0

// The last finger that landed on a slider or the map, until any finger lifts from one.
var finger: Finger? = none

// A pen scrolls as a finger does.
fn can_scroll(event: PointerEvent) -> Bool { event.touch or event.pen }

fn is_sideways() -> Bool { @finger?.gesture is some(:sideways) }

fn land(event: PointerEvent) {
  if not can_scroll(event) { return }
  @finger = Finger {
    id: event.id,
    x: event.client_x,
    y: event.client_y,
    rules: trial.rules,
    gesture: if @finger is none { :resting } else { :two_fingers },
  }
}

fn follow(event: PointerEvent) {
  landed = @finger else return
  if landed.gesture is not :resting or event.id != landed.id { return }
  (across, down) = ((event.client_x - landed.x).abs(), (event.client_y - landed.y).abs())
  if max(across, down) <= waver { return }
  @finger = Finger { ..landed, gesture: if across > down { :sideways } else { :scrolling } }
}

fn give_up_to_browser() {
  if @finger is some(landed) and trial.rules != landed.rules { trial.set_rules(landed.rules) }
  @finger = none
}

// The browser moves a slider as soon as it's touched. That's held back until the finger goes
// sideways or lifts, and dropped if it scrolls. This relies on the order in which a finger's events
// come:
//
// 1. `pointerdown`, and then `touchstart`.
// 2. `input` for where it landed, and then `pointermove` before each further `input`.
// 3. `pointerup`, or `pointercancel` if the browser takes it to scroll or zoom.
// 4. `touchend` or `touchcancel`, which may be long after a `pointercancel`.
//
// So the touch events say whether to hold an `input` back, and the pointer events whether to let it
// through. The mouse and the keyboard send no touch events, and are never held back.
pub helper slider_gate(on.slide: Size) {
  var is_touched = false
  var held_back: Size? = none

  fn let_through() {
    if @held_back.take() is some(setting) { on.slide(setting) }
  }

  pub fn pointer_down(event: PointerEvent) {
    @held_back = none
    land(event)
  }

  // A touch can't be canceled while the page is still gliding. That one only stops the glide.
  pub fn touch_start(touch: EventHandle) {
    @is_touched = true
    if browser.event_of(touch)?.cancelable == false { @finger = none }
  }

  pub fn input(setting: Size) {
    @held_back = setting
    if not @is_touched or is_sideways() { let_through() }
  }

  pub fn pointer_move(event: PointerEvent) { follow(event) }

  pub fn pointer_up() {
    if @finger?.gesture is some(:resting | :sideways) { let_through() }
    @finger = none
  }

  pub fn pointer_cancel() { give_up_to_browser() }

  // Another finger may still be on this slider.
  pub fn touch_end(touch: EventHandle) {
    @is_touched = browser.event_of(touch)?.as<TouchEvent>()?.target_touches.is_empty() == false
  }
}

// The map only moves its ring when it's told to steer. A finger's tap is left to the browser, which
// sends no `click` for a swipe, for two fingers or for a touch that stops a glide.
pub helper map_gate(on.steer: PointerEvent) {
  // While the ring is held, it follows the pointer in any direction.
  var is_ring_held = false
  var was_pressed_by_finger = false

  // This comes just before the map's own `pointer_down`.
  pub fn pointer_down_on_ring() { @is_ring_held = true }

  // The mouse's main button takes the ring wherever it's pressed.
  pub fn pointer_down(event: PointerEvent) {
    land(event)
    @was_pressed_by_finger = can_scroll(event)
    if @was_pressed_by_finger { return }
    @is_ring_held = event.button == 0
    if @is_ring_held { on.steer(event) }
  }

  pub fn pointer_move(event: PointerEvent) {
    follow(event)
    if @is_ring_held or is_sideways() { on.steer(event) }
  }

  pub fn pointer_up() { (@is_ring_held, @finger) = (false, none) }

  pub fn pointer_cancel() {
    @is_ring_held = false
    give_up_to_browser()
  }

  pub fn click(event: PointerEvent) {
    if @was_pressed_by_finger { on.steer(event) }
  }
}
