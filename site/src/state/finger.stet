// Tells a finger that means to set the rules from one that's scrolling the page.
import ../rules/season { Rules }
import ./trial

// A finger that's `resting` is a tap if it lifts, but may yet scroll.
pub type Gesture = resting | sideways | other

// `rules` are those that were on trial when it landed.
data Landing { id: Int, x: F64, y: F64, rules: Rules }

// A finger can waver by this many pixels and still be resting.
const waver = 15.0

var landing: Landing? = none
pub var gesture = Gesture.other

// A pen scrolls as a finger does.
pub fn can_scroll(event: PointerEvent) -> Bool { event.touch or event.pen }

// Two fingers at once are scrolling or zooming.
pub fn land(event: PointerEvent) {
  if not can_scroll(event) { return }
  @gesture = if @landing is none { :resting } else { :other }
  @landing = Landing { id: event.id, x: event.client_x, y: event.client_y, rules: trial.rules }
}

pub fn follow(event: PointerEvent) {
  start = @landing else return
  (across, down) = ((event.client_x - start.x).abs(), (event.client_y - start.y).abs())
  if @gesture is not :resting or event.id != start.id or max(across, down) <= waver { return }
  @gesture = if across > down { :sideways } else { :other }
}

pub fn forget() { (@landing, @gesture) = (none, :other) }

// The browser has taken the finger to scroll or zoom, which it may do after a drag has begun.
pub fn cancel() {
  if @landing is some(start) and trial.rules != start.rules { trial.set_rules(start.rules) }
  forget()
}
