// A slider for one of the rules on trial, with its name and its reading.
import ../rules/shares { Kind }
import ../state/finger

// A slider for a `kind` of race has that kind's color. The children go under the slider.
pub view Slider(
  label: Str,
  most: Size,
  setting: Size,
  children: view(),
  on.slide: Size,
  unit: Str = "",
  kind: Kind? = none,
  ...div,
) {
  live gate = finger.slider_gate(on.slide: on.slide(value))

  <div class="slider" data-kind={kind?.name} ...>
    <strong>
      if kind is not none { <span class="swatch"></span> }
      {label}
    </strong>
    <span class="reading">"{setting}{unit}"</span>
    <input
      type="range"
      aria-label={label}
      min="0"
      max={most}
      value={setting}
      on.pointerdown={@gate.pointer_down(event)}
      on.touchstart={@gate.touch_start(event.handle)}
      on.input={@gate.input(value)}
      on.pointermove={@gate.pointer_move(event)}
      on.pointerup={@gate.pointer_up()}
      on.pointercancel={@gate.pointer_cancel()}
      on.touchend={@gate.touch_end(event.handle)}
      on.touchcancel={@gate.touch_end(event.handle)}
    />
    children()
  </div>
}
