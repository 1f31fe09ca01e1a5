// Measures where things are drawn, since `texts` gives even a name that's cut off.
import test_tabs { BoundingBox, BrowserTab, css }

// The narrowest and the widest window of each of the page's layouts. Those change at 40, 48, 68 and
// 74 rem.
pub const layout_widths = [360, 640, 641, 768, 769, 1087, 1088, 1183, 1184, 1920]

// Half a pixel is allowed for the browser's rounding.
pub fn is_inside(inner: BoundingBox, outer: BoundingBox) -> Bool {
  inner.x >= outer.x - 0.5
    and inner.y >= outer.y - 0.5
    and inner.x + inner.width <= outer.x + outer.width + 0.5
    and inner.y + inner.height <= outer.y + outer.height + 0.5
}

// Whether anything on the page holds more than it has room for, whichever view drew it.
pub fn is_anything_cut(tab: BrowserTab) -> Bool {
  tab.overflows_horizontally(
    css("html, section, .toast, td, li, p, h2, button, small, span:not(.sr-only)")
  )
}

// The names in a list of boats. Each has to show whole, with its sail, and clear of all else.
pub fn readable_names(tab: BrowserTab, list: Str) -> List<Text> {
  name = "{list} .boat-name"
  cell = "{list} :is(td, button, hgroup):has(.boat-name)"
  line = "{list} :is(tr, li, header):has(.boat-name)"
  expect not tab.overflows_horizontally(css("html, {cell}, {name}, {name} span"))

  (cells, lines) = (tab.bounding_boxes(css(cell)), tab.bounding_boxes(css(line)))
  (parts, panel) = (tab.bounding_boxes(css("{name} > *")), tab.bounding_box(css(list)))
  all_cells = tab.bounding_boxes(css("{line} > *"))
  expect parts.size == 2 * lines.size
  for i, sail_and_words in parts.chunks(2) {
    for part in sail_and_words {
      expect is_inside(part, cells[i]) and is_inside(part, lines[i]) and is_inside(part, panel)
      expect all_cells.count(other => other.overlaps(part)) == 1
    }
  }

  tab.texts(css(name))
}
