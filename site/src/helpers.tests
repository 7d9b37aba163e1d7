// What the page's tests do in a tab, and read back from it.
import test_tabs { BrowserTab, css, open_blank_tab, wait }
import ./rules/design { Design }
import ./rules/fixtures { saved_text }

pub fn open_with(design: Design) -> BrowserTab {
  tab = open_blank_tab()
  tab.store(:local, "design", saved_text(design))
  tab.visit("/")
  tab
}

pub fn position(tab: BrowserTab) -> Text { tab.texts(css(".position > *")).join(", ") }

// Where a point of the design is drawn, from the top left corner of the hoop.
pub fn on_screen(tab: BrowserTab, x: Int, y: Int) -> (F64, F64) {
  box = tab.bounding_box(css(".hoop"))
  (F64(x + 760) * box.width / 1520.0, F64(y + 560) * box.height / 1120.0)
}

pub fn order(tab: BrowserTab) -> List<Text> { tab.texts(css(".clip-row .name")) }

// The thread changes, the jumps to snip and any trims.
pub fn figures(tab: BrowserTab) -> List<Text> { tab.texts(css(".proposal dd")) }

pub const surface = css(".surface")

pub fn click_at(tab: BrowserTab, places: [(Int, Int)]) {
  for place in places {
    drag_through(tab, [place])
    tab.pointer_up()
  }
}

// Presses at the first place, and is still holding the pointer down at the last.
pub fn drag_through(tab: BrowserTab, places: [(Int, Int)]) {
  for i, (x, y) in places {
    tab.point_at(surface, F64(x), F64(y))
    if i == 0 { tab.pointer_down() }
  }
}

pub fn hue_at(tab: BrowserTab, x: Int, y: Int) -> Str {
  wait(50ms)
  (across, down) = on_screen(tab, x, y)
  color = tab.color_at(css(".cloth"), across, down)
  if color.b > color.r { "blue" } else if color.r - color.b > 50 { "yellow" } else { "bare" }
}
