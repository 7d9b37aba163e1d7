// Small designs for the page tests, whose figures can be worked out by hand.
import test_tabs { BrowserTab, css, open_blank_tab, wait }
import ./rules/design { Design, straight }
import ./rules/drawing { Drawing, corners }
import ./rules/saved { saved_text }

// Three running stitches, 2 mm to a stitch, of which none touches another.
pub fn three_lines() -> Design {
  var design = Design()
  design.title = "Lines"
  _ = design.add("Top", :gold, straight((0, 0), (80, 0)))
  _ = design.add("Middle", :navy, straight((0, 100), (60, 100)))
  _ = design.add("Bottom", :gold, straight((80, 200), (20, 200)))
  design
}

// Two gold lines with a 20 mm jump between them, and then a navy patch that covers the jump.
pub fn patched_jump() -> Design {
  var design = Design()
  _ = design.add("Left", :gold, straight((-300, 0), (-100, 0)))
  _ = design.add("Right", :gold, straight((100, 0), (300, 0)))
  nodes = corners([(-120, -60), (120, -60), (120, 60), (-120, 60)])
  _ = design.add("Patch", :navy, Drawing { nodes, is_closed: true, style: :fill(90) })
  design
}

pub fn open_with(design: Design) -> BrowserTab {
  tab = open_blank_tab()
  tab.store(:local, "design", saved_text(design))
  tab.visit("/")
  tab
}

pub fn position(tab: BrowserTab) -> Text { tab.texts(css(".position > *")).join(", ") }

// Where a point of the design is drawn, from the top left corner of the hoop.
pub fn on_screen(tab: BrowserTab, x: Int, y: Int) -> (F64, F64) {
  box = tab.bounding_box(css(".hoop"))
  (F64(x + 760) * box.width / 1520.0, F64(y + 560) * box.height / 1120.0)
}

pub fn order(tab: BrowserTab) -> List<Text> { tab.texts(css(".clip-row .name")) }

// The thread changes, the jumps to snip and any trims.
pub fn figures(tab: BrowserTab) -> List<Text> { tab.texts(css(".proposal dd")) }

pub const surface = css(".surface")

pub fn click_at(tab: BrowserTab, places: [(Int, Int)]) {
  for place in places {
    drag_through(tab, [place])
    tab.pointer_up()
  }
}

// Presses at the first place, and is still holding the pointer down at the last.
pub fn drag_through(tab: BrowserTab, places: [(Int, Int)]) {
  for i, (x, y) in places {
    tab.point_at(surface, F64(x), F64(y))
    if i == 0 { tab.pointer_down() }
  }
}

pub fn hue_at(tab: BrowserTab, x: Int, y: Int) -> Str {
  wait(50ms)
  (across, down) = on_screen(tab, x, y)
  color = tab.color_at(css(".cloth"), across, down)
  if color.b > color.r { "blue" } else if color.r - color.b > 50 { "yellow" } else { "bare" }
}
