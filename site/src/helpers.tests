// What the page's tests do in a tab, and read back from it.
import test_tabs { BrowserTab, css, open_blank_tab, wait }
import ./rules/design { Design }
import ./rules/fixtures { design_in, saved_text }

pub fn open_with(design: Design) -> BrowserTab {
  tab = open_blank_tab()
  tab.store(:local, "design", saved_text(design))
  tab.visit("/")
  tab
}

pub fn position(tab: BrowserTab) -> Text { tab.texts(css(".position > *")).join(", ") }

// Where a point of the design is drawn, from the top left corner of the hoop.
pub fn on_screen(tab: BrowserTab, x: Int, y: Int) -> (F64, F64) {
  box = tab.bounding_box(css(".hoop"))
  (F64(x + 760) * box.width / 1520.0, F64(y + 560) * box.height / 1120.0)
}

pub fn order(tab: BrowserTab) -> List<Text> { tab.texts(css(".clip-row .name")) }

// The thread changes, the jumps to snip and any trims.
pub fn figures(tab: BrowserTab) -> List<Text> { tab.texts(css(".proposal dd")) }

pub const surface = css(".surface")

pub fn click_at(tab: BrowserTab, places: [(Int, Int)]) {
  for place in places {
    drag_through(tab, [place])
    tab.pointer_up()
  }
}

// Presses at the first place, and is still holding the pointer down at the last.
pub fn drag_through(tab: BrowserTab, places: [(Int, Int)]) {
  for i, (x, y) in places {
    tab.point_at(surface, F64(x), F64(y))
    if i == 0 { tab.pointer_down() }
  }
}

pub fn hue_at(tab: BrowserTab, x: Int, y: Int) -> Str {
  wait(50ms)
  (across, down) = on_screen(tab, x, y)
  color = tab.color_at(css(".cloth"), across, down)
  if color.b > color.r { "blue" } else if color.r - color.b > 50 { "yellow" } else { "bare" }
}

// Picks a clip up in the list by the keys, and moves it a place for each arrow.
pub fn reorder_in_list(tab: BrowserTab, id: Int, arrows: [Str]) {
  tab.press_in(css("li:has(#clip-{id}) > button:not(.clip-row)"), "space")
  for arrow in arrows { tab.press(arrow) }
  tab.press("space")
}

pub fn empty_the_hoop(tab: BrowserTab) {
  tab.click("New")
  tab.click("Empty hoop")
}

pub fn open_file(tab: BrowserTab, text: Str, name: Str = "design.json") {
  tab.add_file(name, "application/json", text.bytes)
  tab.type("Open", name)
}

// Presses the buttons in turn, and returns the file that the last one downloads.
fn downloaded_by(tab: BrowserTab, buttons: [Str]) -> List<u8> {
  before = tab.downloads().size
  for button in buttons { tab.click(button) }
  tab.downloads()[before].body
}

pub fn saved_file(tab: BrowserTab) -> Text { downloaded_by(tab, ["Save"]).utf8_lossy() }

pub fn csv_file(tab: BrowserTab) -> Text {
  downloaded_by(tab, ["Stitches", "Coordinates (CSV)"]).utf8_lossy()
}

pub fn machine_file(tab: BrowserTab) -> List<u8> {
  downloaded_by(tab, ["Stitches", "Machine file (DST)"])
}

// A row for each needle point, without the headings.
pub fn csv_rows(tab: BrowserTab) -> List<Text> { csv_file(tab).lines()[1..].map(row => Text(row)) }

// The design that the browser is keeping.
pub fn stored_design(tab: BrowserTab) -> Design {
  design_in(tab.stored(:local, "design") else panic("no design is kept"))
}

// The marks on the timeline: all of them, the hidden jumps, the trims and the travels.
pub fn pins(tab: BrowserTab) -> List<Int> {
  [".pin", ".pin.hidden-jump", ".pin.trim", ".pin.travel"].map(it => tab.count(css(it)))
}
