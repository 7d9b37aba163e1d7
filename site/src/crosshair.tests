import test_tabs { BrowserTab, css }
import ./fixtures { open_with, order, three_lines }
import ./rules/design { Design }
import ./rules/saved { read_saved }

with test_tabs

// "down" and "up" are arrows, and "hold" and "drop" are the two halves of a press of Space.
fn use_keys(tab: BrowserTab, keys: Str) {
  tab.focus("Crosshair")
  for key in keys.split(' ') {
    match key {
      "hold" => tab.key_down("space")
      "drop" => tab.key_up("space")
      else => tab.press(key)
    }
  }
}

// Each node of a drawing that's kept, with a star on a corner.
fn nodes_of(tab: BrowserTab, at: Int) -> Text {
  saved = read_saved(tab.stored(:local, "design") else "") else panic("the design is kept")
  saved.drawings[at].nodes
    .map(it => "{it.at.x},{it.at.y}{if it.is_corner { "*" } else { "" }}")
    .join(" ")
}

test "an outline is drawn point by point with the keys alone" {
  tab = open_with(Design())
  use_keys(tab, "2 space shift+right shift+space down down space enter")
  expect order(tab) == ["Outline 1"] and nodes_of(tab, 0) == "0,0 100,0* 100,20"
}
