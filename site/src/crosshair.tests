import test_tabs { BrowserTab, css, wait }
import ./helpers { stored_design, open_with, order }
import ./rules/design { Design }
import ./rules/fixtures { three_lines }

with test_tabs

// "down" and "up" are arrows, and "hold" and "drop" are the two halves of a press of Space.
fn use_keys(tab: BrowserTab, keys: Str) {
  tab.focus("Crosshair")
  for key in keys.split(' ') {
    match key {
      "hold" => tab.key_down("space")
      "drop" => tab.key_up("space")
      else => tab.press(key)
    }
  }
}

// Each node of a clip's drawing, with a star on a corner.
fn nodes_of(tab: BrowserTab, at: Int) -> Text {
  stored_design(tab).clips[at].shape.drawing.nodes
    .map(it => "{it.at.x},{it.at.y}{if it.is_corner { "*" } else { "" }}")
    .join(" ")
}

test "an outline is drawn point by point with the keys alone" {
  tab = open_with(Design())
  use_keys(tab, "2 space shift+right shift+space down down space enter")
  expect order(tab) == ["Outline 1"] and nodes_of(tab, 0) == "0,0 100,0* 100,20"
}

test "all that the pointer does in the hoop can be done with the keys" {
  (keys, drawing, nodes) = each(
    ("2 hold shift+left shift+up drop", 3, "0,0 -100,0 -100,-100"),
    (
      "4 space shift+left space shift+up space shift+right shift+down space",
      3,
      "0,0 -100,0 -100,-100",
    ),
    (
      "5 hold shift+left shift+left shift+up shift+up drop",
      3,
      "0,-100 -29,-29 -100,0 -171,-29 -200,-100 -171,-171 -100,-200 -29,-171",
    ),
    ("right right hold shift+up left drop", 0, "-10,-100* 70,-100*"),
    ("space hold up drop", 0, "0,-10* 80,0*"),
    ("space space", 0, "0,0 80,0*"),
    ("hold up escape drop", 0, "0,0* 80,0*"),
    ("hold up tab drop", 0, "0,0* 80,0*"),
  )
  tab = open_with(three_lines())
  use_keys(tab, keys)
  expect nodes_of(tab, drawing) == nodes
}

test "the crosshair stops at the edge, and stays in view when the hoop is zoomed" {
  tab = open_with(Design())
  for _ in 0..2 { tab.press_in("Zoom in", "space") }
  wait(1s)
  expect tab.bounding_box(css(".hoop")).width > 2.0 * tab.bounding_box(css(".stage")).width
  use_keys(tab, "2 space")
  for _ in 0..30 { tab.press("shift+right") }
  wait(1s)
  expect tab.bounding_box("Crosshair").overlaps(tab.bounding_box(css(".stage")))
  use_keys(tab, "space enter")
  expect nodes_of(tab, 0) == "0,0 700,0"
}

test "the whole hoop stays where it is, before the crosshair is followed and after" {
  tab = open_with(Design())
  whole = tab.bounding_box(css(".hoop"))
  use_keys(tab, "shift+left shift+up")
  expect tab.bounding_box(css(".hoop")) == whole
  tab.press_in("Hoop", "+")
  for _ in 0..20 { tab.press("right") }
  use_keys(tab, "shift+left")
  tab.press_in("Hoop", "0")
  wait(1s)
  expect tab.bounding_box(css(".hoop")) == whole
}
