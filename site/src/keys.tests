import test_tabs { BrowserTab, css, open_tab }
import ./helpers { click_at, drag_through, figures, open_with, order, position }
import ./rules/fixtures { three_lines }

with test_tabs

test "a clip is found, split, deleted and brought back by the keys" {
  tab = open_with(three_lines())
  for key in ["[", "[", ".", "s"] { tab.press(key) }
  expect order(tab) == ["Top", "Middle", "Middle 2", "Bottom"]
  tab.press("s")
  tab.press("delete")
  tab.press("delete")
  expect order(tab) == ["Top", "Middle", "Bottom"] and position(tab) == "Stitch 5 of 8, Middle"
  tab.press("ctrl+z")
  expect position(tab) == "Stitch 5 of 10, Middle"
}

test "keys that are typed in a name are only letters, and Escape takes them back" {
  tab = open_with(three_lines())
  tab.click("Top")
  tab.type("Clip name", "Roof")
  for key in ["r", "backspace", "2", "escape", "enter"] { tab.press(key) }
  expect tab.value("Clip name") == "Top" and tab.is_disabled("Undo")
}

test "Undo takes back a point while a shape is being drawn, and Enter finishes it" {
  tab = open_with(three_lines())
  tab.press("2")
  click_at(tab, [(-400, 0), (-200, 0), (-200, 200)])
  tab.click("Undo")
  expect tab.count(css(".handle")) == 2
  tab.press("enter")
  expect order(tab) == ["Top", "Middle", "Bottom", "Outline 1"]
}

test "a drag that a key interrupts moves nothing" {
  tab = open_with(three_lines())
  drag_through(tab, [(40, 0), (300, 300)])
  key = each("escape", "delete", "2")
  tab.press(key)
  tab.pointer_up()
  if key == "delete" { tab.click("Undo") }
  expect tab.is_disabled("Undo") and order(tab) == ["Top", "Middle", "Bottom"]
}

test "the keys are listed, and do nothing while the list is open" {
  tab = open_with(three_lines())
  tab.press("?")
  expect tab.is_visible("Split at the playhead")
  tab.press("[")
  tab.click("Close")
  expect position(tab) == "Stitch 10 of 10, Bottom"
}

fn preview_with_a_selection() -> BrowserTab {
  tab = open_tab("/")
  tab.press("g")
  tab.click("Bee head")
  tab
}

test "one Escape ends a selection, and the next ends the preview" {
  tab = preview_with_a_selection()
  expect tab.is_visible("Clip name")
  tab.press("escape")
  expect not tab.is_visible("Clip name") and figures(tab)[0] == "26 → 9"
  tab.press("escape")
  expect figures(tab)[0] == "26"
}

test "reversing a clip by its key accepts the preview, which the keys undo and redo" {
  tab = preview_with_a_selection()
  for (key, changes) in [("r", "9"), ("ctrl+z", "26"), ("ctrl+y", "9")] {
    tab.press(key)
    expect figures(tab)[0] == changes
  }
}
