import test_tabs { BrowserTab }
import ./helpers { open_with }
import ./rules/fixtures { three_lines }

with test_tabs

// Drags a slider's thumb away from the middle and back, which the browser doesn't call a change.
fn wiggle(tab: BrowserTab, slider: Str) {
  box = tab.bounding_box(slider)
  for i, share in [0.5, 0.25, 0.5] {
    tab.point_at(slider, box.width * share, box.height / 2.0)
    if i == 0 { tab.pointer_down() }
  }

  tab.pointer_up()
}

test "the longest stitch that's shown is the design's, after its thumb is dragged away and back" {
  tab = open_with(three_lines())
  tab.type("Longest stitch", "65")
  wiggle(tab, "Longest stitch")
  tab.press("ctrl+z")
  expect tab.value("Longest stitch") == "40" and tab.is_visible("4.0 mm")
}

test "a field that's changed and put back still follows Undo" {
  tab = open_with(three_lines())
  tab.click("Top")
  tab.click("Satin stitch")
  field = each("Clip name", "Design title", "Width", "Longest stitch")
  before = tab.value(field)
  if field is "Width" | "Longest stitch" {
    tab.type(field, if field == "Width" { "35" } else { "65" })
    wiggle(tab, field)
    tab.press("ctrl+z")
  } else {
    _ = tab.bounding_box(field)  // Only a real browser leaves out the change event.
    tab.type(field, "Roof")
    for key in ["enter", "x", "backspace"] { tab.press(key) }
    tab.click("Undo")
  }

  expect tab.value(field) == before
  tab.click("Middle")
  expect tab.is_enabled("Redo")
}
