import test_tabs { BrowserTab, css }
import ./helpers { open_with, order, position, reorder_in_list }
import ./rules/edits { Edit, design_after }
import ./rules/fixtures { design_of, patched_jump, saved_text, straight, three_lines }
import ./rules/stitch { MaxLength }

with test_tabs

test "a clip is split at the playhead, and only between its ends" {
  tab = open_with(three_lines())
  expect tab.is_disabled("Split")
  tab.type("Playhead", "4")
  expect tab.is_disabled("Split")
  tab.type("Playhead", "5")
  tab.click("Split")
  expect order(tab) == ["Top", "Middle", "Middle 2", "Bottom"]
  expect tab.texts(css(".clip-row small")) == ["4", "1", "2", "3"]
  expect tab.value("Clip name") == "Middle 2" and tab.is_disabled("Split")
  expect tab.count(css(".pin")) == 0
}

test "a reversed clip starts from its other end" {
  tab = open_with(three_lines())
  tab.click("Top")
  expect tab.attribute(css(".flag", text: "Start"), "transform") == "translate(0 0) scale(1)"
  tab.click("Reverse")
  expect tab.attribute(css(".flag", text: "Start"), "transform") == "translate(80 0) scale(1)"
  expect tab.attribute(css(".flag", text: "End"), "transform") == "translate(0 0) scale(1)"
  tab.type("Playhead", "1")
  expect tab.attribute(css(".needle"), "transform") == "translate(60 0)"
  tab.click("Undo")
  expect tab.attribute(css(".needle"), "transform") == "translate(20 0)"
}

test "a clip is given another thread, renamed and deleted" {
  tab = open_with(three_lines())
  tab.click("Middle")
  tab.click("Gold")
  expect tab.texts(css(".names li:not(.spare)")) == ["Gold", "Jumps"]
    and tab.count(css(".pin")) == 2
  tab.type("Clip name", "Rung")
  tab.click("Top")
  tab.type("Clip name", " ")
  tab.press("enter")
  expect order(tab) == ["Top", "Rung", "Bottom"] and tab.value("Clip name") == "Top"
  tab.click("Delete")
  expect order(tab) == ["Rung", "Bottom"] and not tab.is_visible("Clip name")
}

test "moving a clip across one that it overlaps is allowed, and pointed out" {
  tab = open_with(patched_jump())
  tab.click("Patch")
  expect tab.is_visible("It overlaps Left and Right.")
  reorder_in_list(tab, 3, ["up"])
  expect order(tab) == ["Left", "Patch", "Right"]
  expect tab.is_visible("Patch is now sewn under Right.")
  reorder_in_list(tab, 1, ["down"])
  expect tab.is_visible("Left is now sewn over Patch.")
}

test "a shorter longest stitch sews the design afresh" {
  tab = open_with(three_lines())
  tab.type("Longest stitch", "12")
  expect position(tab) == "Stitch 20 of 20, Bottom" and tab.is_visible("1.2 mm")
  tab.click("Undo")
  expect position(tab) == "Stitch 10 of 10, Bottom" and tab.is_visible("4.0 mm")
}

test "a line becomes satin, but can't be filled" {
  tab = open_with(three_lines())
  tab.click("Top")
  tab.click("Filled")
  expect tab.is_visible("That would leave nothing to sew.") and tab.is_disabled("Undo")
  tab.click("Satin stitch")
  expect tab.texts(css(".clip-row small")) == ["40", "3", "3"]
  tab.type("Width", "60")
  expect tab.texts(css(".clip-row small")) == ["80", "3", "3"]
}

test "a fill's rows are turned to the angle that's chosen" {
  tab = open_with(patched_jump())
  tab.click("Patch")
  tab.type("Row angle", "90")
  expect tab.attribute(css(".flag", text: "Start"), "transform") == "translate(198 -50) scale(1)"
  tab.type("Row angle", "0")
  expect tab.attribute(css(".flag", text: "Start"), "transform") == "translate(-200 -48) scale(1)"
}

test "a shape isn't given fewer stitches than it has clips" {
  tab = open_with(three_lines())
  tab.click("Top")
  tab.click("Satin stitch")
  for sewn in 1..=4 {
    tab.type("Playhead", "{sewn}")
    tab.click("Split")
  }

  tab.click("Running")
  expect tab.is_visible("That would leave too few stitches for its cuts.")
  expect tab.texts(css(".clip-row small")) == ["1", "1", "1", "1", "36", "3", "3"]
}

test "a cut stays put while the longest stitch is stepped down a notch at a time" {
  var design = design_of([(:gold, straight((0, 0), (400, 0)))])
  design.split(0, 4)
  tab = open_with(design)
  tab.click("Line")
  expect tab.attribute(css(".flag", text: "End"), "transform") == "translate(84 0) scale(1)"
  for max_length in reverse 10..40 { tab.type("Longest stitch", "{max_length}") }
  expect tab.attribute(css(".flag", text: "End"), "transform") == "translate(83 0) scale(1)"
}

test "the maximums that were tried on the way to one leave no trace" (
  changes: List<Edit>,
  tried: [MaxLength; 3],
  chosen: MaxLength,
) {
  var design = design_after(changes)
  tab = open_with(design)

  // A clip may have been given the slider's name.
  slider = css("input[aria-label='Longest stitch']")
  for max_length in tried { tab.type(slider, "{max_length}") }
  tab.type(slider, "{chosen}")
  if chosen != design.max_length { design.set_max_length(chosen) }
  expect tab.stored(:local, "design") == saved_text(design)
}

test "an edit between two maximums is kept" {
  tab = open_with(three_lines())
  tab.type("Longest stitch", "12")
  tab.click("Regroup to 1 change")
  tab.type("Longest stitch", "20")
  expect order(tab) == ["Top", "Bottom", "Middle"]
  tab.click("Top")
  tab.click("Delete")
  tab.type("Longest stitch", "40")
  expect order(tab) == ["Bottom", "Middle"]
}

test "the longest stitch that's shown is the design's, after its thumb is dragged away and back" {
  tab = open_with(three_lines())
  tab.type("Longest stitch", "65")
  wiggle(tab, "Longest stitch")
  tab.press("ctrl+z")
  expect tab.value("Longest stitch") == "40" and tab.is_visible("4.0 mm")
}

// Drags a slider's thumb away from the middle and back, which the browser doesn't call a change.
fn wiggle(tab: BrowserTab, slider: Str) {
  box = tab.bounding_box(slider)
  for i, share in [0.5, 0.25, 0.5] {
    tab.point_at(slider, box.width * share, box.height / 2.0)
    if i == 0 { tab.pointer_down() }
  }

  tab.pointer_up()
}

test "a field that's changed and put back still follows Undo" {
  tab = open_with(three_lines())
  tab.click("Top")
  tab.click("Satin stitch")
  field = each("Clip name", "Design title", "Width", "Longest stitch")
  before = tab.value(field)
  if field is "Width" | "Longest stitch" {
    tab.type(field, if field == "Width" { "35" } else { "65" })
    wiggle(tab, field)
    tab.press("ctrl+z")
  } else {
    _ = tab.bounding_box(field)  // Only a real browser leaves out the change event.
    tab.type(field, "Roof")
    for key in ["enter", "x", "backspace"] { tab.press(key) }
    tab.click("Undo")
  }

  expect tab.value(field) == before
  tab.click("Middle")
  expect tab.is_enabled("Redo")
}

test "both halves of a split keep their direction, which is saved and can be undone" {
  tab = open_with(three_lines())
  tab.click("Top")
  expect not tab.is_checked("Keep direction")
  tab.click("Keep direction")
  tab.click("Undo")
  expect not tab.is_checked("Keep direction")
  tab.click("Redo")
  tab.type("Playhead", "1")
  tab.click("Split")
  tab.reload()
  for name in ["Top", "Top 2", "Middle"] {
    tab.click(name)
    expect tab.is_checked("Keep direction") == (name != "Middle")
  }
}
