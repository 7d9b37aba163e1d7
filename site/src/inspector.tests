import test_tabs { css }
import ./helpers { open_with, order }
import ./rules/fixtures { along_x, design_of, patched_jump, skipping, three_lines }

with test_tabs

test "a reversed clip starts from its other end" {
  tab = open_with(three_lines())
  tab.click("Top")
  expect tab.attribute(css(".flag", text: "Start"), "transform") == "translate(0 0) scale(1)"
  tab.click("Reverse")
  expect tab.attribute(css(".flag", text: "Start"), "transform") == "translate(80 0) scale(1)"
  expect tab.attribute(css(".flag", text: "End"), "transform") == "translate(0 0) scale(1)"
  tab.type("Playhead", "1")
  expect tab.attribute(css(".needle"), "transform") == "translate(60 0)"
  tab.click("Undo")
  expect tab.attribute(css(".needle"), "transform") == "translate(20 0)"
}

test "a clip is given another thread, renamed and deleted" {
  tab = open_with(three_lines())
  tab.click("Middle")
  tab.click("Gold")
  expect tab.texts(css(".names li:not(.spare)")) == ["Gold", "Jumps"]
    and tab.count(css(".pin")) == 2
  tab.type("Clip name", "Rung")
  tab.click("Top")
  tab.type("Clip name", " ")
  tab.press("enter")
  expect order(tab) == ["Top", "Rung", "Bottom"] and tab.value("Clip name") == "Top"
  tab.click("Delete")
  expect order(tab) == ["Rung", "Bottom"] and not tab.is_visible("Clip name")
}

test "a line becomes satin, but can't be filled" {
  tab = open_with(three_lines())
  tab.click("Top")
  tab.click("Filled")
  expect tab.is_visible("That would leave nothing to sew.") and tab.is_disabled("Undo")
  tab.click("Satin stitch")
  expect tab.texts(css(".clip-row small")) == ["40", "3", "3"]
  tab.type("Width", "60")
  expect tab.texts(css(".clip-row small")) == ["80", "3", "3"]
}

test "a fill's rows are turned to the angle that's chosen" {
  tab = open_with(patched_jump())
  tab.click("Patch")
  tab.type("Row angle", "90")
  expect tab.attribute(css(".flag", text: "Start"), "transform") == "translate(198 -50) scale(1)"
  tab.type("Row angle", "0")
  expect tab.attribute(css(".flag", text: "Start"), "transform") == "translate(-200 -48) scale(1)"
}

test "a shape isn't given fewer stitches than it has clips" {
  tab = open_with(three_lines())
  tab.click("Top")
  tab.click("Satin stitch")
  for sewn in 1..=4 {
    tab.type("Playhead", "{sewn}")
    tab.click("Split")
  }

  tab.click("Running")
  expect tab.is_visible("That would leave too few stitches for its cuts.")
  expect tab.texts(css(".clip-row small")) == ["1", "1", "1", "1", "36", "3", "3"]
}

test "a shape that has only skipped stitches isn't said to have cuts" {
  tab = open_with(skipping(design_of([(:gold, along_x([0, 1, 2]))]), 5))
  tab.click("Line")
  tab.click("Filled")
  expect tab.is_visible("That would leave nothing to sew.")
}

test "both halves of a split keep their direction, which is saved and can be undone" {
  tab = open_with(three_lines())
  tab.click("Top")
  expect not tab.is_checked("Keep direction")
  tab.click("Keep direction")
  tab.click("Undo")
  expect not tab.is_checked("Keep direction")
  tab.click("Redo")
  tab.type("Playhead", "1")
  tab.click("Split")
  tab.reload()
  for name in ["Top", "Top 2", "Middle"] {
    tab.click(name)
    expect tab.is_checked("Keep direction") == (name != "Middle")
  }
}

test "how much of a jump shows can be read without hovering" {
  tab = open_with(patched_jump())
  tab.press_in("Right", "space")
  expect tab.is_visible("Jump to it: all 20.0 mm hidden.")
  tab.press_in("Patch", "space")
  expect not tab.has_text(css(".inspector"), "Jump to it")
}
