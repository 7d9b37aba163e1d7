import test_tabs { BrowserTab, css, open_tab }
import ./helpers {
  csv_file, csv_rows, figures, machine_file, open_file, open_with, pins, position, reorder_in_list,
  saved_file,
}
import ./rules/fixtures {
  along_x, dashes, design_of, narrow_fill, patched_jump, straight, three_lines, tiny_stitch,
}

with test_tabs

const skip_field = "Skip stitches shorter than"
const trim_field = "Trim jumps longer than"
const travel_switch = "Travel between clips"

fn both_files(tab: BrowserTab) -> (Text, List<u8>) { (csv_file(tab), machine_file(tab)) }

// The x of each needle point in the CSV.
fn across(tab: BrowserTab) -> Text { csv_rows(tab).map(row => row.cut(',').0).join(" ") }

fn remark(tab: BrowserTab) -> Text { tab.texts(css("#shorter-left")).join("") }

test "a shorter longest stitch sews the design afresh" {
  tab = open_with(three_lines())
  tab.type("Longest stitch", "12")
  expect position(tab) == "Stitch 20 of 20, Bottom" and tab.is_visible("1.2 mm")
  tab.click("Undo")
  expect position(tab) == "Stitch 10 of 10, Bottom" and tab.is_visible("4.0 mm")
}

test "a tiny stitch is skipped everywhere, and Undo or Off brings it back" {
  tab = open_with(tiny_stitch())
  expect tab.value(skip_field) == "" and position(tab) == "Stitch 3 of 3, Line"
  files = both_files(tab)
  tab.type(skip_field, "0.5 mm")
  expect position(tab) == "Stitch 2 of 2, Line" and tab.texts(css(".clip-row small")) == ["2"]
  expect across(tab) == "0.0 2.2 4.0" and remark(tab) == ""
  tab.click("Color sheet")
  expect tab.texts(css("dialog td"))[..4] == ["1", "Gold", "Line", "2"]
  tab.click("Close")
  if each(false, true) { tab.click("Undo") } else { tab.type(skip_field, "Off") }
  expect tab.value(skip_field) == "" and position(tab) == "Stitch 3 of 3, Line"
  expect both_files(tab) == files
}

test "the page says how many shorter stitches remain, if any do" {
  tab = open_with(design_of([(:gold, along_x([0, 3]))]))
  expect remark(tab) == ""
  expect tab.texts(css("[aria-label='{skip_field}'] option")).join(", ")
    == "Off, 0.3 mm, 0.4 mm, 0.5 mm, 0.6 mm, 0.7 mm, 0.8 mm"
  tab.type(skip_field, "0.5 mm")
  expect across(tab) == "0.0 0.3" and remark(tab) == "1 shorter stitch remains."
  tab.type(skip_field, "0.3 mm")
  expect remark(tab) == ""
}

test "a travel's shorter stitch is counted too" {
  tab = open_with(design_of([
    (:gold, straight((0, 0), (3, 0))), (:gold, straight((5, 0), (25, 0))),
  ]))
  tab.type(skip_field, "0.5 mm")
  tab.click("Travel between clips")
  expect across(tab) == "0.0 0.3 0.5 2.5" and remark(tab) == "2 shorter stitches remain."
}

test "skipping outlasts a reload, and Save and Open" {
  tab = open_with(narrow_fill())
  unskipped = both_files(tab)
  tab.type(skip_field, "0.5 mm")
  files = both_files(tab)
  expect unskipped.1.size - files.1.size == 24 * 3
  tab.reload()
  expect tab.value(skip_field) == "5" and both_files(tab) == files
  other = open_tab("/", browser: "other")
  open_file(other, saved_file(tab))
  expect other.value(skip_field) == "5" and both_files(other) == files
}

test "a trim is counted beside the jumps to snip, and leaves no thread to mark" {
  tab = open_with(dashes())
  expect tab.value(trim_field) == "" and figures(tab) == ["0", "2"]
  expect tab.count(css(".hoop .jump")) == 2
  tab.type(trim_field, "5")
  expect figures(tab) == ["0", "1", "1"] and pins(tab) == [2, 0, 1, 0]
  expect tab.texts(css(".pin-key")) == ["Trim"]
  expect tab.count(css(".hoop .jump")) == 1
  expect tab.texts(css(".clip-row:has(.loose) .name")) == ["Line 2"]
  expect tab.is_visible("Trim before Line 3: 6.0 mm, with no thread left")
  tab.click("Line 3")
  expect tab.is_visible("Trim before it: 6.0 mm, with no thread left.")
}

test "trimming is undone, outlasts a new maximum and a reload, and can be turned off" {
  tab = open_with(dashes())
  tab.type(trim_field, "5")
  tab.click("Undo")
  expect tab.value(trim_field) == "" and figures(tab) == ["0", "2"]
  tab.click("Redo")
  tab.type("Longest stitch", "20")
  tab.reload()
  expect tab.value(trim_field) == "5" and figures(tab) == ["0", "1", "1"]
  tab.type(trim_field, "Off")
  expect figures(tab) == ["0", "2"]
}

test "a travel goes when its cover does, and Undo brings the same one back" {
  tab = open_with(patched_jump())
  total = patched_jump().stitches().size
  expect not tab.is_checked(travel_switch) and pins(tab) == [1, 1, 0, 0]
  tab.click(travel_switch)
  expect pins(tab) == [1, 0, 0, 1] and figures(tab) == ["1", "0"]
  expect tab.texts(css(".pin-key")) == ["Travel"]
  expect position(tab) == "Stitch {total + 6} of {total + 6}, Patch"
  traveled = csv_file(tab)
  expect not traveled.contains("jump")
  tab.click("Patch")
  if each(false, true) { tab.click("Delete") } else { reorder_in_list(tab, 3, ["up", "up"]) }
  expect pins(tab) == [1, 0, 0, 0] and figures(tab)[1] == "1"
  tab.click("Undo")
  expect csv_file(tab) == traveled
  tab.click("Undo")
  expect not tab.is_checked(travel_switch) and pins(tab) == [1, 1, 0, 0]
}

test "a travel outlasts a reload, and is in its clip's settings and on the color sheet" {
  tab = open_with(patched_jump())
  tab.click(travel_switch)
  tab.reload()
  tab.click("Right")
  expect tab.is_visible("Travel to it: 6 stitches, out of sight.")
  expect tab.texts(css(".clip-row small"))[..2] == ["10", "10"]
  tab.click("Color sheet")
  expect tab.texts(css("dialog td"))[..6] == ["1", "Gold", "Left, Right", "26", "0.06", "0"]
}
