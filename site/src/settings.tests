import test_tabs { BrowserTab, css, open_tab }
import ./helpers { csv_file, csv_rows, machine_file, open_file, open_with, position, saved_file }
import ./rules/fixtures { along_x, design_of, narrow_fill, skipping, straight, tiny_stitch }

with test_tabs

const skip_field = "Skip stitches shorter than"

fn both_files(tab: BrowserTab) -> (Text, List<u8>) { (csv_file(tab), machine_file(tab)) }

// The x of each needle point in the CSV.
fn across(tab: BrowserTab) -> Text { csv_rows(tab).map(row => row.cut(',').0).join(" ") }

fn remark(tab: BrowserTab) -> Text { tab.texts(css("#shorter-left")).join("") }

test "a tiny stitch is skipped everywhere, and Undo or Off brings it back" {
  tab = open_with(tiny_stitch())
  expect tab.value(skip_field) == "" and position(tab) == "Stitch 3 of 3, Line"
  files = both_files(tab)
  tab.type(skip_field, "0.5 mm")
  expect position(tab) == "Stitch 2 of 2, Line" and tab.texts(css(".clip-row small")) == ["2"]
  expect across(tab) == "0.0 2.2 4.0" and remark(tab) == ""
  tab.click("Color sheet")
  expect tab.texts(css("dialog td"))[..4] == ["1", "Gold", "Line", "2"]
  tab.click("Close")
  if each(false, true) { tab.click("Undo") } else { tab.type(skip_field, "Off") }
  expect tab.value(skip_field) == "" and position(tab) == "Stitch 3 of 3, Line"
  expect both_files(tab) == files
}

test "the page says how many shorter stitches remain, if any do" {
  tab = open_with(design_of([(:gold, along_x([0, 3]))]))
  expect remark(tab) == ""
  expect tab.texts(css("[aria-label='{skip_field}'] option")).join(", ")
    == "Off, 0.3 mm, 0.4 mm, 0.5 mm, 0.6 mm, 0.7 mm, 0.8 mm"
  tab.type(skip_field, "0.5 mm")
  expect across(tab) == "0.0 0.3" and remark(tab) == "1 shorter stitch remains."
  tab.type(skip_field, "0.3 mm")
  expect remark(tab) == ""
}

test "a travel's shorter stitch is counted too" {
  tab = open_with(design_of([
    (:gold, straight((0, 0), (3, 0))), (:gold, straight((5, 0), (25, 0))),
  ]))
  tab.type(skip_field, "0.5 mm")
  tab.click("Travel between clips")
  expect across(tab) == "0.0 0.3 0.5 2.5" and remark(tab) == "2 shorter stitches remain."
}

test "skipping outlasts a reload, and Save and Open" {
  tab = open_with(narrow_fill())
  unskipped = both_files(tab)
  tab.type(skip_field, "0.5 mm")
  files = both_files(tab)
  expect unskipped.1.size - files.1.size == 24 * 3
  tab.reload()
  expect tab.value(skip_field) == "5" and both_files(tab) == files
  other = open_tab("/", browser: "other")
  open_file(other, saved_file(tab))
  expect other.value(skip_field) == "5" and both_files(other) == files
}

test "a shape that has only skipped stitches isn't said to have cuts" {
  tab = open_with(skipping(design_of([(:gold, along_x([0, 1, 2]))]), 5))
  tab.click("Line")
  tab.click("Filled")
  expect tab.is_visible("That would leave nothing to sew.")
}
