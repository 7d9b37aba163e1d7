import test_tabs { BrowserTab, css }
import ./helpers { csv_file, figures, hue_at, open_with, position, reorder_in_list }
import ./rules/fixtures { dashes, patched_jump }

with test_tabs

const trim_field = "Trim jumps longer than"
const travel_switch = "Travel between clips"

fn pins(tab: BrowserTab) -> List<Int> {
  [".pin", ".pin.hidden-jump", ".pin.trim", ".pin.travel"].map(it => tab.count(css(it)))
}

test "a trim is counted beside the jumps to snip, and leaves no thread to mark" {
  tab = open_with(dashes())
  expect tab.value(trim_field) == "" and figures(tab) == ["0", "2"]
  expect tab.count(css(".hoop .jump")) == 2
  tab.type(trim_field, "5")
  expect figures(tab) == ["0", "1", "1"] and pins(tab) == [2, 0, 1, 0]
  expect tab.texts(css(".pin-key")) == ["Trim"]
  expect tab.count(css(".hoop .jump")) == 1
  expect tab.texts(css(".clip-row:has(.loose) .name")) == ["Line 2"]
  expect tab.is_visible("Trim before Line 3: 6.0 mm, with no thread left")
  tab.click("Line 3")
  expect tab.is_visible("Trim before it: 6.0 mm, with no thread left.")
}

test "the color sheet counts trims, on the page and in its file" {
  tab = open_with(dashes())
  tab.type(trim_field, "4")
  tab.click("Color sheet")
  expect tab.texts(css("dialog th")).last_items(2) == ["Jumps to snip", "Trims"]
  expect tab.texts(css("dialog td")).last_items(2) == ["0", "2"]
  tab.click("Download CSV")
  rows = tab.downloads()[0].text().lines()
  expect rows[0].ends_with("Jumps to snip,Trims") and rows[1].ends_with(`"0.03","0","2"`)
}

test "trimming is undone, outlasts a new maximum and a reload, and can be turned off" {
  tab = open_with(dashes())
  tab.type(trim_field, "5")
  tab.click("Undo")
  expect tab.value(trim_field) == "" and figures(tab) == ["0", "2"]
  tab.click("Redo")
  tab.type("Longest stitch", "20")
  tab.reload()
  expect tab.value(trim_field) == "5" and figures(tab) == ["0", "1", "1"]
  tab.type(trim_field, "Off")
  expect figures(tab) == ["0", "2"]
}

test "a travel goes when its cover does, and Undo brings the same one back" {
  tab = open_with(patched_jump())
  total = patched_jump().stitches().size
  expect not tab.is_checked(travel_switch) and pins(tab) == [1, 1, 0, 0]
  tab.click(travel_switch)
  expect pins(tab) == [1, 0, 0, 1] and figures(tab) == ["1", "0"]
  expect tab.texts(css(".pin-key")) == ["Travel"]
  expect position(tab) == "Stitch {total + 6} of {total + 6}, Patch"
  traveled = csv_file(tab)
  expect not traveled.contains("jump")
  tab.click("Patch")
  if each(false, true) { tab.click("Delete") } else { reorder_in_list(tab, 3, ["up", "up"]) }
  expect pins(tab) == [1, 0, 0, 0] and figures(tab)[1] == "1"
  tab.click("Undo")
  expect csv_file(tab) == traveled
  tab.click("Undo")
  expect not tab.is_checked(travel_switch) and pins(tab) == [1, 1, 0, 0]
}

test "a travel outlasts a reload, and is in its clip's settings and on the color sheet" {
  tab = open_with(patched_jump())
  tab.click(travel_switch)
  tab.reload()
  tab.click("Right")
  expect tab.is_visible("Travel to it: 6 stitches, out of sight.")
  expect tab.texts(css(".clip-row small"))[..2] == ["10", "10"]
  tab.click("Color sheet")
  expect tab.texts(css("dialog td"))[..6] == ["1", "Gold", "Left, Right", "26", "0.06", "0"]
}

test "a travel is sewn under the playhead, which can't split it or stick at it" {
  tab = open_with(patched_jump())
  tab.click(travel_switch)
  tab.click("Travel to Right: 6 stitches, out of sight")
  expect position(tab).starts_with("Stitch 11 ") and position(tab).ends_with(", Travel to Right")
  expect hue_at(tab, -80, 0) == "yellow" and hue_at(tab, 50, 0) == "bare"
  expect tab.is_disabled("Split")
  tab.click("Forward a clip")
  expect tab.value("Playhead") == "26" and position(tab).ends_with(", Right")
  expect hue_at(tab, 50, 0) == "yellow"
  tab.click("Back a clip")
  expect tab.value("Playhead") == "16" and tab.is_disabled("Split")
  tab.click("Back a clip")
  expect tab.value("Playhead") == "0"
  tab.type("Playhead", "19")
  tab.click("Split")
  expect tab.texts(css(".clip-row small"))[..3] == ["10", "3", "7"] and pins(tab) == [1, 0, 0, 1]
}
