import test_tabs { BrowserTab, css }
import ./fixtures { figures, open_with }
import ./rules/sewing { dashes }

with test_tabs

const trim_field = "Trim jumps longer than"

fn pins(tab: BrowserTab) -> List<Int> {
  [".pin", ".pin.hidden-jump", ".pin.trim"].map(it => tab.count(css(it)))
}

test "a trim is counted beside the jumps to snip, and leaves no thread to mark" {
  tab = open_with(dashes())
  expect tab.value(trim_field) == "" and figures(tab) == ["0", "2"]
  expect tab.count(css(".hoop .jump")) == 2
  tab.type(trim_field, "5")
  expect figures(tab) == ["0", "1", "1"] and pins(tab) == [2, 0, 1]
  expect tab.count(css(".hoop .jump")) == 1
  expect tab.texts(css(".clip-row:has(.loose) .name")) == ["Line 2"]
  expect tab.is_visible("Trim before Line 3: 6.0 mm, with no thread left")
  tab.click("Line 3")
  expect tab.is_visible("Trim before it: 6.0 mm, with no thread left.")
}

test "the color sheet counts trims, on the page and in its file" {
  tab = open_with(dashes())
  tab.type(trim_field, "4")
  tab.click("Color sheet")
  expect tab.texts(css("dialog th")).last_items(2) == ["Jumps to snip", "Trims"]
  expect tab.texts(css("dialog td")).last_items(2) == ["0", "2"]
  tab.click("Download CSV")
  rows = tab.downloads()[0].text().lines()
  expect rows[0].ends_with("Jumps to snip,Trims") and rows[1].ends_with(`"0.03","0","2"`)
}

test "trimming is undone, outlasts a new maximum and a reload, and can be turned off" {
  tab = open_with(dashes())
  tab.type(trim_field, "5")
  tab.click("Undo")
  expect tab.value(trim_field) == "" and figures(tab) == ["0", "2"]
  tab.click("Redo")
  tab.type("Longest stitch", "20")
  tab.reload()
  expect tab.value(trim_field) == "5" and figures(tab) == ["0", "1", "1"]
  tab.type(trim_field, "Off")
  expect figures(tab) == ["0", "2"]
}
