import test_tabs { BrowserTab, css, wait }
import ./helpers { open_with, order }
import ./rules/fixtures { patched_jump, three_lines }

with test_tabs

fn bar(name: Str) -> Text { css(".clip[data-tip='{name}']") }

fn drag_to(tab: BrowserTab, name: Str, share: F64) {
  tab.hover(bar(name))
  tab.pointer_down()
  tab.point_at(css(".lanes"), tab.bounding_box(css(".lanes")).width * share, 5.0)
  wait(100ms)
}

test "each clip is in its thread's lane, and as long as its share of the stitches" {
  tab = open_with(three_lines())
  expect tab.texts(css(".names li:not(.spare)")) == ["Gold", "Navy", "Jumps"]
  all = tab.bounding_box(css(".lanes"))
  places = tab.bounding_boxes(css(".clip")).map(
    box => [(box.x - all.x) / all.width, box.width / all.width, (box.y - all.y) / box.height]
      .map(it => it.to_fixed(1))
      .join(" ")
  )
  expect places == ["0.0 0.4 0.0", "0.4 0.3 1.0", "0.7 0.3 0.0"]
}

test "a clip is dragged past the middle of another to change places with it" {
  tab = open_with(three_lines())
  drag_to(tab, "Top", 0.5)
  tab.pointer_up()
  expect tab.is_disabled("Undo")
  drag_to(tab, "Top", 0.6)
  tab.pointer_up()
  expect order(tab) == ["Middle", "Top", "Bottom"]
}

test "Escape gives up a drag" {
  tab = open_with(three_lines())
  drag_to(tab, "Bottom", 0.05)
  expect tab.count(css(".gap")) == 1
  tab.press("escape")
  tab.pointer_up()
  expect order(tab) == ["Top", "Middle", "Bottom"] and tab.count(css(".gap")) == 0
}

test "selecting a clip picks out those that it overlaps" {
  tab = open_with(patched_jump())
  tab.click(bar("Left"))
  expect tab.value("Clip name") == "Left"
  expect tab.attribute(css(".clip.overlapping"), "data-tip") == "Patch"
}

fn share_along(tab: BrowserTab, target: Str) -> Text {
  (all, box) = (tab.bounding_box(css(".lanes")), tab.bounding_box(css(target)))
  ((box.x + box.width / 2.0 - all.x) / all.width).to_fixed(2)
}

test "a loose jump is pinned where it's made, and a click takes the playhead there" {
  tab = open_with(three_lines())
  tab.click("Regroup to 1 change")
  expect share_along(tab, ".pin") == "0.40" and tab.count(css(".pin.hidden-jump")) == 0
  tab.click("Jump to Bottom: 19.8 mm of 20.0 mm shows")
  expect share_along(tab, ".playhead") == "0.50"
}

test "a jump that's hidden needs no snipping, until its cover is deleted" {
  tab = open_with(patched_jump())
  expect tab.count(css(".pin.hidden-jump")) == 1 and tab.count(css(".clip-row .loose")) == 0
  tab.click("Color sheet")
  expect tab.texts(css("dialog td:last-child")) == ["0", "0"]
  tab.click("Close")
  tab.click("Patch")
  tab.click("Delete")
  expect tab.count(css(".pin.hidden-jump")) == 0
  expect tab.texts(css(".clip-row:has(.loose) .name")) == ["Right"]
}
