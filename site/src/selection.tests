import test_tabs { css }
import ./helpers { open_with, order, reorder_in_list }
import ./rules/fixtures { patched_jump, three_lines }

with test_tabs

test "a clip is split at the playhead, and only between its ends" {
  tab = open_with(three_lines())
  expect tab.is_disabled("Split")
  tab.type("Playhead", "4")
  expect tab.is_disabled("Split")
  tab.type("Playhead", "5")
  tab.click("Split")
  expect order(tab) == ["Top", "Middle", "Middle 2", "Bottom"]
  expect tab.texts(css(".clip-row small")) == ["4", "1", "2", "3"]
  expect tab.value("Clip name") == "Middle 2" and tab.is_disabled("Split")
  expect tab.count(css(".pin")) == 0
}

test "moving a clip across one that it overlaps is allowed, and pointed out" {
  tab = open_with(patched_jump())
  tab.click("Patch")
  expect tab.is_visible("It overlaps Left and Right.")
  reorder_in_list(tab, 3, ["up"])
  expect order(tab) == ["Left", "Patch", "Right"]
  expect tab.is_visible("Patch is now sewn under Right.")
  reorder_in_list(tab, 1, ["down"])
  expect tab.is_visible("Left is now sewn over Patch.")
}
