import test_tabs { BrowserTab, css, open_tab, wait }
import ./helpers { hue_at, open_with, pins, position }
import ./rules/fixtures { patched_jump, three_lines }

with test_tabs

fn playhead(tab: BrowserTab) -> Int { tab.value("Playhead").to_int() else panic("it's a number") }

test "sewing starts over from the end, goes at the chosen speed, and pauses" {
  tab = open_tab("/")
  tab.type("Speed", "machine")
  tab.click("Sew")
  wait(2s)
  tab.click("Pause")
  paused_at = playhead(tab)
  expect 23 <= paused_at <= 24
  wait(2s)
  expect playhead(tab) == paused_at
}

test "sewing stops by itself at the last stitch" {
  tab = open_tab("/")
  last = playhead(tab)
  tab.type("Playhead", "{last - 100}")
  tab.click("Sew")
  expect tab.count(css(".needle")) == 1
  wait(1s)
  expect playhead(tab) == last and tab.is_visible("Sew") and tab.count(css(".needle")) == 0
}

test "a step while it's sewing pauses it" {
  tab = open_tab("/")
  tab.click("Sew")
  wait(100ms)
  before = playhead(tab)
  tab.click("Back a stitch")
  wait(1s)
  expect playhead(tab) == before - 1
}

test "the steps go a stitch or a clip at a time, and the needle follows" {
  tab = open_with(three_lines())
  tab.click("Back a clip")
  expect position(tab) == "Stitch 7 of 10, Middle"
  expect tab.attribute(css(".needle"), "transform") == "translate(60 100)"
  tab.click("Back a clip")
  tab.click("Back a stitch")
  expect position(tab) == "Stitch 3 of 10, Top"
  tab.click("Forward a clip")
  tab.click("Forward a stitch")
  expect position(tab) == "Stitch 5 of 10, Middle"
  expect tab.attribute(css(".needle"), "transform") == "translate(20 100)"
}

test "a jump is marked once it's made, and again once it's covered" {
  tab = open_with(patched_jump())
  expect tab.count(css(".hoop .covered")) == 1 and tab.count(css(".hoop .jump line")) == 1
  tab.click("Jump to Right: all 20.0 mm hidden")
  expect playhead(tab) == 11 and tab.attribute(css(".hoop .covered_later"), "x1") == "-100"
  tab.click("Back a stitch")
  expect tab.count(css(".hoop .jump")) == 0
  tab.click("Forward a clip")
  expect tab.count(css(".hoop .jump")) == 1
  tab.click("Show jumps")
  expect tab.count(css(".hoop .jump")) == 0
}

test "the cloth has the jump's thread until the patch is sewn over it" {
  tab = open_with(patched_jump())
  expect hue_at(tab, 0, 0) == "blue" and hue_at(tab, 0, 40) == "blue"
  tab.click("Back a clip")
  expect hue_at(tab, 0, 0) == "yellow" and hue_at(tab, 0, 40) == "bare"
  tab.click("Show jumps")
  expect hue_at(tab, 0, 0) == "bare"
  tab.click("Show jumps")
  tab.type("Playhead", "10")
  expect hue_at(tab, -200, 0) == "yellow" and hue_at(tab, 0, 0) == "bare"
}

test "a travel is sewn under the playhead, which can't split it or stick at it" {
  tab = open_with(patched_jump())
  tab.click("Travel between clips")
  tab.click("Travel to Right: 6 stitches, out of sight")
  expect position(tab).starts_with("Stitch 11 ") and position(tab).ends_with(", Travel to Right")
  expect hue_at(tab, -80, 0) == "yellow" and hue_at(tab, 50, 0) == "bare"
  expect tab.is_disabled("Split")
  tab.click("Forward a clip")
  expect tab.value("Playhead") == "26" and position(tab).ends_with(", Right")
  expect hue_at(tab, 50, 0) == "yellow"
  tab.click("Back a clip")
  expect tab.value("Playhead") == "16" and tab.is_disabled("Split")
  tab.click("Back a clip")
  expect tab.value("Playhead") == "0"
  tab.type("Playhead", "19")
  tab.click("Split")
  expect tab.texts(css(".clip-row small"))[..3] == ["10", "3", "7"] and pins(tab) == [1, 0, 0, 1]
}
