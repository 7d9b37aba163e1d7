import test_tabs { BrowserTab, css, open_tab, wait }

with test_tabs

fn playhead(tab: BrowserTab) -> Int { tab.value("Playhead").to_int() else panic("it's a number") }

test "sewing starts over from the end, goes at the chosen speed, and pauses" {
  tab = open_tab("/")
  tab.type("Speed", "machine")
  tab.click("Sew")
  wait(2s)
  tab.click("Pause")
  paused_at = playhead(tab)
  expect 23 <= paused_at <= 24
  wait(2s)
  expect playhead(tab) == paused_at
}

test "sewing stops by itself at the last stitch" {
  tab = open_tab("/")
  last = playhead(tab)
  tab.type("Playhead", "{last - 100}")
  tab.click("Sew")
  expect tab.count(css(".needle")) == 1
  wait(1s)
  expect playhead(tab) == last and tab.is_visible("Sew") and tab.count(css(".needle")) == 0
}

test "a step while it's sewing pauses it" {
  tab = open_tab("/")
  tab.click("Sew")
  wait(100ms)
  before = playhead(tab)
  tab.click("Back a stitch")
  wait(1s)
  expect playhead(tab) == before - 1
}
