import test_tabs { css, open_tab, role }
import ./helpers { open_with }
import ./rules/fixtures { three_lines }

test "the page opens on a finished sample" with test_tabs {
  tab = open_tab("/")
  expect tab.texts(css("h1")) == ["Topstitch"]
  expect tab.is_visible(role(:img, "The embroidery"))
}

test "the page fits a phone, a tablet and a laptop" with test_tabs {
  set_time_limit(120s)
  tab = open_tab("/")
  tab.resize(each(360, 800, 1024), 720)
  tab.click("Poppy leaf")
  expect not tab.overflows_horizontally(css("html"))
}

test "the design's settings stay in view with a clip selected" with test_tabs {
  tab = open_tab("/")
  tab.resize(1280, each(720, 560))
  tab.click("Poppy petal 2")
  panel = tab.bounding_box(css(".tools"))
  expect panel.y + panel.height <= 720.0
  for name in [
    "Longest stitch",
    "Skip stitches shorter than",
    "Travel between clips",
    "Trim jumps longer than",
  ] {
    box = tab.bounding_box(name)
    expect panel.y <= box.y and box.y + box.height <= panel.y + panel.height
  }
}

test "the key stays on one line, with its Travel and Trim" with test_tabs {
  tab = open_with(three_lines())
  tab.resize(each(1024, 1280, 1400, 1920), 900)
  tab.click("Travel between clips")
  tab.type("Trim jumps longer than", "5")
  boxes = tab.bounding_boxes(css(".key > *, .pin-key"))
  expect boxes.size == 6
  for i in 1..boxes.size {
    (before, box) = (boxes[i - 1], boxes[i])
    expect (box.y + box.height / 2.0).is_near(before.y + before.height / 2.0, 1.0)
    expect 0.0 < box.x - (before.x + before.width) < 20.0
  }
}

test "clicking and typing at random breaks nothing" with test_tabs {
  set_time_limit(120s)
  simulate(only: [], () => {
    tab = open_with(three_lines())
    tab.set_frame_rate(4)
    tab.run_random_steps(40)
  })
}
