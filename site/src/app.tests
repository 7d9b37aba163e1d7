import test_tabs { css, open_tab, role }
import ./helpers { figures, machine_file, open_with, position }
import ./rules/fixtures { three_lines }

test "the page opens on a finished sample" with test_tabs {
  tab = open_tab("/")
  expect tab.texts(css("h1")) == ["Topstitch"]
  expect tab.is_visible(role(:img, "The embroidery"))
}

// README.md goes through these steps.
test "the meadow is taken from 26 changes to a machine file and a color sheet" with test_tabs {
  set_time_limit(120s)
  tab = open_tab("/")
  expect figures(tab) == ["26", "17"]
  tab.click("Regroup to 9 changes")
  expect figures(tab) == ["26 → 9", "17 → 34"]
  tab.click("Use this order")
  tab.click("Travel between clips")
  expect position(tab).starts_with("Stitch 6,386 of 6,386,") and figures(tab) == ["9", "19"]
  tab.type("Trim jumps longer than", "5 mm")
  expect figures(tab) == ["9", "2", "17"]
  tab.type("Skip stitches shorter than", "0.5 mm")
  expect position(tab).starts_with("Stitch 5,919 of 5,919,") and figures(tab) == ["9", "2", "17"]
  tab.click("Shorten jumps")
  tab.click("Use this order")
  expect position(tab).starts_with("Stitch 5,919 of 5,919,") and figures(tab) == ["9", "2", "17"]
  expect machine_file(tab).size == 19_088
  tab.click("Color sheet")
  expect tab.count(css("dialog .thread")) == 10
  tab.click("Download CSV")
  expect tab.downloads().map(file => file.name) == ["Meadow.dst", "Meadow colors.csv"]
}

test "the page fits a phone, a tablet and a laptop" with test_tabs {
  set_time_limit(120s)
  tab = open_tab("/")
  tab.resize(each(360, 800, 1024), 720)
  tab.click("Poppy leaf")
  expect not tab.overflows_horizontally(css("html"))
}

test "the design's settings stay in view with a clip selected" with test_tabs {
  tab = open_tab("/")
  tab.resize(1280, each(720, 560))
  tab.click("Poppy petal 2")
  panel = tab.bounding_box(css(".tools"))
  expect panel.y + panel.height <= 720.0
  for name in [
    "Longest stitch",
    "Skip stitches shorter than",
    "Travel between clips",
    "Trim jumps longer than",
  ] {
    box = tab.bounding_box(name)
    expect panel.y <= box.y and box.y + box.height <= panel.y + panel.height
  }
}

test "the key stays on one line, with its Travel and Trim" with test_tabs {
  tab = open_with(three_lines())
  tab.resize(each(1024, 1280, 1400, 1920), 900)
  tab.click("Travel between clips")
  tab.type("Trim jumps longer than", "5")
  boxes = tab.bounding_boxes(css(".key > *, .pin-key"))
  expect boxes.size == 6
  for i in 1..boxes.size {
    (before, box) = (boxes[i - 1], boxes[i])
    expect (box.y + box.height / 2.0).is_near(before.y + before.height / 2.0, 1.0)
    expect 0.0 < box.x - (before.x + before.width) < 20.0
  }
}

test "clicking and typing at random breaks nothing" with test_tabs {
  set_time_limit(120s)
  simulate(only: [], () => {
    tab = open_with(three_lines())
    tab.set_frame_rate(4)
    tab.run_random_steps(40)
  })
}
