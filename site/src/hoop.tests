import test_tabs { css }
import ./helpers { click_at, open_with }
import ./rules/design { Design }
import ./rules/fixtures { design_of, straight, through }

with test_tabs

const warning = css(".edge-warning")

test "a shape that passes the hoop's edge is named once, for as long as it does" {
  var design =
    design_of([(:gold, straight((0, 495), (80, 495))), (:gold, straight((700, 0), (700, 80)))])
  design.split(0, 2)
  tab = open_with(design)
  expect tab.count(warning) == 0
  for name in ["Line 2", "Line"] {
    tab.click(name)
    tab.click("Satin stitch")
  }

  tab.reload()
  expect tab.texts(warning) == ["Line and Line 2 pass the hoop's edge, and are flattened there."]
  tab.click("Line")
  tab.click("Running")
  expect tab.texts(warning) == ["Line 2 passes the hoop's edge, and is flattened there."]
}

test "of many shapes that pass the hoop's edge, two are named and the rest are counted" {
  var design = Design()
  for name in ["A", "B", "C", "D"] {
    _ = design.add(name, :gold, through([(0, -495), (80, -495)], :satin(20)))
  }

  tab = open_with(design)
  expect tab.texts(warning) == ["A, B and 2 more pass the hoop's edge, and are flattened there."]
}

test "a line that's drawn past the hoop's edge is named too" {
  tab = open_with(Design())
  tab.click("Outline")
  is_past = each(false, true)
  click_at(tab, [(200, 200), (if is_past { 740 } else { 690 }, 200)])
  tab.click("Finish")
  expect tab.is_visible("Outline 1 passes the hoop's edge, and is flattened there.") == is_past
}

test "the zoom buttons keep off the hoop" {
  tab = open_with(Design())
  (width, height) = each((1280, 720), (1024, 900), (1920, 1080), (800, 720), (360, 720))
  tab.resize(width, height)
  hoop = tab.bounding_box(css(".hoop"))
  for name in ["Zoom in", "Zoom out", "Show all"] {
    expect not tab.bounding_box(name).overlaps(hoop)
  }
}

test "on a phone, the warning comes before the tools and is only as tall as its words" {
  tab = open_with(design_of([(:gold, straight((0, 495), (80, 495)))]))
  tab.resize(360, 720)
  tab.click("Line")
  tab.click("Satin stitch")
  box = tab.bounding_box(warning)
  expect box.height < 100.0 and box.y < tab.bounding_box(css(".tools")).y
}
