import test_tabs { BrowserTab, css, wait }
import ./helpers {
  click_at, csv_rows, drag_through, empty_the_hoop, open_file, open_with, order, position,
  saved_file, surface,
}
import ./rules/design { Design }
import ./rules/fixtures { design_of, letter_i, patched_jump, three_lines, through }
import ./rules/stitch { in_mm }

with test_tabs

// Whether the needle is about here, after this many stitches.
fn needle_is_near(tab: BrowserTab, sewn: Int, x: Int, y: Int) -> Bool {
  tab.type("Playhead", "{sewn}")
  place = tab.attribute(css(".needle"), "transform") else ""
  [across, down] =
    place[10..place.size - 1].words().list().filter_map(it => it.to_int()) else return false
  (across - x).abs() <= 3 and (down - y).abs() <= 3
}

test "a click selects the shape on top, of those that have been sewn" {
  tab = open_with(patched_jump())
  click_at(tab, [(110, 0)])
  expect tab.value("Clip name") == "Patch" and tab.is_disabled("Undo")
  click_at(tab, [(0, 400)])
  expect not tab.is_visible("Clip name")
  tab.click("Back a clip")
  click_at(tab, [(110, 0)])
  expect tab.value("Clip name") == "Right"
}

test "a shape is dragged as far as the hoop's edge, and keeps its length" {
  tab = open_with(three_lines())
  drag_through(tab, [(40, 0), (750, -200)])
  tab.pointer_up()
  expect needle_is_near(tab, 0, 620, -200) and needle_is_near(tab, 4, 700, -200)
}

test "a node is dragged by itself" {
  tab = open_with(three_lines())
  tab.click("Top")
  drag_through(tab, [(0, 0), (-100, -100)])
  tab.pointer_up()
  expect needle_is_near(tab, 0, -100, -100) and needle_is_near(tab, 10, 80, 0)
}

test "an oval keeps its kind of curve when one of its points is dragged" {
  tab = open_with(Design())
  tab.click("Oval")
  drag_through(tab, [(-500, 0), (500, -40)])
  tab.pointer_up()
  tab.click("Oval 1")
  drag_through(tab, [(500, -20), (600, -20)])
  tab.pointer_up()
  if each(false, true) { tab.reload() }
  expect position(tab) == "Stitch 542 of 542, Oval 1"
  heights =
    csv_rows(tab).map(row => row.split(',').list()[1].to_float() else panic("it's a number"))
  expect heights.min() == 0.0 and heights.max() == 4.0
}

test "a corner that's clicked becomes a curve" {
  tab = open_with(patched_jump())
  tab.click("Patch")
  expect tab.count(css(".handle[rx='0']")) == 4
  click_at(tab, [(200, 50)])
  expect tab.count(css(".handle[rx='0']")) == 3
}

test "a name that's being typed isn't lost by a click or a tap in the hoop" {
  tab = open_with(three_lines())
  tab.click("Top")
  tab.type("Clip name", "Roof")
  if each(true, false) {
    click_at(tab, [(30, 100)])
  } else {
    tab.finger_down(surface, 30.0, 100.0)
    wait(100ms)
    tab.finger_up()
  }

  expect order(tab) == ["Roof", "Middle", "Bottom"] and tab.value("Clip name") == "Middle"
}

test "shapes are found where they're shown when the hoop is zoomed" {
  tab = open_with(three_lines())
  tab.click("Zoom in")
  wait(1s)
  click_at(tab, [(50, 200)])
  expect tab.value("Clip name") == "Bottom"
}

// Its rows fork, and its top left arm is gold.
fn two_color_letter() -> Design {
  var design = design_of([(:navy, through(letter_i, :fill(90)))])
  expect design.stitches().size == 548
  design.split(0, 460)
  design.set_thread(1, :gold)
  design
}

fn plus_tenths(mm: Str, tenths: Int) -> Text {
  in_mm((mm.replace(".", "").to_int() else panic("it's a number")) + tenths)
}

fn shifted(rows: [Text], right: Int, up: Int) -> List<Text> {
  rows.map(row => {
    [x, y, move, thread] = row.split(',').list() else panic("a row has four cells")
    "{plus_tenths(x, right)},{plus_tenths(y, up)},{move},{thread}"
  })
}

test "a split fill that's dragged keeps each of its rows in the CSV" {
  (right, up) = each((-200, 0), (0, 100))
  var design = two_color_letter()
  if each(false, true) { design.remove(1) }
  tab = open_with(design)
  wanted = shifted(csv_rows(tab), right, up)
  drag_through(tab, [(150, 150), (150 + right, 150 - up)])
  tab.pointer_up()
  expect csv_rows(tab) == wanted
  tab.reload()
  expect csv_rows(tab) == wanted

  file = saved_file(tab)
  empty_the_hoop(tab)
  open_file(tab, file)
  expect csv_rows(tab) == wanted
}

test "a shape that's dragged away and back saves the same file" {
  tab = open_with(two_color_letter())
  before = saved_file(tab)
  drag_through(tab, [(150, 150), (-50, 150)])
  tab.pointer_up()
  expect saved_file(tab) != before
  drag_through(tab, [(-50, 150), (150, 150)])
  tab.pointer_up()
  expect saved_file(tab) == before
}

test "a new maximum gives a dragged shape the needle points that it would have had before" {
  tab = open_with(two_color_letter())
  tab.type("Longest stitch", "25")
  wanted = shifted(csv_rows(tab), -200, 0)
  tab.click("Undo")
  drag_through(tab, [(150, 150), (-50, 150)])
  tab.pointer_up()
  tab.type("Longest stitch", "25")
  expect tab.texts(css(".clip-row small")) == ["602", "109"] and csv_rows(tab) == wanted
}
