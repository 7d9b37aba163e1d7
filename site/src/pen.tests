import test_tabs { BrowserTab, css }
import ./helpers { click_at, drag_through, stored_design, open_with, order, position, surface }
import ./rules/design { Design }
import ./rules/fixtures { stitches_of }

with test_tabs

fn last_drawing(tab: BrowserTab) -> Drawing {
  stored_design(tab).clips.last()?.shape.drawing else panic("something was drawn")
}

fn has_nodes_near(drawing: Drawing, places: [(Int, Int)]) -> Bool {
  drawing.nodes.size == places.size
    and places.size.all_below(
      i => (drawing.nodes[i].at.x - places[i].0).abs() <= 3
        and (drawing.nodes[i].at.y - places[i].1).abs() <= 3
    )
}

fn open_with_tool(name: Str) -> BrowserTab {
  tab = open_with(Design())
  tab.click(name)
  tab
}

test "a fill is drawn point by point, and closed on its first" {
  tab = open_with_tool("Fill")
  tab.click("Teal")
  tab.click("Curve through the points")
  click_at(tab, [(-200, -100), (200, -100), (0, 200), (-195, -100)])
  expect order(tab) == ["Fill 1"] and tab.texts(css(".names li:not(.spare)")) == ["Teal", "Jumps"]
  drawing = last_drawing(tab)
  expect has_nodes_near(drawing, [(-200, -100), (200, -100), (0, 200)])
  expect drawing.style is :fill(_) and drawing.nodes.all(node => node.is_corner)
}

test "an outline that ends on its last point stays open" {
  tab = open_with_tool("Outline")
  click_at(tab, [(-200, 0), (0, 100), (200, 0), (200, 0)])
  drawing = last_drawing(tab)
  expect not drawing.is_closed and drawing.style is :running
  expect has_nodes_near(drawing, [(-200, 0), (0, 100), (200, 0)])
}

test "a freehand line that comes back to its start is closed" {
  tab = open_with_tool("Satin")
  drag_through(tab, [(0, 0), (200, 0), (200, 200), (0, 200), (0, 5)])
  tab.pointer_up()
  expect last_drawing(tab).is_closed and last_drawing(tab).style == :satin(20)
}

test "an oval fills the box that's dragged, and a click alone draws nothing" {
  tab = open_with_tool("Oval")
  click_at(tab, [(300, 300)])
  expect order(tab).is_empty()
  drag_through(tab, [(200, 100), (-200, -100)])
  tab.pointer_up()
  expect has_nodes_near(last_drawing(tab), [
    (200, 0), (141, 71), (0, 100), (-141, 71), (-200, 0), (-141, -71), (0, -100), (141, -71),
  ])
}

test "a long, thin oval is sewn within the box that's dragged" {
  tab = open_with_tool("Oval")
  height = each(40, 20)
  drag_through(tab, [(-500, 0), (500, -height)])
  tab.pointer_up()
  stitches = stitches_of(last_drawing(tab))
  expect stitches.size > 300 and stitches.all(it => -height <= it.to.y <= 0)
}

test "a fill of two points waits for a third, and Cancel throws it away" {
  tab = open_with_tool("Fill")
  click_at(tab, [(0, 0), (200, 0), (200, 0)])
  expect tab.is_visible("A fill needs at least three points.") and tab.is_disabled("Finish")
  expect tab.count(css(".handle")) == 2
  tab.click("Cancel")
  expect tab.count(css(".handle")) == 0 and position(tab) == "Stitch 0 of 0"
}

test "a fill with no width that lies along its rows is refused" {
  tab = open_with_tool("Fill")
  tab.click("Curve through the points")
  click_at(tab, [(0, 0), (100, 100), (200, 200)])
  tab.click("Finish")
  expect tab.is_visible("That's too thin to hold a stitch.")
  expect order(tab).is_empty() and tab.is_disabled("Undo")
}

test "putting the tool down keeps a line that can be sewn" {
  tab = open_with_tool("Outline")
  click_at(tab, [(0, 0), (200, 0)])
  tab.click("Select")
  expect order(tab) == ["Outline 1"]
}

test "a stroke that the browser interrupts leaves nothing behind" {
  tab = open_with_tool("Outline")
  tab.finger_down(surface, 0.0, 0.0)
  tab.finger_move(surface, 200.0, 0.0)
  tab.cancel_touch()
  expect order(tab).is_empty() and tab.count(css(".handle")) == 0
  tab.finger_down(surface, 0.0, 0.0)
  tab.finger_move(surface, 200.0, 0.0)
  tab.finger_up()
  expect order(tab) == ["Outline 1"]
}

test "a line can be ended outside the sewing area, and stops at its edge" {
  tab = open_with_tool("Outline")
  click_at(tab, [(0, 0), (735, 0), (735, 0)])
  expect has_nodes_near(last_drawing(tab), [(0, 0), (700, 0)])
}

test "Shift puts a corner in a curved line" {
  tab = open_with_tool("Outline")
  click_at(tab, [(-200, 0)])
  tab.key_down("shift")
  click_at(tab, [(0, 100)])
  tab.key_up("shift")
  click_at(tab, [(200, 0)])
  tab.click("Finish")
  expect last_drawing(tab).nodes.map(node => node.is_corner) == [false, true, false]
}

test "closing a shape with a double click doesn't begin another" {
  tab = open_with_tool("Fill")
  click_at(tab, [(0, 0), (-300, 100), (200, 200), (0, 0), (0, 0)])
  expect order(tab) == ["Fill 1"] and tab.count(css(".handle")) == 0
}

test "a line that isn't finished comes back with its design, when New is undone" {
  tab = open_with_tool("Outline")
  click_at(tab, [(-400, 0), (-200, 0), (-200, 200)])
  tab.click("New")
  tab.click("Meadow sample")
  tab.click("Undo")
  expect order(tab) == ["Outline 1"]
}
