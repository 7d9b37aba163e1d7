import test_tabs
import ./fixtures { figures, open_with, order, three_lines }
import ./rules/design { lines, straight }

with test_tabs

test "a proposal is shown with what it costs, and can be used and undone" {
  tab = open_with(three_lines())
  expect figures(tab) == ["2", "0"]
  tab.click("Regroup to 1 change")
  expect figures(tab) == ["2 → 1", "0 → 1"] and order(tab) == ["Top", "Bottom", "Middle"]
  tab.click("Use this order")
  expect figures(tab) == ["1", "1"] and tab.is_visible("Each thread goes on the machine just once.")
  tab.click("Undo")
  expect order(tab) == ["Top", "Middle", "Bottom"] and tab.is_disabled("Undo")
}

test "a proposal that isn't used changes nothing" {
  tab = open_with(three_lines())
  tab.click("Regroup to 1 change")
  match each("Keep mine", "Undo", "reload") {
    "reload" => tab.reload()
    button => tab.click(button)
  }

  expect order(tab) == ["Top", "Middle", "Bottom"] and tab.is_disabled("Undo")
}

test "an edit to a proposal is made to the clip that's shown, and keeps its order" {
  tab = open_with(three_lines())
  tab.click("Regroup to 1 change")
  tab.type("Playhead", "5")
  tab.click("Split")
  expect order(tab) == ["Top", "Bottom", "Bottom 2", "Middle"] and figures(tab) == ["1", "1"]
  tab.click("Undo")
  expect order(tab) == ["Top", "Middle", "Bottom"]
}

test "nothing is offered when a shape lies between two of one thread" {
  across = straight((0, 0), (90, 0))
  tab = open_with(lines([(:gold, across), (:navy, across), (:gold, across)]))
  expect tab.is_visible("No order with fewer changes was found that keeps the same shapes on top.")
}
