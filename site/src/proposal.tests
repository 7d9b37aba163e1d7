import test_tabs { css }
import ./helpers { figures, open_with, order }
import ./rules/fixtures { back_and_forth, design_of, straight, three_lines }

with test_tabs

test "a proposal is shown with what it costs, and can be used and undone" {
  tab = open_with(three_lines())
  expect figures(tab) == ["2", "0"]
  tab.click("Regroup to 1 change")
  expect figures(tab) == ["2 → 1", "0 → 1"] and order(tab) == ["Top", "Bottom", "Middle"]
  tab.click("Use this order")
  expect figures(tab) == ["1", "1"] and tab.is_visible("Each thread goes on the machine just once.")
  tab.click("Undo")
  expect order(tab) == ["Top", "Middle", "Bottom"] and tab.is_disabled("Undo")
}

test "a proposal that isn't used changes nothing" {
  tab = open_with(three_lines())
  tab.click("Regroup to 1 change")
  match each("Keep mine", "Undo", "reload") {
    "reload" => tab.reload()
    button => tab.click(button)
  }

  expect order(tab) == ["Top", "Middle", "Bottom"] and tab.is_disabled("Undo")
}

test "an edit to a proposal is made to the clip that's shown, and keeps its order" {
  tab = open_with(three_lines())
  tab.click("Regroup to 1 change")
  tab.type("Playhead", "5")
  tab.click("Split")
  expect order(tab) == ["Top", "Bottom", "Bottom 2", "Middle"] and figures(tab) == ["1", "1"]
  tab.click("Undo")
  expect order(tab) == ["Top", "Middle", "Bottom"]
}

test "nothing is offered when a shape lies between two of one thread" {
  across = straight((0, 0), (90, 0))
  tab = open_with(design_of([(:gold, across), (:navy, across), (:gold, across)]))
  expect tab.is_visible("No order with fewer changes was found that keeps the same shapes on top.")
}

const nothing_better = "Found nothing better for the jumps."

test "shorter jumps are previewed with their length, and then nothing better is found" {
  tab = open_with(back_and_forth())
  tab.click("Shorten jumps")
  expect figures(tab) == ["0 → 0", "2 → 2"] and order(tab) == ["Line", "Line 3", "Line 2"]
  expect tab.texts(css(".lengths")) == ["Jumps in all: 45.0 mm → 10.0 mm"]
  tab.click("Use this order")
  expect not tab.is_visible(nothing_better)
  tab.click("Shorten jumps")
  expect tab.is_visible(nothing_better) and not tab.is_visible("Use this order")
  tab.click("Undo")
  expect order(tab) == ["Line", "Line 2", "Line 3"] and tab.is_disabled("Undo")
  expect not tab.is_visible(nothing_better)
}

test "shortening goes by the ticks and the trims" {
  tab = open_with(back_and_forth())
  for name in ["Line", "Line 2", "Line 3"] {
    tab.click(name)
    tab.click("Keep direction")
  }

  tab.type("Trim jumps longer than", "5")
  tab.click("Shorten jumps")
  expect figures(tab) == ["0 → 0", "0 → 1", "2 → 1"] and order(tab) == ["Line", "Line 3", "Line 2"]
  expect tab.texts(css(".lengths")) == ["Jumps and trims in all: 45.0 mm → 20.0 mm"]
}

test "shorter jumps that aren't used change nothing, and an edit to them keeps them" {
  tab = open_with(back_and_forth())
  tab.click("Shorten jumps")
  tab.click(each("Keep mine", "Undo"))
  expect order(tab) == ["Line", "Line 2", "Line 3"] and tab.is_disabled("Undo")
  tab.click("Shorten jumps")
  tab.click("Travel between clips")
  tab.reload()
  expect order(tab) == ["Line", "Line 3", "Line 2"]
}
