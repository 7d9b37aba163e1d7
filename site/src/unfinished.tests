// Whatever is under way when the designer turns to something else is kept, unless she cancels it.
import test_tabs { BrowserTab }
import ./helpers { click_at, drag_through, open_file, open_with, order }
import ./rules/design { Design }
import ./rules/fixtures { saved_text, three_lines }

with test_tabs

type Work = title | name | line | line_with_a_point_held
type Turn = reload | new_design | open_file | other_clip | other_tool | escape_from_title

fn begin(tab: BrowserTab, work: Work) {
  match work {
    :title => tab.type("Design title", "Roses")
    :name => {
      tab.click("Top")
      tab.type("Clip name", "Roof")
    }
    :line | :line_with_a_point_held => {
      tab.click("Outline")
      click_at(tab, [(-400, 0), (-200, 0), (-200, 200)])
      if work is :line_with_a_point_held { drag_through(tab, [(-400, 200)]) }
    }
  }
}

// It's all done by the keys, since the pointer may be held down.
fn turn_to(tab: BrowserTab, turn: Turn) {
  match turn {
    :reload => tab.reload()
    :new_design => {
      tab.press_in("New", "space")
      tab.press_in("Empty hoop", "space")
      tab.press_in("Undo", "space")
    }
    :open_file => {
      tab.focus("Save")
      open_file(tab, saved_text(Design()))
      tab.press_in("Undo", "space")
    }
    :other_clip => tab.press_in("Middle", "space")
    :other_tool => tab.press_in("Oval", "space")
    :escape_from_title => {
      tab.focus("Save")
      tab.press_in("Design title", "escape")
      tab.press_in("Select", "space")
    }
  }
}

test "unfinished work is kept, whatever comes next" {
  (work, turn) = (each(Work.all), each(Turn.all))
  tab = open_with(three_lines())
  begin(tab, work)
  turn_to(tab, turn)
  expect tab.value("Design title") == if work is :title { "Roses" } else { "Lines" }
  expect order(tab).join(", ") == match work {
    :title => "Top, Middle, Bottom"
    :name => "Roof, Middle, Bottom"
    :line | :line_with_a_point_held => "Top, Middle, Bottom, Outline 1"
  }
}
