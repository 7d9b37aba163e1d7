import test_tabs { css, open_tab, role }
import ./fixtures { open_with, three_lines }

test "the page opens on a finished sample" with test_tabs {
  tab = open_tab("/")
  expect tab.texts(css("h1")) == ["Topstitch"]
  expect tab.is_visible(role(:img, "The embroidery"))
}

test "the page fits a phone, a tablet and a laptop" with test_tabs {
  set_time_limit(120s)
  tab = open_tab("/")
  tab.resize(each(360, 800, 1024), 720)
  tab.click("Poppy leaf")
  expect not tab.overflows_horizontally(css("html"))
}

test "clicking and typing at random breaks nothing" with test_tabs {
  set_time_limit(120s)
  simulate(only: [], () => {
    tab = open_with(three_lines())
    tab.set_frame_rate(4)
    tab.run_random_steps(40)
  })
}
