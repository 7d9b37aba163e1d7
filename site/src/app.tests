import test_tabs { css, open_tab, role }

test "the page opens on a finished sample" with test_tabs {
  tab = open_tab("/")
  expect tab.texts(css("h1")) == ["Topstitch"]
  expect tab.is_visible(role(:img, "The embroidery"))
}

test "the page fits a phone, a tablet and a laptop" with test_tabs {
  tab = open_tab("/")
  tab.resize(each(360, 800, 1024), 720)
  tab.click("Poppy leaf")
  expect not tab.overflows_horizontally(css("html"))
}
