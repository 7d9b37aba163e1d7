import test_tabs { css, open_tab, role }

test "the page opens on a finished sample" with test_tabs {
  tab = open_tab("/")
  expect tab.texts(css("h1")) == ["Topstitch"]
  expect tab.is_visible(role(:img, "The embroidery"))
}
