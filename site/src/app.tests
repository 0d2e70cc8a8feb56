import test_tabs { css, open_tab, wait }

with test_tabs

test "the page opens on blue water" {
  tab = open_tab("/")
  wait(100ms)
  color = tab.color_at(css("canvas"), 100.0, 100.0)
  expect color.a == 255 and color.b > color.r
}
