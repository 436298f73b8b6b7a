import test_tabs { css, open_tab, wait }

test "each nation's waters are tinted in its own color" with test_tabs {
  tab = open_tab("/")
  wait(100ms)
  scale = tab.bounding_box(css("#chart")).width / 860.0
  west = tab.color_at(css("#chart"), 160.0 * scale, 340.0 * scale)
  east = tab.color_at(css("#chart"), 700.0 * scale, 400.0 * scale)
  expect west.r > west.b + 20 and east.b > east.r + 20
}
