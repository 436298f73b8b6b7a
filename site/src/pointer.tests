import test_tabs { css }
import ./player {
  chart, click_on, guidance, has_save, long_save, open_long_game, pixel, point_to, press_along,
}

with test_tabs

const unpicked = "Your move, Republic. Pick a boat, or drag one."

test "a click on the chart's frame lets the boat go, and so does Escape during a drag" {
  set_time_limit(2m)
  tab = open_long_game(20)
  click_on(tab, "H9")
  expect guidance(tab) == "Row boat 3 to any gold mark."
  press_along(tab, [(150.0, 10.0)], false)
  expect guidance(tab) == unpicked

  point_to(tab, "H9")
  tab.pointer_down()
  point_to(tab, "G8")
  expect guidance(tab).starts_with("Row to G8:")
  tab.press("escape")
  tab.pointer_up()
  expect guidance(tab) == unpicked
  expect has_save(tab, long_save(20), "")
}

test "a friend who clicks a red boat is told to pick a blue one" {
  tab = open_long_game(21, against: "kingdom")
  click_on(tab, "K3")
  expect guidance(tab) == "First pick one of your three blue boats."
}

test "a chart that's back from the atlas has forgotten where it last saw the mouse" {
  set_time_limit(2m)
  tab = open_long_game(20, against: "kingdom")
  box = tab.bounding_box(chart())
  (x, y) = pixel(tab, "G7")
  point_to(tab, "B2")
  tab.store(:local, "voyage", long_save(24, against: "kingdom"))
  tab.point_at(css("body"), box.x + x, box.y + y)
  tab.press("u")
  tab.press("h")
  counseled = guidance(tab)
  tab.point_at(chart(), x + 1.0, y)
  expect counseled.starts_with("Row to D9:") and guidance(tab) == counseled
}
