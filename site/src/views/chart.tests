import test_tabs { css }
import ../player { chart, figures, last_move, open_on_phone, tap_on, touch }
import ../rules/endgames { long_game }

with test_tabs

test "on a narrow phone the chart stays under a finger, and a tap rows where it pressed" {
  set_time_limit(2m)
  (count, from, move, hauls) = each(
    (20, "H9", "3G7", "Next haul 9 −6, Next haul 17 +2"),
    (14, "F1", "1D2", "Next haul 12 −10, Next haul 23"),
  )

  tab = open_on_phone("principality", long_game(count), 77, each(288, 280, 320, 390))
  before = tab.bounding_box(chart())
  tap_on(tab, from)
  touch(tab, move[1..])
  expect tab.bounding_box(chart()) == before
  expect figures(tab, ".haul").join(", ") == hauls
  expect not tab.overflows_horizontally(css(".nation"))
  tab.finger_up()
  expect last_move(tab) == move
}
