import test_tabs { BrowserTab, css, wait }
import ../player {
  chart, figures, last_move, open_long_game, open_on_phone, open_saved, pixel, press_along,
  saved_game, tap_on, touch,
}
import ../rules/endgames { long_game }

with test_tabs

test "on a narrow phone the chart stays under a finger, and a tap rows where it pressed" {
  set_time_limit(2m)
  (count, from, move, hauls) = each(
    (20, "H9", "3G7", "Next haul 9 −6, Next haul 17 +2"),
    (14, "F1", "1D2", "Next haul 12 −10, Next haul 23"),
  )

  tab = open_on_phone("principality", long_game(count), 77, each(288, 280, 320, 390))
  before = tab.bounding_box(chart())
  tap_on(tab, from)
  touch(tab, move[1..])
  expect tab.bounding_box(chart()) == before
  expect figures(tab, ".haul").join(", ") == hauls
  expect not tab.overflows_horizontally(css(".nation"))
  tab.finger_up()
  expect last_move(tab) == move
}

// A test can't choose the fonts, so the windows below 280 px stand in for wider ones. A page that's
// scrolled to its foot would also move the chart by getting shorter.
test "no aim moves the chart or cuts off a figure, in any window and however it's scrolled" {
  set_time_limit(3m)
  (width, height) =
    each((220, 900), (250, 900), (280, 900), (320, 900), (390, 900), (660, 360), (844, 390))
  tab = open_long_game(14)
  tab.resize(width, height)
  tab.press("l")
  tab.press("1")
  if each(false, true) { tab.scroll_by(chart(), 0.0, 2000.0) }

  // From F1, that passes gains, losses, refusals and the lookout's longest and shortest reports.
  route = "left left down down right down right right up right right right down down down"
  wait(300ms)
  before = tab.bounding_box(chart())
  for key in route.words().list() + ["escape"] {
    tab.press(key)
    expect tab.bounding_box(chart()) == before
    expect not tab.overflows_horizontally(css(".nation"))
  }
}

test "a tap near the edge of G7 rows there, though the finger rolls over the edge as it lifts" {
  tab = open_on_phone("principality", long_game(20), 77, 288)
  tap_on(tab, "H9")
  (x, y) = pixel(tab, "G7")
  tab.finger_down(chart(), x, y - 8.0)
  tab.finger_move(chart(), x, y - 11.0)
  tab.finger_up()
  expect last_move(tab) == "3G7"
}

// Presses 8 px to one side of a point, and lifts so many pixels further that way. On a phone 288 px
// wide, the next point begins 9.6 px from this one.
fn slide(tab: BrowserTab, name: Str, way: (F64, F64), length: F64, is_finger: Bool) {
  (x, y) = pixel(tab, name)
  path = [8.0, 8.0 + length].map(distance => (x + distance * way.0, y + distance * way.1))
  press_along(tab, path, is_finger)
}

test "an unsteady tap or click picks the boat or point that it pressed, and a slide its end" {
  set_time_limit(3m)
  is_finger = each(true, false)
  tab = open_on_phone("kingdom", long_game(20), 77, 288)
  for (way, beyond) in [((0.0, -1.0), "3G6"), ((1.0, 0.0), "3H7"), ((-1.0, 1.0), "3F8")] {
    for (length, move) in [(5.0, "3G7"), (12.0, beyond)] {
      slide(tab, "H9", way, 5.0, is_finger)
      expect saved_game(tab).moves.size == 20
      slide(tab, "G7", way, length, is_finger)
      expect last_move(tab) == move
      tab.press("u")
    }
  }
}

test "the chart's description lists every ground, by column and then by row" {
  tab = open_saved("principality", "", sea: 77)
  expect tab.attribute(chart(), "aria-describedby") == "positions"
  (_, grounds) = tab.texts(css("#positions"))[0].cut_text(" Fish: ")
  listed = (grounds else panic("no fish are listed")).split_text(", ").list()
  expect listed.size == 24 and listed[..3] == ["1 at B6", "1 at B9", "1 at C7"]
}
