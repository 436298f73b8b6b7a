import test_tabs { css, wait }
import ../player {
  chart, click_on, color_near, figures, last_move, open_game, open_long_game, open_on_phone,
  open_saved, owner, row, tap_on, tint, touch,
}
import ../rules/endgames { long_game }

with test_tabs

test "each nation's waters are tinted in its own color" {
  tab = open_game()
  expect ["B6", "K5", "E6"].map(name => tint(tab, name)) == ["west", "east", "open"]
}

test "the chart marks just the legal moves, and draws each shoal in its owner's color" {
  tab = open_game()
  click_on(tab, "C4")
  marked = ["G4", "C1", "G2", "F1"].map(name => color_near(tab, name, 0.0, 0.0).b < 100)
  expect marked == [true, true, false, false]

  // One fish covers the middle of its ground, and two leave a gap there.
  tab.press("escape")
  expect owner(color_near(tab, "C5", 0.0, 0.0)) == "west"
  expect owner(color_near(tab, "K7", 0.0, 0.0)) == "east"
  row(tab, "A6", "B6")
  row(tab, "M6", "L6")
  wait(2s)
  expect color_near(tab, "C5", 0.0, 0.0).g > 150 and color_near(tab, "C5", 0.0, 7.0).g < 100
}

test "a chart that's as wide as a new canvas is still given its height" {
  tab = open_game()
  tab.resize(313, 700)
  tab.reload()
  wait(1s)
  expect tab.bounding_box(chart()).width.round() == 300.0
  expect tab.attribute(chart(), "height") == "258"
}

// Every map is sized by the same function as the chart.
test "the chart has a pixel for each of the screen's, whether it's opened or resized" {
  set_time_limit(3m)
  (ratio, is_opened) = each((1.0, true), (1.0, false), (2.5, false))
  tab = open_game()
  for width in 290..=330 {
    tab.resize(width, 700, pixel_ratio: ratio)
    if is_opened { tab.reload() }
    wait(300ms)
    box = tab.bounding_box(chart())
    for (name, shown) in [("width", box.width), ("height", box.height)] {
      pixels = tab.attribute(chart(), name)?.to_float()
        else if name == "width" { 300.0 } else { 150.0 }

      // The page rounds the width to a whole CSS pixel, and then to one of the screen's.
      expect (pixels - shown * ratio).abs() <= ratio / 2.0 + 1.0
    }
  }
}

test "on a narrow phone the chart stays under a finger, and a tap rows where it pressed" {
  set_time_limit(2m)
  (count, from, move, hauls) = each(
    (20, "H9", "3G7", "Next haul 9 −6, Next haul 17 +2"),
    (14, "F1", "1D2", "Next haul 12 −10, Next haul 23"),
  )

  tab = open_on_phone("principality", long_game(count), 77, each(288, 280, 320, 390))
  before = tab.bounding_box(chart())
  tap_on(tab, from)
  touch(tab, move[1..])
  expect tab.bounding_box(chart()) == before
  expect figures(tab, ".haul").join(", ") == hauls
  expect not tab.overflows_horizontally(css(".nation"))
  tab.finger_up()
  expect last_move(tab) == move
}

// A test can't choose the fonts, so the windows below 280 px stand in for wider ones. A page that's
// scrolled to its foot would also move the chart by getting shorter.
test "no aim moves the chart or cuts off a figure, in any window and however it's scrolled" {
  set_time_limit(3m)
  (width, height) =
    each((220, 900), (250, 900), (280, 900), (320, 900), (390, 900), (660, 360), (844, 390))
  tab = open_long_game(14)
  tab.resize(width, height)
  tab.press("l")
  tab.press("1")
  if each(false, true) { tab.scroll_by(chart(), 0.0, 2000.0) }

  // From F1, that passes gains, losses, refusals and the lookout's longest and shortest reports.
  route = "left left down down right down right right up right right right down down down"
  wait(300ms)
  before = tab.bounding_box(chart())
  for key in route.words().list() + ["escape"] {
    tab.press(key)
    expect tab.bounding_box(chart()) == before
    expect not tab.overflows_horizontally(css(".nation"))
  }
}

test "the chart's description lists every ground, by column and then by row" {
  tab = open_saved("principality", "", sea: 77)
  expect tab.attribute(chart(), "aria-describedby") == "positions"
  (_, grounds) = tab.texts(css("#positions"))[0].cut_text(" Fish: ")
  listed = (grounds else panic("no fish are listed")).split_text(", ").list()
  expect listed.size == 24 and listed[..3] == ["1 at B6", "1 at B9", "1 at C7"]
}
