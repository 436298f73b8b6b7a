import math { tau }
import test_tabs { BrowserTab, TestColor, wait }
import ../player {
  chart, click_on, colors_by, guidance, last_move, open_long_game, open_on_phone, open_saved,
  pixels_by, point_to, press_along, touch,
}
import ../rules/endgames { long_game }
import ../rules/survey

with test_tabs

fn is_violet(found: TestColor) -> Bool {
  (found.r - 90).abs() + (found.g - 16).abs() + (found.b - 120).abs() < 40
}

fn is_green(found: TestColor) -> Bool {
  (found.r - 11).abs() + (found.g - 82).abs() + (found.b - 38).abs() < 40
}

// The grounds of sea 77 that have a sign, which is violet on both sides of its "!".
fn signed(tab: BrowserTab) -> Text {
  wait(300ms)
  names = survey.chart(77).grounds.map(ground => ground.at.name()).sorted()
  names
    .filter(name => colors_by(tab, chart(), name, [(17.0, -19.0), (33.0, -19.0)]).all(is_violet))
    .join(" ")
}

// Whether a zigzag runs south from this point, with teeth on both sides of the grid's line.
fn has_zigzag_below(tab: BrowserTab, name: Str) -> Bool {
  [-5.0, 5.0].all(
    dx => colors_by(tab, chart(), name, List.filled_by(24, i => (dx, F64(i)))).any(is_violet)
  )
}

test "the chart has a sign at each ground in danger, and the worst wedge as a zigzag" {
  set_time_limit(3m)
  tab = open_long_game(20)
  (width, ratio) = each((1280, 2.0), (360, 3.0))
  tab.resize(width, 800, pixel_ratio: ratio)
  expect signed(tab) == "" and not has_zigzag_below(tab, "E8")

  // The wedge runs down from E2 to E9, and no further.
  tab.press("l")
  expect signed(tab) == "E5 E7 F8 G2"
  expect ["E4", "E8", "E10"].map(name => has_zigzag_below(tab, name)) == [true, true, false]
  click_on(tab, "H1")
  point_to(tab, "K3")
  expect signed(tab) == "E5 E7 F8" and has_zigzag_below(tab, "E8")
  point_to(tab, "L1")
  expect signed(tab) == "E5 E7 F8 G2"

  click_on(tab, "K3")
  expect signed(tab) == "" and not has_zigzag_below(tab, "E8")
  wait(600ms)
  expect signed(tab) == ""
}

test "a friend's dangers are marked, with the wedge on red's fleet" {
  set_time_limit(2m)
  tab = open_long_game(21, against: "kingdom")
  tab.resize(1280, 800, pixel_ratio: 2.0)
  tab.press("l")
  click_on(tab, "M4")
  point_to(tab, "M3")
  expect signed(tab) == "F3 J3 K5 L3"

  // Red's rope would run east from C3 to K3.
  expect colors_by(tab, chart(), "H3", List.filled_by(24, i => (F64(i), -5.0))).any(is_violet)
}

// Whether there's a star on this point, going by two tips and the notch between them.
fn has_star(tab: BrowserTab, name: Str) -> Bool {
  wait(300ms)
  colors_by(tab, chart(), name, [(0.0, -24.0), (7.3, -10.1), (22.8, -7.4)]).all(is_green)
}

test "the counseled point has a star until the position changes, wherever the pointer goes" {
  set_time_limit(3m)
  tab = open_long_game(20)
  (width, ratio) = each((1280, 2.0), (360, 3.0))
  tab.resize(width, 800, pixel_ratio: ratio)
  expect not has_star(tab, "H10")
  tab.press("h")
  expect has_star(tab, "H10")
  for name in ["A1", "H8", "M11"] {
    point_to(tab, name)
    expect has_star(tab, "H10") and not has_star(tab, "H8")
  }

  tab.press("escape")
  click_on(tab, "H1")
  expect has_star(tab, "H10")
  click_on(tab, "K3")
  expect not has_star(tab, "H10")
  tab.press("u")
  expect not has_star(tab, "H10")
}

// The color in the star's top arm, which is clear of its number, and at the gold mark in its
// middle.
fn inside_star(tab: BrowserTab) -> List<TestColor> {
  wait(300ms)
  colors_by(tab, chart(), "H10", [(0.0, -12.0), (0.0, 0.0)])
}

test "the star is solid while its boat is aimed at it, and otherwise shows the gold mark" {
  set_time_limit(2m)
  tab = open_long_game(20)
  tab.resize(1280, 800, pixel_ratio: 2.0)
  gold = TestColor { r: 245, g: 189, b: 48, a: 255 }
  tab.press("h")
  solid = inside_star(tab)
  expect is_green(solid[0]) and solid[1] != gold
  point_to(tab, "G7")
  point_to(tab, "G8")
  hollow = inside_star(tab)
  expect has_star(tab, "H10") and not is_green(hollow[0]) and hollow[1] == gold
  tab.hover("Rules")
  expect inside_star(tab) == solid
}

// Offsets from a point, from just beyond its neighbors inward, at this part of a turn from north.
fn ray(turn: F64) -> List<(F64, F64)> {
  List.filled_by(26, i => {
    distance = 62.0 - 2.0 * F64(i)
    (distance * (tau * turn).sin(), -distance * (tau * turn).cos())
  })
}

// The move that's rowed by a press at this offset from a point. It's then taken back.
fn rowed_by(tab: BrowserTab, name: Str, offset: (F64, F64), is_finger: Bool) -> Text {
  press_along(tab, pixels_by(tab, chart(), name, [offset]), is_finger)
  move = last_move(tab)
  tab.press("u")
  move
}

test "the tip of each of the star's arms rows the counsel, and its neighbors row to themselves" {
  set_time_limit(3m)
  is_finger = each(true, false)
  tab = if is_finger {
    open_on_phone("principality", "", 77, 390)
  } else {
    open_saved("principality", "", sea: 77)
  }

  for arm in 0..5 {
    if is_finger { tab.tap("Ask the Admiral") } else { tab.click("Ask the Admiral") }
    wait(300ms)
    offsets = ray(F64(arm) / 5.0)
    tip = colors_by(tab, chart(), "E2", offsets).find_where(is_green) else panic("no arm is drawn")
    expect rowed_by(tab, "E2", offsets[tip], is_finger) == "1E2"
  }

  for name in ["F2", "D2", "E3"] {
    tab.press("h")
    expect rowed_by(tab, name, (0.0, 0.0), is_finger) == "1{name}"
  }
}

// This takes the star to be whatever asking adds to the picture, so it holds for any shape.
test "the outermost pixel that counsel draws in any direction picks the counseled point" {
  set_time_limit(5m)
  tab = open_on_phone("kingdom", long_game(20), 77, each(280, 1280))
  tab.set_reduced_motion(true)
  rays = List.filled_by(20, i => ray(F64(i) / 20.0))
  tab.press("3")
  tab.press("down")
  wait(300ms)
  plain = rays.map(offsets => colors_by(tab, chart(), "H10", offsets))
  tab.press("h")
  wait(300ms)
  starred = rays.map(offsets => colors_by(tab, chart(), "H10", offsets))

  for i, offsets in rays {
    is_drawn = List.filled_by(offsets.size, at => plain[i][at] != starred[i][at])
    edge = is_drawn.find(true) else panic("no star is drawn")
    tab.press("h")
    expect rowed_by(tab, "H10", offsets[edge], true) == "3H10"
  }

  // The boat that's next to the star can still be picked.
  tab.press("h")
  touch(tab, "H9")
  expect guidance(tab) == "Row boat 3 to any gold mark."
  tab.finger_up()
  expect last_move(tab) == "3E2"
}
