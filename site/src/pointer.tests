import test_tabs { BrowserTab, css, wait }
import ./player {
  chart, click_on, counsel, guidance, has_save, last_move, long_save, open_first_visit, open_game,
  open_long_game, open_on_phone, pixel, point_to, press_along, saved_game, tap_on, tint,
}
import ./rules/endgames { long_game }

with test_tabs

test "a boat is moved by two clicks, after a preview of both hauls" {
  tab = open_game()
  click_on(tab, "C4")
  expect guidance(tab) == "Row boat 1 to any gold mark."

  // That would keep C5, and add D4 and E2.
  point_to(tab, "E2")
  expect guidance(tab) == "Row to E2: your haul rises from 1 to 3, and the Kingdom’s stays at 1."
  point_to(tab, "G4")
  expect tint(tab, "D5") == "west"
  point_to(tab, "C3")
  expect tint(tab, "D5") == "open"
  click_on(tab, "G4")
  wait(1s)
  expect guidance(tab) == "Your move, Kingdom. Pick a boat, or drag one."
  expect tint(tab, "D5") == "west"
}

test "a drag that ends off the chart moves nothing" {
  tab = open_game()
  point_to(tab, "C4")
  tab.pointer_down()
  point_to(tab, "C1")
  tab.point_at(chart(), 150.0, 5.0)
  tab.pointer_up()
  wait(1s)
  expect guidance(tab) == "Row boat 1 to any gold mark."
}

test "a second finger can't finish a drag, and a canceled touch moves nothing" {
  tab = open_game()
  (boat, near, far) = (pixel(tab, "C4"), pixel(tab, "E4"), pixel(tab, "G4"))
  tab.finger_down(chart(), boat.0, boat.1)
  tab.finger_move(chart(), far.0, far.1)
  tab.finger_down(chart(), near.0, near.1, finger: 2)
  tab.finger_up(finger: 2)
  expect guidance(tab).starts_with("Row to G4:")
  tab.cancel_touch()
  wait(1s)
  expect guidance(tab) == "Row boat 1 to any gold mark."

  tab.finger_down(chart(), far.0, far.1)
  tab.finger_up()
  wait(1s)
  expect guidance(tab).starts_with("Your move, Kingdom.")
}

const unpicked = "Your move, Republic. Pick a boat, or drag one."

test "a click on the chart's frame lets the boat go, and so does Escape during a drag" {
  set_time_limit(2m)
  tab = open_long_game(20)
  click_on(tab, "H9")
  expect guidance(tab) == "Row boat 3 to any gold mark."
  press_along(tab, [(150.0, 10.0)], false)
  expect guidance(tab) == unpicked

  point_to(tab, "H9")
  tab.pointer_down()
  point_to(tab, "G8")
  expect guidance(tab).starts_with("Row to G8:")
  tab.press("escape")
  tab.pointer_up()
  expect guidance(tab) == unpicked
  expect has_save(tab, long_save(20), "")
}

test "a tap near the edge of G7 rows there, though the finger rolls over the edge as it lifts" {
  tab = open_on_phone("principality", long_game(20), 77, 288)
  tap_on(tab, "H9")
  (x, y) = pixel(tab, "G7")
  tab.finger_down(chart(), x, y - 8.0)
  tab.finger_move(chart(), x, y - 11.0)
  tab.finger_up()
  expect last_move(tab) == "3G7"
}

// Presses 8 px to one side of a point, and lifts so many pixels further that way. On a phone 288 px
// wide, the next point begins 9.6 px from this one.
fn slide(tab: BrowserTab, name: Str, way: (F64, F64), length: F64, is_finger: Bool) {
  (x, y) = pixel(tab, name)
  path = [8.0, 8.0 + length].map(distance => (x + distance * way.0, y + distance * way.1))
  press_along(tab, path, is_finger)
}

test "an unsteady tap or click picks the boat or point that it pressed, and a slide its end" {
  set_time_limit(3m)
  is_finger = each(true, false)
  tab = open_on_phone("kingdom", long_game(20), 77, 288)
  for (way, beyond) in [((0.0, -1.0), "3G6"), ((1.0, 0.0), "3H7"), ((-1.0, 1.0), "3F8")] {
    for (length, move) in [(5.0, "3G7"), (12.0, beyond)] {
      slide(tab, "H9", way, 5.0, is_finger)
      expect saved_game(tab).moves.size == 20
      slide(tab, "G7", way, length, is_finger)
      expect last_move(tab) == move
      tab.press("u")
    }
  }
}

test "the aim stays on the counsel under a resting pointer, and goes back when it leaves" {
  set_time_limit(2m)
  tab = open_long_game(20)
  point_to(tab, "H8")
  tab.press("h")
  (x, y) = pixel(tab, "H8")
  tab.point_at(chart(), x + 3.0, y)
  expect guidance(tab).starts_with("Row to H10:")
  point_to(tab, "G8")
  expect guidance(tab).starts_with("Row to G8:")
    and counsel(tab) == "The Admiral counsels boat 3 to H10."
  tab.hover("Rules")
  tab.press("enter")
  expect guidance(tab) == "The Republic rows to H10."
}

test "asking in the middle of a drag doesn't row when the drag ends" {
  set_time_limit(2m)
  tab = open_long_game(20)
  point_to(tab, "H9")
  tab.pointer_down()
  point_to(tab, "G8")
  tab.press("h")
  tab.pointer_up()
  expect guidance(tab).starts_with("Row to H10:")
  expect has_save(tab, long_save(20), "west 11")
}

test "after counsel, a refused click still says why, and a finger can row the counsel" {
  set_time_limit(2m)
  tab = open_long_game(20)
  tab.press("h")
  click_on(tab, "A1")
  tab.hover("Rules")
  expect guidance(tab) == "A1 is too far. A boat rows 4 leagues at most."
  tap_on(tab, "H10")
  expect guidance(tab) == "The Republic rows to H10."
}

test "after a refused click, leaving the chart shows the refusal, until the player asks again" {
  set_time_limit(2m)
  tab = open_long_game(20)
  tab.press("h")
  click_on(tab, "A1")
  point_to(tab, "G8")
  tab.hover("Rules")
  tab.press("enter")
  expect guidance(tab) == "A1 is too far. A boat rows 4 leagues at most."
  expect has_save(tab, long_save(20), "west 11")
  tab.press("h")
  tab.press("enter")
  expect last_move(tab) == "3H10"
}

// Moves the mouse to this place in the window, which is over the chart.
fn move_mouse(tab: BrowserTab, x: F64, y: F64) {
  box = tab.bounding_box(chart())
  tab.point_at(chart(), x - box.x, y - box.y)
}

fn middle_of(tab: BrowserTab, target: Str) -> (F64, F64) {
  box = tab.bounding_box(target)
  (box.x + box.width / 2.0, box.y + box.height / 2.0)
}

test "a mouse that rested through a reload takes over only by moving on or clicking" {
  set_time_limit(2m)
  tab = open_long_game(20)
  point_to(tab, "G7")
  tab.reload()
  tab.press("h")
  (x, y) = pixel(tab, "G7")
  tab.point_at(chart(), x + 1.0, y)
  move = each("3H10", "3G8", "3G7")
  if move == "3G8" { point_to(tab, "G8") }
  if move == "3G7" { click_on(tab, "G7") } else { tab.press("enter") }
  expect last_move(tab) == move
}

test "a mouse that Launch has left over the chart doesn't knock the aim off the counsel" {
  set_time_limit(2m)
  tab = open_first_visit()
  tab.resize(1920, 950)
  tab.click("New game")
  tab.type(css("#sea"), "77")
  (x, y) = middle_of(tab, "Launch")
  tab.click("Launch")
  tab.press("h")
  move_mouse(tab, x + 1.0, y)
  tab.press("enter")
  expect last_move(tab) == "1E2"
}

// The ways that a mouse comes to be on a point, in most of which the chart doesn't see it arrive.
type Arrival = moved | reloaded | dialog_closed | atlas_closed | scrolled | resized | after_a_tap

test "however the mouse came to rest, counsel keeps the aim until it moves to another point" {
  set_time_limit(3m)
  arrival = Arrival.all[each(0..Arrival.all.size)]
  tab = open_long_game(20, against: "kingdom")
  tab.resize(1280, if arrival == :scrolled { 400 } else { 800 })
  (x, y) = middle_of(tab, chart())
  if arrival == :atlas_closed {
    tab.store(:local, "voyage", long_save(24, against: "kingdom"))
  }

  if arrival == :dialog_closed { tab.press("?") }
  under = if arrival == :dialog_closed { css("dialog") } else { css("body") }
  box = tab.bounding_box(under)
  tab.point_at(under, x - box.x, y - box.y)
  match arrival {
    :moved => {}
    :reloaded => tab.reload()
    :dialog_closed => tab.press("escape")
    :atlas_closed => tab.press("u")
    :scrolled => tab.scroll_by(chart(), 0.0, 50.0)
    :resized => tab.resize(1280, 660)
    :after_a_tap => tap_on(tab, "A1")
  }

  tab.press("h")
  counseled = guidance(tab)
  expect counseled.starts_with("Row to")
  for nudge in [1.0, 2.0, 1.0] {
    move_mouse(tab, x + nudge, y)
    expect guidance(tab) == counseled
  }

  point_to(tab, "J8")
  expect guidance(tab).starts_with("Row to J8:")
}

test "a chart that's back from the atlas has forgotten where it last saw the mouse" {
  set_time_limit(2m)
  tab = open_long_game(20, against: "kingdom")
  box = tab.bounding_box(chart())
  (x, y) = pixel(tab, "G7")
  point_to(tab, "B2")
  tab.store(:local, "voyage", long_save(24, against: "kingdom"))
  tab.point_at(css("body"), box.x + x, box.y + y)
  tab.press("u")
  tab.press("h")
  counseled = guidance(tab)
  tab.point_at(chart(), x + 1.0, y)
  expect counseled.starts_with("Row to D9:") and guidance(tab) == counseled
}

test "a mouse that comes from off the chart takes over at the first point that it reaches" {
  set_time_limit(2m)
  tab = open_long_game(20)
  point_to(tab, "G8")
  tab.click("Ask the Admiral")
  point_to(tab, "G8")
  expect guidance(tab).starts_with("Row to G8:")
}
