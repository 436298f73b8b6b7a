// Sea 1 has grounds at C3, C5, D4, D8, E2, E5, E10, F4, F6, F8, G3 and G5, and opposite those.
// The Republic's boats start at C4, A6 and C8, around its buoy at D6.
import test_tabs { css, wait }
import ./player { chart, click_on, figures, guidance, open_game, pixel, point_to, row, tint }

with test_tabs

test "each nation's waters are tinted in its own color" {
  tab = open_game()
  expect ["B6", "K5", "E6"].map(name => tint(tab, name)) == ["west", "east", "open"]
}

test "a boat is moved by two clicks, after a preview of both hauls" {
  tab = open_game()
  click_on(tab, "C4")
  expect guidance(tab) == "Row boat 1 to any gold mark."

  // That would keep C5, and add D4 and E2.
  point_to(tab, "E2")
  expect guidance(tab) == "Row to E2: your haul rises from 1 to 3, and the Kingdom’s stays at 1."
  point_to(tab, "G4")
  expect tint(tab, "D5") == "west"
  point_to(tab, "C3")
  expect tint(tab, "D5") == "open"
  click_on(tab, "G4")
  wait(1s)
  expect guidance(tab) == "Your move, Kingdom. Pick a boat, or drag one."
  expect tint(tab, "D5") == "west"
}

test "a move that's refused says why, and doesn't use up the turn" {
  tab = open_game()
  click_on(tab, "D6")
  expect guidance(tab) == "The buoy is your capital, and it’s anchored. Pick a boat."
  click_on(tab, "K4")
  expect guidance(tab) == "First pick one of your three red boats."
  row(tab, "C4", "H4")
  expect guidance(tab) == "H4 is too far. A boat rows 4 leagues at most."
  click_on(tab, "D6")
  expect guidance(tab) == "There’s already a vessel at D6."
  click_on(tab, "G4")
  wait(1s)
  row(tab, "M6", "L6")
  row(tab, "G4", "H3")
  expect guidance(tab) == "H3 would take 17.6 leagues of rope, and you have 17."
}

test "a drag that ends off the chart moves nothing" {
  tab = open_game()
  point_to(tab, "C4")
  tab.pointer_down()
  point_to(tab, "C1")
  tab.point_at(chart(), 150.0, 5.0)
  tab.pointer_up()
  wait(1s)
  expect guidance(tab) == "Row boat 1 to any gold mark."
}

test "a second finger can't finish a drag, and a canceled touch moves nothing" {
  tab = open_game()
  (boat, near, far) =
    (pixel(tab, chart(), "C4"), pixel(tab, chart(), "E4"), pixel(tab, chart(), "G4"))
  tab.finger_down(chart(), boat.0, boat.1)
  tab.finger_move(chart(), far.0, far.1)
  tab.finger_down(chart(), near.0, near.1, finger: 2)
  tab.finger_up(finger: 2)
  expect guidance(tab).starts_with("Row to G4:")
  tab.cancel_touch()
  wait(1s)
  expect guidance(tab) == "Row boat 1 to any gold mark."

  tab.finger_down(chart(), far.0, far.1)
  tab.finger_up()
  wait(1s)
  expect guidance(tab).starts_with("Your move, Kingdom.")
}

test "the scoreboard previews a move, and adds up the hauls as the shoals grow" {
  tab = open_game()
  expect figures(tab, ".rope") == ["Rope 10.2 of 16", "Rope 10.2 of 16"]
  click_on(tab, "C4")
  point_to(tab, "E2")
  expect figures(tab, ".haul") == ["Next haul 3 +2", "Next haul 1"]

  // The rope's stretches are 5.66, 4.12, 2.24 and 2.83 leagues.
  expect figures(tab, ".rope") == ["Rope 14.9 of 16", "Rope 10.2 of 16"]
  click_on(tab, "E2")
  wait(1s)
  expect figures(tab, ".score") == ["0 fish landed", "0 fish landed"]

  row(tab, "M6", "L6")
  expect tab.is_visible("Round 2 of 12")
  expect figures(tab, ".score") == ["3 fish landed", "1 fish landed"]
  expect figures(tab, ".haul") == ["Next haul 6", "Next haul 2"]
  click_on(tab, "E2")
  point_to(tab, "C4")
  expect figures(tab, ".haul") == ["Next haul 2 −4", "Next haul 2"]
}

test "the game fits a phone" {
  tab = open_game()
  tab.resize(360, 740)
  expect not tab.overflows_horizontally(css("html"))
  row(tab, "C4", "E2")
  expect figures(tab, ".haul") == ["Next haul 3", "Next haul 1"]
}

test "a game outlasts a reload, and a move can be taken back" {
  tab = open_game()
  expect tab.is_disabled("Take back")
  row(tab, "C4", "E2")
  tab.reload()
  expect figures(tab, ".haul") == ["Next haul 3", "Next haul 1"]
  click_on(tab, "K4")
  tab.click("Take back")
  expect figures(tab, ".haul") == ["Next haul 1", "Next haul 1"]
  expect guidance(tab) == "Your move, Republic. Pick a boat, or drag one."
}

test "the game goes on when nothing can be saved" {
  tab = open_game()
  tab.set_storage_full(true)
  row(tab, "C4", "E2")
  row(tab, "M6", "L6")
  expect tab.is_visible("Round 2 of 12")
}

test "a saved game that can't be read gives a fresh one" {
  tab = open_game()
  tab.store(:local, "voyage", `{"sea": 0, "opponent": "kingdom"}`)
  tab.reload()
  row(tab, "C4", "E2")
  expect figures(tab, ".haul")[0] == "Next haul 3"
}
