// Sea 1 has grounds at C3, C5, D4, D8, E2, E5, E10, F4, F6, F8, G3 and G5, and opposite those.
// The Republic's boats start at C4, A6 and C8, around its buoy at D6.
import test_tabs { css, wait }
import ./player {
  chart, click_on, color_near, figures, guidance, open_first_visit, open_game, owner, pixel,
  point_to, row, tint,
}

with test_tabs

test "each nation's waters are tinted in its own color" {
  tab = open_game()
  expect ["B6", "K5", "E6"].map(name => tint(tab, name)) == ["west", "east", "open"]
}

test "a boat is moved by two clicks, after a preview of both hauls" {
  tab = open_game()
  click_on(tab, "C4")
  expect guidance(tab) == "Row boat 1 to any gold mark."

  // That would keep C5, and add D4 and E2.
  point_to(tab, "E2")
  expect guidance(tab) == "Row to E2: your haul rises from 1 to 3, and the Kingdom’s stays at 1."
  point_to(tab, "G4")
  expect tint(tab, "D5") == "west"
  point_to(tab, "C3")
  expect tint(tab, "D5") == "open"
  click_on(tab, "G4")
  wait(1s)
  expect guidance(tab) == "Your move, Kingdom. Pick a boat, or drag one."
  expect tint(tab, "D5") == "west"
}

test "a move that's refused says why, and doesn't use up the turn" {
  tab = open_game()
  click_on(tab, "D6")
  expect guidance(tab) == "The buoy is your capital, and it’s anchored. Pick a boat."
  click_on(tab, "K4")
  expect guidance(tab) == "First pick one of your three red boats."
  row(tab, "C4", "H4")
  expect guidance(tab) == "H4 is too far. A boat rows 4 leagues at most."
  click_on(tab, "D6")
  expect guidance(tab) == "There’s already a vessel at D6."
  click_on(tab, "G4")
  wait(1s)
  row(tab, "M6", "L6")
  row(tab, "G4", "H3")
  expect guidance(tab) == "H3 would take 17.6 leagues of rope, and you have 17."
}

test "a drag that ends off the chart moves nothing" {
  tab = open_game()
  point_to(tab, "C4")
  tab.pointer_down()
  point_to(tab, "C1")
  tab.point_at(chart(), 150.0, 5.0)
  tab.pointer_up()
  wait(1s)
  expect guidance(tab) == "Row boat 1 to any gold mark."
}

test "a second finger can't finish a drag, and a canceled touch moves nothing" {
  tab = open_game()
  (boat, near, far) = (pixel(tab, "C4"), pixel(tab, "E4"), pixel(tab, "G4"))
  tab.finger_down(chart(), boat.0, boat.1)
  tab.finger_move(chart(), far.0, far.1)
  tab.finger_down(chart(), near.0, near.1, finger: 2)
  tab.finger_up(finger: 2)
  expect guidance(tab).starts_with("Row to G4:")
  tab.cancel_touch()
  wait(1s)
  expect guidance(tab) == "Row boat 1 to any gold mark."

  tab.finger_down(chart(), far.0, far.1)
  tab.finger_up()
  wait(1s)
  expect guidance(tab).starts_with("Your move, Kingdom.")
}

test "the scoreboard previews a move, and adds up the hauls as the shoals grow" {
  tab = open_game()
  expect figures(tab, ".rope") == ["Rope 10.2 of 16", "Rope 10.2 of 16"]
  click_on(tab, "C4")
  point_to(tab, "E2")
  expect figures(tab, ".haul") == ["Next haul 3 +2", "Next haul 1"]

  // The rope's stretches are 5.66, 4.12, 2.24 and 2.83 leagues.
  expect figures(tab, ".rope") == ["Rope 14.9 of 16", "Rope 10.2 of 16"]
  click_on(tab, "E2")
  wait(1s)
  expect figures(tab, ".score") == ["0 fish landed", "0 fish landed"]

  row(tab, "M6", "L6")
  expect tab.is_visible("Round 2 of 12")
  expect figures(tab, ".score") == ["3 fish landed", "1 fish landed"]
  expect figures(tab, ".haul") == ["Next haul 6", "Next haul 2"]
  click_on(tab, "E2")
  point_to(tab, "C4")
  expect figures(tab, ".haul") == ["Next haul 2 −4", "Next haul 2"]
}

test "the game fits a phone" {
  tab = open_game()
  tab.resize(360, 740)
  expect not tab.overflows_horizontally(css("html"))
  row(tab, "C4", "E2")
  expect figures(tab, ".haul") == ["Next haul 3", "Next haul 1"]
}

test "an overlap is hatched, earns nothing for either side, and makes the news" {
  tab = open_game()
  row(tab, "A6", "E6")
  row(tab, "K4", "H4")
  row(tab, "E6", "H6")
  row(tab, "H4", "F6")
  wait(2s)

  // F6 and H6 are in dispute. That leaves C5 and E5 to the west and K7 and I7 to the east, and the
  // first of each pair has grown to two fish.
  expect figures(tab, ".score") == ["4 fish landed", "5 fish landed"]
  expect owner(color_near(tab, "G6", 0.0, 12.0)) == "disputed"
  expect tab.texts(css(".landing")) == [
    "Round 2: the Republic lands 3, the Kingdom 3",
    "Round 1: the Republic lands 1, the Kingdom 2",
  ]
  expect tab.texts(css(".news small"))[..2]
    == ["5 fish enclosed, less 2 disputed, leaves 3.", "5 fish enclosed, and none disputed."]
  news = tab.texts(css(".news"))
  expect news[0].starts_with("The Kingdom rows to F6, and its wedge spoils 2 grounds.")
  expect news[1].starts_with("The Republic rows to H6, and annexes 3 grounds.")
}

test "the chart marks just the legal moves, and draws each shoal in its owner's color" {
  tab = open_game()
  click_on(tab, "C4")
  marked = ["G4", "C1", "G2", "F1"].map(name => color_near(tab, name, 0.0, 0.0).b < 100)
  expect marked == [true, true, false, false]

  // One fish covers the middle of its ground, and two leave a gap there.
  tab.press("escape")
  expect owner(color_near(tab, "C5", 0.0, 0.0)) == "west"
  expect owner(color_near(tab, "K7", 0.0, 0.0)) == "east"
  row(tab, "A6", "B6")
  row(tab, "M6", "L6")
  wait(2s)
  expect color_near(tab, "C5", 0.0, 0.0).g > 150 and color_near(tab, "C5", 0.0, 7.0).g < 100
}

test "a chart that's as wide as a new canvas is still given its height" {
  tab = open_game()
  tab.resize(313, 700)
  tab.reload()
  wait(1s)
  expect tab.bounding_box(chart()).width.round() == 300.0
  expect tab.attribute(chart(), "height") == "258"
}

// Every map is sized by the same function as the chart.
test "the chart has a pixel for each of the screen's, whether it's opened or resized" {
  set_time_limit(3m)
  (ratio, is_opened) = each((1.0, true), (1.0, false), (2.5, false))
  tab = open_game()
  for width in 290..=330 {
    tab.resize(width, 700, pixel_ratio: ratio)
    if is_opened { tab.reload() }
    wait(300ms)
    box = tab.bounding_box(chart())
    for (name, shown) in [("width", box.width), ("height", box.height)] {
      pixels = tab.attribute(chart(), name)?.to_float()
        else if name == "width" { 300.0 } else { 150.0 }

      // The page rounds the width to a whole CSS pixel, and then to one of the screen's.
      expect (pixels - shown * ratio).abs() <= ratio / 2.0 + 1.0
    }
  }
}

test "random clicks, keys and reloads never break the page" {
  set_time_limit(2m)
  tab = open_first_visit()
  row(tab, "C4", "E2")
  tab.run_random_steps(40)
}
