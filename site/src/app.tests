// The page as a whole.
import test_tabs { css, wait }
import ./player {
  chart, click_on, color_near, figures, open_first_visit, open_game, owner, point_to, row, tint,
}

with test_tabs

test "each nation's waters are tinted in its own color" {
  tab = open_game()
  expect ["B6", "K5", "E6"].map(name => tint(tab, name)) == ["west", "east", "open"]
}

test "the scoreboard previews a move, and adds up the hauls as the shoals grow" {
  tab = open_game()
  expect figures(tab, ".rope") == ["Rope 10.2 of 16", "Rope 10.2 of 16"]
  click_on(tab, "C4")
  point_to(tab, "E2")
  expect figures(tab, ".haul") == ["Next haul 3 +2", "Next haul 1"]

  // The rope's stretches are 5.66, 4.12, 2.24 and 2.83 leagues.
  expect figures(tab, ".rope") == ["Rope 14.9 of 16", "Rope 10.2 of 16"]
  click_on(tab, "E2")
  wait(1s)
  expect figures(tab, ".score") == ["0 fish landed", "0 fish landed"]

  row(tab, "M6", "L6")
  expect tab.is_visible("Round 2 of 12")
  expect figures(tab, ".score") == ["3 fish landed", "1 fish landed"]
  expect figures(tab, ".haul") == ["Next haul 6", "Next haul 2"]
  click_on(tab, "E2")
  point_to(tab, "C4")
  expect figures(tab, ".haul") == ["Next haul 2 −4", "Next haul 2"]
}

test "the game fits a phone" {
  tab = open_game()
  tab.resize(360, 740)
  expect not tab.overflows_horizontally(css("html"))
  row(tab, "C4", "E2")
  expect figures(tab, ".haul") == ["Next haul 3", "Next haul 1"]
}

test "an overlap is hatched, earns nothing for either side, and makes the news" {
  tab = open_game()
  row(tab, "A6", "E6")
  row(tab, "K4", "H4")
  row(tab, "E6", "H6")
  row(tab, "H4", "F6")
  wait(2s)

  // F6 and H6 are in dispute. That leaves C5 and E5 to the west and K7 and I7 to the east, and the
  // first of each pair has grown to two fish.
  expect figures(tab, ".score") == ["4 fish landed", "5 fish landed"]
  expect owner(color_near(tab, "G6", 0.0, 12.0)) == "disputed"
  expect tab.texts(css(".landing")) == [
    "Round 2: the Republic lands 3, the Kingdom 3",
    "Round 1: the Republic lands 1, the Kingdom 2",
  ]
  expect tab.texts(css(".news small"))[..2]
    == ["5 fish enclosed, less 2 disputed, leaves 3.", "5 fish enclosed, and none disputed."]
  news = tab.texts(css(".news"))
  expect news[0].starts_with("The Kingdom rows to F6, and its wedge spoils 2 grounds.")
  expect news[1].starts_with("The Republic rows to H6, and annexes 3 grounds.")
}

test "the chart marks just the legal moves, and draws each shoal in its owner's color" {
  tab = open_game()
  click_on(tab, "C4")
  marked = ["G4", "C1", "G2", "F1"].map(name => color_near(tab, name, 0.0, 0.0).b < 100)
  expect marked == [true, true, false, false]

  // One fish covers the middle of its ground, and two leave a gap there.
  tab.press("escape")
  expect owner(color_near(tab, "C5", 0.0, 0.0)) == "west"
  expect owner(color_near(tab, "K7", 0.0, 0.0)) == "east"
  row(tab, "A6", "B6")
  row(tab, "M6", "L6")
  wait(2s)
  expect color_near(tab, "C5", 0.0, 0.0).g > 150 and color_near(tab, "C5", 0.0, 7.0).g < 100
}

test "a chart that's as wide as a new canvas is still given its height" {
  tab = open_game()
  tab.resize(313, 700)
  tab.reload()
  wait(1s)
  expect tab.bounding_box(chart()).width.round() == 300.0
  expect tab.attribute(chart(), "height") == "258"
}

// Every map is sized by the same function as the chart.
test "the chart has a pixel for each of the screen's, whether it's opened or resized" {
  set_time_limit(3m)
  (ratio, is_opened) = each((1.0, true), (1.0, false), (2.5, false))
  tab = open_game()
  for width in 290..=330 {
    tab.resize(width, 700, pixel_ratio: ratio)
    if is_opened { tab.reload() }
    wait(300ms)
    box = tab.bounding_box(chart())
    for (name, shown) in [("width", box.width), ("height", box.height)] {
      pixels = tab.attribute(chart(), name)?.to_float()
        else if name == "width" { 300.0 } else { 150.0 }

      // The page rounds the width to a whole CSS pixel, and then to one of the screen's.
      expect (pixels - shown * ratio).abs() <= ratio / 2.0 + 1.0
    }
  }
}

test "random clicks, keys and reloads never break the page" {
  set_time_limit(2m)
  tab = open_first_visit()
  row(tab, "C4", "E2")
  tab.run_random_steps(40)
}
