import test_tabs { wait }
import ../player { click_on, figures, open_game, point_to, row }

with test_tabs

test "the scoreboard previews a move, and adds up the hauls as the shoals grow" {
  tab = open_game()
  expect figures(tab, ".rope") == ["Rope 10.2 of 16", "Rope 10.2 of 16"]
  click_on(tab, "C4")
  point_to(tab, "E2")
  expect figures(tab, ".haul") == ["Next haul 3 +2", "Next haul 1"]

  // The rope's stretches are 5.66, 4.12, 2.24 and 2.83 leagues.
  expect figures(tab, ".rope") == ["Rope 14.9 of 16", "Rope 10.2 of 16"]
  click_on(tab, "E2")
  wait(1s)
  expect figures(tab, ".score") == ["0 fish landed", "0 fish landed"]

  row(tab, "M6", "L6")
  expect tab.is_visible("Round 2 of 12")
  expect figures(tab, ".score") == ["3 fish landed", "1 fish landed"]
  expect figures(tab, ".haul") == ["Next haul 6", "Next haul 2"]
  click_on(tab, "E2")
  point_to(tab, "C4")
  expect figures(tab, ".haul") == ["Next haul 2 −4", "Next haul 2"]
}
