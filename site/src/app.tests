// The page as a whole.
import test_tabs { css, wait }
import ./player {
  color_near, figures, guidance, last_move, open_first_visit, open_game, owner, row, start_game,
}

with test_tabs

test "README.md's first round goes as it says" {
  set_time_limit(2m)
  tab = open_first_visit()
  start_game(tab, "Principality of Pedalo", "77")
  for key in ["1", "right", "right", "up", "up"] { tab.press(key) }
  expect guidance(tab)
    == "Row to E2: your haul rises from 2 to 4, and the Principality’s stays at 2."
  tab.press("enter")
  wait(4s)
  expect last_move(tab) == "1I10"
  expect tab.texts(css(".landing")) == ["Round 1: the Republic lands 4, the Principality 4"]
}

test "the game fits a phone" {
  tab = open_game()
  tab.resize(360, 740)
  expect not tab.overflows_horizontally(css("html"))
  row(tab, "C4", "E2")
  expect figures(tab, ".haul") == ["Next haul 3", "Next haul 1"]
}

test "an overlap is hatched, earns nothing for either side, and makes the news" {
  tab = open_game()
  row(tab, "A6", "E6")
  row(tab, "K4", "H4")
  row(tab, "E6", "H6")
  row(tab, "H4", "F6")
  wait(2s)

  // F6 and H6 are in dispute. That leaves C5 and E5 to the west and K7 and I7 to the east, and the
  // first of each pair has grown to two fish.
  expect figures(tab, ".score") == ["4 fish landed", "5 fish landed"]
  expect owner(color_near(tab, "G6", 0.0, 12.0)) == "disputed"
  expect tab.texts(css(".landing")) == [
    "Round 2: the Republic lands 3, the Kingdom 3",
    "Round 1: the Republic lands 1, the Kingdom 2",
  ]
  expect tab.texts(css(".news small"))[..2]
    == ["5 fish enclosed, less 2 disputed, leaves 3.", "5 fish enclosed, and none disputed."]
  news = tab.texts(css(".news"))
  expect news[0].starts_with("The Kingdom rows to F6, and its wedge spoils 2 grounds.")
  expect news[1].starts_with("The Republic rows to H6, and annexes 3 grounds.")
}

test "random clicks, keys and reloads never break the page" {
  set_time_limit(2m)
  tab = open_first_visit()
  row(tab, "C4", "E2")
  tab.run_random_steps(40)
}
