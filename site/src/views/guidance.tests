import test_tabs { wait }
import ../player { click_on, guidance, open_game, open_long_game, row }

with test_tabs

test "a move that's refused says why, and doesn't use up the turn" {
  tab = open_game()
  click_on(tab, "D6")
  expect guidance(tab) == "The buoy is your capital, and it’s anchored. Pick a boat."
  click_on(tab, "K4")
  expect guidance(tab) == "First pick one of your three red boats."
  row(tab, "C4", "H4")
  expect guidance(tab) == "H4 is too far. A boat rows 4 leagues at most."
  click_on(tab, "D6")
  expect guidance(tab) == "There’s already a vessel at D6."
  click_on(tab, "G4")
  wait(1s)
  row(tab, "M6", "L6")
  row(tab, "G4", "H3")
  expect guidance(tab) == "H3 would take 17.6 leagues of rope, and you have 17."
}

test "a friend who clicks a red boat is told to pick a blue one" {
  tab = open_long_game(21, against: "kingdom")
  click_on(tab, "K3")
  expect guidance(tab) == "First pick one of your three blue boats."
}
