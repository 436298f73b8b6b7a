import test_tabs { wait }
import ./player { click_on, figures, guidance, open_game, row }

with test_tabs

test "nothing can be moved while a boat is under way, and taking back stops just that boat" {
  tab = open_game()
  row(tab, "C4", "E2")
  click_on(tab, "M6")
  click_on(tab, "L6")
  click_on(tab, "K4")
  click_on(tab, "I2")
  expect guidance(tab) == "The Kingdom rows to L6."
  tab.click("Take back")
  expect guidance(tab) == "Your move, Kingdom. Pick a boat, or drag one."
  wait(1s)
  expect guidance(tab) == "Your move, Kingdom. Pick a boat, or drag one."
  expect figures(tab, ".haul") == ["Next haul 3", "Next haul 1"]
}

test "a game outlasts a reload, and a move can be taken back" {
  tab = open_game()
  expect tab.is_disabled("Take back")
  row(tab, "C4", "E2")
  tab.reload()
  expect figures(tab, ".haul") == ["Next haul 3", "Next haul 1"]
  click_on(tab, "K4")
  tab.click("Take back")
  expect figures(tab, ".haul") == ["Next haul 1", "Next haul 1"]
  expect guidance(tab) == "Your move, Republic. Pick a boat, or drag one."
}
