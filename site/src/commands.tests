import test_tabs { BrowserTab, css, wait }
import ./player {
  chart, click_on, figures, guidance, has_save, last_move, long_save, open_first_visit, open_game,
  open_long_game, open_saved, save_of, start_game,
}

with test_tabs

test "a move can be made and taken back with the keys alone" {
  tab = open_game()
  for key in ["1", "right", "right", "up", "up"] { tab.press(key) }
  expect guidance(tab).starts_with("Row to E2: your haul rises from 1 to 3")
  tab.press("enter")
  tab.press("enter")
  wait(1s)
  expect tab.has_text(
    css("#positions"),
    "The Republic has boats at E2, A6, C8, and its buoy at D6.",
  )
  expect tab.has_text(css("#positions"), "The Kingdom has boats at K8, M6, K4, and its buoy at J6.")
  tab.press("u")
  expect figures(tab, ".haul") == ["Next haul 1", "Next haul 1"]
}

test "the aim stops at the edge of the chart, and Escape lets the boat go" {
  tab = open_game()
  for key in ["2", "left", "left", "up"] { tab.press(key) }
  expect guidance(tab).starts_with("Row to A5:")
  tab.press("escape")
  tab.press("enter")
  expect guidance(tab) == "Your move, Republic. Pick a boat, or drag one."
}

test "the arrows aim a boat that was picked with the pointer" {
  tab = open_game()
  click_on(tab, "C8")
  tab.press("down")
  expect guidance(tab).starts_with("Row to C9:")
}

test "the rules open and close, and keys don't reach the game behind them" {
  tab = open_game()
  tab.press("?")
  expect tab.has_text(css("dialog"), "Your rope is 16 leagues long")
  tab.press("1")
  tab.click("Ratify")
  expect tab.count(css("dialog")) == 0
  expect guidance(tab) == "Your move, Republic. Pick a boat, or drag one."
}

const three_rounds = "1E2 1I10 3F6 3J4 3H6 3I3"

test "holding U takes back one move, and not the whole game" {
  tab = open_saved("duchy", three_rounds)
  tab.key_down("u")
  for _ in 0..5 { tab.key_repeat("u") }
  tab.key_up("u")
  expect tab.texts(css(".rounds h2")) == ["Round 3 of 12"]
  tab.press("u")
  expect tab.texts(css(".rounds h2")) == ["Round 2 of 12"]
}

test "holding any shortcut does just what one press of it does" {
  set_time_limit(2m)
  key = all[each(0..all.size)].keys
  tab = open_saved("duchy", three_rounds)
  tab.key_down(key)
  once = (tab.stored(:local, "voyage"), tab.screen())
  for _ in 0..3 { tab.key_repeat(key) }
  tab.key_up(key)
  expect (tab.stored(:local, "voyage"), tab.screen()) == once
}

// Holds a key down on a control, and expects its repeats to add nothing to the first press.
fn hold(tab: BrowserTab, control: Str, key: Str) {
  tab.focus(control)
  tab.key_down(key)
  once = (tab.stored(:local, "voyage"), tab.screen())
  for _ in 0..2 { tab.key_repeat(key) }
  expect (tab.stored(:local, "voyage"), tab.screen()) == once
  tab.key_up(key)
}

// Puts a move in hand, which a repeat that reached the chart would row or let go, and then opens a
// dialog if it's given that dialog's key.
fn take_aim(tab: BrowserTab, opener: Str) {
  tab.store(:local, "voyage", save_of("kingdom", "1E2 1I10"))
  tab.reload()
  for key in "1 left {opener}".words() { tab.press(key) }
}

test "a key that's held on any control acts once, wherever the focus then goes" {
  set_time_limit(5m)
  key = each("enter", "space", "escape")
  tab = open_first_visit()
  for (opener, within) in [("", "main"), ("n", "dialog"), ("?", "dialog")] {
    take_aim(tab, opener)
    var controls = tab.texts(css("{within} button"))
    if opener == "" { controls.push(chart()) }
    for control in controls {
      take_aim(tab, opener)
      hold(tab, control, key)
    }
  }
}

test "holding an arrow keeps moving the aim" {
  tab = open_game()
  tab.press("1")
  tab.key_down("right")
  for _ in 0..2 { tab.key_repeat("right") }
  tab.key_up("right")
  expect guidance(tab).starts_with("Row to F4:")
}

test "an arrow picks the first boat, but not with Ctrl, and Space rows" {
  set_time_limit(2m)
  tab = open_first_visit()
  start_game(tab, "Principality of Pedalo", "77")
  tab.focus(chart())
  to_d4 = "Row to D4: your haul stays at 2, and the Principality’s stays at 2."
  for key in ["right", "ctrl+up"] {
    tab.press(key)
    expect guidance(tab) == to_d4
  }

  for key in ["right", "up", "up"] { tab.press(key) }
  expect guidance(tab)
    == "Row to E2: your haul rises from 2 to 4, and the Principality’s stays at 2."
  tab.press("space")
  wait(4s)
  expect has_save(tab, save_of("principality", "1E2 1I10", sea: 77), "")
}

test "holding Enter on the button only shows the counsel, and a fresh press rows it" {
  set_time_limit(2m)
  (count, point, record) = each((20, "H10", "west 11"), (22, "I10", "west 12"))
  tab = open_long_game(count)
  tab.focus("Ask the Admiral")
  tab.key_down("enter")
  for _ in 0..5 { tab.key_repeat("enter") }
  tab.key_up("enter")
  expect guidance(tab).starts_with("Row to {point}:")
  expect has_save(tab, long_save(count), record)
  tab.press("enter")
  expect last_move(tab) == "3{point}"
}
