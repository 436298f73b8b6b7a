import json
import test_tabs { css, open_tab, wait }
import ./player {
  click_on, figures, guidance, open_first_visit, open_saved, row, save_of, saved_game, start_game,
}
import ./rules/endgames
import ./voyage { Voyage }

with test_tabs

test "the rival replies by itself, and its boats can't be moved meanwhile" {
  tab = open_first_visit()
  row(tab, "C4", "E2")
  click_on(tab, "K4")
  click_on(tab, "I2")
  expect guidance(tab) == "The Principality is searching for a wedge…"
  wait(3s)
  expect tab.is_visible("Round 2 of 12")
  expect guidance(tab) == "Your move, Republic. Pick a boat, or drag one."
  expect figures(tab, ".score")[0] == "3 fish landed"
}

// The replies come from a separate model of the rivals. No two of them agree in this position.
test "each opponent replies with its own best move, and a friend's boats are left alone" {
  set_time_limit(2m)
  (against, boats) = each(
    ("duchy", "The Duchy has boats at I10, L6, I3,"),
    ("principality", "The Principality has boats at I10, M6, G5,"),
    ("empire", "The Empire has boats at I10, M8, I3,"),
    ("kingdom", "The Kingdom has boats at I10, M6, I3,"),
  )

  tab = open_saved(against, "1E2 1I10 3F6 3J4 3H6 3I3")
  row(tab, "A6", "C5")
  wait(3s)
  expect tab.has_text(css("#positions"), "The Republic has boats at E2, C5, H6,")
  expect tab.has_text(css("#positions"), boats)
}

test "every rival answers a move with exactly one of its own" {
  set_time_limit(2m)
  tab = open_saved(each("duchy", "principality", "empire"), "")
  row(tab, "C4", "E2")
  wait(8s)
  expect saved_game(tab).moves.size == 2 and saved_game(tab).game().turns.size == 2
}

test "a game that was saved before the rival's last move ends with its best result" {
  set_time_limit(2m)
  tab = open_saved("principality", endgames.on_sea_65, sea: 65)
  wait(5s)
  expect tab.texts(css(".verdict")) == ["The Principality of Pedalo prevails, by 203 fish to 202."]
}

test "a reload while the rival thinks doesn't stall the game" {
  tab = open_first_visit()
  row(tab, "C4", "E2")
  tab.reload()
  wait(3s)
  expect tab.is_visible("Round 2 of 12")
}

test "taking back a move, or starting again, cancels the rival's reply" {
  tab = open_first_visit()
  row(tab, "C4", "E2")
  if each(true, false) { tab.click("Take back") } else { start_game(tab, "Empire of Skiff", "1") }
  wait(3s)
  expect tab.is_visible("Round 1 of 12") and tab.is_disabled("Take back")
  expect figures(tab, ".rope") == ["Rope 10.2 of 16", "Rope 10.2 of 16"]
}

test "with the game open in two tabs, the rival replies once" {
  tab = open_first_visit()
  other = open_tab("/")
  other.set_frame_rate(4)
  row(tab, "C4", "E2")
  wait(4s)
  for each_tab in [tab, other] {
    expect each_tab.is_visible("Round 2 of 12")
    expect guidance(each_tab) == "Your move, Republic. Pick a boat, or drag one."
  }

  expect figures(tab, ".score") == figures(other, ".score")
}

test "a reply that's dropped doesn't stall a newer game that awaits the rival too" {
  tab = open_saved("duchy", "1E2")
  tab.store(:local, "voyage", save_of("duchy", "1E2 1I10 3F6"), is_heard: false)
  wait(5s)
  expect saved_game(tab) == json.decode<Voyage>(save_of("duchy", "1E2 1I10 3F6 3J4"))
}
