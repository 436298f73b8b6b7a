import json
import random
import test_tabs { css, role, wait }
import ./player {
  click_on, counsel, guidance, has_save, long_save, open_first_visit, open_long_game, open_saved,
  row, save_of, saved_game, saved_record, start_game,
}
import ./rules/endgames
import ./rules/moves { legal_moves }
import ./rules/survey { SeaNumber }
import ./voyage { Voyage }
import ./words/nations { Opponent }

with test_tabs

const to_h10 = "The Admiral counsels boat 3 to H10."

test "counsel is named and previewed, and the player can row something else" {
  set_time_limit(2m)
  tab = open_long_game(20)
  for _ in 0..2 {
    tab.press("h")
    expect counsel(tab) == to_h10 and tab.texts(role(:status)).has(to_h10)
    expect guidance(tab).starts_with("Row to H10:")
    wait(1s)
    expect has_save(tab, long_save(20), "west 11")
  }

  row(tab, "H1", "K3")
  expect counsel(tab) == "" and guidance(tab) == "The Principality is searching for a wedge…"
  tab.press("h")
  expect counsel(tab) == "" and tab.is_disabled("Ask the Admiral")
  wait(3s)
  expect counsel(tab) == "" and guidance(tab) == "Your move, Republic. Pick a boat, or drag one."
  expect tab.has_text(css("#positions"), "The Republic has boats at K3, A6, H9,")
  expect saved_record(tab) == "west 11"
}

test "a friend is counseled the last move that wins, and Enter rows it after the button" {
  set_time_limit(2m)
  tab = open_saved("kingdom", endgames.on_sea_65, sea: 65)
  tab.click("Ask the Admiral")
  expect counsel(tab) == "The Admiral counsels boat 3 to B7."
  tab.press("enter")

  // Asking does nothing while the boat is under way, the nets are coming in or the atlas is open.
  for _ in 0..3 {
    tab.press("h")
    expect counsel(tab) == ""
    wait(1100ms)
  }

  expect tab.texts(css(".verdict")) == ["The Kingdom of Coracle prevails, by 203 fish to 202."]
  expect saved_record(tab) == "east 12"
}

// The three rivals all differ here, as a test of their replies shows.
test "counsel is the Empire's move, and not a lesser rival's" {
  set_time_limit(2m)
  tab = open_saved("kingdom", "1E2 1I10 3F6 3J4 3H6 3I3 2C5")
  tab.press("h")
  expect counsel(tab) == "The Admiral counsels boat 2 to M8."
}

test "counsel goes when another tab changes the game" {
  set_time_limit(2m)
  tab = open_long_game(20)
  tab.press("h")
  tab.store(:local, "voyage", long_save(18))
  expect counsel(tab) == "" and guidance(tab) == "Your move, Republic. Pick a boat, or drag one."
}

test "asking is recorded for the turn that it's in, and not while a boat is under way" {
  set_time_limit(2m)
  tab = open_saved("kingdom", "1E2")
  click_on(tab, "K8")
  click_on(tab, "I10")
  tab.press("h")
  expect guidance(tab) == "The Kingdom rows to I10." and saved_record(tab) == ""

  // The nets of round 1 are still coming in, but it's red's turn.
  wait(1s)
  tab.press("h")
  tab.reload()
  expect has_save(tab, save_of("kingdom", "1E2 1I10"), "west 2")
}

test "launching the same sea in round 1 wipes the record, and takes the counsel with it" {
  set_time_limit(2m)
  tab = open_saved("principality", "", sea: 77)
  tab.press("h")
  expect counsel(tab) != "" and saved_record(tab) == "west 1"
  start_game(tab, "Principality of Pedalo", "77")
  expect counsel(tab) == "" and guidance(tab) == "Your move, Republic. Pick a boat, or drag one."
  expect has_save(tab, save_of("principality", "", sea: 77), "")
}

// A game of random legal moves that's at a person's turn, with some random asking on the way.
fn drawn_voyage(played: Int, seed: Int) -> Voyage {
  var picks = random.new(seed)
  opponent = if played % 2 == 1 { Opponent.kingdom } else { Opponent.all[picks.below(4)] }
  var voyage = Voyage { sea: SeaNumber(1 + picks.below(9999)), opponent }
  for _ in 0..played {
    if picks.below(4) == 0 { voyage = voyage.with_consultation() }
    game = voyage.game()
    legal = legal_moves(game.sea, game.to_move(), game.rope())
    voyage = voyage.with_move(legal[picks.below(legal.size)])
  }

  voyage
}

// This covers what the claims on asking take on trust: the key, the button and the storage itself.
test "asking leaves the stored sea, opponent and moves, at every turn of drawn games" {
  set_time_limit(3m)
  is_by_key = each(true, false)
  tab = open_first_visit()
  for played in 0..24 {
    before = drawn_voyage(played, if is_by_key { played } else { 24 + played })
    tab.store(:local, "voyage", json.encode(before))
    if is_by_key { tab.press("h") } else { tab.click("Ask the Admiral") }
    wait(1s)
    after = saved_game(tab)
    expect (after.sea, after.opponent, after.moves) == (before.sea, before.opponent, before.moves)
    expect counsel(tab) != "" and after.has_mover_consulted()
  }
}
