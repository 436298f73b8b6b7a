// Whole games, from a save that has no record to what the atlas says of the Admiral.
import test_tabs { BrowserTab, wait }
import ../player {
  counsel, guidance, heed, hold_inquiry, open_first_visit, open_long_game, open_saved, row,
  saved_game, start_game, verdict_and_admissions,
}
import ../rules/endgames
import ../rules/helpers { move_named }

with test_tabs

const long_defeat = "The Principality of Pedalo prevails, by 186 fish to 183."
const narrow_win = "The Republic of Rowboat prevails, by 184 fish to 183."

fn red_asked_in(rounds: Str) -> Text { "The Republic consulted the Admiral in {rounds}." }

// Drags a boat as in "1E2", from wherever it is.
fn drag(tab: BrowserTab, name: Str) {
  game = saved_game(tab).game()
  row(tab, game.sea.fleet(game.to_move()).boats[move_named(name).boat].name(), name[1..])
}

// Plays each of these moves, and waits for any reply and for the haul.
fn play(tab: BrowserTab, moves: Str) {
  for name in moves.words() {
    drag(tab, name)
    wait(3500ms)
  }
}

fn return_to_round_8(tab: BrowserTab) {
  hold_inquiry(tab)
  tab.click("Return to round 8")
  tab.click("Return")
}

test "asking counts once whatever is rowed, and happening on the Admiral's move doesn't" {
  set_time_limit(3m)
  tab = open_long_game(20)
  tab.press("h")
  tab.press("h")
  expect counsel(tab) == "The Admiral counsels boat 3 to H10."
  play(tab, "1K3 3I10")
  expect verdict_and_admissions(tab) == [long_defeat, red_asked_in("round 11")]
  tab.reload()
  expect verdict_and_admissions(tab) == [long_defeat, red_asked_in("round 11")]
}

test "the lookout, asking on the rival's turn and an inquiry don't count" {
  set_time_limit(3m)
  tab = open_long_game(20)
  tab.press("l")
  drag(tab, "1K3")
  expect guidance(tab) == "The Principality is searching for a wedge…"
  tab.press("h")
  wait(3500ms)
  play(tab, "3I10")
  expect verdict_and_admissions(tab) == [long_defeat]
  hold_inquiry(tab)
  expect tab.is_visible("Return to round 8")
  expect verdict_and_admissions(tab) == [long_defeat]
}

test "a win by returning and heeding the Admiral is owned up to" {
  set_time_limit(5m)
  tab = open_long_game(24)
  expect verdict_and_admissions(tab) == [long_defeat]
  return_to_round_8(tab)
  heed(tab, 5)
  expect verdict_and_admissions(tab) == [narrow_win, red_asked_in("rounds 8, 9, 10, 11 and 12")]
}

test "the record outlasts a take-back, a reload and a return to an earlier round" {
  set_time_limit(5m)
  tab = open_long_game(20)
  tab.press("h")
  play(tab, "3H10")
  tab.click("Take back")
  play(tab, "1K3")
  tab.reload()
  tab.click("Ask the Admiral")
  play(tab, "3I10")
  expect verdict_and_admissions(tab) == [long_defeat, red_asked_in("rounds 11 and 12")]
  return_to_round_8(tab)
  play(tab, "3H9 1I3 3I10 1J3 3I11")
  expect verdict_and_admissions(tab) == [narrow_win, red_asked_in("rounds 11 and 12")]
}

test "two friends each own up to their own asking, red first" {
  set_time_limit(3m)
  tab = open_saved("kingdom", endgames.on_sea_65.replace(" 3C9 3K3", " 3C9"), sea: 65)
  does_red_ask = each(true, false)
  if does_red_ask { tab.press("h") }
  play(tab, "3K3")
  tab.press("h")
  play(tab, "3B7")
  var expected: List<Text> = ["The Kingdom of Coracle prevails, by 203 fish to 202."]
  if does_red_ask { expected.push(red_asked_in("round 12")) }
  expected.push("The Kingdom consulted the Admiral in round 12.")
  expect verdict_and_admissions(tab) == expected
}

test "asking on every turn is owned up to, and launching the same sea wipes the record" {
  set_time_limit(10m)
  tab = open_first_visit()
  start_game(tab, "Principality of Pedalo", "77")
  heed(tab, 12)
  expect verdict_and_admissions(tab)
    == ["The Republic of Rowboat prevails, by 185 fish to 182.", red_asked_in("every round")]
  start_game(tab, "Principality of Pedalo", "77")
  play(tab, "1E2 3E8 1E1 1F1 1E1 1F1 3F9 3G9 3H9 1H1 1K3 3I10")
  expect verdict_and_admissions(tab) == [long_defeat]
}
