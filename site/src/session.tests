import json
import test_tabs { BrowserTab, css, open_tab, role, wait }
import ./commands
import ./player {
  click_on, counsel, figures, guidance, has_save, long_save, lookout, open_first_visit, open_game,
  open_long_game, open_saved, row, save_of, saved_game, saved_record, start_game,
}
import ./rules/endgames

with test_tabs

test "the rival replies by itself, and its boats can't be moved meanwhile" {
  tab = open_first_visit()
  row(tab, "C4", "E2")
  click_on(tab, "K4")
  click_on(tab, "I2")
  expect guidance(tab) == "The Principality is searching for a wedge…"
  wait(3s)
  expect tab.is_visible("Round 2 of 12")
  expect guidance(tab) == "Your move, Republic. Pick a boat, or drag one."
  expect figures(tab, ".score")[0] == "3 fish landed"
}

// The replies come from a separate model of the rivals. No two of them agree in this position.
test "each opponent replies with its own best move, and a friend's boats are left alone" {
  set_time_limit(2m)
  (against, boats) = each(
    ("duchy", "The Duchy has boats at I10, L6, I3,"),
    ("principality", "The Principality has boats at I10, M6, G5,"),
    ("empire", "The Empire has boats at I10, M8, I3,"),
    ("kingdom", "The Kingdom has boats at I10, M6, I3,"),
  )

  tab = open_saved(against, "1E2 1I10 3F6 3J4 3H6 3I3")
  row(tab, "A6", "C5")
  wait(3s)
  expect tab.has_text(css("#positions"), "The Republic has boats at E2, C5, H6,")
  expect tab.has_text(css("#positions"), boats)
}

test "a reload while the rival thinks doesn't stall the game" {
  tab = open_first_visit()
  row(tab, "C4", "E2")
  tab.reload()
  wait(3s)
  expect tab.is_visible("Round 2 of 12")
}

test "taking back a move, or starting again, cancels the rival's reply" {
  tab = open_first_visit()
  row(tab, "C4", "E2")
  if each(true, false) { tab.click("Take back") } else { start_game(tab, "Empire of Skiff", "1") }
  wait(3s)
  expect tab.is_visible("Round 1 of 12") and tab.is_disabled("Take back")
  expect figures(tab, ".rope") == ["Rope 10.2 of 16", "Rope 10.2 of 16"]
}

test "a new game needs a real sea, and canceling it keeps the old game" {
  tab = open_first_visit()
  row(tab, "C4", "E2")
  tab.click("New game")
  expect tab.is_visible("This abandons the game that you’re playing.")
  for number in ["", "0", "10000", "north"] {
    tab.type(css("#sea"), number)
    expect tab.is_disabled("Launch")
  }

  tab.click("Cancel")
  expect tab.is_enabled("Take back")
  start_game(tab, "Duchy of Dinghy", "42")
  expect figures(tab, "h3") == ["Republic of Rowboat", "Duchy of Dinghy"]
  tab.click("New game")
  expect tab.has_text(css("dialog"), "You’re on sea 42 now.")
  expect not tab.is_visible("This abandons the game that you’re playing.")
}

test "nothing can be moved while a boat is under way, and taking back stops just that boat" {
  tab = open_game()
  row(tab, "C4", "E2")
  click_on(tab, "M6")
  click_on(tab, "L6")
  click_on(tab, "K4")
  click_on(tab, "I2")
  expect guidance(tab) == "The Kingdom rows to L6."
  tab.click("Take back")
  expect guidance(tab) == "Your move, Kingdom. Pick a boat, or drag one."
  wait(1s)
  expect guidance(tab) == "Your move, Kingdom. Pick a boat, or drag one."
  expect figures(tab, ".haul") == ["Next haul 3", "Next haul 1"]
}

test "with the game open in two tabs, the rival replies once" {
  tab = open_first_visit()
  other = open_tab("/")
  other.set_frame_rate(4)
  row(tab, "C4", "E2")
  wait(4s)
  for each_tab in [tab, other] {
    expect each_tab.is_visible("Round 2 of 12")
    expect guidance(each_tab) == "Your move, Republic. Pick a boat, or drag one."
  }

  expect figures(tab, ".score") == figures(other, ".score")
}

// The score comes from a separate model of the rules.
test "a game that was saved on the last sea still ends with the same score" {
  set_time_limit(2m)
  moves = "1E2 3I2 3E8 2M2 2B7 1J8 3E10 3H2 2B8 3G2 2A10 2M1 "
    + "2A9 3F2 2A10 1K5 3G10 3C2 3H10 2M2 3I10 1J8 1D4 2M1"
  tab = open_saved("empire", moves, sea: 9999)
  expect tab.texts(css(".verdict")) == ["The Empire of Skiff prevails, by 247 fish to 217."]
}

test "a game that was saved before the rival's last move ends with its best result" {
  set_time_limit(2m)
  tab = open_saved("principality", endgames.on_sea_65, sea: 65)
  wait(5s)
  expect tab.texts(css(".verdict")) == ["The Principality of Pedalo prevails, by 203 fish to 202."]
}

test "a rival's last move that's already saved stays as it was played, though it lost" {
  set_time_limit(2m)
  moves = "{endgames.on_sea_80} 2M8"
  tab = open_saved("duchy", moves, sea: 80)
  wait(5s)
  expect tab.texts(css(".verdict")) == ["The Republic of Rowboat prevails, by 185 fish to 184."]
  expect tab.stored(:local, "voyage") == save_of("duchy", moves, sea: 80)
}

test "random clicks, keys and reloads never break the page" {
  set_time_limit(2m)
  tab = open_first_visit()
  row(tab, "C4", "E2")
  tab.run_random_steps(40)
}

test "every rival answers a move with exactly one of its own" {
  set_time_limit(2m)
  tab = open_saved(each("duchy", "principality", "empire"), "")
  row(tab, "C4", "E2")
  wait(8s)
  expect saved_game(tab).moves.size == 2 and saved_game(tab).game().turns.size == 2
}

// Everything that saves the game.
type Step = row | reply | take_back | ask | launch

// A browser tells a tab of a save later, and a frozen tab may never hear of it.
test "a tab only ever saves over the game that it shows, and otherwise catches up" {
  set_time_limit(3m)
  step = each(Step.row, Step.reply, Step.take_back, Step.ask, Step.launch)
  (newest, round) = each(
    (save_of("duchy", "1E2 1I10 3F6 3J4 3H6 3I3"), "Round 4 of 12"),
    (save_of("duchy", ""), "Round 1 of 12"),
    (save_of("kingdom", "1E2 1I10", sea: 2), "Round 2 of 12"),
  )

  tab = open_saved("duchy", if step == :reply { "1E2 1I10 3F6" } else { "1E2 1I10" })
  tab.store(:local, "voyage", newest, is_heard: false)
  match step {
    :row => row(tab, "A6", "B6")
    :reply => {}
    :take_back => tab.click("Take back")
    :ask => tab.press("h")
    :launch => start_game(tab, "Empire of Skiff", "7")
  }

  wait(2s)
  expect saved_game(tab) == json.decode<Voyage>(newest)
  expect tab.texts(css(".rounds h2")) == [round] and counsel(tab) == ""
}

test "a tab that hasn't heard of another's asking doesn't wipe it from the record" {
  set_time_limit(2m)
  tab = open_saved("kingdom", "1E2 1I10")
  asked = saved_game(tab).with_consultation()
  tab.store(:local, "voyage", json.encode(asked), is_heard: false)
  row(tab, "C8", "F6")
  expect saved_game(tab) == asked
  row(tab, "C8", "F6")
  expect has_save(tab, save_of("kingdom", "1E2 1I10 3F6"), "west 2")
}

test "two tabs share one record, and asking in one leaves the other's move in hand" {
  set_time_limit(2m)
  tab = open_saved("kingdom", "1E2 1I10")
  other = open_first_visit()
  click_on(other, "C8")
  tab.press("h")
  expect guidance(other) == "Row boat 3 to any gold mark." and counsel(other) == ""
  click_on(other, "F6")
  wait(1s)
  other.press("h")
  tab.press("h")
  expect counsel(tab) != "" and counsel(other) == counsel(tab)
  expect has_save(tab, save_of("kingdom", "1E2 1I10 3F6"), "west 2, east 2")
}

test "asking that couldn't be saved still gets counsel, and is saved with the next move" {
  set_time_limit(2m)
  tab = open_saved("kingdom", "1E2 1I10")
  tab.set_storage_full(true)
  tab.press("h")
  expect counsel(tab) != "" and saved_record(tab) == ""
  tab.set_storage_full(false)
  row(tab, "C8", "F6")
  expect has_save(tab, save_of("kingdom", "1E2 1I10 3F6"), "west 2")
}

test "the page says that it couldn't save asking, and a reload forgets it" {
  set_time_limit(2m)
  tab = open_long_game(20)
  tab.set_storage_full(true)
  tab.press("h")
  expect counsel(tab) == "The Admiral counsels boat 3 to H10."
  expect tab.is_visible("Your changes couldn't be saved on this device.")
  tab.reload()
  expect has_save(tab, long_save(20), "")
}

test "a tab catches up however it came by its game, even with one that it has shown before" {
  set_time_limit(2m)
  tab = open_saved("kingdom", "1E2 1I10")
  if each(true, false) {
    row(tab, "C8", "F6")
  } else {
    tab.store(:local, "voyage", save_of("kingdom", "1E2 1I10 3F6"))
  }

  if each(true, false) { tab.reload() }
  tab.store(:local, "voyage", save_of("kingdom", "1E2 1I10"), is_heard: false)
  row(tab, "K4", "J4")
  expect tab.stored(:local, "voyage") == save_of("kingdom", "1E2 1I10")
  expect guidance(tab) == "Your move, Republic. Pick a boat, or drag one."
}

test "a reply that's dropped doesn't stall a newer game that awaits the rival too" {
  tab = open_saved("duchy", "1E2")
  tab.store(:local, "voyage", save_of("duchy", "1E2 1I10 3F6"), is_heard: false)
  wait(5s)
  expect saved_game(tab) == json.decode<Voyage>(save_of("duchy", "1E2 1I10 3F6 3J4"))
}

test "a tab that's behind warns of the newer game before a new one replaces it" {
  tab = open_saved("duchy", "")
  tab.store(:local, "voyage", save_of("duchy", "1E2 1I10"), is_heard: false)
  start_game(tab, "Empire of Skiff", "7")
  expect tab.is_visible("This abandons the game that you’re playing.")
  tab.click("Launch")
  expect saved_game(tab) == Voyage { sea: 7, opponent: :empire }
}

test "moves that couldn't be saved aren't taken for another tab's, and are saved with the next" {
  set_time_limit(2m)
  tab = open_saved("duchy", "1E2 1I10")
  tab.set_storage_full(true)
  row(tab, "C8", "F6")
  wait(3s)
  expect tab.texts(css(".rounds h2")) == ["Round 3 of 12"] and saved_game(tab).moves.size == 2
  tab.set_storage_full(false)
  row(tab, "F6", "H6")
  wait(3s)
  expect saved_game(tab) == json.decode<Voyage>(save_of("duchy", "1E2 1I10 3F6 3J4 3H6 3I3"))
}

test "whatever is typed for a sea, either Launch starts that sea or the dialog says why not" {
  set_time_limit(2m)
  tab = open_first_visit()
  for typed in ["", "0", "1", "north", "007", "-1", "4.2", "9999", "10000", "1e3", "9".repeat(30)] {
    tab.click("New game")
    tab.type(css("#sea"), typed)
    sea = typed.to_int() else 0
    is_sea = 1 <= sea <= 9999
    expect tab.is_enabled("Launch") == is_sea
    expect tab.is_visible("Choose a sea from 1 to 9999.") == not is_sea
    tab.click(if is_sea { "Launch" } else { "Cancel" })
    if is_sea { expect saved_game(tab).sea == sea }
  }
}

const notice = "Your saved game couldn't be read, so this is a new one."
const cut_short = `{"sea": 77, "opponent": "empire", "moves": [{"boat": 0,`

fn open_unreadable(text: Str) -> BrowserTab {
  tab = open_first_visit()
  tab.store(:local, "voyage", text, is_heard: false)
  tab.reload()
  tab
}

test "a save that can't be read has a notice until the player moves" {
  set_time_limit(2m)
  tab = open_unreadable(cut_short)
  expect tab.is_visible(notice) and tab.texts(role(:alert)).has(notice)
  expect tab.is_visible("Round 1 of 12")
  tab.reload()
  expect tab.is_visible(notice) and tab.stored(:local, "voyage") == cut_short
  row(tab, "C4", "E2")
  expect not tab.is_visible(notice) and saved_game(tab).sea == 1
  tab.reload()
  expect not tab.is_visible(notice)
}

test "the lookout and the Admiral leave a save that can't be read, and its notice" {
  set_time_limit(2m)
  tab = open_unreadable(cut_short)
  tab.press("l")
  tab.press("h")
  expect lookout(tab) == "No ground is in danger."
  expect counsel(tab) == "The Admiral counsels boat 1 to E2."
  expect tab.is_visible(notice) and tab.stored(:local, "voyage") == cut_short
}

test "asking while the save can't be read is saved with the first move, in that game alone" {
  set_time_limit(2m)
  tab = open_unreadable(cut_short)
  tab.press("h")
  ending = each("kept", "launched", "replaced")
  if ending == "launched" { start_game(tab, "Principality of Pedalo", "1") }
  if ending == "replaced" {
    tab.store(:local, "voyage", save_of("duchy", ""))
    tab.store(:local, "voyage", cut_short)
  }

  expect (counsel(tab) != "") == (ending == "kept")
  row(tab, "C4", "E2")
  expect has_save(tab, save_of("principality", "1E2"), if ending == "kept" { "west 1" } else { "" })
}

test "a reload forgets asking while the save can't be read" {
  set_time_limit(2m)
  tab = open_unreadable("\{")
  tab.press("h")
  expect counsel(tab) != ""
  tab.reload()
  expect tab.is_visible(notice) and counsel(tab) == ""
  row(tab, "C4", "E2")
  expect has_save(tab, save_of("principality", "1E2"), "")
}

test "a first visit has no notice" { expect not open_first_visit().is_visible(notice) }

test "whatever can't be read, nothing but a move or a launch replaces it or ends the notice" {
  set_time_limit(3m)
  text =
    each(cut_short, "", "null", `{"sea": 0, "opponent": "duchy"}`, `{"sea": 1, "opponent": "navy"}`)
  tab = open_unreadable(text)
  always(
    () => tab.stored(:local, "voyage") == text,
    () => {
      for command in commands.all {
        tab.press(command.keys)
        tab.press("escape")
      }

      // That's too far, so it isn't a move.
      row(tab, "C4", "H4")
    },
  )

  expect tab.is_visible(notice)
  row(tab, "C4", "E2")
  expect has_save(tab, save_of("principality", "1E2"), "west 1")
}

test "any move or launch ends the notice, even one that changes nothing or can't be saved" {
  set_time_limit(3m)
  tab = open_unreadable(cut_short)
  is_full = each(false, true)
  tab.set_storage_full(is_full)
  match each(0, 1, 2) {
    0 => row(tab, "C4", "E2")
    1 => start_game(tab, "Empire of Skiff", "7")
    else => start_game(tab, "Principality of Pedalo", "1")
  }

  expect not tab.is_visible(notice) and tab.count(css("dialog")) == 0
  expect (tab.stored(:local, "voyage") == cut_short) == is_full
  tab.reload()
  expect tab.is_visible(notice) == is_full
}

test "every tab's notice follows the save, and none erases a game that has replaced it" {
  set_time_limit(2m)
  tab = open_unreadable(cut_short)
  other = open_first_visit()
  expect other.is_visible(notice)
  start_game(tab, "Principality of Pedalo", "1")
  expect not other.is_visible(notice)
  other.close()

  tab.store(:local, "voyage", cut_short)
  expect tab.is_visible(notice)
  tab.store(:local, "voyage", save_of("duchy", "1E2 1I10"), is_heard: false)
  row(tab, "A6", "B6")
  expect tab.stored(:local, "voyage") == save_of("duchy", "1E2 1I10")
  expect tab.is_visible("Round 2 of 12") and not tab.is_visible(notice)
}
