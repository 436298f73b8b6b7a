import json
import test_tabs { BrowserTab, css, role, wait }
import ./commands
import ./player {
  click_on, counsel, guidance, has_save, long_save, lookout, open_first_visit, open_game,
  open_long_game, open_saved, row, save_of, saved_game, saved_record, start_game,
}
import ./rules/endgames

with test_tabs

// The score comes from a separate model of the rules.
test "a game that was saved on the last sea still ends with the same score" {
  set_time_limit(2m)
  moves = "1E2 3I2 3E8 2M2 2B7 1J8 3E10 3H2 2B8 3G2 2A10 2M1 "
    + "2A9 3F2 2A10 1K5 3G10 3C2 3H10 2M2 3I10 1J8 1D4 2M1"
  tab = open_saved("empire", moves, sea: 9999)
  expect tab.texts(css(".verdict")) == ["The Empire of Skiff prevails, by 247 fish to 217."]
}

test "a rival's last move that's already saved stays as it was played, though it lost" {
  set_time_limit(2m)
  moves = "{endgames.on_sea_80} 2M8"
  tab = open_saved("duchy", moves, sea: 80)
  wait(5s)
  expect tab.texts(css(".verdict")) == ["The Republic of Rowboat prevails, by 185 fish to 184."]
  expect tab.stored(:local, "voyage") == save_of("duchy", moves, sea: 80)
}

test "the game goes on when nothing can be saved" {
  tab = open_game()
  tab.set_storage_full(true)
  row(tab, "C4", "E2")
  row(tab, "M6", "L6")
  expect tab.is_visible("Round 2 of 12")
}

test "moves that couldn't be saved aren't taken for another tab's, and are saved with the next" {
  set_time_limit(2m)
  tab = open_saved("duchy", "1E2 1I10")
  tab.set_storage_full(true)
  row(tab, "C8", "F6")
  wait(3s)
  expect tab.texts(css(".rounds h2")) == ["Round 3 of 12"] and saved_game(tab).moves.size == 2
  tab.set_storage_full(false)
  row(tab, "F6", "H6")
  wait(3s)
  expect saved_game(tab) == json.decode<Voyage>(save_of("duchy", "1E2 1I10 3F6 3J4 3H6 3I3"))
}

test "asking that couldn't be saved still gets counsel, and is saved with the next move" {
  set_time_limit(2m)
  tab = open_saved("kingdom", "1E2 1I10")
  tab.set_storage_full(true)
  tab.press("h")
  expect counsel(tab) != "" and saved_record(tab) == ""
  tab.set_storage_full(false)
  row(tab, "C8", "F6")
  expect has_save(tab, save_of("kingdom", "1E2 1I10 3F6"), "west 2")
}

test "the page says that it couldn't save asking, and a reload forgets it" {
  set_time_limit(2m)
  tab = open_long_game(20)
  tab.set_storage_full(true)
  tab.press("h")
  expect counsel(tab) == "The Admiral counsels boat 3 to H10."
  expect tab.is_visible("Your changes couldn't be saved on this device.")
  tab.reload()
  expect has_save(tab, long_save(20), "")
}

// Everything that saves the game.
type Step = row | reply | take_back | ask | launch

// A browser tells a tab of a save later, and a frozen tab may never hear of it.
test "a tab only ever saves over the game that it shows, and otherwise catches up" {
  set_time_limit(3m)
  step = each(Step.row, Step.reply, Step.take_back, Step.ask, Step.launch)
  (newest, round) = each(
    (save_of("duchy", "1E2 1I10 3F6 3J4 3H6 3I3"), "Round 4 of 12"),
    (save_of("duchy", ""), "Round 1 of 12"),
    (save_of("kingdom", "1E2 1I10", sea: 2), "Round 2 of 12"),
  )

  tab = open_saved("duchy", if step == :reply { "1E2 1I10 3F6" } else { "1E2 1I10" })
  tab.store(:local, "voyage", newest, is_heard: false)
  match step {
    :row => row(tab, "A6", "B6")
    :reply => {}
    :take_back => tab.click("Take back")
    :ask => tab.press("h")
    :launch => start_game(tab, "Empire of Skiff", "7")
  }

  wait(2s)
  expect saved_game(tab) == json.decode<Voyage>(newest)
  expect tab.texts(css(".rounds h2")) == [round] and counsel(tab) == ""
}

test "a tab that hasn't heard of another's asking doesn't wipe it from the record" {
  set_time_limit(2m)
  tab = open_saved("kingdom", "1E2 1I10")
  asked = saved_game(tab).with_consultation()
  tab.store(:local, "voyage", json.encode(asked), is_heard: false)
  row(tab, "C8", "F6")
  expect saved_game(tab) == asked
  row(tab, "C8", "F6")
  expect has_save(tab, save_of("kingdom", "1E2 1I10 3F6"), "west 2")
}

test "two tabs share one record, and asking in one leaves the other's move in hand" {
  set_time_limit(2m)
  tab = open_saved("kingdom", "1E2 1I10")
  other = open_first_visit()
  click_on(other, "C8")
  tab.press("h")
  expect guidance(other) == "Row boat 3 to any gold mark." and counsel(other) == ""
  click_on(other, "F6")
  wait(1s)
  other.press("h")
  tab.press("h")
  expect counsel(tab) != "" and counsel(other) == counsel(tab)
  expect has_save(tab, save_of("kingdom", "1E2 1I10 3F6"), "west 2, east 2")
}

test "a tab catches up however it came by its game, even with one that it has shown before" {
  set_time_limit(2m)
  tab = open_saved("kingdom", "1E2 1I10")
  if each(true, false) {
    row(tab, "C8", "F6")
  } else {
    tab.store(:local, "voyage", save_of("kingdom", "1E2 1I10 3F6"))
  }

  if each(true, false) { tab.reload() }
  tab.store(:local, "voyage", save_of("kingdom", "1E2 1I10"), is_heard: false)
  row(tab, "K4", "J4")
  expect tab.stored(:local, "voyage") == save_of("kingdom", "1E2 1I10")
  expect guidance(tab) == "Your move, Republic. Pick a boat, or drag one."
}

test "a tab that's behind warns of the newer game before a new one replaces it" {
  tab = open_saved("duchy", "")
  tab.store(:local, "voyage", save_of("duchy", "1E2 1I10"), is_heard: false)
  start_game(tab, "Empire of Skiff", "7")
  expect tab.is_visible("This abandons the game that you’re playing.")
  tab.click("Launch")
  expect saved_game(tab) == Voyage { sea: 7, opponent: :empire }
}

const notice = "Your saved game couldn't be read, so this is a new one."
const cut_short = `{"sea": 77, "opponent": "empire", "moves": [{"boat": 0,`

fn open_unreadable(text: Str) -> BrowserTab {
  tab = open_first_visit()
  tab.store(:local, "voyage", text, is_heard: false)
  tab.reload()
  tab
}

test "a save that can't be read has a notice until the player moves" {
  set_time_limit(2m)
  tab = open_unreadable(cut_short)
  expect tab.is_visible(notice) and tab.texts(role(:alert)).has(notice)
  expect tab.is_visible("Round 1 of 12")
  tab.reload()
  expect tab.is_visible(notice) and tab.stored(:local, "voyage") == cut_short
  row(tab, "C4", "E2")
  expect not tab.is_visible(notice) and saved_game(tab).sea == 1
  tab.reload()
  expect not tab.is_visible(notice)
}

test "the lookout and the Admiral leave a save that can't be read, and its notice" {
  set_time_limit(2m)
  tab = open_unreadable(cut_short)
  tab.press("l")
  tab.press("h")
  expect lookout(tab) == "No ground is in danger."
  expect counsel(tab) == "The Admiral counsels boat 1 to E2."
  expect tab.is_visible(notice) and tab.stored(:local, "voyage") == cut_short
}

test "asking while the save can't be read is saved with the first move, in that game alone" {
  set_time_limit(2m)
  tab = open_unreadable(cut_short)
  tab.press("h")
  ending = each("kept", "launched", "replaced")
  if ending == "launched" { start_game(tab, "Principality of Pedalo", "1") }
  if ending == "replaced" {
    tab.store(:local, "voyage", save_of("duchy", ""))
    tab.store(:local, "voyage", cut_short)
  }

  expect (counsel(tab) != "") == (ending == "kept")
  row(tab, "C4", "E2")
  expect has_save(tab, save_of("principality", "1E2"), if ending == "kept" { "west 1" } else { "" })
}

test "a reload forgets asking while the save can't be read" {
  set_time_limit(2m)
  tab = open_unreadable("\{")
  tab.press("h")
  expect counsel(tab) != ""
  tab.reload()
  expect tab.is_visible(notice) and counsel(tab) == ""
  row(tab, "C4", "E2")
  expect has_save(tab, save_of("principality", "1E2"), "")
}

test "a first visit has no notice" { expect not open_first_visit().is_visible(notice) }

test "whatever can't be read, nothing but a move or a launch replaces it or ends the notice" {
  set_time_limit(3m)
  text =
    each(cut_short, "", "null", `{"sea": 0, "opponent": "duchy"}`, `{"sea": 1, "opponent": "navy"}`)
  tab = open_unreadable(text)
  always(
    () => tab.stored(:local, "voyage") == text,
    () => {
      for command in commands.all {
        tab.press(command.keys)
        tab.press("escape")
      }

      // That's too far, so it isn't a move.
      row(tab, "C4", "H4")
    },
  )

  expect tab.is_visible(notice)
  row(tab, "C4", "E2")
  expect has_save(tab, save_of("principality", "1E2"), "west 1")
}

test "any move or launch ends the notice, even one that changes nothing or can't be saved" {
  set_time_limit(3m)
  tab = open_unreadable(cut_short)
  is_full = each(false, true)
  tab.set_storage_full(is_full)
  match each(0, 1, 2) {
    0 => row(tab, "C4", "E2")
    1 => start_game(tab, "Empire of Skiff", "7")
    else => start_game(tab, "Principality of Pedalo", "1")
  }

  expect not tab.is_visible(notice) and tab.count(css("dialog")) == 0
  expect (tab.stored(:local, "voyage") == cut_short) == is_full
  tab.reload()
  expect tab.is_visible(notice) == is_full
}

test "every tab's notice follows the save, and none erases a game that has replaced it" {
  set_time_limit(2m)
  tab = open_unreadable(cut_short)
  other = open_first_visit()
  expect other.is_visible(notice)
  start_game(tab, "Principality of Pedalo", "1")
  expect not other.is_visible(notice)
  other.close()

  tab.store(:local, "voyage", cut_short)
  expect tab.is_visible(notice)
  tab.store(:local, "voyage", save_of("duchy", "1E2 1I10"), is_heard: false)
  row(tab, "A6", "B6")
  expect tab.stored(:local, "voyage") == save_of("duchy", "1E2 1I10")
  expect tab.is_visible("Round 2 of 12") and not tab.is_visible(notice)
}
