import test_tabs { BrowserTab, becomes_true, css, role, wait }
import ../player {
  has_save, heed, hold_inquiry, long_save, open_long_game, open_saved, row, save_of,
}
import ../rules/endgames { hopeless_game, long_game }

with test_tabs

const hold = "Hold an inquiry"

const won_in_round_8 = "The war could still have been won in round 8. "
  + "Rowing boat 3 to H9, and heeding the Admiral after that, wins by 184 fish to 183."

fn finding(tab: BrowserTab) -> Text { tab.texts(css(".finding")).join("") }

test "an inquiry gives its round, move and score, and saves nothing" {
  set_time_limit(3m)
  tab = open_long_game(24)
  keys = tab.stored_keys(:local)
  hold_inquiry(tab)
  expect finding(tab) == won_in_round_8 and tab.texts(role(:status)).has(won_in_round_8)
  expect tab.is_focused(css(".court"))
  expect tab.stored(:local, "voyage") == long_save(24)
  expect tab.stored_keys(:local) == keys
  tab.reload()
  expect finding(tab) == "" and tab.is_visible(hold)
}

test "a tie has an inquiry" {
  set_time_limit(3m)
  tab = open_saved("principality", "{endgames.on_sea_64} 3J1", sea: 64)
  hold_inquiry(tab)
  expect finding(tab)
    == "The war could still have been won in round 9. "
      + "Rowing boat 2 to C2, and heeding the Admiral after that, wins by 277 fish to 272."
}

test "the atlas of a win or of a game against a friend offers no inquiry" {
  set_time_limit(2m)
  (against, moves, sea) =
    each(("kingdom", "{endgames.on_sea_65} 3B7", 65), ("duchy", "{endgames.on_sea_80} 2M8", 80))
  tab = open_saved(against, moves, sea: sea)
  expect tab.count(css(".verdict")) == 1 and not tab.is_visible(hold)
}

test "the longest inquiry shows its progress, lets the page answer, and finds no round" {
  set_time_limit(5m)
  tab = open_saved("empire", hopeless_game, sea: 27)
  tab.click(hold)
  expect becomes_true(10s, () => finding(tab) == "The inquiry is examining round 3…")
  expect tab.attribute(css("progress"), "value") == "9"
  tab.click("New game")
  tab.click("Cancel")
  expect becomes_true(10s, () => tab.count(css("progress")) == 0)
  expect finding(tab) == "The inquiry finds that even the Admiral could not have won."
  expect tab.count(css(".court button")) == 0
}

test "taking back stops an inquiry, and nothing appears then or in the next atlas" {
  set_time_limit(3m)
  tab = open_saved("empire", hopeless_game, sea: 27)
  tab.click(hold)
  wait(100ms)
  expect finding(tab).starts_with("The inquiry is examining")
  tab.click("Take back")
  always(
    () => finding(tab) == "" and tab.count(css("progress")) == 0,
    () => {
      row(tab, "K3", "J1")
      wait(8s)
    },
  )

  expect tab.texts(css(".verdict")) == ["The Empire of Skiff prevails, by 182 fish to 173."]
  expect tab.is_visible(hold)
}

test "another tab's atlas gets nothing from an inquiry that's sitting or has finished" {
  set_time_limit(3m)
  tab = open_long_game(24)
  tab.click(hold)
  wait(each(50ms, 2s))
  expect finding(tab) != ""
  tab.store(:local, "voyage", save_of("empire", hopeless_game, sea: 27))
  always(() => finding(tab) == "", () => wait(3s))
  expect tab.is_visible(hold)
}

fn open_finding() -> BrowserTab {
  tab = open_long_game(24)
  hold_inquiry(tab)
  expect finding(tab) == won_in_round_8
  tab
}

test "returning warns first, and canceling keeps the atlas and its finding" {
  set_time_limit(3m)
  tab = open_finding()
  for key in ["escape", "enter"] {
    tab.click("Return to round 8")
    expect tab.texts(css("dialog .warning"))
      == ["This replaces your atlas. Save it as a picture first if you want to keep it."]
    expect tab.is_focused("Cancel")
    tab.press(key)
    expect tab.count(css("dialog")) == 0 and finding(tab) == won_in_round_8
    expect has_save(tab, long_save(24), "")
  }
}

test "a player who returns and follows counsel wins by the score that was promised" {
  set_time_limit(5m)
  tab = open_finding()
  tab.click("Return to round 8")
  tab.click("Return")
  expect tab.is_visible("Round 8 of 12") and has_save(tab, long_save(14), "")
  tab.reload()
  expect tab.is_visible("Round 8 of 12")
  heed(tab, 5)
  moves = "{long_game(14)} 3H9 1I11 1I3 1H11 3I10 1G10 1J3 1D9 3I11 3F1"
  record = "west 8, west 9, west 10, west 11, west 12"
  expect has_save(tab, save_of("principality", moves, sea: 77), record)
  expect tab.texts(css(".verdict")) == ["The Republic of Rowboat prevails, by 184 fish to 183."]
  expect not tab.is_visible(hold)
}

test "if another tab has changed the game, returning shows that game and drops no move" {
  set_time_limit(3m)
  tab = open_finding()
  tab.click("Return to round 8")
  (count, is_heard) = each((22, false), (22, true), (2, false))
  tab.store(:local, "voyage", long_save(count), is_heard: is_heard)
  if not is_heard { tab.click("Return") }
  expect tab.count(css("dialog")) == 0 and tab.is_visible("Round {count / 2 + 1} of 12")
  expect has_save(tab, long_save(count), "")
}

test "the inquiry and its warning fit a phone" {
  set_time_limit(3m)
  tab = open_finding()
  tab.resize(320, 640)
  expect not tab.overflows_horizontally(css("html"))
  tab.click("Return to round 8")
  box = tab.bounding_box(css("dialog"))
  expect box.x >= 0.0 and box.x + box.width <= 320.0
  expect not tab.overflows_horizontally(css("dialog"))
}
