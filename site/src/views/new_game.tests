import test_tabs { BrowserTab, css, wait }
import ../player {
  click_on, figures, has_save, long_save, open_first_visit, open_long_game, open_saved, row,
  save_of, saved_game, start_game,
}
import ../rules/endgames

with test_tabs

const abandons = "This abandons the game that you’re playing."
const replaces = "This replaces your atlas. Save it as a picture first if you want to keep it."

fn warnings(tab: BrowserTab) -> List<Text> { tab.texts(css("dialog .warning")) }

test "over a finished game the dialog warns of losing the atlas, which Cancel keeps" {
  set_time_limit(2m)
  tab = open_saved("principality", "{endgames.on_sea_65} 3B7", sea: 65)
  tab.click("New game")
  expect warnings(tab) == [replaces]
  tab.click("Cancel")
  tab.reload()
  expect tab.texts(css(".verdict")) == ["The Principality of Pedalo prevails, by 203 fish to 202."]
}

test "Space doesn't change the opponent on a first visit" {
  tab = open_first_visit()
  tab.click("New game")
  tab.press("space")
  tab.click("Launch")
  expect figures(tab, "h3")[1] == "Principality of Pedalo"
}

test "after any number of moves, the dialog warns of just what a launch would lose" {
  set_time_limit(3m)
  moves = "{endgames.on_sea_65} 3B7"
  tab = open_first_visit()
  tab.click("New game")
  for count in 0..=24 {
    played = moves.words().list()[..count].join(" ")
    tab.store(:local, "voyage", save_of("kingdom", played, sea: 65))
    expect warnings(tab).join(" ") == match count {
      0 => ""
      24 => replaces
      else => abandons
    }
  }
}

test "a move that's still under way counts for the warning" {
  set_time_limit(2m)
  (played, from, to, warning) =
    each(("", "C8", "G8", abandons), (endgames.on_sea_65, "C9", "B7", replaces))
  tab = open_saved("kingdom", played, sea: 65)
  click_on(tab, from)
  click_on(tab, to)
  tab.press("n")
  expect warnings(tab) == [warning]
  wait(3s)
  expect warnings(tab) == [warning] and tab.is_focused(css("input[value=kingdom]"))
}

test "the dialog opens with the focus on the chosen opponent, by its button or its key" {
  set_time_limit(2m)
  chosen = Opponent.all[each(0..Opponent.all.size)].name
  tab = open_saved(chosen, "")
  if each(true, false) { tab.click("New game") } else { tab.press("n") }
  radio = css("input[value={chosen}]")
  expect tab.is_focused(radio)
  tab.press("space")
  expect tab.is_checked(radio)
}

test "Enter again on New game keeps the game or its atlas, and the warning stays up" {
  set_time_limit(2m)
  (count, warning) = each((20, abandons), (24, replaces))
  tab = open_long_game(count)
  if each(true, false) { tab.press_in("New game", "enter") } else { tab.press("n") }
  for _ in 0..2 {
    tab.press("enter")
    expect warnings(tab) == [warning]
    expect has_save(tab, long_save(count), "")
  }
}

test "under a warning Enter launches from the sea's number or Launch, and with none from anywhere" {
  set_time_limit(2m)
  tab = open_long_game(20)
  tab.press("n")
  tab.type(css("#sea"), "65")
  if each(true, false) { tab.press("enter") } else { tab.press_in("Launch", "enter") }
  expect has_save(tab, save_of("principality", "", sea: 65), "")
  tab.press("n")
  sea = tab.value(css("#sea"))
  tab.press("enter")
  expect tab.count(css("dialog")) == 0 and sea != "65" and "{saved_game(tab).sea}" == sea
}

test "a new game needs a real sea, and canceling it keeps the old game" {
  tab = open_first_visit()
  row(tab, "C4", "E2")
  tab.click("New game")
  expect tab.is_visible("This abandons the game that you’re playing.")
  for number in ["", "0", "10000", "north"] {
    tab.type(css("#sea"), number)
    expect tab.is_disabled("Launch")
  }

  tab.click("Cancel")
  expect tab.is_enabled("Take back")
  start_game(tab, "Duchy of Dinghy", "42")
  expect figures(tab, "h3") == ["Republic of Rowboat", "Duchy of Dinghy"]
  tab.click("New game")
  expect tab.has_text(css("dialog"), "You’re on sea 42 now.")
  expect not tab.is_visible("This abandons the game that you’re playing.")
}

test "whatever is typed for a sea, either Launch starts that sea or the dialog says why not" {
  set_time_limit(2m)
  tab = open_first_visit()
  for typed in ["", "0", "1", "north", "007", "-1", "4.2", "9999", "10000", "1e3", "9".repeat(30)] {
    tab.click("New game")
    tab.type(css("#sea"), typed)
    sea = typed.to_int() else 0
    is_sea = 1 <= sea <= 9999
    expect tab.is_enabled("Launch") == is_sea
    expect tab.is_visible("Choose a sea from 1 to 9999.") == not is_sea
    tab.click(if is_sea { "Launch" } else { "Cancel" })
    if is_sea { expect saved_game(tab).sea == sea }
  }
}
