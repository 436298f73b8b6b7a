// What holds for every dialog, whichever button opens it.
import test_tabs { BrowserTab, css }
import ../player { hold_inquiry, open_long_game }

with test_tabs

// The only controls from which Enter may replace a game.
fn is_on_consent(tab: BrowserTab) -> Bool {
  tab.count(css("#sea:focus")) == 1
    or tab.texts(css("dialog button:focus")).any(label => label == "Launch" or label == "Return")
}

// Opens a dialog, and presses Enter where the focus opens and at each of the next three controls.
fn press_enter_throughout(tab: BrowserTab, opener: Str) {
  before = tab.stored(:local, "voyage")
  for tabs in 0..4 {
    for key in ["enter", "shift+enter"] {
      tab.press_in(opener, "enter")
      for _ in 0..tabs { tab.press("tab") }
      if tabs == 0 or not is_on_consent(tab) { tab.press(key) }
      expect tab.stored(:local, "voyage") == before
      tab.press("escape")
    }
  }
}

test "Enter never replaces a game until the player has gone to a control that says so" {
  set_time_limit(5m)
  count = each(1, 20, 24)
  tab = open_long_game(count, against: if count == 24 { "principality" } else { "kingdom" })
  if count == 24 {
    hold_inquiry(tab)
    expect tab.is_visible("Return to round 8")
  }

  var openers = List<Text>()
  for label in tab.texts(css("button")) {
    // Losing a move is this one's job.
    if label == "Take back" { continue }
    tab.press_in(label, "enter")
    if tab.count(css("dialog")) == 1 { openers.push(label) }
    tab.press("escape")
  }

  expect openers.size == 2
  for opener in openers { press_enter_throughout(tab, opener) }
}
