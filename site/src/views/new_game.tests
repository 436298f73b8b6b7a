import test_tabs { BrowserTab, css }
import ../player { figures, open_first_visit, open_saved }
import ../rules/endgames

with test_tabs

fn warnings(tab: BrowserTab) -> List<Text> { tab.texts(css("dialog .warning")) }

test "over a finished game the dialog warns of losing the atlas, which Cancel keeps" {
  set_time_limit(2m)
  tab = open_saved("principality", "{endgames.on_sea_65} 3B7", sea: 65)
  tab.click("New game")
  expect warnings(tab)
    == ["This replaces your atlas. Save it as a picture first if you want to keep it."]
  tab.click("Cancel")
  tab.reload()
  expect tab.texts(css(".verdict")) == ["The Principality of Pedalo prevails, by 203 fish to 202."]
}

test "Space doesn't change the opponent on a first visit" {
  tab = open_first_visit()
  tab.click("New game")
  tab.press("space")
  tab.click("Launch")
  expect figures(tab, "h3")[1] == "Principality of Pedalo"
}
