import test_tabs { css }
import ../player { chart, counsel, open_long_game, open_saved }

with test_tabs

test "the page's rules have the lookout, counsel and the inquiry, and both keys" {
  tab = open_saved("kingdom", "")
  tab.click("Rules")
  expect tab.texts(css(".help ul b")) == ["The lookout", "Ask the Admiral", "Hold an inquiry"]
  expect tab.has_text(css(".help"), "The atlas will say in which rounds you asked")
  expect ["L", "H"].all(key => tab.texts(css(".help kbd")).has(key))
}

test "on a phone the Admiralty fits, and never moves the chart" {
  set_time_limit(2m)
  tab = open_long_game(20)
  tab.resize(each(320, 360), 900)
  before = tab.bounding_box(chart())
  tab.click("Lookout")
  tab.click("Ask the Admiral")
  expect counsel(tab) == "The Admiral counsels boat 3 to H10."
  expect tab.bounding_box(chart()) == before
  expect not tab.overflows_horizontally(css("html"))
  tab.click("Rules")
  expect not tab.overflows_horizontally(css("dialog"))
}
