import test_tabs { css }
import ../player { open_saved, row }

with test_tabs

test "the gazette has the constitution until there's news" {
  tab = open_saved("principality", "", sea: 77)
  expect tab.texts(css(".gazette h2")) == ["The Constitution"]
  row(tab, "C4", "E2")
  expect tab.texts(css(".gazette h2")) == ["The Daily Bilge"]
  expect tab.texts(css(".news"))[0]
    .starts_with("The Republic rows to E2, and annexes 2 grounds. It cites ancient custom.")
}
