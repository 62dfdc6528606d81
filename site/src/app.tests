import test_tabs { css, open_tab }

with test_tabs

test "a first visit has spirals, pairs and ranks on the sill" {
  tab = open_tab("/")
  expect tab.texts(css(".pot strong")) == ["Juniper", "Clover", "Button", "Ladder"]
  expect tab.texts(css(".pot strong + small"))
    == ["8 + 13 spirals", "3 + 5 spirals", "Pairs", "Two ranks"]
}
