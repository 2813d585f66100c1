import test_tabs { css, open_tab }

with test_tabs

test "the alley opens with eleven prices, and marks the three that are next to rise" {
  tab = open_tab("/")
  expect tab.texts(css(".tag text")).join(" ") == "30 24 24 20 18 18 15 15 13 13 10"
  expect tab.texts(css(".tag:has(.rising) text")) == ["30", "24", "24"]
}
