import test_tabs { css }
import ../helpers { open_alley, opening_prices, tags }

with test_tabs

test "the alley opens with eleven prices, and marks the three that are next to rise" {
  tab = open_alley()
  expect tags(tab) == opening_prices
  expect tab.texts(css(".tag:has(.rising) text")) == ["30", "24", "24"]
}
